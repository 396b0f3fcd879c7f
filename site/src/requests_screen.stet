// The requests for a grower's seeds, and those that they've made.
import widgets/tabs
import ../../src/mailbox { Letter }
import ./grant_all { GrantAllButton }
import ./pumpkin_views { PumpkinArt }
import ./request_rows { ReceivedRow, SentRow }
import ./shell { Shell }

table Tray | label: Str {
  received | "For my seeds"
  sent     | "Seeds I've asked for"
}

view RequestsScreen(edit tray: Tray = :received) at "/requests" in Shell {
  live received = await Server.mailbox.received()
  live sent = await Server.mailbox.sent()

  <title>"Requests"</title>
  <h1>"Requests"</h1>
  <tabs.Tabs
    id="trays"
    aria-label="Whose requests"
    items={Tray.all}
    selected={@tray}
    on.select={@tray = value}
  >
    view label(choice) { {choice.label} }
  </tabs.Tabs>
  <tabs.Panel id="trays" class="stack">
    match @tray {
      :received => <Received letters={@received}/>
      :sent => <Sent letters={@sent}/>
    }
  </tabs.Panel>
}

view Received(letters: List<Letter>) {
  if letters.is_empty() {
    <div class="empty">
      <PumpkinArt color={:cream}/><p>"Nobody has asked for your seeds yet."</p>
    </div>
  }
  <ToAnswer letters={letters.filter(it => it.status is :waiting)}/>
  <Pile title="To mail" letters={letters.filter(it => it.status is :granted)}/>
  <Pile
    title="Done"
    letters={letters.reversed().filter(it => it.status is not :waiting | :granted)}
  />
}

view ToAnswer(letters: List<Letter>) {
  // "Grant all" starts the rows afresh. Otherwise the page would warn that a number which was typed
  // in one may not have been saved, and on a phone that would cover the message.
  var fresh_starts = 0

  // A confirmation closes if its button is removed, and that of "Grant all" has to stay open even
  // when no request is left. So the heading that holds the button is only hidden.
  <div class="row" hidden={letters.is_empty()}>
    <h2>"To answer ({letters.size})"</h2>
    <GrantAllButton waiting={letters} on.confirm={@fresh_starts += 1}/>
  </div>
  if not letters.is_empty() { <ReceivedRows key={@fresh_starts} letters={letters}/> }
}

view Pile(title: Str, letters: List<Letter>) {
  if letters.is_empty() { return }
  <h2>"{title} ({letters.size})"</h2>
  <ReceivedRows letters={letters}/>
}

view ReceivedRows(letters: List<Letter>) {
  <ul class="stack letters">
    for letter in letters { <ReceivedRow letter={letter}/> }
  </ul>
}

view Sent(letters: List<Letter>) {
  if letters.is_empty() {
    <div class="empty">
      <PumpkinArt color={:cream}/><p>"You haven't asked for any seeds yet."</p>
    </div>
  }
  <ul class="stack letters">
    for letter in letters { <SentRow letter={letter}/> }
  </ul>
}
