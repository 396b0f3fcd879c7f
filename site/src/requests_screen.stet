// The requests for a grower's seeds, and those that they've made.
import widgets/tabs
import ../../src/mailbox { Letter }
import ./pumpkin_views { PumpkinArt }
import ./request_rows { ReceivedRow, SentRow }
import ./shell { Shell }

table Tray | label: Str {
  received | "For my seeds"
  sent     | "Seeds I've asked for"
}

view RequestsScreen(edit tray: Tray = :received) at "/requests" in Shell {
  live received = await Server.mailbox.received()
  live sent = await Server.mailbox.sent()

  <title>"Requests"</title>
  <h1>"Requests"</h1>
  <tabs.Tabs
    id="trays"
    aria-label="Whose requests"
    items={Tray.all}
    selected={@tray}
    on.select={@tray = value}
  >
    view label(choice) { {choice.label} }
  </tabs.Tabs>
  <tabs.Panel id="trays" class="stack">
    match @tray {
      :received => <Received letters={@received}/>
      :sent => <Sent letters={@sent}/>
    }
  </tabs.Panel>
}

view Received(letters: List<Letter>) {
  if letters.is_empty() {
    <div class="empty">
      <PumpkinArt color={:cream}/><p>"Nobody has asked for your seeds yet."</p>
    </div>
  }
  <Pile title="To answer" letters={letters.filter(it => it.status is :waiting)}/>
  <Pile title="To mail" letters={letters.filter(it => it.status is :granted)}/>
  <Pile
    title="Done"
    letters={letters.reversed().filter(it => it.status is not :waiting | :granted)}
  />
}

view Pile(title: Str, letters: List<Letter>) {
  if letters.is_empty() { return }
  <h2>"{title} ({letters.size})"</h2>
  <ul class="stack letters">
    for letter in letters { <ReceivedRow letter={letter}/> }
  </ul>
}

view Sent(letters: List<Letter>) {
  if letters.is_empty() {
    <div class="empty">
      <PumpkinArt color={:cream}/><p>"You haven't asked for any seeds yet."</p>
    </div>
  }
  <ul class="stack letters">
    for letter in letters { <SentRow letter={letter}/> }
  </ul>
}
