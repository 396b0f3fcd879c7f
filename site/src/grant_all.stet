// The button that grants every waiting request.
import widgets/dialog
import widgets/toasts
import ../../src/mailbox { Letter }
import ../../src/requests { Tally }

pub view GrantAllButton(waiting: List<Letter>, on.confirm) {
  // The list may change behind the confirmation, so this takes the ids at the press.
  action grant_all(listed: List<Text>) {
    skip if running

    if await dialog.confirm(
      "Grant all {listed.size} waiting requests?",
      detail: "Each gets the number of seeds that was asked for, oldest first. Any that asks for more than you have left stays waiting. A grant can't be taken back.",
      accept: "Grant them",
    ) {
      await on.confirm()
      tally = await Server.requests.grant_all(listed)
      toasts.show(
        report(tally),
        kind: if tally.requests > 0 { :success } else { :info },
        duration: 10s,
      )
    }
  }

  // A confirmation closes if its button is removed, so this is only hidden.
  <button hidden={waiting.size < 2} on.click={grant_all(waiting.map(it => it.id))}>
    "Grant all"
  </button>
}

fn report(tally: Tally) -> Text {
  granted = tally.requests.with_noun("request", "requests")
  waiting: Text = match tally.still_waiting {
    0 => "No requests are"
    else => tally.still_waiting.with_noun("request is", "requests are")
  }

  "You granted {granted} and {tally.seeds.with_noun("seed", "seeds")}. {waiting} still waiting."
}
