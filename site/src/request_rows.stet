// One request, as the grower sees it and as its asker does.
import widgets/dialog
import widgets/relative_time { RelativeTime }
import ../../src/mailbox { Letter }
import ../../src/requests
import ../../src/seeds { SeedCount }
import ./pumpkin_views { PumpkinArt }

pub view ReceivedRow(letter: Letter) {
  <Row letter={letter} who_asked="{letter.asker} asked">
    match letter.status {
      :waiting => <AnswerForm letter={letter}/>
      :granted => <Envelope letter={letter}/>
      else => <StatusBadge letter={letter}/>
    }
  </Row>
}

pub view SentRow(letter: Letter) {
  <Row letter={letter} who_asked="You asked {letter.grower}">
    if letter.status is :waiting {
      <button
        class="ghost"
        aria-label="Withdraw your request for {letter.pumpkin.name}"
        on.click={await Server.requests.withdraw(letter.id)}
      >
        "Withdraw"
      </button>
    }
    if letter.status is :granted { <CloseButton letter={letter}/> }
    <StatusBadge letter={letter}/>
  </Row>
}

view CloseButton(letter: Letter) {
  live subject = "your request for {letter.pumpkin.name}"

  action close() {
    skip if running

    if await dialog.confirm(
      "Close {@subject}?",
      detail: "{letter.grower} will no longer see your address on it, so seeds that haven't been mailed may never come. They'll stay granted, and it can't be reopened.",
      accept: "Close it",
      is_destructive: true,
    ) {
      await Server.requests.close(letter.id)
    }
  }

  <button class="ghost" aria-label="Close {@subject}" on.click={close()}>"Close"</button>
}

view Row(letter: Letter, who_asked: Str, children: view()) {
  <li class="card letter">
    <PumpkinArt color={letter.pumpkin.color}/>
    <div class="words">
      <a class="pumpkin-name" href="/pumpkins/{letter.pumpkin.id}">{letter.pumpkin.name}</a>
      <p>
        <span class="what">"{who_asked} for {letter.wanted.with_noun("seed", "seeds")}"</span>
        <span class="muted">" · " <RelativeTime at={letter.asked_at} is_past={true}/></span>
      </p>
      if not letter.message.is_blank() { <p class="note message">"“{letter.message}”"</p> }
    </div>
    <div class="row">children()</div>
  </li>
}

view AnswerForm(letter: Letter) {
  live subject = "{letter.asker}'s request for {letter.pumpkin.name}"

  action grant(seeds: SeedCount) {
    skip if running

    if await dialog.confirm(
      "Grant {letter.asker} {seeds.with_noun("seed", "seeds")} from {letter.pumpkin.name}?",
      detail: "A grant can't be taken back.",
      accept: "Grant it",
    ) {
      await Server.requests.grant(letter.id, seeds) catch refusal {
        // A refusal may come with a new suggestion, and drawing that clears the field's message.
        await next_draw()
        fail refusal
      }
    }
  }

  action decline() {
    skip if running

    if await dialog.confirm("Decline {@subject}?", accept: "Decline it") {
      await Server.requests.decline(letter.id)
    }
  }

  // allow(unchecked-edit): The number is only a suggestion, and replaces nothing.
  <form class="row" on.submit={grant(form)}>
    if letter.has_asker_left {
      <span class="badge warning">"This member has left"</span>
    } else if letter.seeds_left > 0 {
      <input
        name="seeds"
        inputmode="numeric"
        aria-label="Seeds for {letter.asker}"
        value="{min(letter.wanted, letter.seeds_left)}"
        required
      />
      <span class="muted">"of {letter.seeds_left} left"</span>
      <button class="primary" aria-label="Grant {@subject}">"Grant"</button>
    } else {
      <span class="badge warning">"No seeds left"</span>
      <a class="button" href="/pumpkins/{letter.pumpkin.id}">"Offer more"</a>
    }
    <button type="button" aria-label="Decline {@subject}" on.click={decline()}>"Decline"</button>
  </form>
}

view Envelope(letter: Letter) {
  live seeds = letter.granted.with_noun("seed", "seeds")

  action mark_mailed() {
    skip if running

    if await dialog.confirm(
      "Mark {letter.asker}'s {@seeds} from {letter.pumpkin.name} as mailed?",
      detail: "You'll no longer see their address on this request, and it can't be undone.",
      accept: "Mark it as mailed",
    ) {
      await Server.requests.mark_mailed(letter.id)
    }
  }

  <div class="envelope">
    <small class="muted">
      if letter.has_asker_left { "{@seeds} granted" } else { "Mail {@seeds} to" }
    </small>
    if letter.has_asker_left {
      <p class="warning">"This member has left"</p>
    } else if letter.address is some(address) and not address.is_blank() {
      <p class="note">{address}</p>
    } else {
      <p class="warning">"They've removed their address."</p>
    }
  </div>
  <button
    aria-label="Mark {letter.asker}'s seeds from {letter.pumpkin.name} as mailed"
    on.click={mark_mailed()}
  >
    "Mark as mailed"
  </button>
}

view StatusBadge(letter: Letter) {
  match letter.status {
    :waiting if letter.seeds_left == 0 => <span class="badge warning">
      "Waiting, but none are left"
    </span>
    :waiting => <span class="badge warning">"Waiting"</span>
    :granted => <span class="badge success">"{letter.granted} granted"</span>
    :mailed => <span class="badge success">"{letter.granted} mailed"</span>
    :closed => <span class="badge">"Closed, {letter.granted} granted"</span>
    :declined => <span class="badge">"Declined"</span>
    :withdrawn => <span class="badge">"Withdrawn"</span>
  }
}
