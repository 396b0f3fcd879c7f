// Handing a pumpkin to its grower, and undoing a false claim by giving it up or taking it over.
import calls
import text_search
import widgets/combobox { Option, SearchableSelect }
import widgets/dialog
import ../../src/non_members
import ../../src/people { Person }
import ../../src/summary { Summary }

pub view HandOverForm(pumpkin: Summary) {
  live everyone = Server.people.list()
  live decision = calls.deciding_on(pumpkin.name)
  var typed = ""

  <form
    class="card long-form"
    on.submit={await Server.non_members.hand_over(pumpkin.id, @decision.seen, form)}
  >
    <hgroup>
      <h2>"Has its grower joined?"</h2>
      <p>
        "As staff, you can hand it to them, so that they can change its parents and offer its seeds. You can't undo this."
      </p>
    </hgroup>
    <div>
      <SearchableSelect
        name="grower_id"
        aria-label="Its grower"
        placeholder="Find a member"
        required
        options={@everyone.map(all => options_for(all, @typed))}
        on.search={@typed = value}
      />
    </div>
    <button>"Hand it over"</button>
  </form>
}

fn options_for(everyone: [Person], typed: Str) -> List<Option> {
  var options = everyone
    .filter(person => not person.is_invited and not person.is_disabled)
    .map(person => Option { value: person.id, label: "{person.name} ({person.email})" })
    .filter(option => text_search.contains(option.label, typed))
  options.truncate(20)
  options
}

pub view GiveUpButton(pumpkin: Summary) {
  <UndoClaimButton class="ghost" pumpkin={pumpkin} way={:give_up}>
    "I didn't grow this"
  </UndoClaimButton>
}

pub view TakeOverCard(pumpkin: Summary) {
  <div class="card stack long-form">
    <hgroup>
      <h2>"The member who kept this record has left"</h2>
      <p>
        "As staff, you can take it over, and then correct it, delete it or hand it to its grower."
      </p>
    </hgroup>
    <div class="row">
      <UndoClaimButton pumpkin={pumpkin} way={:take_over}>"Take it over"</UndoClaimButton>
    </div>
  </div>
}

// The two ways to undo a claim, with the words of each one's confirmation.
table Way   | verb: Str   | accept: Str           | warning: Str {
  give_up   | "Give up"   | "Give it up"          | "Only staff can hand it back to you."
  take_over | "Take over" | "Become its recorder" | "Enabling their account won't give it back."
}

const what_will_happen = "It will become a non-member's pumpkin, with you as its recorder. Any offer of its seeds will leave the lists, and waiting requests will be declined. Its name, its family tree and earlier grants will stay."

view UndoClaimButton(pumpkin: Summary, way: Way, children: view(), ...button) {
  live decision = calls.deciding_on(pumpkin.name)

  action undo_claim() {
    skip if running

    if await dialog.confirm(
      "{way.verb} {pumpkin.name}?",
      detail: "{what_will_happen} {way.warning}",
      accept: way.accept,
      is_destructive: true,
    ) {
      match way {
        :give_up => await Server.non_members.give_up(pumpkin.id, @decision.seen)
        :take_over => await Server.non_members.take_over(pumpkin.id, @decision.seen)
      }
    }
  }

  <button ... on.click={undo_claim()}>children()</button>
}
