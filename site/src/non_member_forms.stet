// Recording a pumpkin whose grower isn't a member, handing it over once they've joined, and undoing
// a false claim to one.
import calls
import editing { Draft }
import text_search
import widgets/combobox { Option, SearchableSelect }
import widgets/dialog
import widgets/toasts
import ../../src/details { Details }
import ../../src/non_members
import ../../src/people { Person }
import ../../src/summary { Summary }
import ./pumpkin_fields { DescriptionFields, NameFields, ParentFields }

view NonMemberDialog(on.close) {
  var draft = Draft<Details>.blank()

  <dialog.Dialog class="wide-dialog" aria-label="A non-member's pumpkin" on.close={on.close()}>
    <h2>"Add a non-member's pumpkin"</h2>
    <p class="muted">
      "Only a grower can change a pumpkin's parents, so you can't change these later. Start with the oldest ancestor that you know."
    </p>
    <form
      edits={edit @draft}
      key={1}
      on.submit={
        _ = await Server.non_members.record(form)
        toasts.show("It's on record, and can now be chosen as a parent.", kind: :success)
        on.close()
      }
    >
      <NameFields draft={edit @draft}/>
      <ParentFields draft={edit @draft}/>
      <DescriptionFields draft={edit @draft}/>
      <footer>
        <button type="button" on.click={on.close()}>"Cancel"</button>
        <button class="primary">"Add pumpkin"</button>
      </footer>
    </form>
  </dialog.Dialog>
}

// This has a form of its own, so it goes beside a pumpkin's form and not inside it.
pub view MissingPumpkin(question: Str) {
  var is_adding = false

  <p class="muted">
    "{question} "
    <button class="link" on.click={@is_adding = true}>"Add one grown by a non-member"</button>
  </p>
  if @is_adding { <NonMemberDialog on.close={@is_adding = false}/> }
}

pub view HandOverForm(pumpkin: Summary) {
  live everyone = Server.people.list()
  live decision = calls.deciding_on(pumpkin.name)
  var typed = ""

  <form
    class="card long-form"
    on.submit={await Server.non_members.hand_over(pumpkin.id, @decision.seen, form)}
  >
    <hgroup>
      <h2>"Has its grower joined?"</h2>
      <p>
        "As staff, you can hand it to them, so that they can change its parents and offer its seeds. You can't undo this."
      </p>
    </hgroup>
    <div>
      <SearchableSelect
        name="grower_id"
        aria-label="Its grower"
        placeholder="Find a member"
        required
        options={@everyone.map(all => options_for(all, @typed))}
        on.search={@typed = value}
      />
    </div>
    <button>"Hand it over"</button>
  </form>
}

fn options_for(everyone: [Person], typed: Str) -> List<Option> {
  var options = everyone
    .filter(person => not person.is_invited and not person.is_disabled)
    .map(person => Option { value: person.id, label: "{person.name} ({person.email})" })
    .filter(option => text_search.contains(option.label, typed))
  options.truncate(20)
  options
}

pub view GiveUpButton(pumpkin: Summary) {
  live decision = calls.deciding_on(pumpkin.name)

  action give_up() {
    skip if running

    if await dialog.confirm(
      "Give up {pumpkin.name}?",
      detail: "{what_will_happen} Only staff can hand it back to you.",
      accept: "Give it up",
      is_destructive: true,
    ) {
      await Server.non_members.give_up(pumpkin.id, @decision.seen)
    }
  }

  <button class="ghost" on.click={give_up()}>"I didn't grow this"</button>
}

pub view TakeOverCard(pumpkin: Summary) {
  live decision = calls.deciding_on(pumpkin.name)

  action take_over() {
    skip if running

    if await dialog.confirm(
      "Take over {pumpkin.name}?",
      detail: "{what_will_happen} Enabling their account won't give it back.",
      accept: "Become its recorder",
      is_destructive: true,
    ) {
      await Server.non_members.take_over(pumpkin.id, @decision.seen)
    }
  }

  <div class="card stack long-form">
    <hgroup>
      <h2>"The member who kept this record has left"</h2>
      <p>
        "As staff, you can take it over, and then correct it, delete it or hand it to its grower."
      </p>
    </hgroup>
    <div class="row"><button on.click={take_over()}>"Take it over"</button></div>
  </div>
}

const what_will_happen = "It will become a non-member's pumpkin, with you as its recorder. Any offer of its seeds will leave the lists, and waiting requests will be declined. Its name, its family tree and earlier grants will stay."
