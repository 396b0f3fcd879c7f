// Adding an ancestor that isn't on record, because its grower isn't a member.
import editing { Draft }
import widgets/dialog
import widgets/toasts
import ../../src/details { Details }
import ../../src/non_members
import ./pumpkin_fields { DescriptionFields, NameFields, ParentFields }

view NonMemberDialog(on.close) {
  var draft = Draft<Details>.blank()

  <dialog.Dialog class="wide-dialog" aria-label="A non-member's pumpkin" on.close={on.close()}>
    <h2>"Add a non-member's pumpkin"</h2>
    <p class="muted">
      "Only a grower can change a pumpkin's parents, so you can't change these later. Start with the oldest ancestor that you know."
    </p>
    <form
      edits={edit @draft}
      key={1}
      on.submit={
        _ = await Server.non_members.record(form)
        toasts.show("It's on record, and can now be chosen as a parent.", kind: :success)
        on.close()
      }
    >
      <NameFields draft={edit @draft}/>
      <ParentFields draft={edit @draft}/>
      <DescriptionFields draft={edit @draft}/>
      <footer>
        <button type="button" on.click={on.close()}>"Cancel"</button>
        <button class="primary">"Add pumpkin"</button>
      </footer>
    </form>
  </dialog.Dialog>
}

// This has a form of its own, so it goes beside a pumpkin's form and not inside it.
pub view MissingPumpkin(question: Str) {
  var is_adding = false

  <p class="muted">
    "{question} "
    <button class="link" on.click={@is_adding = true}>"Add one grown by a non-member"</button>
  </p>
  if @is_adding { <NonMemberDialog on.close={@is_adding = false}/> }
}
