// Recording a pumpkin, and correcting or deleting one.
import calls
import editing { Draft }
import router
import widgets/dialog
import ../../src/account
import ../../src/details { Details }
import ../../src/pumpkins
import ../../src/registry
import ./missing_pumpkin { MissingPumpkin }
import ./pumpkin_fields { DescriptionFields, NameFields, ParentFields }
import ./shell { Shell }

view RecordScreen() at "/patch/record" in Shell {
  live name = await Server.account.my_name()
  var draft = Draft<Details>.blank().preset((edit new) => {
    if surname(@name) is some(last) { new.grower_name.set(last) }
  })

  <title>"Record a pumpkin"</title>
  <hgroup>
    <h1>"Record a pumpkin"</h1>
    <p>"It will be known by its weight, your surname and its year."</p>
  </hgroup>
  <MissingPumpkin question="Is a parent not on record?"/>
  <form
    class="card long-form"
    edits={edit @draft}
    key={1}
    on.submit={
      id = await Server.pumpkins.record(form)
      router.push("/pumpkins/{id}")
    }
  >
    <NameFields draft={edit @draft}/>
    <ParentFields draft={edit @draft}/>
    <DescriptionFields draft={edit @draft}/>
    <footer>
      <button class="primary">"Save pumpkin"</button>
      <button type="button" on.click={router.push("/patch")}>"Cancel"</button>
    </footer>
  </form>
}

fn surname(name: Str) -> details.GrowerName? {
  details.GrowerName.of(Text(try name.words().list().last()))
}

view EditScreen(id: Text) at "/pumpkins/{id}/edit" in Shell {
  live saved = await Server.pumpkins.to_edit(id)
  live profile = await Server.registry.profile(id)
  live decision = calls.deciding_on(@saved)
  var draft = Draft.of(@saved)

  action delete() {
    skip if running

    if await dialog.confirm(
      "Delete {@profile.pumpkin.name}?",
      detail: "This can't be undone.",
      accept: "Delete it",
      is_destructive: true,
    ) {
      await Server.pumpkins.delete(id, @decision.seen)
      router.push("/patch")
    }
  }

  <title>"Edit {@profile.pumpkin.name}"</title>
  <h1>"Edit {@profile.pumpkin.name}"</h1>
  if @profile.may_change_parents { <MissingPumpkin question="Is a parent not on record?"/> }
  <form
    class="card long-form"
    edits={edit @draft}
    key={id}
    on.submit={
      await Server.pumpkins.update(id, form)
      router.push("/pumpkins/{id}")
    }
  >
    <NameFields draft={edit @draft}/>
    if @profile.may_change_parents {
      <ParentFields draft={edit @draft} mother={@profile.tree[1]} pollinator={@profile.tree[2]}/>
    } else {
      <p class="muted">"{@profile.pumpkin.cross}. Only its grower can change that."</p>
    }
    <DescriptionFields draft={edit @draft}/>
    <footer>
      <button class="primary">"Save changes"</button>
      <button type="button" on.click={router.push("/pumpkins/{id}")}>"Cancel"</button>
      <button type="button" class="ghost danger end" on.click={delete()}>"Delete"</button>
    </footer>
  </form>
}
