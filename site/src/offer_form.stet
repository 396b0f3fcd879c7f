// The dialog in which a grower offers seeds, or changes their offer.
import editing { Draft }
import widgets/dialog
import ../../src/offers
import ../../src/seeds { Terms }
import ../../src/summary { Summary }
import ./layout { Field }

pub view OfferDialog(pumpkin: Summary, saved: Terms?, on.close) {
  <dialog.Dialog aria-label="Your offer" on.close={on.close()}>
    <h2>"Seeds from {pumpkin.name}"</h2>
    if saved is some(terms) {
      <ChangeOfferForm id={pumpkin.id} terms={terms} on.close={on.close()}/>
    } else {
      <NewOfferForm id={pumpkin.id} on.close={on.close()}/>
    }
  </dialog.Dialog>
}

view NewOfferForm(id: Text, on.close) {
  live packet = Server.offers.packet(id)
  var draft = Draft<Terms>.blank()

  if @packet?.granted is some(granted) and granted > 0 {
    <p class="muted">
      "An earlier offer granted {granted.with_noun("seed", "seeds")}, so count that in the number that you offer."
    </p>
  }
  <form
    edits={edit @draft}
    key={id}
    on.submit={
      await Server.offers.start(id, form)
      on.close()
    }
  >
    <TermsFields draft={edit @draft}/>
    <footer>
      <button type="button" on.click={on.close()}>"Cancel"</button>
      <button class="primary">"Save offer"</button>
    </footer>
  </form>
}

view ChangeOfferForm(id: Text, terms: Terms, on.close) {
  var draft = Draft.of(terms)

  <form
    edits={edit @draft}
    key={id}
    on.submit={
      await Server.offers.update(id, form)
      on.close()
    }
  >
    <TermsFields draft={edit @draft}/>
    <label>
      <input type="checkbox" role="switch" checked={edit @draft.is_paused}/>"Pause new requests"
    </label>
    <footer>
      <button type="button" on.click={on.close()}>"Cancel"</button>
      <button class="primary">"Save offer"</button>
    </footer>
  </form>
}

view TermsFields(edit draft: Draft<Terms>) {
  <div class="field-row">
    <Field label="Seeds offered in all" inputmode="numeric" value={edit @draft.offered} required/>
    <Field label="Most for one request" inputmode="numeric" value={edit @draft.most_each} required/>
  </div>
  <div>
    <label>
      "Note to growers"
      <textarea
        placeholder="Where you'll mail to, how well they sprouted…"
        value={edit @draft.note}
      ></textarea>
    </label>
  </div>
}
