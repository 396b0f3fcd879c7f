// The dialog in which a member asks for seeds.
import widgets/dialog
import widgets/toasts
import ../../src/addresses
import ../../src/requests
import ../../src/summary { Summary }
import ./layout { Field }

pub view AskDialog(pumpkin: Summary, most: Int, on.close) {
  live saved_address = Server.addresses.mine()

  <dialog.Dialog aria-label="Your request" on.close={on.close()}>
    <h2>"Ask for seeds from {pumpkin.name}"</h2>
    <form
      on.submit={
        // allow(unchecked-edit): The asker confirms the address that they can see.
        _ = await Server.requests.ask(pumpkin.id, form)
        toasts.show("Your request has gone to {pumpkin.grower}.", kind: :success)
        on.close()
      }
    >
      <Field
        label="How many seeds (up to {most})"
        name="wanted"
        inputmode="numeric"
        value="{min(2, most)}"
        required
      />
      <div>
        <label>
          "Message"
          <textarea
            name="message"
            placeholder="Tell them about the cross you have in mind."
          ></textarea>
        </label>
      </div>
      <div>
        <label>
          "Mailing address"
          <textarea name="address" rows="3" value={@saved_address else ""} required></textarea>
        </label>
      </div>
      <p class="muted">
        "This address is used for all your requests. {pumpkin.grower} sees it only after granting you seeds."
      </p>
      <footer>
        <button type="button" on.click={on.close()}>"Cancel"</button>
        <button class="primary">"Send request"</button>
      </footer>
    </form>
  </dialog.Dialog>
}
