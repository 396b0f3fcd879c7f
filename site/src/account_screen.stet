// A user's own account.
import editing { Draft }
import widgets/toasts
import ../../src/account
import ../../src/addresses
import ../../src/seeds { Address }
import ./layout { Field }
import ./shell { Shell }

view AccountScreen() at "/account" in Shell {
  live address = await Server.addresses.mine()
  var is_changed = false

  <title>"Your account"</title>
  <h1>"Your account"</h1>
  <AddressForm address={@address}/>
  <form
    class="card short-form"
    on.submit={
      @is_changed = false
      await Server.account.change_password(form)
      form.reset()
      @is_changed = true
    }
  >
    <Field
      label="Current password"
      name="old_password"
      type="password"
      required
      autocomplete="current-password"
    />
    <Field
      label="New password"
      name="new_password"
      type="password"
      required
      autocomplete="new-password"
    />
    <button class="primary">"Change password"</button>
    <p role="status">
      if @is_changed { "Your password has been changed." }
    </p>
  </form>
}

view AddressForm(address: Address) {
  var draft = Draft.of(address)

  <form
    class="card short-form"
    edits={edit @draft}
    key={1}
    on.submit={
      await Server.addresses.update(form)
      toasts.show("Your address has been saved.", kind: :success)
    }
  >
    <div><label>"Mailing address" <textarea rows="3" value={edit @draft}></textarea></label></div>
    <p class="muted">
      "A grower sees this only from when they grant you seeds until they've mailed them, or you've closed the request."
    </p>
    <button>"Save address"</button>
  </form>
}
