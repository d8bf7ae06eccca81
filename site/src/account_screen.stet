// A user's own account.
import widgets/toasts
import ../../src/account
import ../../src/addresses
import ./address_form { AddressForm }
import ./layout { Field, Narrow }

view AccountScreen() at "/account" in Narrow {
  live me = await Server.account.me()
  live address = await Server.addresses.mine()

  <title>"Your account"</title>
  <header>
    <h1>"Your account"</h1>
    if @me?.is_staff == true { <a class="button" href="/people">"People"</a> }
    <button on.click={Server.sign_out("/")}>"Sign out"</button>
  </header>
  <div class="card stack">
    <hgroup>
      <h2>"Where your boxes go"</h2>
      <p>"A change applies to any box that's open or closed. Only you and the shop can see it."</p>
    </hgroup>
    <AddressForm saved={@address} on.save={toasts.show("Your address is saved.", kind: :success)}>
      <button class="primary">"Save address"</button>
    </AddressForm>
  </div>
  <PasswordForm/>
}

view PasswordForm() {
  var is_changed = false

  <form
    class="card"
    on.submit={
      @is_changed = false
      await Server.account.change_password(form)
      form.reset()
      @is_changed = true
    }
  >
    <h2>"Password"</h2>
    <Field
      label="Current password"
      name="old_password"
      type="password"
      required
      autocomplete="current-password"
    />
    <Field
      label="New password"
      name="new_password"
      type="password"
      required
      autocomplete="new-password"
    />
    <footer><button>"Change password"</button></footer>
    <p role="status">
      if @is_changed { "Your password has been changed." }
    </p>
  </form>
}
