import editing { Draft }
import ../../share/address { Address }
import ../../src/addresses
import ./layout { Field }

// `children` are the form's buttons.
pub view AddressForm(saved: Address?, on.save, children: view()) {
  var draft = Draft.of(saved)

  <form
    edits={edit @draft}
    key={1}
    on.submit={
      await Server.addresses.save(form)
      await on.save()
    }
  >
    <Field label="Name on the parcel" value={edit @draft.recipient} required autocomplete="name"/>
    <label>
      "Address"
      <textarea
        class="address-lines"
        placeholder="Street, town and postal code"
        value={edit @draft.lines}
        required
      ></textarea>
    </label>
    <footer>children()</footer>
  </form>
}
