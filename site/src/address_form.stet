import editing { Draft }
import ../../share/address { Address }
import ../../src/addresses
import ../../src/boxes
import ./layout { Field }
import ./words

// `children` are the form's buttons.
pub view AddressForm(saved: Address?, on.save, children: view()) {
  var draft = Draft.of(saved)

  <form
    edits={edit @draft}
    key={1}
    on.submit={
      await Server.addresses.save(form)
      await on.save()
    }
  >
    <Field label="Name on the parcel" value={edit @draft.recipient} required autocomplete="name"/>
    <label>
      "Address"
      <textarea
        class="address-lines"
        placeholder="Street, town and postal code"
        value={edit @draft.lines}
        required
      ></textarea>
    </label>
    <BoxesBeingPacked saved={saved}/>
    <footer>children()</footer>
  </form>
}

// These boxes don't follow a change of address.
view BoxesBeingPacked(saved: Address?) {
  live mine = Server.boxes.mine()

  for box in (@mine else []) if box.stage is :packing(_) {
    <p class="alert" class.warning={box.address != saved} role="status">
      "Your box with {words.contents(box.parcel)} is being packed, so "
      if box.address == saved {
        "a new address won't apply to it."
      } else {
        "it still goes to {box.address.recipient}, {box.address.lines.lines().join(", ")}."
      }
      " To send it elsewhere, ask the shop."
    </p>
  }
}
