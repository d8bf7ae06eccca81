// The screens on which staff list a cutting, and edit one.
import calls
import editing { Draft }
import form_state
import router
import widgets/dialog
import widgets/toasts
import ../../share/cutting { Details, Kind }
import ../../src/shop { Shop }
import ../../src/stock { Stocked }
import ./layout { Field, Narrow }
import ./photo_picker { PhotoPicker }
import ./stock_screen { StandingBadge }

view NewCuttingScreen() at "/cuttings/new" in Narrow {
  live shop = await Server.shop.front()
  var draft = Draft<Details>.blank().preset((edit new) => new.kind.set(:foliage))

  <title>"List a cutting"</title>
  <h1>"List a cutting"</h1>
  <form
    class="card"
    edits={edit @draft}
    key={1}
    on.submit={
      id = await Server.stock.add(form)
      form.reset()
      toasts.show("It's on sale.", kind: :success)
      router.replace("/cuttings/{id}")
    }
  >
    <DetailsFields draft={edit @draft} shop={@shop}/>
    <footer>
      <button type="button" on.click={router.push("/cuttings")}>"Cancel"</button>
      <button class="primary">"Put on sale"</button>
    </footer>
  </form>
}

view CuttingScreen(id: Text) at "/cuttings/{id}" in Narrow {
  live shop = await Server.shop.front()
  live cutting = await Server.stock.one(id)

  <title>{@cutting.details.name}</title>
  <header>
    <h1>{@cutting.details.name}</h1>
    <StandingBadge standing={@cutting.standing}/>
  </header>
  if @cutting.holder is some(holder) {
    <div class="card stack">
      <p>
        "This cutting is in "
        <a href="/shipping/{holder.box_id}">"{holder.buyer}'s box"</a>
        ", so it can't be changed."
      </p>
      <div><CopyButton details={@cutting.details}/></div>
    </div>
  } else {
    <SaleButtons cutting={@cutting}/>
    <PhotoPicker cutting={@cutting}/>
    <DetailsEditor cutting={@cutting} shop={@shop} key={id}/>
  }
}

const editor_id = "details"

// What goes on sale is the saved cutting, so the screen mustn't be showing anything else.
fn check_saved() {
  if form_state.is_dirty(editor_id) { fail calls.invalid("Save your changes first.") }
}

view CopyButton(details: Details) {
  <button
    on.click={
      check_saved()
      id = await Server.stock.add(details)
      if form_state.is_dirty(editor_id) {
        toasts.show("Another one is on sale, without what you've typed since.", kind: :success)
      } else {
        toasts.show("Another one is on sale. This is the new one.", kind: :success)
        router.push("/cuttings/{id}")
      }
    }
  >
    "List another like it"
  </button>
}

view SaleButtons(cutting: Stocked) {
  live decision = calls.deciding_on(cutting)
  live is_on_sale = cutting.standing is :on_sale

  <div class="row">
    <CopyButton details={cutting.details}/>
    <button
      on.click={
        if not @is_on_sale { check_saved() }
        await Server.stock.set_on_sale(@decision.seen, not @is_on_sale)
      }
    >
      if @is_on_sale { "Take off sale" } else { "Put on sale" }
    </button>
    <button
      class="ghost end"
      on.click={
        if await dialog.confirm(
          "Delete {cutting.details.name}?",
          accept: "Delete it",
          is_destructive: true,
        ) {
          await Server.stock.delete(@decision.seen)
          router.replace("/cuttings")
        }
      }
    >
      "Delete"
    </button>
  </div>
}

view DetailsEditor(cutting: Stocked, shop: Shop) {
  var draft = Draft.of(cutting.details)

  <form
    id={editor_id}
    class="card"
    edits={edit @draft}
    key={cutting.id}
    on.submit={
      await Server.stock.update(cutting.id, form)
      router.push("/cuttings")
    }
  >
    <DetailsFields draft={edit @draft} shop={shop}/>
    <footer>
      <button type="button" on.click={router.push("/cuttings")}>"Back to cuttings"</button>
      <button class="primary">"Save"</button>
    </footer>
  </form>
}

view DetailsFields(edit draft: Draft<Details>, shop: Shop) {
  live capacities = shop.sizes.map(size => "{size.name} holds {size.capacity}").join(", ")

  <div class="fields name-fields">
    <Field label="Name" value={edit @draft.name} required/>
    <label>
      "Kind"
      <select value={edit @draft.kind}>
        for kind in Kind.all { <option value={kind.name}>{kind.label}</option> }
      </select>
    </label>
  </div>
  <label>"Description" <textarea value={edit @draft.description}></textarea></label>
  <div class="fields">
    <Field
      label="Price in {shop.currency.code}"
      inputmode="decimal"
      value={edit @draft.price}
      required
    />
    <Field label="Spaces it takes" inputmode="numeric" value={edit @draft.space} required/>
    <Field label="Days it can wait" inputmode="numeric" value={edit @draft.wait_days} required/>
  </div>
  <small class="muted">"{@capacities}. The days count from when it's claimed."</small>
}
