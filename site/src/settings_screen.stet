// The maker's settings. For anyone else the query is refused, and they get the error page.
import editing { Draft }
import icons { Icon }
import widgets/combobox { Option }
import widgets/toasts
import ../../share/money { Currency }
import ../../share/shop_settings { Settings }
import ../../src/shop
import ./layout { Field, Narrow }

view SettingsScreen() at "/settings" in Narrow {
  live saved = await Server.shop.settings()
  var draft = Draft.of(@saved)

  <title>"Settings"</title>
  <header>
    <h1>"Settings"</h1>
    <a class="button" href="/people"><Icon name={icons.users}/>"People"</a>
  </header>
  <form
    class="stack settings"
    edits={edit @draft}
    key={1}
    on.submit={
      await Server.shop.save_settings(form)
      toasts.show("Your settings are saved.", kind: :success)
    }
  >
    <ShopFields draft={edit @draft} time_zone={@saved.time_zone}/>
    <SizeFields draft={edit @draft}/>
    <footer><button class="primary">"Save settings"</button></footer>
  </form>
}

view ShopFields(edit draft: Draft<Settings>, time_zone: Text?) {
  var typed_zone = ""
  live zones = Server.shop.time_zones(@typed_zone)

  <div class="card stack">
    <h2>"Your shop"</h2>
    <Field label="Shop name" value={edit @draft.name} required/>
    <label>"Welcome message" <textarea value={edit @draft.welcome}></textarea></label>
    <label>
      "How to pay"
      <textarea aria-label="How to pay" value={edit @draft.payment_note}></textarea>
      <small>
        "Buyers see this with their reference, and in emails while they owe. The shop takes no payments itself."
      </small>
    </label>
    <div class="fields">
      <label>
        "Currency"
        <select value={edit @draft.currency}>
          for currency in Currency.all { <option value={currency.name}>{currency.label}</option> }
        </select>
      </label>
      <label>
        "Time zone"
        <combobox.SelectField
          aria-label="Time zone"
          placeholder="UTC"
          value={edit @draft.time_zone}
          options={@zones.map(names => names.map(zone_option))}
          saved={time_zone.map(zone_option)}
          on.search={@typed_zone = value}
        />
        <small>"Shipping days go by your clock."</small>
      </label>
    </div>
  </div>
}

fn zone_option(name: Text) -> Option { Option { value: name, label: name.replace("_", " ") } }

view SizeFields(edit draft: Draft<Settings>) {
  <div class="card stack">
    <hgroup>
      <h2>"Box sizes"</h2>
      <p>
        "List the smallest first, and count in spaces, where one might be a small pot of moss. Boxes that are already open keep the sizes and postage that they began with."
      </p>
    </hgroup>
    for i, _ in @draft.sizes key i {
      <div class="fields size-fields">
        <Field label="Name" aria-label="Name of size {i + 1}" value={edit @draft.sizes[i].name}/>
        <Field
          label="Spaces"
          aria-label="Spaces in size {i + 1}"
          inputmode="numeric"
          value={edit @draft.sizes[i].capacity}
        />
        <Field
          label="Postage"
          aria-label="Postage for size {i + 1}"
          inputmode="decimal"
          value={edit @draft.sizes[i].postage}
        />
        <button
          type="button"
          class="ghost icon"
          aria-label="Remove size {i + 1}"
          disabled={@draft.sizes.size == 1}
          on.click={_ = @draft.sizes.remove(i)}
        >
          <Icon name={icons.x}/>
        </button>
      </div>
    }
    <div>
      <button type="button" on.click={_ = @draft.sizes.add()}>
        <Icon name={icons.plus}/>
        "Add a size"
      </button>
    </div>
  </div>
}
