// What the maker can change about the shop. The defaults let a new server start with no data.
import json { Json }
import ./cutting { Description }
import ./money { Currency }
import ./sizes { Sizes, usual_sizes }

pub type ShopName = Text
  where not it.is_blank() and it.char_count() <= 40, "Enter a name of up to 40 characters."

pub data Settings {
  name: ShopName = "Keep My Box Open",
  welcome: Description = "Claim cuttings as they come up, and pay postage once for the whole box.",
  payment_note: Description = "",
  currency: Currency = :usd,
  time_zone: Text? = none,  // Such as "Europe/Lisbon". With none, days are those of UTC.
  sizes: Sizes = usual_sizes,
}

pub Settings is Json
