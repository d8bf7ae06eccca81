// What staff say about a cutting when they list it.
import ./money { Price }

// A form shows the message that follows each `where`.
pub type Name = Text
  where not it.is_blank() and it.char_count() <= 80, "Enter a name of up to 80 characters."

pub type Description = Text where it.char_count() <= 400, "Keep this to 400 characters."

// Cuttings and boxes are measured in the same unit, whose real size is up to the maker.
pub type Space = Int where 1 <= it <= 200, "Enter a whole number from 1 to 200."
pub type WaitDays = Int where 0 <= it <= 365, "Enter a whole number of days from 0 to 365."

pub table Kind | label: Str {
  foliage      | "Foliage"
  vine         | "Vine"
  fern         | "Fern"
  moss         | "Moss"
  succulent    | "Succulent"
  flowering    | "Flowering"
}

pub data Details {
  name: Name,
  kind: Kind,
  description: Description,
  price: Price,
  space: Space,
  wait_days: WaitDays,
}
