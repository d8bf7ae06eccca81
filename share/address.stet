// Where a box is sent. Addresses differ so much by country that this is just what goes on a label.
import json { Json }

pub type Recipient = Text
  where not it.is_blank() and it.char_count() <= 100, "Enter a name of up to 100 characters."

pub type AddressLines = Text
  where not it.is_blank() and it.char_count() <= 400, "Enter an address of up to 400 characters."

pub data Address { recipient: Recipient, lines: AddressLines }

pub Address is Json
