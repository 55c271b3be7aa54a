// What a card network says about one purchase.
import json { Json }

// The name of a transaction, a card or a shop. It's compared exactly, and is safe in a URL's path.
pub type Code = Text where is_code(it), "must be 1 to 64 letters, digits, dashes or underscores"

// A merchant category code, such as "5411" for groceries.
pub type Category = Text where it.size == 4 and it.bytes.all(c => c.is_digit()), "must be 4 digits"

pub type Country = Text where is_country(it), "must be 2 capital letters"

// An amount in the issuer's own currency. A shop may ask for 0, to see if a card works.
pub type Cents = Int where 0 <= it <= 100_000_000_000

pub type Channel = in_store | online

pub data Purchase is Json {
  card: Code,
  shop: Code,
  category: Category,
  country: Country,
  channel: Channel,
  cents: Cents,
}

fn is_code(text: Str) -> Bool {
  1 <= text.size <= 64 and text.bytes.all(c => c.is_letter() or c.is_digit() or c is '-' | '_')
}

fn is_country(text: Str) -> Bool { text.size == 2 and text.bytes.all(c => c is 'A'..='Z') }
