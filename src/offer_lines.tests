// Reads the line of an OFFER or a REPAIR as a client would. It calls nothing of the broker's.
import ./model { Garment }

// `wish` counts from 0.
pub data ShownItem { wish: Int, garment: Garment }

// The amounts are in cents. `text` is all that follows the line's first word, as CHECK shows it.
pub data ShownOffer {
  seller: Text,
  total: Int,
  subtotal: Int,
  discount: Int,
  shipping: Int,
  items: List<ShownItem>,
  text: Text,
}

pub fn read_offer(line: Str) -> ShownOffer {
  words = line.words().list()
  ["OFFER" | "REPAIR", seller, total, subtotal, discount, shipping, ..] =
    words[..] else panic("not an offer: {line}")
  ShownOffer {
    seller,
    total: cents_in(total, "total="),
    subtotal: cents_in(subtotal, "subtotal="),
    discount: cents_in(discount, "discount="),
    shipping: cents_in(shipping, "shipping="),
    items: words[6..].map(word => read_item(word)),
    text: words[1..].join(" "),
  }
}

fn read_item(text: Str) -> ShownItem {
  [wish, id, price, grams, size, tags] =
    text.split(':').list()[..] else panic("not an item: {text}")
  garment = Garment {
    id,
    cents: cents_in(price),
    grams: number_in(grams),
    size,
    tags: tags.split('+').map(tag => copy tag),
  }

  ShownItem { wish: number_in(wish) - 1, garment }
}

pub fn amount(cents: Int) -> Text { "{cents / 100}.{(cents % 100).zero_pad(2)}" }

// The word has to be the label and an amount, written just as `amount` would.
fn cents_in(word: Str, label: Str = "") -> Int {
  cents = number_in(word.trim_prefix(label).replace(".", ""))
  expect word == "{label}{amount(cents)}"
  cents
}

fn number_in(word: Str) -> Int { word.to_int() else panic("not a number: {word}") }

pub fn ids_in(offer: ShownOffer) -> List<Text> { offer.items.map(item => copy item.garment.id) }

// Returns the line that holds this offer, by its bare ids.
pub fn hold_line(offer: ShownOffer) -> Text {
  "HOLD {offer.seller} {amount(offer.total)} cy@example.org {ids_in(offer).join(" ")}"
}
