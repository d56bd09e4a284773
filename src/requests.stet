// Parses the lines that clients send. README.md lists the commands.
import ./garments { Grams, ItemId, Label, Listing }
import ./money { Money, Price }
import ./rejection { Rejection }

pub const max_line_size = 8_192

pub type SellerRequest = stock | change(Change)

pub type Change =
  | list(item: ItemId, listing: Listing)
  | unlist(item: ItemId)
  | sold(items: List<ItemId>)

// Returns the token, if the line is a seller's sign-in.
pub fn parse_sign_in(line: Str) -> Str? { line.strip_prefix("SELLER ") }

pub fn parse_seller(line: Str) -> SellerRequest {
  words = line.words().list()
  match words[..] {
    ["STOCK"] => :stock
    ["LIST", item, price, grams, size, tags] => {
      listing = Listing {
        price: parse_price(price),
        grams: parse_grams(grams),
        size: parse_label(size),
        tags: parse_tags(tags),
      }

      :change(:list(parse_item(item), listing))
    }
    ["UNLIST", item] => :change(:unlist(parse_item(item)))
    ["SOLD", _, ..] => :change(:sold(words[1..].map(item => parse_item(item))))
    ["STOCK" | "LIST" | "UNLIST" | "SOLD", ..] => fail Rejection.args
    else => fail Rejection.unknown
  }
}

fn parse_item(word: Str) -> ItemId { ItemId.of(word) else fail Rejection.item }

fn parse_label(word: Str) -> Label { Label.of(word.lower_ascii()) else fail Rejection.label }

fn parse_tags(word: Str) -> List<Label> {
  tags = word.split('+').list()
  if not 1 <= tags.size <= garments.max_tags { fail Rejection.tags }
  tags.map(tag => parse_label(tag))
}

fn parse_price(word: Str) -> Price {
  amount = Money.read(word) else fail Rejection.amount
  Price.of(amount) else fail Rejection.amount
}

fn parse_grams(word: Str) -> Grams {
  number = word.parse_digits(10) else fail Rejection.grams
  Grams.of(number) else fail Rejection.grams
}
