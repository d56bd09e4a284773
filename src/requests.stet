// Parses the lines that clients send. README.md lists the commands.
import ./garments { Grams, ItemId, Label, Listing }
import ./hold_rules { Code, Contact, ExtensionSeconds }
import ./money { Money, Price }
import ./rejection { Rejection }
import ./terms { Band, Bands, HoldSeconds, ItemCount, Percent, Tier, Tiers }
import ./wishes { Wish, WishList }

pub const max_line_size = 8_192

pub type ShopperRequest = want(WishList) | sync | hold(HoldRequest) | check(Code) | release(Code)

// How a HOLD names a garment: by its bare id, or by its whole item as the offer showed it.
pub type GarmentName = Text

// The seller, the total and the names say which offer the shopper means to accept.
pub data HoldRequest { seller: Text, total: Price, contact: Contact, names: List<GarmentName> }

pub type SellerRequest = stock | terms | holds | change(Change)

pub type Change =
  | list(id: ItemId, listing: Listing)
  | unlist(id: ItemId)
  | sold(ids: List<ItemId>)
  | discounts(tiers: Tiers)
  | shipping(bands: Bands)
  | hold_time(seconds: HoldSeconds)
  | release(code: Code)
  | extend(code: Code, seconds: ExtensionSeconds)

// Returns the token, if the line is a seller's sign-in.
pub fn parse_sign_in(line: Str) -> Str? { line.strip_prefix("SELLER ") }

pub fn parse_shopper(line: Str) -> ShopperRequest {
  // The names of a HOLD's garments are passed on letter for letter.
  spec said = line.bytes.word_list()
  claim if succeeds and said.size > 0 and said[0] == "HOLD" {
    result is :hold(asked)
      and asked.names.size == said.size - 4
      and every i, name in asked.names { name == said[i + 4] }
  }

  words = line.words().list()
  match words[..] {
    ["WANT", budget, count, _, ..] => {
      wish_words = words[3..]
      if wish_words.size > wishes.max_wishes { fail Rejection.wishes }
      enough = count.parse_digits(10) else fail Rejection.enough
      if not 1 <= enough <= wish_words.size { fail Rejection.enough }
      :want(WishList {
        wishes: wish_words.map(word => parse_wish(word)),
        enough,
        budget: parse_price(budget),
      })
    }
    ["SYNC"] => :sync
    ["HOLD", seller, total, contact, _, ..] => :hold(HoldRequest {
      seller,
      total: parse_price(total),
      contact: Contact.of(contact) else fail Rejection.contact,
      names: words[4..].map(word => parse_garment_name(word)),
    })
    ["CHECK", code] => :check(code)
    ["RELEASE", code] => :release(code)
    ["WANT" | "SYNC" | "HOLD" | "CHECK" | "RELEASE", ..] => fail Rejection.args
    else => fail Rejection.unknown
  }
}

pub fn parse_seller(line: Str) -> SellerRequest {
  // A SOLD line is read as a sale of each id in it, or else it's rejected whole.
  spec said = line.bytes.word_list()
  claim if succeeds and said.size > 0 and said[0] == "SOLD" {
    result is :change(:sold(ids))
      and ids.size == said.size - 1
      and every i, id in ids { id == said[i + 1] }
  }

  words = line.words().list()
  match words[..] {
    ["STOCK"] => :stock
    ["TERMS"] => :terms
    ["HOLDS"] => :holds
    ["LIST", id, price, grams, size, tags] => {
      listing = Listing {
        price: parse_price(price),
        grams: parse_grams(grams),
        size: parse_label(size),
        tags: parse_tags(tags),
      }

      :change(:list(parse_id(id), listing))
    }
    ["UNLIST", id] => :change(:unlist(parse_id(id)))
    ["SOLD", _, ..] => :change(:sold(words[1..].map(id => parse_id(id))))
    ["DISCOUNTS", ..] => {
      tiers = words[1..].map(word => parse_tier(word) else fail Rejection.discounts)
      :change(:discounts(Tiers.of(tiers) else fail Rejection.discounts))
    }
    ["SHIPPING", ..] => {
      bands = words[1..].map(word => parse_band(word))
      :change(:shipping(Bands.of(bands) else fail Rejection.shipping))
    }
    ["HOLDTIME", seconds] => :change(:hold_time(parse_hold_time(seconds)))
    ["RELEASE", code] => :change(:release(code))
    ["EXTEND", code, seconds] => :change(:extend(code, parse_extension(seconds)))
    ["STOCK" | "TERMS" | "HOLDS" | "LIST" | "UNLIST" | "SOLD", ..] => fail Rejection.args
    ["HOLDTIME" | "RELEASE" | "EXTEND", ..] => fail Rejection.args
    else => fail Rejection.unknown
  }
}

fn parse_wish(word: Str) -> Wish {
  (tags, some(size_list)) = word.cut(':') else return Wish { tags: parse_tags(word) }
  sizes = size_list.split(',').list()
  if sizes.size > wishes.max_sizes { fail Rejection.sizes }
  Wish { tags: parse_tags(tags), sizes: sizes.map(size => parse_label(size)) }
}

fn parse_tier(word: Str) -> Tier? {
  (count, percent) = word.cut(':')
  Tier {
    min_items: try ItemCount.of(try count.parse_digits(10)),
    percent: try Percent.of(try (try percent).parse_digits(10)),
  }
}

fn parse_band(word: Str) -> Band {
  (grams, some(price)) = word.cut(':') else fail Rejection.shipping
  Band { max_grams: parse_grams(grams), price: parse_price(price) }
}

fn parse_hold_time(word: Str) -> HoldSeconds {
  number = word.parse_digits(10) else fail Rejection.holdtime
  HoldSeconds.of(number) else fail Rejection.holdtime
}

fn parse_extension(word: Str) -> ExtensionSeconds {
  ExtensionSeconds.of(parse_hold_time(word)) else fail Rejection.holdtime
}

fn parse_id(word: Str) -> ItemId { ItemId.of(word) else fail Rejection.item }

// A whole item is only ever compared with an offer's, so one that's malformed is just stale.
fn parse_garment_name(word: Str) -> GarmentName {
  if word.has(':') { word } else { parse_id(word) }
}

fn parse_label(word: Str) -> Label { Label.of(word.lower_ascii()) else fail Rejection.label }

fn parse_tags(word: Str) -> List<Label> {
  tags = word.split('+').list()
  if not 1 <= tags.size <= garments.max_tags { fail Rejection.tags }
  tags.map(tag => parse_label(tag))
}

fn parse_price(word: Str) -> Price {
  amount = Money.read(word) else fail Rejection.amount
  Price.of(amount) else fail Rejection.amount
}

fn parse_grams(word: Str) -> Grams {
  number = word.parse_digits(10) else fail Rejection.grams
  Grams.of(number) else fail Rejection.grams
}
