// Writes the lines that the broker sends.
part proofs/replies

import ./garments { ItemId, Listing }
import ./hold_rules { Code, Ending, Hold, seconds_until }
import ./money { Money }
import ./offers { Line, Offer }
import ./rejection { Rejection }
import ./subscription { Notice }
import ./terms { Terms }

pub fn rejection(reason: Rejection) -> Text { "ERR {reason.name} {reason.explanation}\n" }

pub fn stock(listings: [(ItemId, Listing)]) -> Text {
  var reply = "OK {listings.size}\n"
  for (id, listing) in listings {
    reply.add("{id} {listing.price} {listing.grams} {listing.size} {listing.tags.join("+")}\n")
  }

  reply
}

// The lines are the commands that would set these terms.
pub fn shop_terms(current: Terms) -> Text {
  tiers = current.tiers.map(tier => " {tier.min_items}:{tier.percent}").join("")
  bands = current.bands.map(band => " {band.max_grams}:{band.price}").join("")
  prices = "DISCOUNTS{tiers}\nSHIPPING{bands}\n"
  if current.hold_seconds == 0 { return "OK 2\n{prices}" }
  "OK 3\n{prices}HOLDTIME {current.hold_seconds}\n"
}

pub fn notice(news: Notice) -> Text {
  claim result == line_of(news)

  match news {
    :offer(offer) => "OFFER {describe(offer.seller, offer)}\n"
    :repair(offer) => "REPAIR {describe(offer.seller, offer)}\n"
    :withdraw(seller) => "WITHDRAW {seller}\n"
  }
}

// The reply to CHECK, which anyone with the code may send, so it leaves out the contact.
pub fn check(hold: Hold, now: Moment) -> Text {
  claim result
    == "OK ".bytes
      + decimal(seconds_until(hold.ends_at, now))
      + " "
      + offer_words(hold.offer.seller.bytes, hold.offer).join(" ")
      + "\n"

  "OK {seconds_until(hold.ends_at, now)} {describe(hold.offer.seller, hold.offer)}\n"
}

// These lines have the contacts, so they're only for the holds' seller.
pub fn held(running: [(Code, Hold)], now: Moment) -> Text {
  var lines = ""
  for (code, hold) in running {
    seconds = seconds_until(hold.ends_at, now)
    lines.add("HELD {code} {seconds} {describe(hold.contact, hold.offer)}\n")
  }

  lines
}

pub fn endings(ended: [(Code, Ending)]) -> Text {
  ended.map(((code, ending)) => "ENDED {code} {ending.name}\n").join("")
}

// `party` is who the reader would be dealing with.
fn describe(party: Str, offer: Offer) -> Text {
  claim result == offer_words(party.bytes, offer).join(" ")

  bill = offer.bill
  var text = "{party} total={bill.total} subtotal={bill.subtotal}"
  text.add(" discount={bill.discount} shipping={bill.shipping}")
  prove text == bill_words(party.bytes, offer).join(" ") by {
    unfold bill_words(party.bytes, offer).join(" ") 6
  }

  for done, line in offer.lines {
    invariant text
      == (bill_words(party.bytes, offer) + offer.lines[..done].map(each => item_word(each))).join(
        " "
      )

    spec earlier = bill_words(party.bytes, offer) + offer.lines[..done].map(each => item_word(each))
    prove bill_words(party.bytes, offer) + offer.lines[..done + 1].map(each => item_word(each))
      == earlier + [item_word(line)]
    prove (earlier + [item_word(line)]).join(" ") == earlier.join(" ") + " " + item_word(line)
    text.add(" {describe_item(line)}")
  }

  text
}

pub fn describe_item(line: Line) -> Text {
  claim result == item_word(line) by { unfold item_fields(line).join(":") 7 }

  listing = line.listing
  tags = listing.tags.join("+")
  "{line.wish + 1}:{line.id}:{listing.price}:{listing.grams}:{listing.size}:{tags}"
}

// ## A notice, as README.md describes it

pub spec fn line_of(news: Notice) -> [u8] { words_of(news).join(" ") + "\n" }

spec fn words_of(news: Notice) -> [[u8]] {
  match news {
    :offer(offer) => ["OFFER".bytes] + offer_words(offer.seller.bytes, offer)
    :repair(offer) => ["REPAIR".bytes] + offer_words(offer.seller.bytes, offer)
    :withdraw(seller) => ["WITHDRAW".bytes, seller.bytes]
  }
}

spec fn offer_words(party: [u8], offer: Offer) -> [[u8]] {
  bill_words(party, offer) + offer.lines.map(line => item_word(line))
}

spec fn bill_words(party: [u8], offer: Offer) -> [[u8]] {
  [
    party,
    "total=".bytes + amount(offer.bill.total),
    "subtotal=".bytes + amount(offer.bill.subtotal),
    "discount=".bytes + amount(offer.bill.discount),
    "shipping=".bytes + amount(offer.bill.shipping),
  ]
}

pub spec fn item_word(line: Line) -> [u8] { item_fields(line).join(":") }

spec fn item_fields(line: Line) -> [[u8]] {
  [
    decimal(line.wish + 1),
    line.id.bytes,
    amount(line.listing.price),
    decimal(line.listing.grams),
    line.listing.size.bytes,
    tag_words(line).join("+"),
  ]
}

spec fn tag_words(line: Line) -> [[u8]] { line.listing.tags.map(tag => tag.bytes) }

spec fn amount(money: Money) -> [u8] { fixed_point_text(money.units, 2) }

// No id, size or tag can pass for a separator, so a client that splits the line finds just those
// words, fields and tags. The broker only starts if each seller's name is a word.
pub proof fn a_notice_reads_back(news: Notice) {
  require garments.is_word(news.seller(), 32)

  claim line_of(news).parts('\n') == [words_of(news).join(" "), []]
  claim words_of(news).join(" ").parts(' ') == words_of(news)

  words_are_plain(news)
  joining_adds_only(words_of(news), ' ', '\n')
}

pub proof fn an_item_reads_back(line: Line) {
  claim item_word(line).parts(':') == item_fields(line)
  claim tag_words(line).join("+").parts('+') == tag_words(line)

  fields_lack(line, ':')
  tags_lack(line, '+')
}
