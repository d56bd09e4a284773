// Writes the lines that the broker sends.
import ./garments { ItemId, Listing }
import ./offers { Offer }
import ./rejection { Rejection }
import ./subscription { Notice }
import ./terms { Terms }

pub fn rejection(reason: Rejection) -> Text { "ERR {reason.name} {reason.explanation}\n" }

pub fn stock(listings: [(ItemId, Listing)]) -> Text {
  var reply = "OK {listings.size}\n"
  for (item, listing) in listings {
    reply.add("{item} {listing.price} {listing.grams} {listing.size} {listing.tags.join("+")}\n")
  }

  reply
}

// The two lines are the commands that would set these terms.
pub fn shop_terms(current: Terms) -> Text {
  tiers = current.tiers.map(tier => " {tier.min_items}:{tier.percent}").join("")
  bands = current.bands.map(band => " {band.max_grams}:{band.price}").join("")
  "OK 2\nDISCOUNTS{tiers}\nSHIPPING{bands}\n"
}

pub fn notice(news: Notice) -> Text {
  match news {
    :offer(offer) => "OFFER {describe(offer)}\n"
    :repair(offer) => "REPAIR {describe(offer)}\n"
    :withdraw(seller) => "WITHDRAW {seller}\n"
  }
}

fn describe(offer: Offer) -> Text {
  bill = offer.bill
  var text = "{offer.seller} total={bill.total} subtotal={bill.subtotal}"
  text.add(" discount={bill.discount} shipping={bill.shipping}")
  for line in offer.lines {
    listing = line.listing
    text.add(" {line.wish + 1}:{line.item}:{listing.price}:{listing.grams}:{listing.size}")
    text.add(":{listing.tags.join("+")}")
  }

  text
}
