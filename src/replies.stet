// Writes the lines that the broker sends.
import ./garments { ItemId, Listing }
import ./rejection { Rejection }
import ./terms { Terms }

pub fn rejection(reason: Rejection) -> Text { "ERR {reason.name} {reason.explanation}\n" }

pub fn stock(listings: [(ItemId, Listing)]) -> Text {
  var reply = "OK {listings.size}\n"
  for (item, listing) in listings {
    reply.add("{item} {listing.price} {listing.grams} {listing.size} {listing.tags.join("+")}\n")
  }

  reply
}

// The two lines are the commands that would set these terms.
pub fn shop_terms(current: Terms) -> Text {
  tiers = current.tiers.map(tier => " {tier.min_items}:{tier.percent}").join("")
  bands = current.bands.map(band => " {band.max_grams}:{band.price}").join("")
  "OK 2\nDISCOUNTS{tiers}\nSHIPPING{bands}\n"
}
