// Writes the lines that the broker sends.
import ./garments { ItemId, Listing }
import ./rejection { Rejection }

pub fn rejection(reason: Rejection) -> Text { "ERR {reason.name} {reason.explanation}\n" }

pub fn stock(listings: [(ItemId, Listing)]) -> Text {
  var reply = "OK {listings.size}\n"
  for (item, listing) in listings {
    reply.add("{item} {listing.price} {listing.grams} {listing.size} {listing.tags.join("+")}\n")
  }

  reply
}
