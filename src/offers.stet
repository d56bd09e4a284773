// Decides whether a bundle may be offered, and at what price. Only this module can make an Offer,
// so a bundle that was proposed by a faulty search, or from old listings, can't reach a shopper.
import ./garments { ItemId, Listing }
import ./market { Market, Seller }
import ./terms { Bill }
import ./wishes { WishList }

// A proposal to fill the wish at this position in the list with this item.
pub data Pick { wish: Size, item: ItemId }

pub data Line { wish: Size, item: ItemId, listing: Listing }

pub type Offer {
  pub readonly seller: Seller,
  pub readonly lines: List<Line>,
  pub readonly bill: Bill,
}
  // No garment fills two wishes in the same bundle, and no wish is counted twice.
  claim every j in 0..@lines.size {
    every i in 0..j {
      @lines[i].item != @lines[j].item and @lines[i].wish != @lines[j].wish
    }
  }

// Returns the offer of these picks as the market stands, or none if they mustn't be offered.
pub fn quote(market: Market, seller: Seller, wanted: WishList, picks: [Pick]) -> Offer? {
  claim if result is some(offer) { offer.seller == seller and is_true(offer, market, wanted) }

  if picks.size < wanted.enough { return none }

  var lines = List<Line>()
  for pick in picks {
    listing = try market.listings.get((seller, pick.item))
    if market.sales.has((seller, pick.item)) { return none }
    if not (try wanted.wishes.get(pick.wish)).is_filled_by(listing) { return none }
    if lines.any(line => line.item == pick.item or line.wish == pick.wish) { return none }
    lines.push(Line { wish: pick.wish, item: pick.item, listing })
  }

  subtotal = lines.sum(line => line.listing.price)
  grams = lines.sum(line => line.listing.grams)
  bill = try market.shop(seller).terms.bill(lines.size, subtotal, grams)
  if bill.total > wanted.budget { return none }
  Offer { seller, lines, bill }
}

// Returns whether the same offer would be made now.
pub fn Offer.still_stands(self, market: Market, wanted: WishList) -> Bool {
  claim if result { is_true(self, market, wanted) }

  picks = @lines.map(line => Pick { wish: line.wish, item: line.item })
  quote(market, @seller, wanted, picks) == some(self)
}

// Everything that a shopper takes an offer to mean.
pub spec fn is_true(offer: Offer, market: Market, wanted: WishList) -> Bool {
  is_available(offer, market) and is_wanted(offer, wanted) and is_billed_exactly(offer, market)
}

// No item is known to be sold, and each is listed just as the offer shows it.
spec fn is_available(offer: Offer, market: Market) -> Bool {
  every line in offer.lines {
    market.sales.row((offer.seller, line.item)) is none
      and market.listings.row((offer.seller, line.item)) == some(line.listing)
  }
}

// It fills enough wishes, has nothing that wasn't asked for, and stays within the budget.
spec fn is_wanted(offer: Offer, wanted: WishList) -> Bool {
  offer.lines.size >= wanted.enough
    and offer.bill.total <= wanted.budget
    and every line in offer.lines {
      line.wish < wanted.wishes.size and wishes.fills(line.listing, wanted.wishes[line.wish])
    }
}

spec fn is_billed_exactly(offer: Offer, market: Market) -> Bool {
  cents = offer.lines.sum(line => line.listing.price.units)
  grams = offer.lines.sum(line => line.listing.grams)
  market.shops.row(offer.seller) is some(shop)
    and terms.is_exact(offer.bill, shop.terms, offer.lines.size, cents, grams)
}
