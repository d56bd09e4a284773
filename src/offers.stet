// Decides whether a bundle may be offered, and at what price. Only this module can make an Offer,
// so a bundle that was proposed by a faulty search, or from old listings, can't reach a shopper.
import server/store
import ./garments { ItemId, Listing }
import ./market { Market, Seller }
import ./terms { Bill }
import ./wishes { WishList }

// A proposal to fill the wish at this position in the list with this garment.
pub data Pick { wish: Size, id: ItemId }

// One garment of an offer. A notice writes all of it as one word, which is called an item.
pub data Line { wish: Size, id: ItemId, listing: Listing }

// Holds that are already saved have the id under this name.
pub Line is store.Row { id as "item" }

pub type Offer {
  pub readonly seller: Seller,
  pub readonly lines: List<Line>,
  pub readonly bill: Bill,
}
  // No garment fills two wishes in the same bundle, and no wish is counted twice.
  // allow(slow-guard): an offer has at most six lines
  claim every j in 0..@lines.size {
    every i in 0..j {
      @lines[i].id != @lines[j].id and @lines[i].wish != @lines[j].wish
    }
  }

// A hold is saved with its offer.
pub Offer is store.Row

// Returns the offer of these picks as the market stands, or none if they mustn't be offered.
pub fn quote(market: Market, seller: Seller, wanted: WishList, picks: [Pick]) -> Offer? {
  claim if result is some(offer) { offer.seller == seller and is_true(offer, market, wanted) }

  // Every bundle that may be offered is, just as it was picked.
  claim (result is not none) == may_offer(market, seller, wanted, picks)
  claim if result is some(offer) {
    offer.is_of(picks) and offer.bill.total.units == total_of(market, seller, picks)
  }

  if picks.size < wanted.enough { return none }

  var lines = List<Line>()
  for done, pick in picks {
    invariant lines.size == done
      and every i, line in lines { line.wish == picks[i].wish and line.id == picks[i].id }
    invariant lines.sum(line => line.listing.price.units) == cents_of(market, seller, picks[..done])
    invariant lines.sum(line => line.listing.grams) == grams_of(market, seller, picks[..done])

    listing = try market.listings.get((seller, pick.id))
    if market.sales.has((seller, pick.id)) { return none }
    if market.is_held((seller, pick.id)) { return none }
    if not (try wanted.wishes.get(pick.wish)).is_filled_by(listing) { return none }
    if lines.any(line => line.id == pick.id or line.wish == pick.wish) { return none }
    lines.push(Line { wish: pick.wish, id: pick.id, listing })
  }

  subtotal = lines.sum(line => line.listing.price)
  grams = lines.sum(line => line.listing.grams)
  bill = try market.shop(seller).terms.bill(lines.size, subtotal, grams)
  if bill.total > wanted.budget { return none }
  Offer { seller, lines, bill }
}

// Returns whether the same offer would be made now.
pub fn Offer.still_stands(self, market: Market, wanted: WishList) -> Bool {
  claim result == is_true(self, market, wanted)

  picks = @lines.map(line => Pick { wish: line.wish, id: line.id })
  spec cents = @lines.sum(line => line.listing.price.units)
  spec grams = @lines.sum(line => line.listing.grams)
  proof terms.one_bill_is_exact(market.terms_of(@seller), @lines.size, cents, grams)
  prove if is_available(self, market) {
    cents == cents_of(market, @seller, picks) and grams == grams_of(market, @seller, picks)
  }

  quote(market, @seller, wanted, picks) == some(self)
}

// Everything that a shopper takes an offer to mean.
pub spec fn is_true(offer: Offer, market: Market, wanted: WishList) -> Bool {
  is_available(offer, market) and is_wanted(offer, wanted) and is_billed_exactly(offer, market)
}

// No garment is held or known to be sold, and each is listed just as the offer shows it.
spec fn is_available(offer: Offer, market: Market) -> Bool {
  every line in offer.lines {
    market.sales.row((offer.seller, line.id)) is none
      and not market.has_hold_on((offer.seller, line.id))
      and market.listings.row((offer.seller, line.id)) == some(line.listing)
  }
}

// It fills enough wishes, has nothing that wasn't asked for, and stays within the budget.
spec fn is_wanted(offer: Offer, wanted: WishList) -> Bool {
  offer.lines.size >= wanted.enough
    and offer.bill.total <= wanted.budget
    and every line in offer.lines {
      line.wish < wanted.wishes.size and wishes.fills(line.listing, wanted.wishes[line.wish])
    }
}

spec fn is_billed_exactly(offer: Offer, market: Market) -> Bool {
  cents = offer.lines.sum(line => line.listing.price.units)
  grams = offer.lines.sum(line => line.listing.grams)
  market.shops.row(offer.seller) is some(shop)
    and terms.is_exact(offer.bill, shop.terms, offer.lines.size, cents, grams)
}

// ## Bundles that haven't been quoted

pub spec fn Offer.is_of(self, picks: [Pick]) -> Bool {
  @lines.size == picks.size
    and every i, line in @lines { line.wish == picks[i].wish and line.id == picks[i].id }
}

// Whether the shopper would take these picks, and the seller has them and can ship them.
pub spec fn may_offer(market: Market, seller: Seller, wanted: WishList, picks: [Pick]) -> Bool {
  picks.size >= wanted.enough
    and has_no_repeats(picks)
    and every pick in picks { is_on_sale_for(market, seller, wanted, pick) }
    and market.terms_of(seller).ships(grams_of(market, seller, picks))
    and total_of(market, seller, picks) <= wanted.budget.units
}

pub spec fn has_no_repeats(picks: [Pick]) -> Bool {
  every j in 0..picks.size {
    every i in 0..j {
      picks[i].id != picks[j].id and picks[i].wish != picks[j].wish
    }
  }
}

pub spec fn is_on_sale_for(market: Market, seller: Seller, wanted: WishList, pick: Pick) -> Bool {
  market.sales.row((seller, pick.id)) is none
    and not market.has_hold_on((seller, pick.id))
    and market.listings.row((seller, pick.id)) is some(listing)
    and pick.wish < wanted.wishes.size
    and wishes.fills(listing, wanted.wishes[pick.wish])
}

pub spec fn total_of(market: Market, seller: Seller, picks: [Pick]) -> Int {
  market.terms_of(seller)
    .total(picks.size, cents_of(market, seller, picks), grams_of(market, seller, picks))
}

pub spec fn cents_of(market: Market, seller: Seller, picks: [Pick]) -> Int {
  picks.sum(pick => market.listings.row((seller, pick.id))?.price.units else 0)
}

pub spec fn grams_of(market: Market, seller: Seller, picks: [Pick]) -> Int {
  picks.sum(pick => market.listings.row((seller, pick.id))?.grams else 0)
}
