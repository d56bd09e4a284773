// One shopper's wish list, and the offer that they have from each seller. It decides what they have
// to be told.
import ./market { Market, Seller }
import ./offers { is_true, may_offer, Offer, Pick, total_of }
import ./wishes { WishList }

pub type Notice =
  | offer(Offer)      // The seller's first bundle, or a better one.
  | repair(Offer)     // The seller's last bundle no longer stands, and this replaces it.
  | withdraw(Seller)  // The seller's last bundle no longer stands, and nothing replaces it.

pub spec fn Notice.seller(self) -> Seller {
  match self {
    :offer(offer) | :repair(offer) => offer.seller
    :withdraw(seller) => seller
  }
}

pub type Subscription {
  pub readonly wanted: WishList,
  pub readonly offered: Map<Seller, Offer> = Map(),
}
  claim every seller, offer in @offered { offer.seller == seller }

pub fn Subscription.new(wanted: WishList) -> Subscription { Subscription { wanted } }

// Brings one seller's offer up to date, given the bundle that a search proposed. The search may
// have read an older market, so the proposal is checked against this one.
pub fn Subscription.review(
  edit self,
  market: Market,
  seller: Seller,
  proposal: List<Pick>?,
) -> Notice? {
  spec last_offer = (old @offered).get(seller)
  spec has_broken = last_offer is some(offer) and not is_true(offer, market, old @wanted)
  spec is_good = proposal is some(picks) and may_offer(market, seller, old @wanted, picks)
  spec is_an_improvement =
    proposal is some(picks) and improves_on(last_offer, market, seller, picks)

  // Each kind of notice is sent when it's due, and only then.
  claim match result {
    some(:offer(_)) => not has_broken and is_good and is_an_improvement
    some(:repair(_)) => has_broken and is_good
    some(:withdraw(_)) => has_broken and not is_good
    none => not has_broken and not (is_good and is_an_improvement)
  }

  claim if result is some(:offer(offer) | :repair(offer)) {
    proposal is some(picks) and offer.is_of(picks)
  }

  // The shopper never misses out on a good proposal, or is left with an offer that costs more.
  claim if proposal is some(picks) and is_good {
    @offered.get(seller) is some(offer)
      and offer.bill.total.units <= total_of(market, seller, picks)
  }

  // Whatever was proposed, the shopper is left with a true offer or with none.
  claim if @offered.get(seller) is some(offer) { is_true(offer, market, old @wanted) }

  // They're told of exactly what changed.
  claim match result {
    some(:offer(offer) | :repair(offer)) => offer.seller == seller and @offered.get(seller) == offer
    some(:withdraw(name)) =>
      name == seller and (old @offered).has(seller) and not @offered.has(seller)
    none => @offered.get(seller) == (old @offered).get(seller)
  }

  claim every other: Seller {
    other == seller or @offered.get(other) == (old @offered).get(other)
  }

  claim @wanted == old @wanted

  found = if proposal is some(picks) { offers.quote(market, seller, @wanted, picks) } else { none }
  earlier: read Offer? = @offered.get(seller)
  is_broken = earlier is some(offer) and not offer.still_stands(market, @wanted)
  if found is some(offer) and (is_broken or is_better(offer, earlier)) {
    @offered[seller] = offer
    return if is_broken { :repair(offer) } else { :offer(offer) }
  }

  if not is_broken { return none }
  @offered.swap_remove(seller)
  :withdraw(seller)
}

// Ends an offer that the shopper has held, which needs no notice.
pub fn Subscription.accept(edit self, seller: Seller) { @offered.swap_remove(seller) }

// A bundle that's only as good as the earlier one isn't worth a notice.
fn is_better(offer: Offer, earlier: read Offer?) -> Bool {
  offered = earlier else return true
  (offer.bill.total, -offer.lines.size) < (offered.bill.total, -offered.lines.size)
}

// Whether these picks are the first bundle, or cost less, or cost the same and fill more wishes.
spec fn improves_on(earlier: Offer?, market: Market, seller: Seller, picks: [Pick]) -> Bool {
  offer = earlier else return true
  total = total_of(market, seller, picks)
  total < offer.bill.total.units
    or (total == offer.bill.total.units and picks.size > offer.lines.size)
}
