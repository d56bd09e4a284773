// One shopper's wish list, and the offer that they hold from each seller. It decides what they have
// to be told.
import ./market { Market, Seller }
import ./offers { is_true, Offer, Pick }
import ./wishes { WishList }

pub type Notice =
  | offer(Offer)      // The seller's first bundle, or a better one.
  | repair(Offer)     // The seller's last bundle no longer stands, and this replaces it.
  | withdraw(Seller)  // The seller's last bundle no longer stands, and nothing replaces it.

pub type Subscription {
  pub readonly wanted: WishList,
  pub readonly held: Map<Seller, Offer> = Map(),
}

pub fn Subscription.new(wanted: WishList) -> Subscription { Subscription { wanted } }

// Brings one seller's offer up to date, given the bundle that a search proposed. The search may
// have read an older market, so the proposal is checked against this one.
pub fn Subscription.review(
  edit self,
  market: Market,
  seller: Seller,
  proposal: List<Pick>?,
) -> Notice? {
  // Whatever was proposed, the shopper is left with a true offer or with none.
  claim if @held.get(seller) is some(offer) { is_true(offer, market, old @wanted) }

  // They're told of exactly what changed.
  claim match result {
    some(:offer(offer) | :repair(offer)) => offer.seller == seller and @held.get(seller) == offer
    some(:withdraw(name)) => name == seller and (old @held).has(seller) and not @held.has(seller)
    none => @held.get(seller) == (old @held).get(seller)
  }

  claim every other: Seller {
    other == seller or @held.get(other) == (old @held).get(other)
  }

  claim @wanted == old @wanted

  found = if proposal is some(picks) { offers.quote(market, seller, @wanted, picks) } else { none }
  earlier: read Offer? = @held.get(seller)
  is_broken = earlier is some(offer) and not offer.still_stands(market, @wanted)
  if found is some(offer) and (is_broken or is_better(offer, earlier)) {
    @held[seller] = offer
    return if is_broken { :repair(offer) } else { :offer(offer) }
  }

  if not is_broken { return none }
  @held.swap_remove(seller)
  :withdraw(seller)
}

// A bundle that's only as good as the one that's held isn't worth a notice.
fn is_better(offer: Offer, earlier: read Offer?) -> Bool {
  held = earlier else return true
  (offer.bill.total, -offer.lines.size) < (held.bill.total, -held.lines.size)
}
