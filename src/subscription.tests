import ./garments { ItemId, Listing }
import ./money { Price }
import ./terms { Band, Tier }
import ./wishes { Wish }

fn hat(price: Price) -> Listing { Listing { price, grams: 90, size: "os", tags: ["hat"] } }

fn hat_shop() -> Market {
  var market = Market.new()
  market.set_shipping("ann", [Band { max_grams: 1_000, price: 5 }])
  market.set_discounts("ann", [Tier { min_items: 2, percent: 50 }])
  market.list("ann", "red", hat(10))
  market.list("ann", "blue", hat(10))
  market.list("ann", "cheap", hat(9.99))
  market.list("ann", "dear", hat(11))
  market
}

fn one_or_two_hats() -> Subscription {
  Subscription(WishList { wishes: List.filled(2, Wish { tags: ["hat"] }), enough: 1, budget: 20 })
}

// Proposes these items, and returns the kind of notice that follows, with its total.
fn Subscription.propose(edit self, market: Market, items: [ItemId]) -> Text {
  picks = List.filled_by(items.size, wish => Pick { wish, item: items[wish] })
  match @review(market, "ann", picks) else return "nothing" {
    :offer(offer) => "offer {offer.bill.total}"
    :repair(offer) => "repair {offer.bill.total}"
    :withdraw(_) => "withdraw"
  }
}

test "an offer that stands gives way only to a cheaper one, or a fuller one at the same price" {
  var subscription = one_or_two_hats()
  expect subscription.propose(hat_shop(), ["red"]) == "offer 15.00"
  expect subscription.propose(hat_shop(), [each("red", "blue", "dear")]) == "nothing"
  expect subscription.propose(hat_shop(), ["red", "blue"]) == "offer 15.00"
  expect subscription.propose(hat_shop(), ["cheap"]) == "offer 14.99"
}

test "a broken offer is repaired, even at a higher price" {
  var subscription = one_or_two_hats(), market = hat_shop()
  expect subscription.propose(market, ["red"]) == "offer 15.00"
  _ = market.mark_sold("ann", ["red"])
  expect subscription.propose(market, ["dear"]) == "repair 16.00"
}

test "a bundle that sold during the search isn't offered, and a broken offer is withdrawn once" {
  var subscription = one_or_two_hats(), market = hat_shop()
  expect subscription.propose(market, ["red"]) == "offer 15.00"
  _ = market.mark_sold("ann", ["cheap"])
  expect subscription.propose(market, ["cheap"]) == "nothing"
  _ = market.mark_sold("ann", ["red"])
  expect subscription.propose(market, ["cheap"]) == "withdraw"
  expect subscription.propose(market, ["cheap"]) == "nothing"
}
