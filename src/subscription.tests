import ./garments { ItemId }
import ./samples { hat, hat_shop, in_order, one_or_two_hats }
import ./terms { Tier }

// Two hats cost half as much as they would apart, and these four have prices to compare.
fn discounted_shop() -> Market {
  var market = hat_shop()
  market.set_discounts("ann", [Tier { min_items: 2, percent: 50 }])
  market.list("ann", "red", hat(10))
  market.list("ann", "blue", hat(10))
  market.list("ann", "cheap", hat(9.99))
  market.list("ann", "dear", hat(11))
  market
}

// Proposes these ids, and returns the kind of notice that follows, with its total.
fn Subscription.propose(edit self, market: Market, ids: [ItemId]) -> Text {
  match @review(market, "ann", in_order(ids)) else return "nothing" {
    :offer(offer) => "offer {offer.bill.total}"
    :repair(offer) => "repair {offer.bill.total}"
    :withdraw(_) => "withdraw"
  }
}

test "an offer that stands gives way only to a cheaper one, or a fuller one at the same price" {
  var subscription = Subscription(one_or_two_hats(budget: 20))
  expect subscription.propose(discounted_shop(), ["red"]) == "offer 15.00"
  expect subscription.propose(discounted_shop(), [each("red", "blue", "dear")]) == "nothing"
  expect subscription.propose(discounted_shop(), ["red", "blue"]) == "offer 15.00"
  expect subscription.propose(discounted_shop(), ["cheap"]) == "offer 14.99"
}

test "a broken offer is repaired, even at a higher price" {
  var subscription = Subscription(one_or_two_hats(budget: 20)), market = discounted_shop()
  expect subscription.propose(market, ["red"]) == "offer 15.00"
  _ = market.mark_sold("ann", ["red"])
  expect subscription.propose(market, ["dear"]) == "repair 16.00"
}

test "a bundle that sold during the search isn't offered, and a broken offer is withdrawn once" {
  var subscription = Subscription(one_or_two_hats(budget: 20)), market = discounted_shop()
  expect subscription.propose(market, ["red"]) == "offer 15.00"
  _ = market.mark_sold("ann", ["cheap"])
  expect subscription.propose(market, ["cheap"]) == "nothing"
  _ = market.mark_sold("ann", ["red"])
  expect subscription.propose(market, ["cheap"]) == "withdraw"
  expect subscription.propose(market, ["cheap"]) == "nothing"
}
