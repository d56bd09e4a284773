import ./money { Price }
import ./samples { in_order }
import ./terms { Band, Tier }
import ./wishes { Wish }

fn sample_market() -> Market {
  var market = Market.new()
  market.set_discounts("ann", [Tier { min_items: 2, percent: 10 }])
  market.set_shipping("ann", [Band { max_grams: 1_000, price: 5 }])
  market.list("ann", "red", Listing { price: 12, grams: 300, size: "m", tags: ["shirt", "wool"] })
  market.list("ann", "blue", Listing { price: 8, grams: 200, size: "l", tags: ["shirt"] })
  market.list("ann", "coat", Listing { price: 1, grams: 900, size: "m", tags: ["wool"] })
  market
}

// Any shirt, and something of wool in size m.
fn sample_wishes(budget: Price = 23) -> WishList {
  WishList {
    wishes: [Wish { tags: ["shirt"] }, Wish { tags: ["wool"], sizes: ["m"] }],
    enough: 2,
    budget,
  }
}

test "a bundle may use the whole budget, but not a cent more" {
  picks = in_order(["blue", "red"])
  expect quote(sample_market(), "ann", sample_wishes(23), picks)?.bill
    == Bill { subtotal: 20, discount: 2, shipping: 5, total: 23 }
  expect quote(sample_market(), "ann", sample_wishes(22.99), picks) is none
}

test "a wrong proposal is refused, however large the budget" {
  picks = each(
    in_order([]),
    in_order(["blue"]),
    in_order(["red", "red"]),
    in_order(["red", "blue"]),
    in_order(["blue", "coat"]),
    in_order(["blue", "missing"]),
    in_order(["blue", "red", "coat"]),
    [Pick { wish: 0, id: "blue" }, Pick { wish: 0, id: "red" }],
  )
  expect quote(sample_market(), "ann", sample_wishes(1_000), picks) is none
}

test "an offer stands until something in it changes" {
  var market = sample_market()
  offer = quote(market, "ann", sample_wishes(), in_order(["blue", "red"])) else panic("no offer")
  _ = market.mark_sold("ann", ["coat"])
  expect offer.still_stands(market, sample_wishes())

  match each(0..4) {
    0 => _ = market.mark_sold("ann", ["red"])
    1 => _ = market.unlist("ann", "blue")
    2 => market.set_shipping("ann", [Band { max_grams: 1_000, price: 4.99 }])
    else => market.set_discounts("ann", [])
  }

  expect not offer.still_stands(market, sample_wishes())
}
