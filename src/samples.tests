// A market for the tests that don't run the broker.
import ./garments { Listing }
import ./holds { Code }
import ./market { Market }
import ./offers { Pick }
import ./terms { Band }
import ./wishes { Wish, WishList }

// Ann's hat is held from the epoch, for a minute.
pub fn market_with_a_hold(code: Code) -> Market {
  var market = Market.new()
  market.set_shipping("ann", [Band { max_grams: 1_000, price: 5 }])
  market.set_hold_time("ann", 60)
  market.list("ann", "hat", Listing { price: 5, grams: 90, size: "os", tags: ["hat"] })
  wanted = WishList { wishes: [Wish { tags: ["hat"] }], enough: 1, budget: 99 }
  offer =
    offers.quote(market, "ann", wanted, [Pick { wish: 0, item: "hat" }]) else panic("no offer")
  _ = market.hold(code, offer, wanted, "cy", Moment.epoch())
  market
}
