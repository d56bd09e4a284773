// Ann's hat shop, for the tests that don't run the broker.
import ./garments { ItemId, Listing }
import ./hold_rules { Code }
import ./market { Market }
import ./money { Price }
import ./offers { Offer, Pick }
import ./terms { Band }
import ./wishes { Wish, WishList }

pub fn hat(price: Price = 5) -> Listing { Listing { price, grams: 90, size: "os", tags: ["hat"] } }

// Ann has hats named "0" to "29", ships them for 5.00, and allows holds for a minute.
pub fn hat_shop() -> Market {
  var market = Market.new()
  market.set_shipping("ann", [Band { max_grams: 1_000, price: 5 }])
  market.set_hold_time("ann", 60)
  for number in 0..30 { market.list("ann", "{number}", hat()) }
  market
}

pub fn one_or_two_hats(budget: Price = 99) -> WishList {
  WishList { wishes: List.filled(2, Wish { tags: ["hat"] }), enough: 1, budget }
}

// Picks the first id for the first wish, and so on.
pub fn in_order(ids: [ItemId]) -> List<Pick> {
  List.filled_by(ids.size, wish => Pick { wish, id: ids[wish] })
}

pub fn offer_of(market: Market, ids: [ItemId]) -> Offer? {
  offers.quote(market, "ann", one_or_two_hats(), in_order(ids))
}

// Holds the offer from the epoch.
pub fn accept(edit market: Market, code: Code, offer: Offer?) {
  offered = offer else panic("no offer")
  _ = market.hold(code, offered, one_or_two_hats(), "cy@example.org", Moment.epoch())
}

// Hat "0" is held from the epoch, for a minute.
pub fn market_with_a_hold(code: Code) -> Market {
  var market = hat_shop()
  accept(edit market, code, offer_of(market, ["0"]))
  market
}
