import random
import ./garments { Listing }
import ./model
import ./money { Price }
import ./terms { Band, Tier }

fn price(cents: Int) -> Price { Money.units(cents) }

fn labels(words: [Text]) -> List<Label> {
  words.map(word => Label.of(word) else panic("bad label"))
}

// Searches the shop, and returns what offers.quote makes of the answer.
fn best_offer(shop: model.Shop, shopper: model.Shopper) -> offers.Offer? {
  var market = Market.new()
  market.set_discounts("ann", shop.percent_by_count.map(((count, percent)) => Tier {
    min_items: count,
    percent,
  }))

  market.set_shipping("ann", shop.cents_by_grams.map(((grams, cents)) => Band {
    max_grams: grams,
    price: price(cents),
  }))

  for garment in shop.garments {
    market.list("ann", garment.id, Listing {
      price: price(garment.cents),
      grams: garment.grams,
      size: garment.size,
      tags: labels(garment.tags),
    })
  }

  wanted = WishList {
    wishes: shopper.wishes.map(wish => Wish { tags: labels(wish.tags), sizes: labels(wish.sizes) }),
    enough: shopper.enough,
    budget: price(shopper.budget_cents),
  }

  picks = try cheapest(find_candidates(market, "ann", wanted), market.shop("ann").terms, wanted)
  offers.quote(market, "ann", wanted, picks) else panic("the search's bundle was refused")
}

fn garment(id: Str, cents: Int, grams: Int, tags: List<Text>) -> model.Garment {
  model.Garment { id, cents, grams, size: "m", tags }
}

// Returns the ids in the best bundle, for a shopper who wishes for one garment with each tag.
fn best_ids(shop: model.Shop, tags: [Text], enough: Int) -> Text {
  wish_list = tags.map(tag => model.Wish { tags: [tag], sizes: [] })
  offer = best_offer(shop, model.Shopper { wishes: wish_list, enough, budget_cents: 10_000 })
    else return "nothing"
  offer.lines.map(line => line.id).join(" ")
}

test "a dearer garment wins if it keeps the parcel light" {
  shop = model.Shop {
    garments: [garment("heavy", 500, 501, ["shirt"]), garment("light", 600, 500, ["shirt"])],
    cents_by_grams: [(500, 300), (2_000, 700)],
  }

  expect best_ids(shop, ["shirt"], 1) == "light"
}

test "an extra wish is filled only if its discount pays for it" {
  (coat_cents, expected) = each((1_497, "coat hat"), (1_500, "coat hat"), (1_502, "hat"))
  shop = model.Shop {
    garments: [garment("coat", coat_cents, 900, ["coat"]), garment("hat", 1_000, 90, ["hat"])],
    percent_by_count: [(2, 60)],
    cents_by_grams: [(2_000, 700)],
  }

  expect best_ids(shop, ["coat", "hat"], 1) == expected
}

test "a garment that suits two wishes goes to the one that needs it, and never to both" {
  var shop = model.Shop {
    garments: [garment("both", 100, 100, ["shirt", "wool"])],
    cents_by_grams: [(2_000, 700)],
  }

  expect best_ids(shop, ["shirt", "wool"], 2) == "nothing"
  shop.garments.push(garment("plain", 900, 100, ["shirt"]))
  expect best_ids(shop, ["shirt", "wool"], 2) == "plain both"
}

// There are few tags, so that wishes compete for garments. With a small `scale`, there are many
// ties, and many parcels that are exactly at a band's limit.
fn random_shop(edit rng: random.Rng, garment_count: Int, scale: Int) -> model.Shop {
  var shop = model.Shop {}, grams = 0, cents = 0
  for number in 0..garment_count {
    tags: List<Text> = ["t{rng.below(3)}", "t{rng.below(3)}"]
    plain = garment("g{number}", rng.below(scale), 1 + rng.below(scale), tags)
    shop.garments.push(model.Garment { ..plain, size: "s{rng.below(2)}" })
  }

  for count in 1..=max_wishes {
    if rng.below(2) == 0 { shop.percent_by_count.push((count, rng.below(101))) }
  }

  for _ in 0..1 + rng.below(4) {
    grams += 1 + rng.below(scale)
    cents += rng.below(scale)
    shop.cents_by_grams.push((grams, cents))
  }

  shop
}

fn random_shopper(edit rng: random.Rng, wish_count: Int, scale: Int) -> model.Shopper {
  var wish_list = List<model.Wish>()
  for _ in 0..wish_count {
    var wish = model.Wish { tags: ["t{rng.below(3)}"], sizes: [] }
    if rng.below(4) == 0 { wish.tags.push("t{rng.below(3)}") }
    for _ in 0..rng.below(3) { wish.sizes.push("s{rng.below(2)}") }
    wish_list.push(wish)
  }

  enough = 1 + rng.below(wish_count)
  model.Shopper { wishes: wish_list, enough, budget_cents: rng.below(scale * (enough + 2)) }
}

test "the search agrees with trying every bundle" {
  (wish_count, garment_count) = each((1, 20), (2, 30), (3, 20), (4, 12), (5, 9), (6, 8))
  scale = each(4, 1_000)
  var rng = random.new(1), offer_count = 0
  for _ in 0..150 {
    shop = random_shop(edit rng, garment_count, scale)
    shopper = random_shopper(edit rng, wish_count, scale)
    found = best_offer(shop, shopper).map(offer => (offer.bill.total.units, offer.lines.size))
    expect found == model.best(shop, shopper)
    if found is not none { offer_count += 1 }
  }

  expect 30 < offer_count < 150  // Both outcomes have to be tried.
}
