// A slow model of the best bundle, written from the spec's words. It tries every way of giving each
// wish an item or none, and calls nothing of the broker's.

pub data Garment { id: Text, cents: Int, grams: Int, size: Text, tags: List<Text> }

pub data Shop {
  garments: List<Garment> = [],
  percent_by_count: List<(Int, Int)> = [],
  cents_by_grams: List<(Int, Int)> = [],
  held_ids: List<Text> = [],
}

pub data Wish { tags: List<Text>, sizes: List<Text> }
pub data Shopper { wishes: List<Wish>, enough: Int, budget_cents: Int }

pub fn suits(garment: Garment, wish: Wish) -> Bool {
  for tag in wish.tags {
    if not garment.tags.has(tag) { return false }
  }

  wish.sizes.size == 0 or wish.sizes.has(garment.size)
}

// Returns the total in cents, or none if the parcel is too heavy.
pub fn total(shop: Shop, bundle: [Garment]) -> Int? {
  cents = bundle.sum(garment => garment.cents)
  grams = bundle.sum(garment => garment.grams)
  percent = shop.percent_by_count.filter(tier => tier.0 <= bundle.size).max()?.1 else 0
  (_, shipping) = try shop.cents_by_grams.filter(band => band.0 >= grams).min()
  hundredths = cents * (100 - percent)
  hundredths / 100 + (if hundredths % 100 > 50 { 1 } else { 0 }) + shipping
}

// Returns the lowest total of any bundle that the shopper would take, and the most wishes that a
// bundle with that total fills.
pub fn best(shop: Shop, shopper: Shopper) -> (Int, Int)? {
  var bundles: List<List<Garment>> = [[]]
  for wish in shopper.wishes {
    for bundle in copy bundles {
      for garment in shop.garments {
        if shop.held_ids.has(garment.id) { continue }
        if suits(garment, wish) and not bundle.has(garment) { bundles.push(bundle + [garment]) }
      }
    }
  }

  bundles
    .filter(bundle => bundle.size >= shopper.enough)
    .filter_map(bundle => total(shop, bundle).map(cents => (cents, bundle.size)))
    .filter(found => found.0 <= shopper.budget_cents)
    .min_by(found => (found.0, -found.1))
}

// Returns the reason that a seller's line ends a hold of these ids for, if it does.
pub fn ending(ids: [Text], line: Str) -> Text? {
  words = line.words().list()
  named = ids.count(id => words[1..].has(id))
  if words[0] == "SOLD" and named == ids.size { return "sold" }
  if words[0] is "SOLD" | "UNLIST" and named > 0 { "broken" } else { none }
}

// Whether EXTEND brings back a hold of these garments, which ended that long ago for that reason.
pub fn comes_back(shop: Shop, accepted: [Garment], ending: Str, minutes_ago: Int) -> Bool {
  for was in accepted {
    listed = shop.garments.first_where(each => each.id == was.id) else return false
    if shop.held_ids.has(was.id) or listed.size != was.size { return false }
    if Set.of(listed.tags) != Set.of(was.tags) { return false }
  }

  ending == "expired" and minutes_ago <= 5
}
