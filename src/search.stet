// Finds the cheapest bundle among one seller's listings. It only proposes: offers.quote decides.
//
// The cheapest item for each wish isn't always the answer. A dearer one may keep the parcel in a
// lighter band, one more item may earn a discount, and a garment may be the only one for two
// wishes. So for each set of wishes, the search keeps every way of filling it that no other way
// beats on both weight and price. That's at most one for each gram that a parcel may weigh.
import ./garments { Grams, ItemId }
import ./market { Market, Seller }
import ./money { Money }
import ./offers { Pick }
import ./terms { Terms }
import ./wishes { max_wishes, WishList }

// A listing, with whether it's worth trying for each wish.
pub data Candidate {
  item: ItemId,
  grams: Grams,
  cents: Int,
  fills: [Bool; max_wishes] = [false; max_wishes],
}

// One way to fill a set of wishes. For each wish in the set, `chosen` has a candidate's position.
data Filling { grams: Int, cents: Int, chosen: [u16; max_wishes] }

// The fillings of one set of wishes, each heavier and cheaper than the one before.
type Front = List<Filling>

// A set of wishes is a number, with one bit for each.
fn has_wish(set: Int, wish: Int) -> Bool { ((set >> wish) & 1) == 1 }

// Returns the listings that the best bundle may need. A listing isn't needed for a wish if the wish
// has as many others as there are wishes, each as light and as cheap. In any bundle, one of those
// would be free to take its place.
pub fn candidates(market: Market, seller: Seller, wanted: WishList) -> List<Candidate> {
  wish_count = wanted.wishes.size
  var found = Map<ItemId, Candidate>()
  for wish, wished in wanted.wishes {
    rarest_tag =
      wished.tags.min_by(tag => market.tagged(seller, tag).count()) else panic("a wish has a tag")
    var lowest_cents = List<Int>()  // In order.
    for row in market.tagged(seller, rarest_tag) {
      (cents, grams) = row.read(listing => (listing.price.units, listing.grams))
      rank = lowest_cents.count(other => other <= cents)
      if rank == wish_count or not row.read(listing => wished.is_filled_by(listing)) { continue }
      lowest_cents.insert(rank, cents)
      lowest_cents.truncate(wish_count)

      item = row.key().1
      found.get_or_insert(item, Candidate { item, grams, cents }).fills[wish] = true
    }
  }

  found.values()
}

// Returns the bundle with the lowest total that fills enough wishes within the budget. If several
// cost the same, it's one that fills the most wishes.
pub fn cheapest(items: [Candidate], shop_terms: Terms, wanted: WishList) -> List<Pick>? {
  max_grams = (try shop_terms.bands.last()).max_grams
  var best: List<Pick>? = none, best_total: Money = wanted.budget
  for set, front in fronts_by_set(items, wanted.wishes.size, max_grams) {
    filled = List.filled_by(wanted.wishes.size, wish => wish).filter(wish => has_wish(set, wish))
    if filled.size < wanted.enough { continue }
    for filling in front {
      bill = shop_terms.bill(filled.size, Money.units(filling.cents), filling.grams)
        else panic("a front has only parcels that can be shipped")
      if bill.total < best_total
          or (bill.total == best_total and filled.size > (best?.size else 0)) {
        best = filled.map(wish => Pick { wish, item: items[Int(filling.chosen[wish])].item })
        best_total = bill.total
      }
    }
  }

  best
}

fn fronts_by_set(items: [Candidate], wish_count: Int, max_grams: Int) -> List<Front> {
  var fronts = List.filled(1 << wish_count, Front())
  fronts[0].push(Filling { grams: 0, cents: 0, chosen: [0; max_wishes] })
  for position, item in items {
    // Going down, a set is extended before it gains this item, so no filling has the item twice.
    for set in reverse 0..fronts.size {
      for wish in 0..wish_count {
        if has_wish(set, wish) or not item.fills[wish] { continue }
        var extended = Front()
        for filling in fronts[set] {
          if filling.grams + item.grams > max_grams { break }
          extended.push(filling.with_item(wish, u16(position), item))
        }

        larger = set | (1 << wish)
        fronts[larger] = merge(fronts[larger], extended)
      }
    }
  }

  fronts
}

fn Filling.with_item(self, wish: Int, position: u16, item: Candidate) -> Filling {
  var chosen = @chosen
  chosen[wish] = position
  Filling { grams: @grams + item.grams, cents: @cents + item.cents, chosen }
}

// Returns the fillings of both fronts, without those that another one beats or equals.
fn merge(first: [Filling], second: [Filling]) -> Front {
  var merged = Front(), i = 0, j = 0
  while i < first.size or j < second.size {
    takes_first = j == second.size
      or (i < first.size and (first[i].grams, first[i].cents) <= (second[j].grams, second[j].cents))
    next = if takes_first { first[i] } else { second[j] }
    if takes_first { i += 1 } else { j += 1 }
    if merged.last() is some(last) and last.cents <= next.cents { continue }
    merged.push(next)
  }

  merged
}
