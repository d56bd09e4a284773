// Finds the cheapest bundle among one seller's listings. It only proposes, since the market may
// change meanwhile: offers.quote decides.
//
// The cheapest garment for each wish isn't always the answer. A dearer one may keep the parcel in a
// lighter band, one more may earn a discount, and a garment may be the only one for two
// wishes. So for each set of wishes, the search keeps every way of filling it that no other way
// beats on both weight and price. That's at most one for each gram that a parcel may weigh.
part proofs/candidates, proofs/cheapest, proofs/exchange, proofs/fronts

import ./garments { Grams, ItemId, Label }
import ./market { are_lightest_first, Market, Seller, TagRow }
import ./money { Money }
import ./offers { has_no_repeats, may_offer, Pick, total_of }
import ./terms { Terms }
import ./wishes { max_wishes, Wish, WishList }

// The two steps of the search find a bundle whenever there is one, and no other is better.
pub proof fn finds_the_best(
  market: Market,
  seller: Seller,
  wanted: WishList,
  candidates: List<Candidate>,
  found: List<Pick>?,
) {
  require market.is_searchable(seller)
  require find_candidates(market, seller, wanted) == candidates
  require cheapest(candidates, market.terms_of(seller), wanted) == found
  claim is_best(found, market, seller, wanted)

  the_best_candidates_are_best(found, candidates, market, seller, wanted)
}

// Whether this bundle may be offered and is as good as any that may, or there's no such bundle.
pub spec fn is_best(found: List<Pick>?, market: Market, seller: Seller, wanted: WishList) -> Bool {
  picks = found else return every rival: List<Pick> { not may_offer(market, seller, wanted, rival) }
  may_offer(market, seller, wanted, picks) and every rival: List<Pick> {
    if may_offer(market, seller, wanted, rival) {
      is_as_good(
        total_of(market, seller, picks),
        picks.size,
        total_of(market, seller, rival),
        rival.size,
      )
    }
  }
}

// A listing, with whether it's worth trying for each wish.
pub data Candidate {
  id: ItemId,
  grams: Grams,
  cents: Int,
  fills: [Bool; max_wishes] = [false; max_wishes],
}

// One way to fill a set of wishes. For each wish in the set, `chosen` has a candidate's position.
data Filling { grams: Int, cents: Int, chosen: [u16; max_wishes] }

// The fillings of one set of wishes, each heavier and cheaper than the one before.
type Front = List<Filling>

// A set of wishes is a number, with one bit for each.
fn has_wish(set: Int, wish: Int) -> Bool {
  claim if 0 <= set < 1 << max_wishes and 0 <= wish < max_wishes { result == is_in(set, wish) }

  ((set >> wish) & 1) == 1
}

fn list_wishes(set: Int, wish_count: Int) -> List<Int> {
  proved require 1 <= wish_count <= max_wishes and 0 <= set < 1 << wish_count
  claim result == wishes_in(set) and result.size == size_of(set)

  proof the_wishes_in_a_set(set, wish_count)
  var listed = List<Int>()
  for wish in 0..wish_count {
    invariant listed == range_list(0, wish).filter(each => is_in(set, each))

    if has_wish(set, wish) { listed.push(wish) }
  }

  listed
}

// Whether `find_candidates` has any listings to read. This reads none, so it's quick in any shop.
pub fn has_leads(market: Market, seller: Seller, wanted: WishList) -> Bool {
  wanted.wishes.any(wished => wished.tags.all(tag => market.tagged(seller, tag).count() > 0))
}

// Returns the listings that the best bundle may need.
pub fn find_candidates(market: Market, seller: Seller, wanted: WishList) -> List<Candidate> {
  claim has_unique_ids(result)
  claim if market.is_indexed(seller) {
    are_enough(result, wanted.wishes.size, market, seller, wanted)
  }

  var found = Map<ItemId, Candidate>()
  for wish, wished in wanted.wishes {
    rarest_tag =
      wished.tags.min_by(tag => market.tagged(seller, tag).count()) else panic("a wish has a tag")
    rows = market.tagged_rows(seller, rarest_tag)
    kept = shortlist(rows, wished, market, wanted.wishes.size)
    spec before = found.values()
    add_for_wish(edit found, kept, wish)
    proof if market.is_indexed(seller) {
      a_shortlist_is_enough(kept, rows, rarest_tag, wished, market, seller, wanted.wishes.size)
      one_more_wish_has_enough(before, found.values(), kept, wish, market, seller, wanted)
    }
  }

  found.values()
}

// Returns the unheld rows that a wish may need, given that they're in order of weight. A listing
// isn't needed if the wish has as many others as there are wishes, each as light and as cheap. In
// any bundle, one of those would be free to take its place.
fn shortlist(rows: [TagRow], wished: Wish, market: Market, wish_count: Int) -> List<Candidate> {
  claim if are_lightest_first(rows) {
    is_shortlist(result, rows, rows.size, wished, market, wish_count)
  }

  var kept = List<Candidate>(), lowest_cents = List<Int>()  // In order.
  for done, row in rows {
    invariant if are_lightest_first(rows) {
      is_shortlist(kept, rows, done, wished, market, wish_count)
    }

    invariant every limit: Int {
      lowest_cents.count(other => other <= limit) <= kept.count(other => other.cents <= limit)
    }

    (cents, grams) = row.read(listing => (listing.price.units, listing.grams))
    rank = lowest_cents.count(other => other <= cents)
    if rank == wish_count
        or not row.read(listing => wished.is_filled_by(listing))
        or market.is_held(row.key()) {
      proof if are_lightest_first(rows) {
        leaving_a_row_out(kept, rows, done, cents, wished, market, wish_count)
      }

      continue
    }

    candidate = Candidate { id: row.key().1, grams, cents }
    kept.push(candidate)
    lowest_cents.insert(rank, cents)

    spec longer = lowest_cents
    lowest_cents.truncate(wish_count)
    prove every limit: Int {
      lowest_cents.count(other => other <= limit) <= longer.count(other => other <= limit)
    }
  }

  kept
}

// Marks each of these as worth trying for the wish, and adds those that are new.
fn add_for_wish(edit found: Map<ItemId, Candidate>, kept: [Candidate], wish: Int) {
  proved require 0 <= wish < max_wishes
  proved require every id, candidate in found { candidate.id == id }
  claim every id, candidate in found { candidate.id == id }
  claim is_merged(found.values(), (old found).values(), kept, wish)

  for done, candidate in kept {
    invariant every id, each in found { each.id == id }
    invariant every id, was in old found {
      found.get(id) is some(now) and is_marked(now, was, wish)
    }

    invariant every i in 0..done { found.get(kept[i].id) is some(now) and now.fills[wish] }
    invariant every id, now in found {
      (old found).get(id) == now
        or ((any i in 0..done { kept[i].id == id })
          and ((old found).has(id) or any i in 0..done { is_marked(now, kept[i], wish) }))
    }

    found.get_or_insert(candidate.id, candidate).fills[wish] = true
  }
}

// Returns the bundle with the lowest total that fills enough wishes within the budget. If several
// cost the same, it's one that fills the most wishes.
pub fn cheapest(candidates: [Candidate], shop_terms: Terms, wanted: WishList) -> List<Pick>? {
  claim if has_unique_ids(candidates) { is_best_of(result, candidates, shop_terms, wanted) }

  max_grams = (try shop_terms.bands.last()).max_grams
  fronts = fronts_by_set(candidates, wanted.wishes.size, max_grams)
  var best: List<Pick>? = none, best_total: Money = wanted.budget
  for set, front in fronts {
    filled = list_wishes(set, wanted.wishes.size)
    if filled.size < wanted.enough { continue }
    for done, filling in front {
      invariant is_best_so_far(best, best_total.units, candidates, shop_terms, wanted)

      // The best so far is as good as each filling of the earlier sets, and of this one so far.
      invariant every s in 0..set {
        size_of(s) < wanted.enough
          or beats_all(best_total.units, best?.size else 0, fronts[s], size_of(s), shop_terms)
      }

      invariant beats_all(
        best_total.units,
        best?.size else 0,
        front[..done],
        size_of(set),
        shop_terms,
      )

      bill = shop_terms.bill(filled.size, Money.units(filling.cents), filling.grams)
        else panic("a front has only parcels that can be shipped")
      if bill.total < best_total
          or (bill.total == best_total and filled.size > (best?.size else 0)) {
        picks = filled.map(wish => Pick { wish, id: candidates[Int(filling.chosen[wish])].id })
        proof if has_unique_ids(candidates) {
          a_filling_is_a_choice(picks, filling, candidates, set, wanted.wishes.size)
        }

        best = picks
        best_total = bill.total
      }
    }
  }

  proof no_rival_is_better(
    best, best_total.units, fronts, candidates, shop_terms, wanted, max_grams,
  )
  best
}

fn fronts_by_set(candidates: [Candidate], wish_count: Int, max_grams: Int) -> List<Front> {
  proved require 1 <= wish_count <= max_wishes and max_grams >= 0
  claim result.size == 1 << wish_count
  claim are_sound(result, candidates, candidates.size)
  claim are_complete(result, candidates, candidates.size, wish_count, max_grams)

  var fronts = List.filled(1 << wish_count, Front())
  fronts[0].push(Filling { grams: 0, cents: 0, chosen: [0; max_wishes] })
  proof the_empty_filling_starts(fronts, candidates, wish_count, max_grams)
  for position, candidate in candidates {
    spec before = fronts
    add_candidate(edit fronts, u16(position), candidate, wish_count, max_grams)
    proof a_candidate_keeps_them_sound(before, fronts, candidates, u16(position), wish_count)
    proof a_candidate_keeps_them_complete(
      before, fronts, candidates, position, wish_count, max_grams,
    )
  }

  fronts
}

// Adds the fillings that have this candidate.
fn add_candidate(
  edit fronts: List<Front>,
  position: u16,
  candidate: Candidate,
  wish_count: Int,
  max_grams: Int,
) {
  proved require 1 <= wish_count <= max_wishes and fronts.size == 1 << wish_count
  proved require every front in fronts { is_by_weight(front) }
  claim fronts.size == old fronts.size
  claim every front in fronts { is_by_weight(front) }
  claim every set, front in fronts { comes_from(front, old fronts, set, position, candidate) }
  claim every set, front in fronts { covers_all(front, (old fronts)[set]) }
  claim every set in 0..fronts.size {
    every wish in 0..wish_count {
      has_tried(fronts, (old fronts)[set], set, wish, candidate, max_grams)
    }
  }

  // Going down, a set is extended before it gains this candidate, so no filling has the candidate
  // twice.
  for set in reverse 0..fronts.size {
    invariant every front in fronts { is_by_weight(front) }

    for wish in 0..wish_count {
      invariant every s in 0..set + 1 { fronts[s] == (old fronts)[s] }
      invariant every s, front in fronts { covers_all(front, (old fronts)[s]) }
      invariant every s in set + 1..fronts.size {
        every w in 0..wish_count {
          has_tried(fronts, (old fronts)[s], s, w, candidate, max_grams)
        }
      }

      invariant every w in 0..wish {
        has_tried(fronts, (old fronts)[set], set, w, candidate, max_grams)
      }

      if has_wish(set, wish) or not candidate.fills[wish] { continue }
      extended = extend(fronts[set], wish, position, candidate, max_grams)
      larger = set | (1 << wish)
      proof adding_a_wish(set, wish, wish_count)
      fronts[larger] = merge(fronts[larger], extended)
    }
  }
}

// Returns each filling with this candidate added for the wish, unless that makes it too heavy.
fn extend(
  front: [Filling],
  wish: Int,
  position: u16,
  candidate: Candidate,
  max_grams: Int,
) -> Front {
  proved require is_by_weight(front) and 0 <= wish < max_wishes
  claim is_by_weight(result)
  claim every longer in result {
    any filling in front { extends(longer, filling, wish, position, candidate) }
  }

  claim covers_extended(result, front, candidate, max_grams)

  var extended = Front()
  for filling in front {
    if filling.grams + candidate.grams > max_grams { break }
    extended.push(filling.with_candidate(wish, position, candidate))
  }

  extended
}

fn Filling.with_candidate(self, wish: Int, position: u16, candidate: Candidate) -> Filling {
  var chosen = @chosen
  chosen[wish] = position
  Filling { grams: @grams + candidate.grams, cents: @cents + candidate.cents, chosen }
}

// Returns the fillings of both fronts, without those that another one beats or equals.
fn merge(first: [Filling], second: [Filling]) -> Front {
  proved require is_by_weight(first) and is_by_weight(second)
  claim is_by_weight(result)
  claim every filling in result { first.has(filling) or second.has(filling) }
  claim covers_all(result, first) and covers_all(result, second)

  var merged = Front(), i = 0, j = 0
  while i < first.size or j < second.size {
    invariant every filling in merged {
      (i == first.size or filling.grams <= first[i].grams)
        and (j == second.size or filling.grams <= second[j].grams)
    }

    // Each filling that has been passed was kept, or else one that beats it was.
    invariant every k in 0..i { covers(merged, first[k].grams, first[k].cents) }

    takes_first = j == second.size
      or (i < first.size and (first[i].grams, first[i].cents) <= (second[j].grams, second[j].cents))
    next = if takes_first { first[i] } else { second[j] }
    if takes_first { i += 1 } else { j += 1 }
    if merged.last() is some(last) and last.cents <= next.cents { continue }
    merged.push(next)
  }

  merged
}

// ## Bundles of candidates

// Whether a bundle with this total and size costs less than the other, or the same and is no
// smaller.
pub spec fn is_as_good(total: Int, size: Int, other_total: Int, other_size: Int) -> Bool {
  total < other_total or (total == other_total and size >= other_size)
}

// This is `is_best`, for bundles of these candidates.
spec fn is_best_of(
  found: List<Pick>?,
  candidates: [Candidate],
  shop_terms: Terms,
  wanted: WishList,
) -> Bool {
  picks = found
    else return every rival: List<Pick> { not is_affordable(rival, candidates, shop_terms, wanted) }
  is_affordable(picks, candidates, shop_terms, wanted) and every rival: List<Pick> {
    if is_affordable(rival, candidates, shop_terms, wanted) {
      is_as_good(
        total_in(candidates, shop_terms, picks),
        picks.size,
        total_in(candidates, shop_terms, rival),
        rival.size,
      )
    }
  }
}

spec fn has_unique_ids(candidates: [Candidate]) -> Bool {
  every j in 0..candidates.size {
    every i in 0..j { candidates[i].id != candidates[j].id }
  }
}

spec fn is_affordable(
  picks: [Pick],
  candidates: [Candidate],
  shop_terms: Terms,
  wanted: WishList,
) -> Bool {
  picks.size >= wanted.enough
    and is_choice(picks, candidates, candidates.size, wanted.wishes.size)
    and shop_terms.ships(grams_in(candidates, picks))
    and total_in(candidates, shop_terms, picks) <= wanted.budget.units
}

spec fn total_in(candidates: [Candidate], shop_terms: Terms, picks: [Pick]) -> Int {
  shop_terms.total(picks.size, cents_in(candidates, picks), grams_in(candidates, picks))
}

// Whether each pick is one of the first `count` candidates, and one that's worth trying for its
// wish.
spec fn is_choice(picks: [Pick], candidates: [Candidate], count: Int, wish_count: Int) -> Bool {
  has_no_repeats(picks) and every pick in picks {
    at = position_of(candidates, pick.id)
    pick.wish < min(wish_count, max_wishes)
      and at < min(count, candidates.size)
      and candidates[at].fills[pick.wish]
  }
}

spec fn position_of(candidates: [Candidate], id: ItemId) -> Int {
  opaque

  claim 0 <= result <= candidates.size
  claim if result < candidates.size { candidates[result].id == id }
  claim every i in 0..result { candidates[i].id != id }

  candidates.find_where(candidate => candidate.id == id) else candidates.size
}

spec fn grams_in(candidates: [Candidate], picks: [Pick]) -> Int {
  picks.sum(pick => candidates.get(position_of(candidates, pick.id))?.grams else 0)
}

spec fn cents_in(candidates: [Candidate], picks: [Pick]) -> Int {
  picks.sum(pick => candidates.get(position_of(candidates, pick.id))?.cents else 0)
}
