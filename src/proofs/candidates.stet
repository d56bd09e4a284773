// Why the listings that are left out can't make a better bundle.
part of search

// ## One wish's shortlist

spec fn is_shortlist(
  kept: [Candidate],
  rows: [TagRow],
  count: Int,
  wished: Wish,
  market: Market,
  wish_count: Int,
) -> Bool {
  0 <= count <= rows.size
    and has_unique_ids(kept)
    and (every candidate in kept {
      any i in 0..count {
        is_from(candidate, rows[i]) and is_usable(rows[i], wished, market)
      }
    })
    and every i in 0..count {
      listing = rows[i].value()
      not is_usable(rows[i], wished, market)
        or (any candidate in kept { is_from(candidate, rows[i]) })
        or count_as_good(kept, listing.grams, listing.price.units) >= wish_count
    }
}

spec fn is_usable(row: TagRow, wished: Wish, market: Market) -> Bool {
  wishes.fills(row.value(), wished) and not market.has_hold_on(row.key())
}

spec fn is_from(candidate: Candidate, row: TagRow) -> Bool {
  candidate.id == row.key().1
    and candidate.grams == row.value().grams
    and candidate.cents == row.value().price.units
    and every wish in 0..max_wishes { not candidate.fills[wish] }
}

spec fn count_as_good(kept: [Candidate], grams: Int, cents: Int) -> Int {
  kept.count(other => other.grams <= grams and other.cents <= cents)
}

proof fn leaving_a_row_out(
  kept: [Candidate],
  rows: [TagRow],
  at: Int,
  cents: Int,
  wished: Wish,
  market: Market,
  wish_count: Int,
) {
  require 0 <= at < rows.size,
    are_lightest_first(rows),
    is_shortlist(kept, rows, at, wished, market, wish_count)
  require cents == rows[at].value().price.units
  require not is_usable(rows[at], wished, market)
    or kept.count(other => other.cents <= cents) >= wish_count
  claim is_shortlist(kept, rows, at + 1, wished, market, wish_count)

  grams = rows[at].value().grams
  prove every other in kept { other.grams <= grams }
}

// With more of them than there are garments taken, one of them is free.
proof fn one_is_free(kept: [Candidate], grams: Int, cents: Int, taken: [ItemId]) {
  require has_unique_ids(kept), count_as_good(kept, grams, cents) > taken.size
  claim any other in kept {
    other.grams <= grams and other.cents <= cents and not taken.has(other.id)
  }

  if kept.last() is some(last) {
    earlier = kept[..kept.size - 1]
    if last.grams > grams or last.cents > cents {
      one_is_free(earlier, grams, cents, taken)
    } else {
      if taken.find(last.id) is some(at) { one_is_free(earlier, grams, cents, taken.without(at)) }
    }
  }
}

// Whether it's listed with this weight and price, and isn't held.
spec fn is_listed(candidate: Candidate, market: Market, seller: Seller) -> Bool {
  market.listings.row((seller, candidate.id)) is some(listing)
    and candidate.grams == listing.grams
    and candidate.cents == listing.price.units
    and not market.has_hold_on((seller, candidate.id))
}

spec fn suits(id: ItemId, wished: Wish, market: Market, seller: Seller) -> Bool {
  opaque
  market.listings.row((seller, id)) is some(listing)
    and wishes.fills(listing, wished)
    and not market.has_hold_on((seller, id))
}

// Whether the candidate is as light and as cheap as the garment, and isn't taken.
spec fn stands_in(
  candidate: Candidate,
  id: ItemId,
  taken: [ItemId],
  market: Market,
  seller: Seller,
) -> Bool {
  market.listings.row((seller, id)) is some(listing)
    and candidate.grams <= listing.grams
    and candidate.cents <= listing.price.units
    and not taken.has(candidate.id)
}

spec fn is_enough(
  kept: [Candidate],
  wished: Wish,
  market: Market,
  seller: Seller,
  wish_count: Int,
) -> Bool {
  (every candidate in kept {
    is_listed(candidate, market, seller)
      and suits(candidate.id, wished, market, seller)
      and every wish in 0..max_wishes { not candidate.fills[wish] }
  })
    and every id: ItemId {
      every taken: List<ItemId> {
        if suits(id, wished, market, seller) and taken.size < wish_count and not taken.has(id) {
          any candidate in kept { stands_in(candidate, id, taken, market, seller) }
        }
      }
    }
}

proof fn a_shortlist_is_enough(
  kept: [Candidate],
  rows: [TagRow],
  tag: Label,
  wished: Wish,
  market: Market,
  seller: Seller,
  wish_count: Int,
) {
  require market.are_tagged(rows, seller, tag), wished.tags.has(tag)
  require is_shortlist(kept, rows, rows.size, wished, market, wish_count)
  claim is_enough(kept, wished, market, seller, wish_count)

  prove every id: ItemId {
    every taken: List<ItemId> {
      if suits(id, wished, market, seller) and taken.size < wish_count and not taken.has(id) {
        any candidate in kept { stands_in(candidate, id, taken, market, seller) }
      }
    }
  } by {
    if market.listings.row((seller, id)) is some(listing) {
      if count_as_good(kept, listing.grams, listing.price.units) >= wish_count {
        one_is_free(kept, listing.grams, listing.price.units, taken)
      }
    }
  }
}

// ## All the wishes' candidates

// Whether `now` is `was`, perhaps marked as worth trying for this wish too.
spec fn is_marked(now: Candidate, was: Candidate, wish: Int) -> Bool {
  now.id == was.id
    and now.grams == was.grams
    and now.cents == was.cents
    and every w in 0..max_wishes { now.fills[w] == was.fills[w] or (w == wish and now.fills[w]) }
}

spec fn is_merged(after: [Candidate], before: [Candidate], kept: [Candidate], wish: Int) -> Bool {
  0 <= wish < max_wishes
    and (every was in before {
      any now in after { is_marked(now, was, wish) }
    })
    and (every added in kept {
      any now in after { now.id == added.id and now.fills[wish] }
    })
    and every now in after {
      before.has(now)
        or ((any added in kept { added.id == now.id })
          and ((any was in before { is_marked(now, was, wish) })
            or any added in kept { is_marked(now, added, wish) }))
    }
}

// Whether the candidates are right, and whatever suits one of the first `count` wishes has a
// stand-in among them, whichever garments the other wishes have taken.
spec fn are_enough(
  candidates: [Candidate],
  count: Int,
  market: Market,
  seller: Seller,
  wanted: WishList,
) -> Bool {
  (every candidate in candidates { is_right(candidate, market, seller, wanted) })
    and every wish in 0..count { has_stand_ins(candidates, wish, market, seller, wanted) }
}

spec fn is_right(candidate: Candidate, market: Market, seller: Seller, wanted: WishList) -> Bool {
  is_listed(candidate, market, seller) and every wish, wished in wanted.wishes {
    not candidate.fills[wish] or suits(candidate.id, wished, market, seller)
  }
}

spec fn has_stand_ins(
  candidates: [Candidate],
  wish: Int,
  market: Market,
  seller: Seller,
  wanted: WishList,
) -> Bool {
  0 <= wish < wanted.wishes.size and every id: ItemId {
    every taken: List<ItemId> {
      if suits(id, wanted.wishes[wish], market, seller)
          and taken.size < wanted.wishes.size
          and not taken.has(id) {
        any candidate in candidates {
          candidate.fills[wish] and stands_in(candidate, id, taken, market, seller)
        }
      }
    }
  }
}

proof fn one_more_wish_has_enough(
  before: [Candidate],
  after: [Candidate],
  kept: [Candidate],
  wish: Int,
  market: Market,
  seller: Seller,
  wanted: WishList,
) {
  require 0 <= wish < wanted.wishes.size, are_enough(before, wish, market, seller, wanted)
  require is_enough(kept, wanted.wishes[wish], market, seller, wanted.wishes.size),
    is_merged(after, before, kept, wish)
  claim are_enough(after, wish + 1, market, seller, wanted)
}
