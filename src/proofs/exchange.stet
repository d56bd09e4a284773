// Why the best bundle of candidates is the best in the shop. In any other, each garment in turn can
// be exchanged for a candidate, and the total never goes up.
part of search

spec fn is_candidate(pick: Pick, candidates: [Candidate]) -> Bool {
  pick.wish < max_wishes
    and any candidate in candidates { candidate.id == pick.id and candidate.fills[pick.wish] }
}

spec fn stands_for_the_shop(
  candidates: [Candidate],
  market: Market,
  seller: Seller,
  wanted: WishList,
) -> Bool {
  has_unique_ids(candidates)
    and are_enough(candidates, wanted.wishes.size, market, seller, wanted)
    and every candidate in candidates { market.sales.row((seller, candidate.id)) is none }
}

// A bundle of candidates is judged alike by the search and by the check on offers.
proof fn candidates_are_priced_as_listed(
  picks: [Pick],
  candidates: [Candidate],
  market: Market,
  seller: Seller,
  wanted: WishList,
) {
  require stands_for_the_shop(candidates, market, seller, wanted),
    every pick in picks { is_candidate(pick, candidates) }

  spec shop_terms = market.terms_of(seller)
  claim total_in(candidates, shop_terms, picks) == total_of(market, seller, picks)
  claim is_affordable(picks, candidates, shop_terms, wanted)
    == may_offer(market, seller, wanted, picks)

  prove grams_in(candidates, picks) == offers.grams_of(market, seller, picks)
  prove cents_in(candidates, picks) == offers.cents_of(market, seller, picks)
  prove every pick in picks {
    offers.is_on_sale_for(market, seller, wanted, pick) == (pick.wish < wanted.wishes.size)
  }
}

// The ids of all the picks but one.
spec fn other_ids(picks: [Pick], at: Int) -> [ItemId] {
  require 0 <= at < picks.size

  picks.without(at).map(pick => pick.id)
}

proof fn one_exchange(
  picks: [Pick],
  at: Int,
  candidate: Candidate,
  market: Market,
  seller: Seller,
  wanted: WishList,
) {
  require 0 <= at < picks.size, may_offer(market, seller, wanted, picks)
  require is_right(candidate, market, seller, wanted),
    candidate.fills[picks[at].wish],
    market.sales.row((seller, candidate.id)) is none
  require stands_in(candidate, picks[at].id, other_ids(picks, at), market, seller)

  spec better = picks.with_item_at(at, Pick { wish: picks[at].wish, id: candidate.id })
  claim may_offer(market, seller, wanted, better)
  claim total_of(market, seller, better) <= total_of(market, seller, picks)

  prove every i in 0..picks.size {
    i == at or other_ids(picks, at)[if i < at { i } else { i - 1 }] == picks[i].id
  }

  // The candidate is as light and as cheap as the garment that it replaces, so the whole bundle is.
  terms.less_never_costs_more(
    market.terms_of(seller),
    picks.size,
    offers.cents_of(market, seller, better),
    offers.grams_of(market, seller, better),
    offers.cents_of(market, seller, picks),
    offers.grams_of(market, seller, picks),
  )
}

// The first `done` of the rival's picks are candidates already.
proof fn exchanging_the_rest(
  rival: [Pick],
  done: Int,
  found: List<Pick>?,
  candidates: [Candidate],
  market: Market,
  seller: Seller,
  wanted: WishList,
) {
  require stands_for_the_shop(candidates, market, seller, wanted),
    is_best_of(found, candidates, market.terms_of(seller), wanted)
  require may_offer(market, seller, wanted, rival), 0 <= done <= rival.size <= wanted.wishes.size
  require every i in 0..done { is_candidate(rival[i], candidates) }
  decreases rival.size - done
  claim found is some(picks)
    and is_as_good(
      total_in(candidates, market.terms_of(seller), picks),
      picks.size,
      total_of(market, seller, rival),
      rival.size,
    )

  if done == rival.size {
    candidates_are_priced_as_listed(rival, candidates, market, seller, wanted)
    return
  }

  pick = rival[done]
  taken = other_ids(rival, done)
  prove suits(pick.id, wanted.wishes[pick.wish], market, seller) and not taken.has(pick.id)

  if candidates.first_where(
    each => each.fills[pick.wish] and stands_in(each, pick.id, taken, market, seller)
  ) is some(candidate) {
    one_exchange(rival, done, candidate, market, seller, wanted)
    better = rival.with_item_at(done, Pick { wish: pick.wish, id: candidate.id })
    exchanging_the_rest(better, done + 1, found, candidates, market, seller, wanted)
  }
}

proof fn the_best_candidates_are_best(
  found: List<Pick>?,
  candidates: [Candidate],
  market: Market,
  seller: Seller,
  wanted: WishList,
) {
  require stands_for_the_shop(candidates, market, seller, wanted),
    is_best_of(found, candidates, market.terms_of(seller), wanted)
  claim is_best(found, market, seller, wanted)

  if found is some(picks) {
    candidates_are_priced_as_listed(picks, candidates, market, seller, wanted)
  }

  prove every rival: List<Pick> {
    if may_offer(market, seller, wanted, rival) {
      found is some(picks)
        and is_as_good(
          total_of(market, seller, picks),
          picks.size,
          total_of(market, seller, rival),
          rival.size,
        )
    }
  } by {
    pigeonhole_in_range(rival, pick => pick.wish, 0, wanted.wishes.size)
    exchanging_the_rest(rival, 0, found, candidates, market, seller, wanted)
  }
}
