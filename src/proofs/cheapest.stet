// Why the best filling in the fronts is the best bundle of candidates.
part of search

spec fn is_best_so_far(
  best: List<Pick>?,
  total: Int,
  candidates: [Candidate],
  shop_terms: Terms,
  wanted: WishList,
) -> Bool {
  picks = best else return total == wanted.budget.units
  total <= wanted.budget.units
    and (not has_unique_ids(candidates)
      or (is_affordable(picks, candidates, shop_terms, wanted)
        and total == total_in(candidates, shop_terms, picks)))
}

// Whether a bundle with this total and size is as good as each filling of `count` wishes.
spec fn beats_all(total: Int, size: Int, front: [Filling], count: Int, shop_terms: Terms) -> Bool {
  every filling in front {
    is_as_good(total, size, shop_terms.total(count, filling.cents, filling.grams), count)
  }
}

spec fn wishes_in(set: Int) -> [Int] { range_list(0, max_wishes).filter(wish => is_in(set, wish)) }

proof fn the_wishes_in_a_set(set: Int, wish_count: Int) {
  require 1 <= wish_count <= max_wishes, 0 <= set < 1 << wish_count
  claim every wish in wish_count..max_wishes { not is_in(set, wish) } by {
    cases wish
    cases wish_count
  }

  claim wishes_in(set) == range_list(0, wish_count).filter(wish => is_in(set, wish))
  claim wishes_in(set).size == size_of(set)
}

proof fn a_filling_is_a_choice(
  picks: [Pick],
  filling: Filling,
  candidates: [Candidate],
  set: Int,
  wish_count: Int,
) {
  require 1 <= wish_count <= max_wishes, 0 <= set < 1 << wish_count
  require has_unique_ids(candidates), is_filling(filling, candidates, candidates.size, set)
  require picks.size == wishes_in(set).size,
    every i, pick in picks {
      pick.wish == wishes_in(set)[i]
        and pick.wish < max_wishes
        and pick.id == candidates.get(Int(filling.chosen[pick.wish]))?.id
    }

  claim is_choice(picks, candidates, candidates.size, wish_count)
  claim grams_in(candidates, picks) == filling.grams
    and cents_in(candidates, picks) == filling.cents

  unfold is_filling(filling, candidates, candidates.size, set)
  the_wishes_in_a_set(set, wish_count)
  prove every pick in picks { is_in(set, pick.wish) }
  prove every pick in picks {
    position_of(candidates, pick.id) == filling.chosen[pick.wish]
  }

  prove every j in 0..picks.size {
    every i in 0..j { picks[i].wish < picks[j].wish }
  }

  prove grams_in(candidates, picks)
    == wishes_in(set).sum(wish => grams_for(filling, candidates, set, wish))
  prove cents_in(candidates, picks)
    == wishes_in(set).sum(wish => cents_for(filling, candidates, set, wish))
}

// A rival's set has a filling that's as light and as cheap, and the best is as good as that one.
proof fn no_rival_is_better(
  best: List<Pick>?,
  total: Int,
  fronts: [Front],
  candidates: [Candidate],
  shop_terms: Terms,
  wanted: WishList,
  max_grams: Int,
) {
  spec size = best?.size else 0

  require shop_terms.bands.last()?.max_grams == max_grams
  require are_complete(fronts, candidates, candidates.size, wanted.wishes.size, max_grams)
  require every set, front in fronts {
    size_of(set) < wanted.enough or beats_all(total, size, front, size_of(set), shop_terms)
  }

  claim every rival: List<Pick> {
    if is_affordable(rival, candidates, shop_terms, wanted) {
      is_as_good(total, size, total_in(candidates, shop_terms, rival), rival.size)
    }
  } by {
    picks_make_a_set(rival, wanted.wishes.size)
    (grams, cents) = (grams_in(candidates, rival), cents_in(candidates, rival))
    front = fronts[set_of(rival)]
    if front.first_where(each => each.grams <= grams and each.cents <= cents) is some(filling) {
      terms.less_never_costs_more(
        shop_terms, rival.size, filling.cents, filling.grams, cents, grams,
      )
    }
  }
}
