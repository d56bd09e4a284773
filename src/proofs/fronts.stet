// Why the fronts have only real fillings, and one that's as good as any choice of candidates.
part of search

// ## Sets of wishes

spec fn set_of(picks: [Pick]) -> Int { picks.sum(pick => bit(pick.wish)) }

spec fn bit(wish: Int) -> Int {
  if 0 <= wish < max_wishes { 1 << wish } else { 0 }
}

spec fn is_in(set: Int, wish: Int) -> Bool {
  opaque
  0 <= set < 1 << max_wishes and 0 <= wish < max_wishes and ((set >> wish) & 1) == 1
}

spec fn size_of(set: Int) -> Int {
  opaque
  range_list(0, max_wishes).count(wish => is_in(set, wish))
}

proof fn adding_a_wish(set: Int, wish: Int, wish_count: Int) {
  require 0 <= wish < wish_count <= max_wishes, 0 <= set < 1 << wish_count, not is_in(set, wish)
  claim set | (1 << wish) == set + bit(wish) and set < set + bit(wish) < 1 << wish_count

  claim every w in 0..max_wishes { is_in(set + bit(wish), w) == (w == wish or is_in(set, w)) }
}

proof fn picks_make_a_set(picks: [Pick], wish_count: Int) {
  require 1 <= wish_count <= max_wishes,
    has_no_repeats(picks),
    every pick in picks { pick.wish < wish_count }
  claim 0 <= set_of(picks) < 1 << wish_count
  claim every w in 0..max_wishes {
    is_in(set_of(picks), w) == any pick in picks { pick.wish == w }
  }

  claim size_of(set_of(picks)) == picks.size

  if picks.last() is some(last) {
    earlier = picks[..picks.size - 1]
    picks_make_a_set(earlier, wish_count)
    adding_a_wish(set_of(earlier), last.wish, wish_count)
    prove set_of(picks) == set_of(earlier) + bit(last.wish)
  }
}

// ## Fronts

spec fn is_by_weight(front: [Filling]) -> Bool {
  every j in 0..front.size {
    every i in 0..j { front[i].grams <= front[j].grams }
  }
}

// Whether the front has a filling that's at least this light and this cheap.
spec fn covers(front: [Filling], grams: Int, cents: Int) -> Bool {
  any filling in front { filling.grams <= grams and filling.cents <= cents }
}

spec fn covers_all(front: [Filling], others: [Filling]) -> Bool {
  every other in others { covers(front, other.grams, other.cents) }
}

spec fn covers_extended(
  front: [Filling],
  shorter: [Filling],
  candidate: Candidate,
  max_grams: Int,
) -> Bool {
  every other in shorter {
    if other.grams + candidate.grams <= max_grams {
      covers(front, other.grams + candidate.grams, other.cents + candidate.cents)
    }
  }
}

// Whether the fronts allow for adding the candidate to each of a set's fillings, for this wish.
spec fn has_tried(
  fronts: [Front],
  front: [Filling],
  set: Int,
  wish: Int,
  candidate: Candidate,
  max_grams: Int,
) -> Bool {
  if 0 <= wish < max_wishes and candidate.fills[wish] and not is_in(set, wish) {
    fronts.get(set + bit(wish)) is some(larger)
      and covers_extended(larger, front, candidate, max_grams)
  } else {
    true
  }
}

spec fn extends(
  longer: Filling,
  filling: Filling,
  wish: Int,
  position: u16,
  candidate: Candidate,
) -> Bool {
  longer.grams == filling.grams + candidate.grams
    and longer.cents == filling.cents + candidate.cents
    and every w in 0..max_wishes {
      longer.chosen[w] == if w == wish { position } else { filling.chosen[w] }
    }
}

// Whether each filling was there before, or is a smaller set's with the candidate added.
spec fn comes_from(
  front: [Filling],
  before: [Front],
  set: Int,
  position: u16,
  candidate: Candidate,
) -> Bool {
  0 <= set < before.size and every longer in front {
    before[set].has(longer) or any wish in 0..max_wishes {
      candidate.fills[wish]
        and not is_in(set - bit(wish), wish)
        and before.get(set - bit(wish)) is some(shorter)
        and any filling in shorter { extends(longer, filling, wish, position, candidate) }
    }
  }
}

// ## Every filling is real

spec fn is_filling(filling: Filling, candidates: [Candidate], count: Int, set: Int) -> Bool {
  opaque
  (every wish in 0..max_wishes {
    at = Int(filling.chosen[wish])
    if is_in(set, wish) {
      at < min(count, candidates.size) and candidates[at].fills[wish] and every other in 0..wish {
        not is_in(set, other) or filling.chosen[other] != filling.chosen[wish]
      }
    }
  })
    and filling.grams
      == range_list(0, max_wishes).sum(wish => grams_for(filling, candidates, set, wish))
    and filling.cents
      == range_list(0, max_wishes).sum(wish => cents_for(filling, candidates, set, wish))
}

spec fn grams_for(filling: Filling, candidates: [Candidate], set: Int, wish: Int) -> Int {
  if 0 <= wish < max_wishes and is_in(set, wish) {
    candidates.get(Int(filling.chosen[wish]))?.grams else 0
  } else {
    0
  }
}

spec fn cents_for(filling: Filling, candidates: [Candidate], set: Int, wish: Int) -> Int {
  if 0 <= wish < max_wishes and is_in(set, wish) {
    candidates.get(Int(filling.chosen[wish]))?.cents else 0
  } else {
    0
  }
}

spec fn are_sound(fronts: [Front], candidates: [Candidate], count: Int) -> Bool {
  every set, front in fronts {
    is_by_weight(front) and every filling in front { is_filling(filling, candidates, count, set) }
  }
}

proof fn an_extension_is_real(
  longer: Filling,
  filling: Filling,
  candidates: [Candidate],
  position: u16,
  set: Int,
  wish: Int,
) {
  require 0 <= set < 1 << max_wishes, 0 <= wish < max_wishes, not is_in(set, wish)
  require position < candidates.size, candidates[position].fills[wish]
  require is_filling(filling, candidates, position, set),
    extends(longer, filling, wish, position, candidates[position])
  claim is_filling(longer, candidates, position + 1, set + bit(wish))

  adding_a_wish(set, wish, max_wishes)
  unfold is_filling(filling, candidates, position, set)
  unfold is_filling(longer, candidates, position + 1, set + bit(wish))
  cases wish
}

proof fn a_candidate_keeps_them_sound(
  before: [Front],
  after: [Front],
  candidates: [Candidate],
  position: u16,
  wish_count: Int,
) {
  require position < candidates.size,
    before.size <= 1 << max_wishes,
    are_sound(before, candidates, position)
  require every front in after { is_by_weight(front) }
  require every set, front in after {
    comes_from(front, before, set, position, candidates[position])
  }

  claim are_sound(after, candidates, position + 1)

  prove every set, front in before {
    every filling in front { is_filling(filling, candidates, position + 1, set) }
  }

  prove every set, front in before {
    every filling in front {
      every wish in 0..max_wishes {
        every longer: Filling {
          if candidates[position].fills[wish]
              and not is_in(set, wish)
              and extends(longer, filling, wish, position, candidates[position]) {
            is_filling(longer, candidates, position + 1, set + bit(wish))
          }
        }
      }
    }
  } by {
    an_extension_is_real(longer, filling, candidates, position, set, wish)
  }
}

// ## No choice is missed

spec fn is_covered(picks: [Pick], fronts: [Front], candidates: [Candidate]) -> Bool {
  fronts.get(set_of(picks)) is some(front)
    and covers(front, grams_in(candidates, picks), cents_in(candidates, picks))
}

spec fn are_complete(
  fronts: [Front],
  candidates: [Candidate],
  count: Int,
  wish_count: Int,
  max_grams: Int,
) -> Bool {
  opaque
  every picks: List<Pick> {
    if is_choice(picks, candidates, count, wish_count)
        and grams_in(candidates, picks) <= max_grams {
      is_covered(picks, fronts, candidates)
    }
  }
}

proof fn the_empty_filling_starts(
  fronts: [Front],
  candidates: [Candidate],
  wish_count: Int,
  max_grams: Int,
) {
  require fronts.size > 0, fronts[0].size == 1, fronts[0][0].grams == 0, fronts[0][0].cents == 0
  require every set in 1..fronts.size { fronts[set].size == 0 }
  claim are_sound(fronts, candidates, 0)
    and are_complete(fronts, candidates, 0, wish_count, max_grams)

  prove every picks: List<Pick> {
    if is_choice(picks, candidates, 0, wish_count) { picks.size == 0 }
  }
}

proof fn a_candidate_keeps_them_complete(
  before: [Front],
  after: [Front],
  candidates: [Candidate],
  position: Int,
  wish_count: Int,
  max_grams: Int,
) {
  require 0 <= position < candidates.size,
    1 <= wish_count <= max_wishes,
    before.size == after.size == 1 << wish_count
  require are_complete(before, candidates, position, wish_count, max_grams)
  require every set, front in after { covers_all(front, before[set]) }
  require every set in 0..after.size {
    every wish in 0..wish_count {
      has_tried(after, before[set], set, wish, candidates[position], max_grams)
    }
  }

  claim are_complete(after, candidates, position + 1, wish_count, max_grams)

  prove every picks: List<Pick> {
    if is_choice(picks, candidates, position + 1, wish_count)
        and grams_in(candidates, picks) <= max_grams {
      is_covered(picks, after, candidates)
    }
  } by {
    if picks.find_where(pick => position_of(candidates, pick.id) == position) is some(at) {
      leaving_out_the_last_candidate(picks, at, candidates, position, wish_count)
    } else {
      // A choice without the new candidate was covered already.
      prove is_covered(picks, before, candidates)
    }
  }
}

proof fn leaving_out_the_last_candidate(
  picks: [Pick],
  at: Int,
  candidates: [Candidate],
  position: Int,
  wish_count: Int,
) {
  require 0 <= position < candidates.size, 1 <= wish_count <= max_wishes, 0 <= at < picks.size
  require is_choice(picks, candidates, position + 1, wish_count),
    position_of(candidates, picks[at].id) == position

  spec rest = picks.without(at)
  claim is_choice(rest, candidates, position, wish_count)
  claim set_of(picks) == set_of(rest) + bit(picks[at].wish)
    and not is_in(set_of(rest), picks[at].wish)
  claim grams_in(candidates, picks) == grams_in(candidates, rest) + candidates[position].grams
  claim cents_in(candidates, picks) == cents_in(candidates, rest) + candidates[position].cents

  picks_make_a_set(rest, wish_count)
}
