// When and where a shopper's search runs, so that a crowd or a slow shop holds up as few as it can.
import cores
import runtime
import xxh
import ./market { database, Market, Seller }
import ./offers { Pick }
import ./search
import ./terms { Terms }
import ./turns { Lane }
import ./wishes { WishList }

// A search of this few candidates takes no longer than reading a full shop does.
const max_quick_search = 6

// A search that finishes has the cheapest bundle, or none if the shop has no bundle.
pub type SearchOutcome = finished(List<Pick>?) | canceled

// Reads the shop on this core, and searches it on another unless that would be quick.
pub fn search_in_turn(lane: Lane, source: u64, seller: Seller, wanted: WishList) -> SearchOutcome {
  claim if result is :finished(proposal) {
    any search_input(_, name, given) returned input {
      name == seller and given == wanted and proposal == search.cheapest(input.0, input.1, wanted)
    }
  }

  claim before search_input(_, _, _) {
    last turns.wait returned true or last search.has_leads returned false
  }

  // With no listings to read, there's no reason to wait behind the shop's crowd.
  has_leads = search.has_leads(database.state(), seller, wanted)
  if has_leads and not turns.wait(lane, seller) { return :canceled }
  (candidates, shop_terms) = search_input(database.state(), seller, wanted)
  if candidates.size <= max_quick_search {
    return :finished(search.cheapest(candidates, shop_terms, wanted))
  }

  // Searches with the same number wait in one queue, and the queues take turns. The address isn't
  // enough, since shoppers behind a proxy share one, and a slow shop would hold up all of them.
  // The numbers start at 1, since `with_source` takes 0 to mean that no queue was named.
  queue = 1 + Int(xxh.xxh32("{source} {seller} {lane.is_for_holders}"))
  runtime.with_source(queue, () => search_on_another_core(candidates, shop_terms, wanted))
}

fn search_on_another_core(
  candidates: [search.Candidate],
  shop_terms: Terms,
  wanted: WishList,
) -> SearchOutcome {
  claim if result is :finished(proposal) {
    proposal == search.cheapest(candidates, shop_terms, wanted)
  }

  found = cores.compute(() => search.cheapest(candidates, shop_terms, wanted)) else return :canceled
  :finished(found)
}

// A search may take seconds, so it's given copies, and doesn't hold on to the market.
pub fn search_input(
  market: Market,
  seller: Seller,
  wanted: WishList,
) -> (List<search.Candidate>, Terms) {
  claim result.0 == search.find_candidates(market, seller, wanted)
  claim result.1 == market.terms_of(seller)

  (search.find_candidates(market, seller, wanted), market.shop(seller).terms)
}
