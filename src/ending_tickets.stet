// Which holds the connections are waiting to hear the end of. The market remembers how a hold ended
// for as long as one is, so a slow reader misses no ending, and strangers can't pile them up.
import ./hold_rules { Code, Ending, Stint }
import ./market { Market }

pub shared port Tickets = TicketList { add, remove, stints }

pub type TicketList { stint_by_number: Map<Int, Stint> = Map(), last_number: Int = 0 }

pub fn TicketList.new() -> TicketList { TicketList {} }

fn TicketList.add(edit self, stint: Stint) -> Int {
  @last_number += 1
  @stint_by_number[@last_number] = stint
  @last_number
}

fn TicketList.remove(edit self, number: Int) { @stint_by_number.swap_remove(number) }

fn TicketList.stints(self) -> Set<Stint> { Set.of(@stint_by_number.values()) }

// One connection's wait for the end of one hold. However the connection ends, this is given up.
pub unique type Ticket { pub readonly stint: Stint, number: Int } cleanup Tickets.remove(number)

// Call this before the hold can have ended, or its ending may already be forgotten.
pub fn issue(stint: Stint) -> Ticket { Ticket { stint, number: Tickets.add(stint) } }

// Gives up the tickets of the holds that have ended, and returns how each did.
pub fn take_endings<K: Key + Copy>(
  edit tickets: Map<K, Ticket>,
  market: Market,
) -> List<(Code, Ending)> {
  ended =
    tickets.filter_map((_, ticket) => (copy ticket.stint.0, try market.endings.get(ticket.stint)))
  tickets.retain((_, ticket) => not market.endings.has(ticket.stint))
  ended
}

// Returns the stints that have ended, and that nobody still has to be told of.
pub fn unawaited_endings(market: Market) -> List<Stint> {
  if market.endings.size() == 0 { return [] }
  awaited = Tickets.stints()
  market.endings.all().keys().filter(stint => not awaited.has(stint))
}
