// Which holds the connections are waiting to hear the end of. The market remembers how a hold ended
// for as long as one is, so a slow reader misses no ending, and strangers can't pile them up.
import ./holds { Code, Ending }
import ./market { Market }

pub shared port Tickets = TicketList { add, remove, codes }

pub type TicketList { code_by_number: Map<Int, Code> = Map(), last_number: Int = 0 }

pub fn TicketList.new() -> TicketList { TicketList {} }

fn TicketList.add(edit self, code: Code) -> Int {
  @last_number += 1
  @code_by_number[@last_number] = code
  @last_number
}

fn TicketList.remove(edit self, number: Int) { @code_by_number.swap_remove(number) }

fn TicketList.codes(self) -> Set<Code> { Set.of(@code_by_number.values()) }

// One connection's wait for the end of one hold. However the connection ends, this is given up.
pub unique type Ticket { pub readonly code: Code, number: Int } cleanup Tickets.remove(number)

// Call this before the hold can have ended, or its ending may already be forgotten.
pub fn follow(code: Code) -> Ticket { Ticket { code, number: Tickets.add(code) } }

// Gives up the tickets of the holds that have ended, and returns how each did.
pub fn take_endings<K: Key + Copy>(
  edit tickets: Map<K, Ticket>,
  market: Market,
) -> List<(Code, Ending)> {
  ended = tickets.filter_map((_, ticket) => (copy ticket.code, try market.endings.get(ticket.code)))
  tickets.retain((_, ticket) => not market.endings.has(ticket.code))
  ended
}

// Returns the holds that have ended, and that nobody still has to be told of.
pub fn finished(market: Market) -> List<Code> {
  if market.endings.size() == 0 { return [] }
  followed = Tickets.codes()
  market.endings.all().keys().filter(code => not followed.has(code))
}
