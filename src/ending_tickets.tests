import ./samples { market_with_a_hold }

test "an ending is kept until each connection has been told of it, or has gone"
    with Tickets = TicketList() {
  var market = market_with_a_hold("c"), told = Map<Int, Ticket>(), gone = Map<Int, Ticket>()
  told[0] = issue(("c", 0))
  gone[0] = issue(("c", 0))
  expect take_endings(edit told, market).is_empty()

  market.release("ann", "c", Moment.epoch())
  expect take_endings(edit told, market) == [("c", :released)]
  expect told.is_empty() and unawaited_endings(market).is_empty()
  gone.clear()
  expect unawaited_endings(market) == [("c", 0)]
}

test "one stint's ending isn't taken for the next one's, or kept for it"
    with Tickets = TicketList() {
  var market = market_with_a_hold("c"), next = Map<Int, Ticket>()
  market.expire_holds("ann", Moment.epoch() + 1m)
  next[0] = issue(("c", 1))
  expect take_endings(edit next, market).is_empty()
  expect unawaited_endings(market) == [("c", 0)]
}
