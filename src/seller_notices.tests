import ./ending_tickets { TicketList, Tickets }
import ./samples { market_with_a_hold }
import ./scenes { brief }

test "a seller who falls behind is told that a hold expired before she's shown it again"
    with Tickets = TicketList() {
  var market = market_with_a_hold("c"), feed = Feed("ann")
  expect brief(feed.list(market, Moment.epoch())) == "OK 1; HELD c 60"

  now = Moment.epoch() + 1m
  market.expire_holds("ann", now)
  _ = market.extend("ann", "c", 600, now)
  if each(true, false) {
    expect brief(feed.list(market, now)) == "ENDED c expired; OK 1; HELD c 600"
  } else {
    expect brief(feed.take_news(market, now)) == "ENDED c expired; HELD c 600"
  }

  expect feed.take_news(market, now) == ""
  market.release("ann", "c", Moment.epoch())
  expect feed.take_news(market, now) == "ENDED c released\n"
}
