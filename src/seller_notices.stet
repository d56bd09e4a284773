// Tells a seller who has sent HOLDS of each hold that begins or ends. It reads the shop's latest
// state, so nothing queues up for a seller who falls behind, and nobody waits for them.
import server/listener { Connection }
import ./ending_tickets { Ticket }
import ./hold_rules { Code }
import ./market { database, Market, Seller }
import ./market_watch { read_line_or_news }
import ./replies

pub type Feed {
  seller: Seller,
  shown: Map<Code, Ticket> = Map(),  // Each of these is owed an ENDED line.
  seen_revision: Int = 0,
}

pub fn Feed.new(seller: Seller) -> Feed { Feed { seller } }

// Returns the reply to HOLDS. Any endings that are owed come first, since after it they could be
// taken for those of holds that have been brought back.
pub fn Feed.list(edit self, market: Market, now: Moment) -> Text {
  ended = ending_tickets.take_endings(edit @shown, market)
  running = market.running_holds(@seller, now)
  for (code, hold) in running {
    if not @shown.has(code) { @shown[code] = ending_tickets.issue((code, hold.revivals)) }
  }

  "{replies.endings(ended)}OK {running.size}\n{replies.held(running, now)}"
}

// Keeps the seller up to date until they send a line, and returns that.
pub fn Feed.update_until_line(edit self, edit connection: Connection) -> List<u8> {
  connection.idle_timeout = forever  // A seller may only listen. TCP keepalive drops a dead one.
  loop {
    lines = @take_news(database.state(), Clock.now())
    connection.send(lines)
    seen = @seen_revision
    seller = @seller
    line = read_line_or_news(edit connection, market => market.shop(seller).revision > seen)
    if line is some(request) { return request }
  }
}

// The endings come first, so that a garment never seems to be in two holds.
fn Feed.take_news(edit self, market: Market, now: Moment) -> Text {
  revision = market.shop(@seller).revision
  if revision == @seen_revision { return "" }
  @seen_revision = revision

  ended = ending_tickets.take_endings(edit @shown, market)
  begun = market.running_holds(@seller, now).filter(((code, _)) => not @shown.has(code))
  for (code, hold) in begun { @shown[code] = ending_tickets.issue((code, hold.revivals)) }
  replies.endings(ended) + replies.held(begun, now)
}
