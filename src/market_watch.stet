// How a connection that's sent notices waits, both for its client and for the market.
import server/listener { Connection, EndReason }
import ./market { database, Market }
import ./requests

// Returns the client's next line, or none if the market has news for them first.
pub fn read_line_or_news(
  edit connection: Connection,
  has_news: pure fn(Market) -> Bool,
) -> List<u8>? {
  news = database.watch(market => has_news(market)) catch failure {
    Log.line("can't watch the market: {failure}")
    fail EndReason.aborted
  }

  connection.mark_idle()
  connection.read_line_or(requests.max_line_size, news.key, () => news.is_due())
}
