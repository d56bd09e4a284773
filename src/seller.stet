// A seller's connection. A change gets its reply only once it's safely on disk.
import error
import server/listener
import server/rules
import ./market { database, Market, Seller }
import ./rejection { Rejection }
import ./replies
import ./requests { Change }

pub fn serve(edit connection: listener.Connection, seller: Seller) {
  connection.send("OK {seller}\n")
  loop {
    connection.mark_idle()  // A shutdown doesn't wait for a connection that is between requests.
    line = connection.read_line(requests.max_line_size).utf8_lossy()
    reply = respond(seller, line) catch reason {
      // The client may be speaking another protocol, so its later lines mustn't run as commands.
      if reason is :unknown { return connection.send(replies.rejection(reason)) }
      replies.rejection(reason)
    }

    connection.send(reply)
  }
}

fn respond(seller: Seller, line: Str) -> Text {
  match requests.parse_seller(line) {
    :stock => replies.stock(database.state().stock(seller))
    :terms => replies.shop_terms(database.state().shop(seller).terms)
    :change(change) => save(seller, change)
  }
}

fn save(seller: Seller, change: Change) -> Text {
  database.change(rules.no_caller(), (market, tx) => {
    // A server that's short of room mustn't go on offering what has gone.
    if change is :sold(_) | :unlist(_) { tx.allow_when_full() }
    apply(edit market, seller, change)
  }) catch error.Error(failure) {
    Log.line("can't save a change: {failure}")
    fail if failure.had_no_effect() { Rejection.unsaved } else { Rejection.unsure }
  }
}

// Returns the reply.
fn apply(edit market: Market, seller: Seller, change: Change) -> Text {
  match change {
    :list(item, listing) => market.list(seller, item, listing)
    :unlist(item) => return "OK {if market.unlist(seller, item) { 1 } else { 0 }}\n"
    :sold(items) => return "OK {market.mark_sold(seller, items)}\n"
    :discounts(tiers) => market.set_discounts(seller, tiers)
    :shipping(bands) => market.set_shipping(seller, bands)
  }

  "OK\n"
}
