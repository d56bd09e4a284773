// A seller's connection. A change gets its reply only once it's safely on disk.
import error
import server/listener
import server/rules
import server/saved_state
import ./garments { ItemId }
import ./hold_rules { Code, Ending, seconds_until }
import ./market { database, ListingKey, Market, Seller }
import ./rejection { Rejection }
import ./replies
import ./requests { Change }
import ./seller_notices { Feed }
import ./terms { Terms }

// What a change's reply says after OK.
type Outcome = done | count(Int) | ends_at(Moment)

pub fn serve(edit connection: listener.Connection, seller: Seller) {
  connection.send("OK {seller}\n")
  var feed: Feed? = none
  loop {
    connection.mark_idle()  // A shutdown doesn't wait for a connection that is between requests.
    line = if edit feed is some(started) {
      started.update_until_line(edit connection).utf8_lossy()
    } else {
      connection.read_line(requests.max_line_size).utf8_lossy()
    }

    reply = respond(seller, edit feed, line) catch reason {
      // The client may be speaking another protocol, so its later lines mustn't run as commands.
      if reason is :unknown { return connection.send(replies.rejection(reason)) }
      replies.rejection(reason)
    }

    connection.send(reply)
  }
}

fn respond(seller: Seller, edit feed: Feed?, line: Str) -> Text {
  // The change that's saved is the one that the line asks for.
  claim before save(name, saved) {
    name == seller and requests.parse_seller(line) returns :change(asked) and saved == asked
  }

  claim if succeeds and requests.parse_seller(line) returns :change(_) { save returned _ }

  match requests.parse_seller(line) {
    :stock => replies.stock(database.state().stock(seller))
    :terms => replies.shop_terms(database.state().shop(seller).terms)
    :holds => {
      var started = feed.take() else Feed(seller)
      reply = started.list(database.state(), Clock.now())
      feed = started
      reply
    }
    :change(change) => match save(seller, change) {
      :done => "OK\n"
      :count(count) => "OK {count}\n"
      :ends_at(end) => "OK {seconds_until(end, Clock.now())}\n"  // Saving may have taken a while.
    }
  }
}

fn save(seller: Seller, change: Change) -> Outcome {
  // A change is only confirmed once it has been applied as it was given, and saved.
  claim before apply(_, name, applied, _) { name == seller and applied == change }
  claim if succeeds { saved_state.Database.change returned _ and apply returned _ }
  claim if succeeds {
    any apply(_, _, _, _) returned outcome { outcome == result }
  }

  // A lack of room isn't a reason to refuse a sale.
  claim before apply(_, _, _, _) {
    if change is :sold(_) | :unlist(_) | :release(_) { saved_state.Tx.allow_when_full called }
  }

  database.change(rules.no_caller(), (market, tx) => {
    // A server that's short of room mustn't go on offering what has gone.
    if change is :sold(_) | :unlist(_) | :release(_) { tx.allow_when_full() }
    market.expire_holds(seller, tx.now)
    apply(edit market, seller, change, tx.now)
  }) catch error.Error(failure) {
    fail rejection.of_failed_save(failure)
  }
}

fn apply(edit market: Market, seller: Seller, change: Change, now: Moment) -> Outcome {
  claim if succeeds { is_done(change, seller, old market, market) }

  // A listing is only refused if its id is sold or held or the shop is full, a release if the
  // seller has no such hold, and an extension as the market says. Nothing else is refused.
  claim fails == match change {
    :list(id, _) => cannot_list(old market, seller, id)
    :release(code) => not (old market).is_releasable(seller, code, now)
    :extend(code, _) => (old market).extension_refusal(seller, code, now) is not none
    else => false
  }

  // An extension's reply has the end that the hold now has.
  claim if succeeds and change is :extend(code, seconds) {
    result is :ends_at(end)
      and market.is_extended(old market, code, now + Duration.from_seconds(seconds), end)
  }

  // A garment that the change doesn't name is left alone, and so is every other seller's shop.
  claim every key: ListingKey {
    (key.0 == seller and names(change, key.1)) or market.has_same_item(old market, key)
  }

  claim every other: Seller {
    other == seller or market.shops.row(other) == (old market).shops.row(other)
  }

  // It ends just the holds that it should, each for the right reason.
  claim if succeeds {
    every code: Code { is_hold_right(change, seller, code, old market, market) }
  }

  // The store's rules are proved from these.
  claim if succeeds and (old market).holds_are_apart() { market.holds_are_apart() }
  claim if succeeds { market.is_same_or_revised(old market, seller) }

  match change {
    :list(id, listing) => market.list(seller, id, listing)
    :unlist(id) => return :count(if market.unlist(seller, id) { 1 } else { 0 })
    :sold(ids) => return :count(market.mark_sold(seller, ids))
    :discounts(tiers) => market.set_discounts(seller, tiers)
    :shipping(bands) => market.set_shipping(seller, bands)
    :hold_time(seconds) => market.set_hold_time(seller, seconds)
    :release(code) => market.release(seller, code, now)
    :extend(code, seconds) => return :ends_at(market.extend(seller, code, seconds, now))
  }

  :done
}

// Whether `after` shows what the seller asked for.
spec fn is_done(change: Change, seller: Seller, before: Market, after: Market) -> Bool {
  (was, now) = (before.terms_of(seller), after.terms_of(seller))
  match change {
    :list(id, listing) => after.listings.row((seller, id)) == some(listing) and now == was
    :unlist(id) => after.listings.row((seller, id)) is none
      and after.sales.row((seller, id)) == before.sales.row((seller, id))
      and now == was
    :sold(ids) => now == was and every id in ids { after.sales.row((seller, id)) is not none }
    :discounts(tiers) => now == Terms { ..was, tiers }
    :shipping(bands) => now == Terms { ..was, bands }
    :hold_time(seconds) => now == Terms { ..was, hold_seconds: seconds }
    :release(code) =>
      after.holds.row(code) is none and after.expired.row(code) is none and now == was
    :extend(code, _) => after.holds.row(code) is not none and now == was
  }
}

spec fn is_hold_right(
  change: Change,
  seller: Seller,
  code: Code,
  before: Market,
  after: Market,
) -> Bool {
  match change {
    :sold(ids) => after.ends_hold_just_if_due(before, code, seller, :sale(ids))
    :unlist(id) if before.listings.row((seller, id)) is not none =>
      after.ends_hold_just_if_due(before, code, seller, :unlisting(id))
    :release(named) if named == code => if before.holds.row(code) is some(hold) {
      after.endings.row((code, hold.revivals)) == some(Ending.released)
    } else {
      identical(after.endings, before.endings)
    }
    :extend(named, _) if named == code => identical(after.endings, before.endings)
    else => after.holds.row(code) == before.holds.row(code)
  }
}

spec fn cannot_list(market: Market, seller: Seller, id: ItemId) -> Bool {
  market.sales.row((seller, id)) is not none
    or market.has_hold_on((seller, id))
    or (market.listings.row((seller, id)) is none and market.listings.count_under(seller) >= 1_000)
}

spec fn names(change: Change, id: ItemId) -> Bool {
  match change {
    :list(named, _) | :unlist(named) => id == named
    :sold(ids) => ids.has(id)
    :discounts(_) | :shipping(_) | :hold_time(_) | :release(_) | :extend(_, _) => false
  }
}
