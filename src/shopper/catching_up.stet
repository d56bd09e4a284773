// Searches each shop that changes. A shopper who falls behind skips to each shop's latest state, so
// nothing queues up for them.
part of shopper

// After catching up, a shopper lets this long go by, so that a burst of changes takes few searches.
const rest_time = 100ms

// A shopper who is busy searching still checks this often for offers that have broken.
const sweep_interval = 1s

// And this often for holds that have ended.
const ending_interval = 100ms

// Keeps the shopper's offers up to date until they send a line, and returns that.
fn Shopper.update_until_line(
  edit self,
  edit connection: Connection,
  sellers: config.Tokens,
) -> List<u8> {
  loop {
    @catch_up(edit connection, sellers)
    rested_at = Clock.monotonic() + rest_time
    seen = @seen_revision
    line = read_line_or_news(edit connection, market => market.revision > seen)
    if line is some(request) { return request }
    if tasks.sleep(rested_at - Clock.monotonic()) is not :woke { fail EndReason.draining }
  }
}

fn Shopper.catch_up(edit self, edit connection: Connection, sellers: config.Tokens) {
  // Every open shop that has changed is searched, up to the revision that's then counted as seen.
  claim if succeeds {
    any Shopper.take_changes(_) returned changed {
      every name in changed {
        if sellers.has(name) { Shopper.search_shop(seller: name) returned _ }
      }
    }
  }

  connection.flush()
  connection.mark_idle()
  @uses_holder_lanes = not @holds.is_empty()
  wait_for_turn(@lane(:light_work))
  changed = @take_changes()

  // This comes second, or a hold could end in between, and its shop be skipped but count as seen.
  @report_endings(edit connection)
  @next_sweep = Clock.monotonic() + sweep_interval
  for done, seller in changed {
    invariant every name in changed[..done] {
      if sellers.has(name) { Shopper.search_shop(seller: name) returned _ }
    }

    // A seller who has lost their token can't report a sale, so their shop is closed.
    if not sellers.has(seller) { continue }

    offers_before = @subscription.offered.size
    @search_shop(edit connection, seller)
    if @subscription.offered.size > offers_before and not room.fits_another_offer() {
      fail EndReason.full
    }
  }
}

// Returns the sellers whose shops have changed, and counts those changes as seen.
fn Shopper.take_changes(edit self) -> List<Seller> {
  claim last Database<Market>.state returned market
    and @seen_revision == market.revision
    and every seller: Seller {
      result.has(seller) == market.has_changed_since(old @seen_revision, seller)
    }

  latest = database.state()
  changed = latest.changed_since(@seen_revision)
  @seen_revision = latest.revision
  changed
}

fn Shopper.search_shop(edit self, edit connection: Connection, seller: Seller) {
  // What's reviewed is the search's answer for this shop.
  claim if succeeds and not (old @holds).has(seller) {
    any search_input(_, name, wanted) returned input {
      name == seller
        and wanted == old @subscription.wanted
        and last Shopper.review(_, _, reviewed, proposal) returned _
        and reviewed == seller
        and proposal == search.cheapest(input.0, input.1, wanted)
    }
  }

  claim if (old @holds).has(seller) { Shopper.review never called }

  if @holds.has(seller) { return }
  proposal = @propose(edit connection, seller)
  @review(edit connection, seller, proposal)
}

// Searches a shop, and keeps the shopper informed meanwhile.
fn Shopper.propose(edit self, edit connection: Connection, seller: Seller) -> List<Pick>? {
  claim if succeeds {
    any search_input(_, name, wanted) returned input {
      name == seller
        and wanted == old @subscription.wanted
        and result == search.cheapest(input.0, input.1, wanted)
    }
  }

  wanted = @subscription.wanted
  lane = @lane(:search)
  source = connection.source()
  (end_reason, outcome) = tasks.race(
    () => @keep_informed_until_canceled(edit connection),
    () => search_in_turn(lane, source, seller, wanted),
  )
  if end_reason is some(reason) { fail reason }

  // With no deadline, only a shutdown cuts a search short.
  :finished(proposal) = outcome else fail EndReason.draining
  proposal
}

// ## During a search

// A search can take seconds, and a sale mustn't wait for it. So this withdraws each offer that
// breaks meanwhile, and reports each hold that ends. If the connection has to end, it returns why.
fn Shopper.keep_informed_until_canceled(edit self, edit connection: Connection) -> EndReason? {
  while tasks.sleep(@time_to_next_check()) is :woke {
    if listener.is_draining() { return :draining }

    // The end of the search mustn't cut a line in two. The listener limits how long a write takes.
    tasks.uncanceled(forever, () => @report_endings(edit connection)) catch reason { return reason }
    if Clock.monotonic() < @next_sweep { continue }

    // Nor may it cost them their place in line, or a run of short searches would never be swept.
    tasks.uncanceled(forever, () => @sweep(edit connection)) catch reason { return reason }
  }

  none
}

fn Shopper.time_to_next_check(self) -> Duration {
  time_to_sweep = @next_sweep - Clock.monotonic()
  if @holds.is_empty() { time_to_sweep } else { min(time_to_sweep, ending_interval) }
}

// Withdraws each offer that has broken, without searching for another.
fn Shopper.sweep(edit self, edit connection: Connection) {
  claim if succeeds {
    every name, _ in old @subscription.offered { Shopper.review(seller: name) returned _ }
  }

  wait_for_turn(@lane(:sweep))
  @next_sweep = Clock.monotonic() + sweep_interval
  for seller in @subscription.offered.keys() { @review(edit connection, seller, none) }
}
