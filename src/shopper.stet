// A shopper's connection, which is their subscription. It searches each shop that changes, and
// sends what follows from that. A shopper who falls behind skips to each shop's latest state, so
// nothing queues up for them. They take turns on the core, so no seller waits for a crowd of them.
import cores
import runtime
import tasks
import xxh
import server/config
import server/listener { Connection, EndReason }
import server/saved_state { Database }
import ./ending_tickets { Ticket }
import ./hold_rules
import ./market { database, Market, Seller }
import ./market_watch { read_line_or_news }
import ./offers { Pick }
import ./rejection { Rejection }
import ./replies
import ./requests { HoldRequest }
import ./room
import ./search
import ./shopper_holds
import ./subscription { Notice, Subscription }
import ./terms { Terms }
import ./turns { Job, Lane }
import ./wishes { WishList }

// After catching up, a shopper lets this long go by, so that a burst of changes takes few searches.
const rest_time = 100ms

// A shopper who is busy searching still checks this often for offers that have broken.
const sweep_interval = 1s

// And this often for holds that have ended.
const ending_interval = 100ms

// A search of this few candidates takes no longer than reading a full shop does.
const max_quick_search = 6

type Shopper {
  subscription: Subscription,
  holds: Map<Seller, Ticket> = Map(),  // These sellers offer nothing until ENDED has been sent.
  seen_revision: Int = 0,              // Every change up to this one has been searched.
  next_sweep: MonotonicTime,
  is_holder: Bool = false,  // whether they had a hold when they began to catch up
}

pub fn serve(edit connection: Connection, sellers: config.Tokens, first_line: Str) {
  var shopper: Shopper? = none, line = copy first_line
  loop {
    respond(edit connection, edit shopper, sellers, line) catch Rejection(reason) {
      connection.send(replies.rejection(reason))

      // The client may be speaking another protocol, so its later lines mustn't run as commands.
      if reason is :unknown { return }
    }

    connection.mark_idle()
    line = if edit shopper is some(subscribed) {
      subscribed.update_until_line(edit connection, sellers).utf8_lossy()
    } else {
      wait_for_turn(Lane { job: :glance, is_for_holders: false })
      connection.read_line(requests.max_line_size).utf8_lossy()
    }
  }
}

fn wait_for_turn(lane: Lane) {
  if not turns.wait(lane) { fail EndReason.draining }
}

fn Shopper.lane(self, job: Job) -> Lane { Lane { job, is_for_holders: @is_holder } }

fn respond(edit connection: Connection, edit shopper: Shopper?, sellers: config.Tokens, line: Str) {
  match requests.parse_shopper(line) {
    :want(wanted) => {
      if shopper is some(earlier) { earlier.withdraw_all(edit connection) }
      var renewed = Shopper { subscription: Subscription(wanted), next_sweep: Clock.monotonic() }
      if edit shopper is some(earlier) { swap(edit renewed.holds, edit earlier.holds) }
      shopper = renewed

      // A shopper may only listen. TCP keepalive drops a dead one.
      connection.idle_timeout = forever
    }
    :sync => if edit shopper is some(subscribed) { subscribed.catch_up(edit connection, sellers) }
    :hold(asked) => {
      edit subscribed = shopper else fail Rejection.stale
      return connection.send(subscribed.hold(asked))
    }
    :check(code) => {
      now = Clock.now()
      hold = database.state().running_hold(code, now) else fail Rejection.nohold
      return connection.send(replies.check(hold, now))
    }
    :release(code) => shopper_holds.release(code)
  }

  connection.send("OK\n")
}

// Returns the reply.
fn Shopper.hold(edit self, asked: HoldRequest) -> Text {
  // What's held is the offer that the shopper has, with the total and the garments that they named.
  claim before shopper_holds.hold(_, offer, _, contact) {
    (old @subscription.offered).get(asked.seller) == some(offer)
      and offer.bill.total == asked.total
      and shopper_holds.are_garments_of(offer, asked.names)
      and contact == asked.contact
  }

  claim if succeeds {
    shopper_holds.hold returned _
      and @holds.has(asked.seller)
      and not @subscription.offered.has(asked.seller)
  }

  offer = shopper_holds.named_offer(@subscription, asked) else fail Rejection.stale
  code = shopper_holds.new_code()
  ticket = ending_tickets.issue((code, 0))
  ends_at = shopper_holds.hold(code, offer, @subscription.wanted, asked.contact)
  @subscription.accept(asked.seller)
  @holds[asked.seller] = ticket
  "OK {code} {hold_rules.seconds_until(ends_at, Clock.now())}\n"
}

fn Shopper.withdraw_all(self, edit connection: Connection) {
  claim before notify(_, notice) { notice is :withdraw(_) }
  claim if succeeds {
    every seller, _ in @subscription.offered { notify(notice: :withdraw(seller)) returned _ }
  }

  for seller, _ in @subscription.offered { notify(edit connection, :withdraw(seller)) }
}

// Keeps the shopper's offers up to date until they send a line, and returns that.
fn Shopper.update_until_line(
  edit self,
  edit connection: Connection,
  sellers: config.Tokens,
) -> List<u8> {
  loop {
    @catch_up(edit connection, sellers)
    rested_at = Clock.monotonic() + rest_time
    seen = @seen_revision
    line = read_line_or_news(edit connection, market => market.revision > seen)
    if line is some(request) { return request }
    if tasks.sleep(rested_at - Clock.monotonic()) is not :woke { fail EndReason.draining }
  }
}

fn Shopper.catch_up(edit self, edit connection: Connection, sellers: config.Tokens) {
  // Every open shop that has changed is searched, up to the revision that's then counted as seen.
  claim if succeeds {
    any Shopper.take_changes(_) returned changed {
      every name in changed {
        if sellers.has(name) { Shopper.search_shop(seller: name) returned _ }
      }
    }
  }

  connection.flush()
  connection.mark_idle()
  @is_holder = not @holds.is_empty()
  wait_for_turn(@lane(:glance))
  changed = @take_changes()

  // This comes second, or a hold could end in between, and its shop be skipped but count as seen.
  @report_endings(edit connection)
  @next_sweep = Clock.monotonic() + sweep_interval
  for done, seller in changed {
    invariant every name in changed[..done] {
      if sellers.has(name) { Shopper.search_shop(seller: name) returned _ }
    }

    // A seller who has lost their token can't report a sale, so their shop is closed.
    if not sellers.has(seller) { continue }

    offers_before = @subscription.offered.size
    @search_shop(edit connection, seller)
    if @subscription.offered.size > offers_before and not room.fits_another_offer() {
      fail EndReason.full
    }
  }
}

// Returns the sellers whose shops have changed, and counts those changes as seen.
fn Shopper.take_changes(edit self) -> List<Seller> {
  claim last Database<Market>.state returned market
    and @seen_revision == market.revision
    and every seller: Seller {
      result.has(seller) == market.has_changed_since(old @seen_revision, seller)
    }

  latest = database.state()
  changed = latest.changed_since(@seen_revision)
  @seen_revision = latest.revision
  changed
}

fn Shopper.report_endings(edit self, edit connection: Connection) {
  ended = ending_tickets.take_endings(edit @holds, database.state())
  if ended.is_empty() { return }
  connection.send(replies.endings(ended))
  connection.flush()
  connection.mark_idle()
}

fn Shopper.search_shop(edit self, edit connection: Connection, seller: Seller) {
  // What's reviewed is the search's answer for this shop.
  claim if succeeds and not (old @holds).has(seller) {
    any search_input(_, name, wanted) returned input {
      name == seller
        and wanted == old @subscription.wanted
        and last Shopper.review(_, _, reviewed, proposal) returned _
        and reviewed == seller
        and proposal == search.cheapest(input.0, input.1, wanted)
    }
  }

  claim if (old @holds).has(seller) { Shopper.review never called }

  if @holds.has(seller) { return }
  proposal = @propose(edit connection, seller)
  @review(edit connection, seller, proposal)
}

// Searches a shop, and sweeps meanwhile.
fn Shopper.propose(edit self, edit connection: Connection, seller: Seller) -> List<Pick>? {
  claim if succeeds {
    any search_input(_, name, wanted) returned input {
      name == seller
        and wanted == old @subscription.wanted
        and result == search.cheapest(input.0, input.1, wanted)
    }
  }

  wanted = @subscription.wanted
  lane = @lane(:search)
  source = connection.source()
  (ending, proposal) = tasks.race(
    () => @sweep_until_canceled(edit connection),
    () => search_in_turn(lane, source, seller, wanted),
  )
  if ending is some(reason) { fail reason }

  // With no deadline, only a shutdown cuts a search short.
  proposal else fail EndReason.draining
}

// Reads the shop on this core, and searches it on another. Returns none if it's canceled.
fn search_in_turn(lane: Lane, source: u64, seller: Seller, wanted: WishList) -> (List<Pick>?)? {
  claim if result is some(proposal) {
    any search_input(_, name, given) returned input {
      name == seller and given == wanted and proposal == search.cheapest(input.0, input.1, wanted)
    }
  }

  claim before search_input(_, _, _) {
    last turns.wait returned true or last search.has_leads returned false
  }

  // With no listings to read, there's no reason to wait behind the shop's crowd.
  has_leads = search.has_leads(database.state(), seller, wanted)
  if has_leads and not turns.wait(lane, seller) { return none }
  (items, shop_terms) = search_input(database.state(), seller, wanted)
  if items.size <= max_quick_search { return some(search.cheapest(items, shop_terms, wanted)) }

  // Searches with the same number wait in one queue, and the queues take turns. The address isn't
  // enough, since shoppers behind a proxy share one, and a slow shop would hold up all of them.
  queue = 1 + Int(xxh.xxh32("{source} {seller} {lane.is_for_holders}"))
  runtime.with_source(queue, () => search_on_another_core(items, shop_terms, wanted))
}

fn search_on_another_core(
  items: [search.Candidate],
  shop_terms: Terms,
  wanted: WishList,
) -> (List<Pick>?)? {
  claim if result is some(proposal) { proposal == search.cheapest(items, shop_terms, wanted) }

  cores.compute(() => search.cheapest(items, shop_terms, wanted))
}

// A search may take seconds, so it's given copies, and doesn't hold on to the market.
fn search_input(
  market: Market,
  seller: Seller,
  wanted: WishList,
) -> (List<search.Candidate>, Terms) {
  claim result.0 == search.candidates(market, seller, wanted)
  claim result.1 == market.terms_of(seller)

  (search.candidates(market, seller, wanted), market.shop(seller).terms)
}

// A search can take seconds, and a sale mustn't wait for it. So this withdraws each offer that
// breaks meanwhile, and reports each hold that ends. If the connection has to end, it returns why.
fn Shopper.sweep_until_canceled(edit self, edit connection: Connection) -> EndReason? {
  while tasks.sleep(@time_to_next_check()) is :woke {
    if listener.is_draining() { return :draining }

    // The end of the search mustn't cut a line in two. The listener limits how long a write takes.
    tasks.uncanceled(forever, () => @report_endings(edit connection)) catch reason { return reason }
    if Clock.monotonic() < @next_sweep { continue }

    // Nor may it cost them their place in line, or a run of short searches would never be swept.
    tasks.uncanceled(forever, () => @sweep(edit connection)) catch reason { return reason }
  }

  none
}

fn Shopper.time_to_next_check(self) -> Duration {
  time_to_sweep = @next_sweep - Clock.monotonic()
  if @holds.is_empty() { time_to_sweep } else { min(time_to_sweep, ending_interval) }
}

fn Shopper.sweep(edit self, edit connection: Connection) {
  claim if succeeds {
    every name, _ in old @subscription.offered { Shopper.review(seller: name) returned _ }
  }

  wait_for_turn(@lane(:sweep))
  @next_sweep = Clock.monotonic() + sweep_interval
  for seller in @subscription.offered.keys() { @review(edit connection, seller, none) }
}

// Something may have sold since the proposal was made, so this reads the market again. Nothing may
// wait between that read and the send.
fn Shopper.review(edit self, edit connection: Connection, seller: Seller, proposal: List<Pick>?) {
  claim any Subscription.review(_, _, name, given) returned _ {
    name == seller and given == proposal
  }

  // What's sent is true of the market that was just read.
  claim before Connection.send(_, bytes) {
    last Database<Market>.state returned market
      and last Subscription.review returned some(notice)
      and bytes == replies.line_of(notice)
      and notice.seller() == seller
      and if notice is :offer(offer) | :repair(offer) {
        offers.is_true(offer, market, old @subscription.wanted)
      }
  }

  // Only that one send can wait, so no other task has changed the market since.
  claim notify.calls.size <= 1
  claim never uses tasks except [Database.state, notify]
  claim never uses Timer except [notify]
  claim never uses network except [notify]

  // The shopper is told of any change to their offer, and one that they still have is true.
  claim if succeeds
      and @subscription.offered.get(seller) != (old @subscription.offered).get(seller) {
    notify returned _
  }

  claim if @subscription.offered.get(seller) is some(offer) {
    last Database<Market>.state returned market
      and offers.is_true(offer, market, @subscription.wanted)
  }

  if @subscription.review(database.state(), seller, proposal) is some(notice) {
    notify(edit connection, notice)
  }
}

// A notice isn't held back to go with later ones, since it could be out of date by then.
fn notify(edit connection: Connection, notice: Notice) {
  claim before Connection.send(_, bytes) {
    bytes == replies.line_of(notice) and not Connection.send called and not Connection.flush called
  }

  claim if succeeds { Connection.send returned _ and Connection.flush returned _ }
  claim never uses tasks except [Connection.send, Connection.flush, Connection.mark_idle]
  claim never uses Timer except [Connection.send, Connection.flush]
  claim never uses network except [Connection.send, Connection.flush]

  connection.send(replies.notice(notice))
  connection.flush()
  connection.mark_idle()
}
