// A shopper's connection, which is their subscription. This file answers their requests, and the
// parts in shopper/ keep them up to date in between. Shoppers take turns on the core, so no seller
// waits for a crowd of them.
part shopper/catching_up, shopper/sending

import tasks
import server/config
import server/listener { Connection, EndReason }
import server/saved_state { Database }
import ./ending_tickets { Ticket }
import ./hold_rules
import ./market { database, Market, Seller }
import ./market_watch { read_line_or_news }
import ./offers { Pick }
import ./rejection { Rejection }
import ./replies
import ./requests { HoldRequest }
import ./room
import ./search
import ./search_scheduling { search_in_turn, search_input }
import ./shopper_holds
import ./subscription { Notice, Subscription }
import ./turns { Job, Lane }

type Shopper {
  subscription: Subscription,
  holds: Map<Seller, Ticket> = Map(),  // These sellers offer nothing until ENDED has been sent.
  seen_revision: Int = 0,              // Every change up to this one has been searched.
  next_sweep: MonotonicTime,

  // Whether they had a hold when they began to catch up. This stays true after that hold has left
  // `holds`, or the offer that follows its ENDED would have to wait behind the crowd.
  uses_holder_lanes: Bool = false,
}

pub fn serve(edit connection: Connection, sellers: config.Tokens, first_line: Str) {
  var shopper: Shopper? = none, line = copy first_line
  loop {
    respond(edit connection, edit shopper, sellers, line) catch Rejection(reason) {
      connection.send(replies.rejection(reason))

      // The client may be speaking another protocol, so its later lines mustn't run as commands.
      if reason is :unknown { return }
    }

    connection.mark_idle()
    line = if edit shopper is some(subscribed) {
      subscribed.update_until_line(edit connection, sellers).utf8_lossy()
    } else {
      // A subscriber takes a turn before each line, as they catch up. So does this client, or a
      // crowd with no wish lists could keep the core just by sending requests.
      wait_for_turn(Lane { job: :light_work, is_for_holders: false })
      connection.read_line(requests.max_line_size).utf8_lossy()
    }
  }
}

fn wait_for_turn(lane: Lane) {
  if not turns.wait(lane) { fail EndReason.draining }
}

fn Shopper.lane(self, job: Job) -> Lane { Lane { job, is_for_holders: @uses_holder_lanes } }

fn respond(edit connection: Connection, edit shopper: Shopper?, sellers: config.Tokens, line: Str) {
  match requests.parse_shopper(line) {
    :want(wanted) => {
      if shopper is some(earlier) { earlier.withdraw_all(edit connection) }
      var renewed = Shopper { subscription: Subscription(wanted), next_sweep: Clock.monotonic() }
      if edit shopper is some(earlier) { swap(edit renewed.holds, edit earlier.holds) }
      shopper = renewed

      // A shopper may only listen. TCP keepalive drops a dead one.
      connection.idle_timeout = forever
    }
    :sync => if edit shopper is some(subscribed) { subscribed.catch_up(edit connection, sellers) }
    :hold(asked) => {
      edit subscribed = shopper else fail Rejection.stale
      return connection.send(subscribed.hold(asked))
    }
    :check(code) => {
      now = Clock.now()
      hold = database.state().running_hold(code, now) else fail Rejection.nohold
      return connection.send(replies.check(hold, now))
    }
    :release(code) => shopper_holds.release(code)
  }

  connection.send("OK\n")
}

// Returns the reply.
fn Shopper.hold(edit self, asked: HoldRequest) -> Text {
  // What's held is the offer that the shopper has, with the total and the garments that they named.
  claim before shopper_holds.hold(_, offer, _, contact) {
    (old @subscription.offered).get(asked.seller) == some(offer)
      and offer.bill.total == asked.total
      and shopper_holds.are_garments_of(offer, asked.names)
      and contact == asked.contact
  }

  claim if succeeds {
    shopper_holds.hold returned _
      and @holds.has(asked.seller)
      and not @subscription.offered.has(asked.seller)
  }

  offer = shopper_holds.named_offer(@subscription, asked) else fail Rejection.stale
  code = shopper_holds.new_code()
  ticket = ending_tickets.issue((code, 0))
  ends_at = shopper_holds.hold(code, offer, @subscription.wanted, asked.contact)
  @subscription.accept(asked.seller)
  @holds[asked.seller] = ticket
  "OK {code} {hold_rules.seconds_until(ends_at, Clock.now())}\n"
}
