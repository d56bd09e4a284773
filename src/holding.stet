// The changes to holds that no seller asks for. They need no token, so they mustn't reach a shop's
// listings or terms.
import codec
import error
import tasks
import server/rules
import server/saved_state
import ./following
import ./holds { Code, Contact }
import ./market { database, Market, Seller }
import ./offers { Offer }
import ./rejection { Rejection }
import ./wishes { WishList }

// A hold has to end within a second of its time, and that includes saving it and telling shoppers.
const tidy_interval = 250ms

// The rest wait for the next round, so that a backlog doesn't hold up a sale or an expiry.
const max_forgotten_at_once = 1_000

pub fn new_code() -> Code { codec.hex(Random.bytes(16)) }

// Returns when the hold ends, once it's safely on disk.
pub fn hold(code: Code, offer: Offer, wanted: WishList, contact: Contact) -> Moment {
  claim before Market.hold(_, named, held, _, given, _) {
    named == code and held == offer and given == contact
  }

  claim if succeeds {
    saved_state.Database.change returned _ and Market.hold returned _
  }

  // The change checks this again. Asking first keeps a crowd's refusals from delaying a sale.
  if database.state().hold_refusal(offer, wanted) is some(reason) { fail reason }
  database.change(rules.no_caller(), (market, tx) => {
    market.hold(code, offer, wanted, contact, tx.now)
  }) catch error.Error(failure) {
    fail rejection.of_failed_save(failure)
  }
}

// The code is all that a shopper needs to release a hold.
pub fn release(code: Code) {
  claim before Market.release(_, _, named, _) { named == code }
  claim if succeeds {
    saved_state.Database.change returned _ and Market.release returned _
  }

  hold = database.state().releasable_hold(code, Clock.now()) else fail Rejection.nohold
  database.change(rules.no_caller(), (market, tx) => {
    tx.allow_when_full()
    market.expire_holds(hold.offer.seller, tx.now)
    market.release(hold.offer.seller, code, tx.now)
  }) catch error.Error(failure) {
    fail rejection.of_failed_save(failure)
  }
}

// Runs beside the listener. What can't be saved is tried again the next time. The store logs why,
// so the failures are dropped here, or they'd fill the log for as long as the disk fails.
pub fn keep_tidy() {
  while tasks.sleep(tidy_interval) is :woke {
    expire()
    forget_endings() catch _ {}
    forget_expired() catch _ {}
  }
}

// Each shop has a change of its own, so that it's small enough for a broker that's short of room.
pub fn expire() {
  sellers = database.state().sellers_with_overdue_holds(Clock.now())
  _ = tasks.map(sellers, max_tasks: 64, seller => expire_in_shop(seller) catch _ {})
}

fn expire_in_shop(seller: Seller) {
  database.change(rules.no_caller(), (market, tx) => {
    tx.allow_when_full()
    market.expire_holds(seller, tx.now)
  })
}

fn forget_endings() {
  stints = following.finished(database.state())
  if stints.is_empty() { return }
  database.change(rules.no_caller(), (market, tx) => {
    tx.allow_when_full()
    market.forget_endings(stints)
  })
}

fn forget_expired() {
  if not database.state().has_expired_to_forget(Clock.now()) { return }
  database.change(rules.no_caller(), (market, tx) => {
    tx.allow_when_full()
    market.forget_expired(tx.now, max_forgotten_at_once)
  })
}
