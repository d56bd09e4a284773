// The changes to holds that no seller asks for. They need no token, so they mustn't reach a shop's
// listings or terms.
import codec
import error
import tasks
import server/rules
import ./following
import ./holds { Code, Contact }
import ./market { database }
import ./offers { Offer }
import ./rejection { Rejection }
import ./wishes { WishList }

const tidy_interval = 250ms

pub fn new_code() -> Code { codec.hex(Random.bytes(16)) }

// Returns when the hold ends, once it's safely on disk.
pub fn hold(code: Code, offer: Offer, wanted: WishList, contact: Contact) -> Moment {
  database.change(rules.no_caller(), (market, tx) => {
    market.hold(code, offer, wanted, contact, tx.now)
  }) catch error.Error(failure) {
    fail rejection.of_failed_save(failure)
  }
}

// The code is all that a shopper needs to release a hold.
pub fn release(code: Code) {
  hold = database.state().holds.get(code) else fail Rejection.nohold
  database.change(rules.no_caller(), (market, tx) => {
    tx.allow_when_full()
    market.release(hold.offer.seller, code)
  }) catch error.Error(failure) {
    fail rejection.of_failed_save(failure)
  }
}

// Runs beside the listener. Whatever can't be saved is tried again the next time.
pub fn keep_tidy() {
  while tasks.sleep(tidy_interval) is :woke {
    forget_endings() catch _ {}
  }
}

fn forget_endings() {
  codes = following.finished(database.state())
  if codes.is_empty() { return }
  database.change(rules.no_caller(), (market, tx) => {
    tx.allow_when_full()
    market.forget_endings(codes)
  }) catch error.Error(failure) {
    fail rejection.of_failed_save(failure)
  }
}
