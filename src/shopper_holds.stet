// Saves a shopper's HOLD or RELEASE. These need no token, so they mustn't reach a shop's listings
// or terms.
import codec
import error
import server/rules
import server/saved_state
import ./hold_rules { Code, Contact }
import ./market { change_even_when_full, database, Market }
import ./offers { Offer }
import ./rejection { Rejection }
import ./wishes { WishList }

pub fn new_code() -> Code { codec.hex(Random.bytes(16)) }

// Returns when the hold ends, once it's safely on disk.
pub fn hold(code: Code, offer: Offer, wanted: WishList, contact: Contact) -> Moment {
  claim before Market.hold(_, named, held, _, given, _) {
    named == code and held == offer and given == contact
  }

  claim if succeeds {
    saved_state.Database.change returned _ and Market.hold returned _
  }

  // The change checks this again. Asking first keeps a crowd's refusals from delaying a sale.
  if database.state().hold_refusal(offer, wanted) is some(reason) { fail reason }
  database.change(rules.no_caller(), (market, tx) => {
    market.hold(code, offer, wanted, contact, tx.now)
  }) catch error.Error(failure) {
    fail rejection.of_failed_save(failure)
  }
}

// The code is all that a shopper needs to release a hold.
pub fn release(code: Code) {
  claim before Market.release(_, _, named, _) { named == code }
  claim if succeeds {
    saved_state.Database.change returned _ and Market.release returned _
  }

  hold = database.state().releasable_hold(code, Clock.now()) else fail Rejection.nohold
  change_even_when_full((market, now) => {
    market.expire_holds(hold.offer.seller, now)
    market.release(hold.offer.seller, code, now)
  }) catch error.Error(failure) {
    fail rejection.of_failed_save(failure)
  }
}
