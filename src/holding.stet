// The changes to holds that no seller asks for. They need no token, so they mustn't reach a shop's
// listings or terms.
import codec
import error
import server/rules
import ./holds { Code, Contact }
import ./market { database }
import ./offers { Offer }
import ./rejection
import ./wishes { WishList }

pub fn new_code() -> Code { codec.hex(Random.bytes(16)) }

// Returns when the hold ends, once it's safely on disk.
pub fn hold(code: Code, offer: Offer, wanted: WishList, contact: Contact) -> Moment {
  database.change(rules.no_caller(), (market, tx) => {
    market.hold(code, offer, wanted, contact, tx.now)
  }) catch error.Error(failure) {
    fail rejection.of_failed_save(failure)
  }
}
