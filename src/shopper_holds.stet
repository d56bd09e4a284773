// A shopper's HOLD and RELEASE. These need no token, so they mustn't reach a shop's listings or
// terms.
import codec
import error
import server/rules
import server/saved_state
import ./hold_rules { Code, Contact }
import ./market { change_even_when_full, database, Market }
import ./offers { Line, Offer }
import ./rejection { Rejection }
import ./replies
import ./requests { GarmentName, HoldRequest }
import ./subscription { Subscription }
import ./wishes { WishList }

// Returns the shopper's offer from that seller, if the HOLD gives its total and just its garments.
pub fn named_offer(subscription: Subscription, asked: HoldRequest) -> Offer? {
  claim result
    == if subscription.offered.get(asked.seller) is some(offer)
        and offer.bill.total == asked.total
        and are_garments_of(offer, asked.names) {
          some(offer)
        } else {
          none
        }

  offer = try subscription.offered.get(asked.seller)
  has_garments = offer.lines.size == asked.names.size
    and offer.lines.all(line => asked.names.any(name => is_name_of(name, line)))
    and asked.names.all(name => offer.lines.any(line => is_name_of(name, line)))
  if has_garments and offer.bill.total == asked.total { offer } else { none }
}

fn is_name_of(name: Str, line: Line) -> Bool {
  name == line.id or name == replies.describe_item(line)
}

// Whether these name the offer's garments in any order, each by its id or as a notice writes it.
pub spec fn are_garments_of(offer: Offer, names: [GarmentName]) -> Bool {
  offer.lines.size == names.size
    and every line in offer.lines {
      any name in names { name == line.id or name == replies.item_word(line) }
    }
    and every name in names {
      any line in offer.lines { name == line.id or name == replies.item_word(line) }
    }
}

pub fn new_code() -> Code { codec.hex(Random.bytes(16)) }

// Returns when the hold ends, once it's safely on disk.
pub fn hold(code: Code, offer: Offer, wanted: WishList, contact: Contact) -> Moment {
  claim before Market.hold(_, named, held, _, given, _) {
    named == code and held == offer and given == contact
  }

  claim if succeeds {
    saved_state.Database.change returned _ and Market.hold returned _
  }

  // The change checks this again. Asking first keeps a crowd's refusals from delaying a sale.
  if database.state().hold_refusal(offer, wanted) is some(reason) { fail reason }
  database.change(rules.no_caller(), (market, tx) => {
    market.hold(code, offer, wanted, contact, tx.now)
  }) catch error.Error(failure) {
    fail rejection.of_failed_save(failure)
  }
}

// The code is all that a shopper needs to release a hold.
pub fn release(code: Code) {
  claim before Market.release(_, _, named, _) { named == code }
  claim if succeeds {
    saved_state.Database.change returned _ and Market.release returned _
  }

  hold = database.state().releasable_hold(code, Clock.now()) else fail Rejection.nohold
  change_even_when_full((market, now) => {
    market.expire_holds(hold.offer.seller, now)
    market.release(hold.offer.seller, code, now)
  }) catch error.Error(failure) {
    fail rejection.of_failed_save(failure)
  }
}
