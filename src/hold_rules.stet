// What a hold is, and what ends one. A hold is an offer that a shopper has accepted, which is kept
// for them while they pay.
import ./garments { ItemId }
import ./offers { Offer }

pub const max_holds_per_seller = 20

// How long after its time ran out a hold can be brought back.
pub const grace_time = 5m

// A hold's name. Any shopper who knows it can check the hold or release it.
pub type Code = Text

// How the seller can reach the shopper. Nobody else is shown it, and it's never logged.
pub type Contact = Text where 1 <= it.size <= 100 and it.bytes.all(c => c is '!'..='~')

// How long from now a seller wants a hold to last.
pub type ExtensionSeconds = Int where 1 <= it <= 86_400

pub data Hold {
  offer: Offer,
  contact: Contact,
  ends_at: Moment,
  revision: Int,      // the market's when it was made or brought back, which puts holds in order
  revivals: Int = 0,  // how often it has been brought back
}

// A hold's code and its count of revivals. One that's brought back ends again, so an ending belongs
// to a stint and not to a code.
pub type Stint = (Code, Int)

pub type Ending = sold | broken | released | expired

// What may end any of a shop's holds.
pub type Event = sale(ids: List<ItemId>) | unlisting(id: ItemId) | time(now: Moment)

// Whether this seller's id is that of one of the hold's garments.
pub spec fn Hold.keeps(self, seller: Text, id: ItemId) -> Bool {
  @offer.seller == seller and any line in @offer.lines { line.id == id }
}

pub fn Hold.is_overdue(self, now: Moment) -> Bool { @ends_at <= now }

// Whether this is the earlier hold, with the same garments, bill and contact, and no less time.
pub fn Hold.continues(self, earlier: Hold) -> Bool {
  @offer == earlier.offer and @contact == earlier.contact and @ends_at >= earlier.ends_at
}

// Returns how this event in its shop ends the hold, or none if the hold goes on.
pub fn Hold.ending_after(self, event: Event) -> Ending? {
  claim match event {
    :sale(ids) => result == @ending_by_count(@offer.lines.count(line => ids.has(line.id)))
    :unlisting(id) => result == if @keeps(@offer.seller, id) { some(Ending.broken) } else { none }
    :time(now) => result == if now < @ends_at { none } else { some(Ending.expired) }
  }

  lines = @offer.lines
  match event {
    :sale(ids) if not lines.any(line => ids.has(line.id)) => none
    :sale(ids) => if lines.all(line => ids.has(line.id)) { :sold } else { :broken }
    :unlisting(id) => if lines.any(line => line.id == id) { :broken } else { none }
    :time(now) => if @is_overdue(now) { :expired } else { none }
  }
}

// How a hold ends if one SOLD names this many of its garments.
spec fn Hold.ending_by_count(self, count: Int) -> Ending? {
  if count == 0 { none } else if count == @offer.lines.size { :sold } else { :broken }
}

// Returns the seconds from now to then, rounded up, or 0 if that time has come.
pub fn seconds_until(then: Moment, now: Moment) -> Int {
  max((then - now).round_up(1s).seconds(), 0)
}

expect seconds_until(Moment.from_ms(2_000), Moment.from_ms(each(0, 1, 999))) == 2
expect seconds_until(Moment.from_ms(2_000), Moment.from_ms(each(1_000, 1_999))) == 1
expect seconds_until(Moment.from_ms(2_000), Moment.from_ms(each(2_000, 9_000))) == 0
