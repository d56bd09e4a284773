// How a hold ends, and how it's forgotten afterwards.
part of market

// ## RELEASE

// Ends a running hold, or gives up an expired one, whose ending stays as it was.
pub fn Market.release(edit self, seller: Seller, code: Code, now: Moment) {
  claim @holds.differs_only_at(old @holds, code) and @has_same_shops(old self)
  claim @expired.differs_only_at(old @expired, code)
  claim fails == not (old self).is_releasable(seller, code, now)

  // Afterwards there's nothing left of the hold, so nobody can ever extend it or bring it back.
  claim if succeeds {
    every anyone: Seller {
      every later: Moment {
        @extension_refusal(anyone, code, later) == some(Rejection.nohold)
      }
    }
  }

  // So long as its seller could keep a hold going, it can be called off.
  claim if (old self).extension_refusal(seller, code, now) is none { succeeds }

  hold = @releasable_hold(code, now) else fail Rejection.nohold
  if hold.offer.seller != seller { fail Rejection.nohold }
  @expired.remove(code)
  if @holds.has(code) { @end_hold(code, hold, :released) }
}

// Returns the hold, unless it has ended for good.
pub fn Market.releasable_hold(self, code: Code, now: Moment) -> Hold? {
  @holds.get(code) else @revivable_hold(code, now)
}

// Whether it's the seller's hold, and is running or expired in the last five minutes.
pub spec fn Market.is_releasable(self, seller: Seller, code: Code, now: Moment) -> Bool {
  if @holds.row(code) is some(hold) { return hold.offer.seller == seller }
  @expired.row(code) is some(hold) and hold.offer.seller == seller and now - hold.ends_at <= 300s
}

// ## Expiry, SOLD and UNLIST

pub fn Market.sellers_with_overdue_holds(self, now: Moment) -> List<Seller> {
  overdue = @holds.all_by(it => it.end).through(now)
  Set.of(overdue.map(row => row.read(hold => copy hold.offer.seller))).keys()
}

// A change that may end a hold begins with this, so that one whose time has run out has expired.
pub fn Market.expire_holds(edit self, seller: Seller, now: Moment) {
  claim every code: Code { @ends_hold_just_if_due(old self, code, seller, :time(now)) }
  claim @has_same_shops(old self)

  @end_holds(seller, :time(now))
}

fn Market.end_holds(edit self, seller: Seller, event: Event) {
  claim @has_only_ended_holds(old self, seller)
  claim every code: Code { @ends_hold_just_if_due(old self, code, seller, event) }

  shop_holds = @holds_of(seller)
  for done, (code, hold) in shop_holds {
    invariant @has_only_ended_holds(old self, seller)
    invariant every other: Code {
      if any i in 0..done { shop_holds[i].0 == other } {
        @ends_hold_just_if_due(old self, other, seller, event)
      } else {
        @holds.row(other) == (old @holds).row(other)
          and @expired.row(other) == (old @expired).row(other)
      }
    }

    if hold.ending_after(event) is some(ending) { @end_hold(code, hold, ending) }
  }
}

// Whether the hold with this code has ended just if it's the seller's and the event ends it, and is
// kept for EXTEND just if it has expired.
pub spec fn Market.ends_hold_just_if_due(
  self,
  earlier: Market,
  code: Code,
  seller: Seller,
  event: Event,
) -> Bool {
  if earlier.holds.row(code) is some(hold)
      and hold.offer.seller == seller
      and hold.ending_after(event) is some(ending) {
    @holds.row(code) is none
      and @endings.row((code, hold.revivals)) == some(ending)
      and @expired.row(code)
        == if ending is :expired { some(hold) } else { earlier.expired.row(code) }
  } else {
    @holds.row(code) == earlier.holds.row(code) and @expired.row(code) == earlier.expired.row(code)
  }
}

// Whether it differs from `earlier` in nothing that's saved but its holds, and in that shoppers
// would search this shop again if those have changed.
spec fn Market.has_only_ended_holds(self, earlier: Market, seller: Seller) -> Bool {
  identical(@listings, earlier.listings)
    and identical(@sales, earlier.sales)
    and @terms_of(seller) == earlier.terms_of(seller)
    and @shops.differs_only_at(earlier.shops, seller)
    and @is_same_or_revised(earlier, seller)
}

fn Market.end_hold(edit self, code: Code, hold: Hold, ending: Ending) {
  @holds.remove(code)
  @endings.put((code, hold.revivals), ending)
  if ending is :expired { @expired.put(code, hold) }
  @mark_changed(hold.offer.seller)
}

// ## Forgetting

pub fn Market.forget_endings(edit self, stints: [Stint]) {
  claim identical(@holds, old @holds) and @has_same_shops(old self)

  for stint in stints { @endings.remove(stint) }
}

pub fn Market.has_expired_to_forget(self, now: Moment) -> Bool {
  @expired.all_by(it => it.end).before(now - grace_time).limit(1).count() > 0
}

// Forgets up to `limit` of the expired holds that it's too late to bring back.
pub fn Market.forget_expired(edit self, now: Moment, limit: Int) {
  claim identical(@holds, old @holds) and @has_same_shops(old self)

  _ = @expired.remove_range_by(it => it.end, :before(now - grace_time), limit)
}
