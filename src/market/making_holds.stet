// Making a hold, and finding those that are running.
part of market

pub fn Market.is_held(self, key: ListingKey) -> Bool {
  claim result == @has_hold_on(key)

  @holds.count_by(it => it.garment, key) > 0
}

pub spec fn Market.has_hold_on(self, key: ListingKey) -> Bool {
  opaque
  any code: Code { @holds.row(code) is some(hold) and hold.keeps(key.0, key.1) }
}

fn Market.holds_of(self, seller: Seller) -> List<(Code, Hold)> {
  claim every (code, hold) in result {
    @holds.row(code) == some(hold) and hold.offer.seller == seller
  }

  claim every code: Code {
    if @holds.row(code)?.offer.seller == seller {
      any found in result { found.0 == code }
    }
  }

  claim every j in 0..result.size {
    every i in 0..j { result[i].0 != result[j].0 }
  }

  @holds.all_with_key(it => it.seller, seller).to_list()
}

// Returns the hold, unless it has ended or its time has run out.
pub fn Market.running_hold(self, code: Code, now: Moment) -> Hold? {
  hold = try @holds.get(code)
  if hold.is_overdue(now) { none } else { hold }
}

// Returns a shop's holds whose time hasn't run out, from the oldest to the newest.
pub fn Market.running_holds(self, seller: Seller, now: Moment) -> List<(Code, Hold)> {
  @holds_of(seller)
    .filter(((_, hold)) => not hold.is_overdue(now))
    .sorted_by(((_, hold)) => hold.revision)
}

// Returns why an offer that was made for this wish list can't be held, if it can't.
pub fn Market.hold_refusal(self, offer: Offer, wanted: WishList) -> Rejection? {
  claim result
    == if not offers.is_true(offer, self, wanted) {
      some(Rejection.stale)
    } else if @terms_of(offer.seller).hold_seconds == 0 {
      some(Rejection.noholds)
    } else if @holds.rows_with(it => it.seller, offer.seller).size() >= 20 {
      some(Rejection.busy)
    } else {
      none
    }

  if not offer.still_stands(self, wanted) { return :stale }
  if @shop(offer.seller).terms.hold_seconds == 0 { return :noholds }
  if @holds.count_by(it => it.seller, offer.seller) >= max_holds_per_seller { :busy } else { none }
}

// Holds an offer, and returns when the hold ends.
pub fn Market.hold(
  edit self,
  code: Code,
  offer: Offer,
  wanted: WishList,
  contact: Contact,
  now: Moment,
) -> Moment {
  claim fails == ((old self).hold_refusal(offer, wanted) is not none)
  claim if succeeds {
    @holds.row(code) is some(hold)
      and hold.offer == offer
      and hold.contact == contact
      and hold.ends_at == result
      and result == now + Duration.from_seconds((old self).terms_of(offer.seller).hold_seconds)
  }

  claim @holds.differs_only_at(old @holds, code) and @has_same_shops(old self)

  if @hold_refusal(offer, wanted) is some(reason) { fail reason }
  ends_at = now + Duration.from_seconds(@shop(offer.seller).terms.hold_seconds)
  @mark_changed(offer.seller)
  @holds.insert(code, Hold { offer, contact, ends_at, revision: @revision })
  ends_at
}

// Whether each of the hold's garments is listed with the size and tags that its shopper accepted.
fn Market.lists_garments_of(self, hold: Hold) -> Bool {
  hold.offer.lines.all(line => {
    @listings.get((hold.offer.seller, line.id)) is some(listing) and listing.is_like(line.listing)
  })
}
