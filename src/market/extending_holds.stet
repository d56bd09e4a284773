// EXTEND, which gives a hold more time, or brings back one that has just expired.
part of market

// Makes a hold last at least this long from now, even if it has just expired. Returns when it ends.
pub fn Market.extend(
  edit self,
  seller: Seller,
  code: Code,
  seconds: ExtensionSeconds,
  now: Moment,
) -> Moment {
  claim if (old self).extension_refusal(seller, code, now) is some(reason) {
    fails Rejection(found) and found == reason
  } else {
    succeeds and @is_extended(old self, code, now + Duration.from_seconds(seconds), result)
  }

  // Nobody pays for a garment that has gone to someone else, and nobody else's hold is touched.
  claim if succeeds {
    @holds.row(code) is some(hold)
      and hold.offer.seller == seller
      and ((old @holds).row(code) is not none or every line in hold.offer.lines {
        @sales.row((seller, line.id)) is none and not (old self).has_hold_on((seller, line.id))
      })
  }

  claim @holds.differs_only_at(old @holds, code) and @has_same_shops(old self)

  if not @holds.has(code) { @revive(seller, code, now) }
  hold = @holds.get(code) else fail Rejection.nohold
  if hold.offer.seller != seller { fail Rejection.nohold }
  ends_at = max(hold.ends_at, now + Duration.from_seconds(seconds))
  @mark_changed(seller)
  @holds.put(code, Hold { ..hold, ends_at })
  ends_at
}

// Why EXTEND is refused, if it is.
pub spec fn Market.extension_refusal(self, seller: Seller, code: Code, now: Moment) -> Rejection? {
  if @holds.row(code) is some(hold) {
    return if hold.offer.seller == seller { none } else { :nohold }
  }

  hold = @expired.row(code) else return :nohold
  may_come_back = hold.offer.seller == seller
    and now - hold.ends_at <= 300s
    and every line in hold.offer.lines {
      @listings.row((seller, line.id)) is some(listing)
        and garments.are_alike(listing, line.listing)
        and @sales.row((seller, line.id)) is none
        and not @has_hold_on((seller, line.id))
    }

  if not may_come_back { return :nohold }
  if @holds.rows_with(it => it.seller, seller).size() >= 20 { :busy } else { none }
}

// Whether the hold is running, and ends at `end`, which is the later of `asked` and the end that it
// had. It's otherwise as it was, except that one that had expired is the newest, in a new stint.
pub spec fn Market.is_extended(
  self,
  earlier: Market,
  code: Code,
  asked: Moment,
  end: Moment,
) -> Bool {
  hold = @holds.row(code) else return false
  if earlier.holds.row(code) is some(was) {
    return end == max(was.ends_at, asked) and hold == Hold { ..was, ends_at: end }
  }

  earlier.expired.row(code) is some(was)
    and end == max(was.ends_at, asked)
    and hold.ends_at == end
    and hold.offer == was.offer
    and hold.contact == was.contact
    and hold.revision > earlier.revision
    and hold.revivals > was.revivals
    and @expired.row(code) is none
}

// Puts an expired hold back as the shop's newest, with the bill that it had.
fn Market.revive(edit self, seller: Seller, code: Code, now: Moment) {
  hold = @revivable_hold(code, now) else fail Rejection.nohold
  if hold.offer.seller != seller { fail Rejection.nohold }
  if not @lists_garments_of(hold) { fail Rejection.nohold }
  if hold.offer.lines.any(line => @is_sold_or_held((seller, line.id))) { fail Rejection.nohold }
  if @holds.count_by(it => it.seller, seller) >= max_holds_per_seller { fail Rejection.busy }
  @expired.remove(code)
  @mark_changed(seller)
  @holds.insert(code, Hold { ..hold, revision: @revision, revivals: hold.revivals + 1 })
}

fn Market.is_sold_or_held(self, key: ListingKey) -> Bool { @sales.has(key) or @is_held(key) }

// Returns the hold, if it expired within the grace time.
fn Market.revivable_hold(self, code: Code, now: Moment) -> Hold? {
  hold = try @expired.get(code)
  if now - hold.ends_at > grace_time { none } else { hold }
}
