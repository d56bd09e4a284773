// The stored data: every seller's shop, and the rules that each change to it has to follow.
import server/saved_state
import server/store
import ./garments { Grams, ItemId, Label, Listing }
import ./holds {
  Code, Contact, Ending, Event, ExtensionSeconds, grace_time, Hold, max_holds_per_seller, Stint,
}
import ./offers { Offer }
import ./rejection { Rejection }
import ./terms { Bands, HoldSeconds, Terms, Tiers }
import ./wishes { WishList }

pub const max_listings_per_seller = 1_000

// A seller's name, from the SELLERS setting.
pub type Seller = Text

// This is kept for good, so that a late or repeated LIST can't bring a sold item back.
pub data Sale {}

// `revision` is the market's revision at the last change to the shop's terms, listings or holds.
pub data Shop { terms: Terms = Terms {}, revision: Int = 0 }

pub data ShopIndexes { revision: store.Index<Int> }

pub ShopIndexes is store.Indexes<Seller, Shop> {
  fn add_keys(edit self, _seller: Seller, shop: Shop) { @revision.add(shop.revision) }
}

pub type ListingKey = (Seller, ItemId)
pub type TagKey = (Seller, Label, Grams)
pub type TagWalk = store.Iter<ListingKey, Listing, store.InMemory, store.ByIndex<TagKey>>
pub type TagRow = store.IndexRow<TagKey, ListingKey, Listing>

pub data ListingIndexes { tag: store.Index<TagKey> }

pub ListingIndexes is store.Indexes<ListingKey, Listing> {
  fn add_keys(edit self, key: ListingKey, listing: Listing) {
    for tag in listing.tags { @tag.add((key.0, tag, listing.grams)) }
  }
}

pub data HoldIndexes {
  seller: store.Index<Seller>,
  item: store.Index<ListingKey>,
  end: store.Index<Moment>,
}

pub HoldIndexes is store.Indexes<Code, Hold> {
  fn add_keys(edit self, _code: Code, hold: Hold) {
    claim every name: Seller {
      @seller.has(name) == ((old @seller).has(name) or name == hold.offer.seller)
    }

    claim every key: ListingKey {
      @item.has(key) == ((old @item).has(key) or hold.keeps(key.0, key.1))
    }

    @seller.add(hold.offer.seller)
    @end.add(hold.ends_at)
    for done, line in hold.offer.lines {
      invariant every key: ListingKey {
        @item.has(key)
          == ((old @item).has(key)
            or (key.0 == hold.offer.seller
              and any i in 0..done { hold.offer.lines[i].item == key.1 }))
      }

      @item.add_unique((hold.offer.seller, line.item))
    }
  }
}

pub data ExpiredIndexes { end: store.Index<Moment> }

pub ExpiredIndexes is store.Indexes<Code, Hold> {
  fn add_keys(edit self, _code: Code, hold: Hold) { @end.add(hold.ends_at) }
}

pub type Market {
  pub readonly listings: store.Table<ListingKey, Listing, store.InMemory, ListingIndexes> =
    store.Table(),
  pub readonly sales: store.Table<ListingKey, Sale> = store.Table(),
  pub readonly shops: store.Table<Seller, Shop, store.InMemory, ShopIndexes> = store.Table(),
  pub readonly holds: store.Table<Code, Hold, store.InMemory, HoldIndexes> = store.Table(),

  // How holds ended, until their connections have been told. No connection outlives a restart.
  pub readonly endings: store.Table<Stint, Ending, store.Unsaved> = store.Table(),

  // The holds that their sellers may still bring back. They keep no garment off offer.
  pub readonly expired: store.Table<Code, Hold, store.Unsaved, ExpiredIndexes> = store.Table(),
  pub readonly revision: Int = 0,
}

pub Market is store.Tables

pub const database = saved_state.Database<Market>.new()

pub fn Market.new() -> Market { Market {} }

pub Market is saved_state.Stored {
  // This runs after every change, and nothing is saved if a rule is broken.
  fn rules(before: Market, after: Market, edit tx: saved_state.Tx) {
    sales_are_final = after.sales.all_old_rows(before.sales, _ => false)
    kept_sales_are_final = tx.keeps_rule("a sale is never forgotten", sales_are_final)
    proved require kept_sales_are_final

    sold_is_unlisted = after.sales.all_changes(before.sales, (key, _, _) => after.agrees_on(key))
      and after.listings.all_changes(before.listings, (key, _, _) => after.agrees_on(key))
    kept_sold_is_unlisted = tx.keeps_rule("a sold item isn't listed", sold_is_unlisted)
    proved require kept_sold_is_unlisted

    is_announced = after.shops.all_changes(before.shops, (key, _, _) => after.is_news(key, before))
      and after.listings.all_changes(before.listings, (key, _, _) => after.is_news(key.0, before))
      and after.holds.all_old_rows(before.holds, hold => after.is_news(hold.offer.seller, before))
      and after.holds.all_new_values(
        before.holds,
        hold => hold.offer.seller,
        seller => after.is_news(seller, before),
      )
    kept_is_announced = tx.keeps_rule("a shop that changes gets a new revision", is_announced)
    proved require kept_is_announced

    holds_only_lengthen = after.holds.all_changes(before.holds, (_, was, now) => {
      if was is some(earlier) and now is some(hold) { hold.continues(earlier) } else { true }
    })

    kept_holds_only_lengthen = tx.keeps_rule("a hold only gets longer", holds_only_lengthen)
    proved require kept_holds_only_lengthen

    holds_begin_as_listed = after.holds.all_changes(before.holds, (_, was, now) => {
      if was is none and now is some(hold) { after.lists_garments_of(hold) } else { true }
    })

    kept_holds_begin_as_listed =
      tx.keeps_rule("a new hold's garments are as listed", holds_begin_as_listed)
    proved require kept_holds_begin_as_listed

    // The unique index of held items also checks this as the broker runs.
    if not tx.skips_proof {
      proved require if before.holds_are_apart() { after.holds_are_apart() }
    }
  }
}

// Whether no garment is in two holds at once.
pub spec fn Market.holds_are_apart(self) -> Bool {
  every code: Code {
    every other: Code {
      if code != other and @holds.row(code) is some(hold) and @holds.row(other) is some(rival) {
        every line in hold.offer.lines { not rival.keeps(hold.offer.seller, line.item) }
      }
    }
  }
}

pub proof fn a_new_market_has_its_holds_apart() { claim Market {}.holds_are_apart() }

// Whether the tables of sales and of listings agree about this item.
fn Market.agrees_on(self, key: ListingKey) -> Bool { not (@sales.has(key) and @listings.has(key)) }

// Whether each of the hold's garments is listed with the size and tags that its shopper accepted.
fn Market.lists_garments_of(self, hold: Hold) -> Bool {
  hold.offer.lines.all(line => {
    @listings.get((hold.offer.seller, line.item)) is some(listing) and listing.is_like(line.listing)
  })
}

// Whether a shopper who had caught up with `before` would search this shop again.
fn Market.is_news(self, seller: Seller, before: Market) -> Bool {
  before.revision < @shop(seller).revision <= @revision
}

// Whether this item is listed, or sold, just as it was in `earlier`.
pub spec fn Market.has_same_item(self, earlier: Market, key: ListingKey) -> Bool {
  @listings.row(key) == earlier.listings.row(key) and @sales.row(key) == earlier.sales.row(key)
}

// Whether every shop has the listings, sales and terms that it had in `earlier`.
spec fn Market.has_same_shops(self, earlier: Market) -> Bool {
  identical(@listings, earlier.listings)
    and identical(@sales, earlier.sales)
    and every seller: Seller { @terms_of(seller) == earlier.terms_of(seller) }
}

// ## Shops

// Returns the sellers whose shops have changed since the market had this revision.
pub fn Market.changed_since(self, revision: Int) -> List<Seller> {
  claim every seller: Seller { result.has(seller) == @has_changed_since(revision, seller) }

  @shops.all_by(it => it.revision).after(revision).keys()
}

pub spec fn Market.has_changed_since(self, revision: Int, seller: Seller) -> Bool {
  @shops.row(seller) is some(shop) and shop.revision > revision
}

pub fn Market.shop(self, seller: Seller) -> Shop { @shops.get(seller) else Shop {} }

pub spec fn Market.terms_of(self, seller: Seller) -> Terms {
  if @shops.row(seller) is some(shop) {
    shop.terms
  } else {
    Terms { tiers: [], bands: [], hold_seconds: 0 }
  }
}

pub fn Market.set_discounts(edit self, seller: Seller, tiers: Tiers) {
  @revise(seller, Terms { ..@shop(seller).terms, tiers })
}

pub fn Market.set_shipping(edit self, seller: Seller, bands: Bands) {
  @revise(seller, Terms { ..@shop(seller).terms, bands })
}

pub fn Market.set_hold_time(edit self, seller: Seller, hold_seconds: HoldSeconds) {
  @revise(seller, Terms { ..@shop(seller).terms, hold_seconds })
}

fn Market.revise(edit self, seller: Seller, take new_terms: Terms) {
  @revision += 1
  @shops.put(seller, Shop { terms: new_terms, revision: @revision })
}

fn Market.announce_listings(edit self, seller: Seller) { @revise(seller, @shop(seller).terms) }

// ## Listings

// Returns what a seller has for sale, in the order of the ids.
pub fn Market.stock(self, seller: Seller) -> List<(ItemId, Listing)> {
  @listings.all().under(seller).map(row => (row.key().1, row.value()))
}

// Walks a seller's listings that have this tag, from the lightest to the heaviest.
pub fn Market.tagged(self, seller: Seller, tag: Label) -> TagWalk {
  @listings.all_by(it => it.tag).under((seller, tag))
}

// Returns the same walk as a list, which a claim can speak of. It copies no listing.
pub fn Market.tagged_rows(self, seller: Seller, tag: Label) -> List<TagRow> {
  @tagged(seller, tag).list()
}

// Whether these are the seller's listings that have the tag, once each and from the lightest up.
pub spec fn Market.are_tagged(self, rows: [TagRow], seller: Seller, tag: Label) -> Bool {
  (every row in rows {
    row.key().0 == seller and @listings.row((seller, row.key().1)) == some(row.value())
  })
    and are_lightest_first(rows)
    and every item: ItemId {
      if @listings.row((seller, item)) is some(listing) and listing.tags.has(tag) {
        any row in rows { row.key().1 == item }
      }
    }
}

pub spec fn are_lightest_first(rows: [TagRow]) -> Bool {
  every j in 0..rows.size {
    every i in 0..j {
      rows[i].key().1 != rows[j].key().1 and rows[i].value().grams <= rows[j].value().grams
    }
  }
}

// Whether the index of tags agrees with the listings. A proof can't see into an index that gives a
// row several keys, so this is only tested.
pub spec fn Market.is_indexed(self, seller: Seller) -> Bool {
  every tag: Label {
    if @tagged_rows(seller, tag) returns rows { @are_tagged(rows, seller, tag) }
  }
}

// Whether the search can rely on this shop. The rules above keep a sold item from being listed.
pub spec fn Market.is_searchable(self, seller: Seller) -> Bool {
  @is_indexed(seller) and every item: ItemId {
    @sales.row((seller, item)) is none or @listings.row((seller, item)) is none
  }
}

// Puts an item up for sale, or replaces its listing.
pub fn Market.list(edit self, seller: Seller, item: ItemId, listing: Listing) {
  if @sales.has((seller, item)) { fail Rejection.sold }
  if @is_held((seller, item)) { fail Rejection.held }
  is_new = not @listings.has((seller, item))
  if is_new and @listings.count_under(seller) >= max_listings_per_seller { fail Rejection.full }
  @listings.put((seller, item), listing)
  @announce_listings(seller)
}

// Takes an item off sale, though it may be listed again. Returns whether it was listed.
pub fn Market.unlist(edit self, seller: Seller, item: ItemId) -> Bool {
  if not @listings.has((seller, item)) { return false }
  @end_holds(seller, :unlisting(item))
  @listings.remove((seller, item))
  @announce_listings(seller)
  true
}

// Records that these items are sold, and returns how many of them were listed. One that wasn't is
// recorded too, since its LIST may still be on the way.
pub fn Market.mark_sold(edit self, seller: Seller, items: [ItemId]) -> Size {
  claim every key: ListingKey {
    if key.0 == seller and items.has(key.1) {
      @sales.row(key) is not none and @listings.row(key) is none
    } else {
      @has_same_item(old self, key)
    }
  }

  @end_holds(seller, :sale(items))
  listed_before = @listings.size()
  for done, item in items {
    invariant every key: ListingKey {
      if key.0 == seller and items[..done].has(key.1) {
        @sales.row(key) is not none and @listings.row(key) is none
      } else {
        @has_same_item(old self, key)
      }
    }

    @listings.remove((seller, item))
    @sales.put((seller, item), Sale {})
  }

  @announce_listings(seller)
  listed_before - @listings.size()
}

// ## Holds

pub fn Market.is_held(self, key: ListingKey) -> Bool {
  claim result == @has_hold_on(key)

  @holds.count_by(it => it.item, key) > 0
}

pub spec fn Market.has_hold_on(self, key: ListingKey) -> Bool {
  opaque
  any code: Code { @holds.row(code) is some(hold) and hold.keeps(key.0, key.1) }
}

fn Market.holds_of(self, seller: Seller) -> List<(Code, Hold)> {
  claim every (code, hold) in result {
    @holds.row(code) == some(hold) and hold.offer.seller == seller
  }

  claim every code: Code {
    if @holds.row(code)?.offer.seller == seller {
      any found in result { found.0 == code }
    }
  }

  claim every j in 0..result.size {
    every i in 0..j { result[i].0 != result[j].0 }
  }

  @holds.all_with_key(it => it.seller, seller).to_list()
}

// Returns the hold, unless it has ended or its time has run out.
pub fn Market.running_hold(self, code: Code, now: Moment) -> Hold? {
  hold = try @holds.get(code)
  if hold.is_overdue(now) { none } else { hold }
}

// Returns a shop's holds whose time hasn't run out, from the oldest to the newest.
pub fn Market.running_holds(self, seller: Seller, now: Moment) -> List<(Code, Hold)> {
  @holds_of(seller)
    .filter(((_, hold)) => not hold.is_overdue(now))
    .sorted_by(((_, hold)) => hold.revision)
}

pub fn Market.sellers_with_overdue_holds(self, now: Moment) -> List<Seller> {
  overdue = @holds.all_by(it => it.end).through(now)
  Set.of(overdue.map(row => row.read(hold => copy hold.offer.seller))).keys()
}

// Returns why an offer that was made for this wish list can't be held, if it can't.
pub fn Market.hold_refusal(self, offer: Offer, wanted: WishList) -> Rejection? {
  claim result
    == if not offers.is_true(offer, self, wanted) {
      some(Rejection.stale)
    } else if @terms_of(offer.seller).hold_seconds == 0 {
      some(Rejection.noholds)
    } else if @holds.rows_with(it => it.seller, offer.seller).size() >= 20 {
      some(Rejection.busy)
    } else {
      none
    }

  if not offer.still_stands(self, wanted) { return :stale }
  if @shop(offer.seller).terms.hold_seconds == 0 { return :noholds }
  if @holds.count_by(it => it.seller, offer.seller) >= max_holds_per_seller { :busy } else { none }
}

// Holds an offer, and returns when the hold ends.
pub fn Market.hold(
  edit self,
  code: Code,
  offer: Offer,
  wanted: WishList,
  contact: Contact,
  now: Moment,
) -> Moment {
  claim fails == ((old self).hold_refusal(offer, wanted) is not none)
  claim if succeeds {
    @holds.row(code) is some(hold)
      and hold.offer == offer
      and hold.contact == contact
      and hold.ends_at == result
      and result == now + Duration.from_seconds((old self).terms_of(offer.seller).hold_seconds)
  }

  claim @holds.differs_only_at(old @holds, code) and @has_same_shops(old self)

  if @hold_refusal(offer, wanted) is some(reason) { fail reason }
  ends_at = now + Duration.from_seconds(@shop(offer.seller).terms.hold_seconds)
  @announce_listings(offer.seller)
  @holds.insert(code, Hold { offer, contact, ends_at, revision: @revision })
  ends_at
}

// Makes a hold last at least this long from now, even if it has just expired. Returns when it ends.
pub fn Market.extend(
  edit self,
  seller: Seller,
  code: Code,
  seconds: ExtensionSeconds,
  now: Moment,
) -> Moment {
  claim if (old self).extension_refusal(seller, code, now) is some(reason) {
    fails Rejection(found) and found == reason
  } else {
    succeeds and @is_extended(old self, code, now + Duration.from_seconds(seconds), result)
  }

  // Nobody pays for a garment that has gone to someone else, and nobody else's hold is touched.
  claim if succeeds {
    @holds.row(code) is some(hold)
      and hold.offer.seller == seller
      and ((old @holds).row(code) is not none or every line in hold.offer.lines {
        @sales.row((seller, line.item)) is none and not (old self).has_hold_on((seller, line.item))
      })
  }

  claim @holds.differs_only_at(old @holds, code) and @has_same_shops(old self)

  if not @holds.has(code) { @revive(seller, code, now) }
  hold = @holds.get(code) else fail Rejection.nohold
  if hold.offer.seller != seller { fail Rejection.nohold }
  ends_at = max(hold.ends_at, now + Duration.from_seconds(seconds))
  @announce_listings(seller)
  @holds.put(code, Hold { ..hold, ends_at })
  ends_at
}

// Why EXTEND is refused, if it is.
pub spec fn Market.extension_refusal(self, seller: Seller, code: Code, now: Moment) -> Rejection? {
  if @holds.row(code) is some(hold) {
    return if hold.offer.seller == seller { none } else { :nohold }
  }

  hold = @expired.row(code) else return :nohold
  may_come_back = hold.offer.seller == seller
    and now - hold.ends_at <= 300s
    and every line in hold.offer.lines {
      @listings.row((seller, line.item)) is some(listing)
        and garments.are_alike(listing, line.listing)
        and @sales.row((seller, line.item)) is none
        and not @has_hold_on((seller, line.item))
    }

  if not may_come_back { return :nohold }
  if @holds.rows_with(it => it.seller, seller).size() >= 20 { :busy } else { none }
}

// Whether the hold is running, and ends at `end`, which is the later of `asked` and the end that it
// had. It's otherwise as it was, except that one that had expired is the newest, in a new stint.
pub spec fn Market.is_extended(
  self,
  earlier: Market,
  code: Code,
  asked: Moment,
  end: Moment,
) -> Bool {
  hold = @holds.row(code) else return false
  if earlier.holds.row(code) is some(was) {
    return end == max(was.ends_at, asked) and hold == Hold { ..was, ends_at: end }
  }

  earlier.expired.row(code) is some(was)
    and end == max(was.ends_at, asked)
    and hold.ends_at == end
    and hold.offer == was.offer
    and hold.contact == was.contact
    and hold.revision > earlier.revision
    and hold.revivals > was.revivals
    and @expired.row(code) is none
}

// Puts an expired hold back as the shop's newest, with the bill that it had.
fn Market.revive(edit self, seller: Seller, code: Code, now: Moment) {
  hold = @revivable_hold(code, now) else fail Rejection.nohold
  if hold.offer.seller != seller { fail Rejection.nohold }
  if not hold.offer.lines.all(line => @is_on_sale((seller, line.item))) { fail Rejection.nohold }
  if not @lists_garments_of(hold) { fail Rejection.nohold }
  if @holds.count_by(it => it.seller, seller) >= max_holds_per_seller { fail Rejection.busy }
  @expired.remove(code)
  @announce_listings(seller)
  @holds.insert(code, Hold { ..hold, revision: @revision, revivals: hold.revivals + 1 })
}

fn Market.is_on_sale(self, key: ListingKey) -> Bool {
  @listings.has(key) and not @sales.has(key) and not @is_held(key)
}

// Ends a running hold, or gives up an expired one, whose ending stays as it was.
pub fn Market.release(edit self, seller: Seller, code: Code, now: Moment) {
  claim @holds.differs_only_at(old @holds, code) and @has_same_shops(old self)
  claim @expired.differs_only_at(old @expired, code)
  claim fails == not (old self).is_releasable(seller, code, now)

  // Afterwards there's nothing left of the hold, so nobody can ever extend it or bring it back.
  claim if succeeds {
    every anyone: Seller {
      every later: Moment {
        @extension_refusal(anyone, code, later) == some(Rejection.nohold)
      }
    }
  }

  // So long as its seller could keep a hold going, it can be called off.
  claim if (old self).extension_refusal(seller, code, now) is none { succeeds }

  hold = @releasable_hold(code, now) else fail Rejection.nohold
  if hold.offer.seller != seller { fail Rejection.nohold }
  @expired.remove(code)
  if @holds.has(code) { @end_hold(code, hold, :released) }
}

// Returns the hold, unless it has ended for good.
pub fn Market.releasable_hold(self, code: Code, now: Moment) -> Hold? {
  @holds.get(code) else @revivable_hold(code, now)
}

// Returns the hold, if it expired within the grace time.
fn Market.revivable_hold(self, code: Code, now: Moment) -> Hold? {
  hold = try @expired.get(code)
  if now - hold.ends_at > grace_time { none } else { hold }
}

// Whether it's the seller's hold, and is running or expired in the last five minutes.
pub spec fn Market.is_releasable(self, seller: Seller, code: Code, now: Moment) -> Bool {
  if @holds.row(code) is some(hold) { return hold.offer.seller == seller }
  @expired.row(code) is some(hold) and hold.offer.seller == seller and now - hold.ends_at <= 300s
}

// A change that may end a hold begins with this, so that one whose time has run out has expired.
pub fn Market.expire_holds(edit self, seller: Seller, now: Moment) {
  claim every code: Code { @is_after(old self, code, seller, :time(now)) }
  claim @has_same_shops(old self)

  @end_holds(seller, :time(now))
}

fn Market.end_holds(edit self, seller: Seller, event: Event) {
  claim @has_only_ended_holds(old self, seller)
  claim every code: Code { @is_after(old self, code, seller, event) }

  shop_holds = @holds_of(seller)
  for done, (code, hold) in shop_holds {
    invariant @has_only_ended_holds(old self, seller)
    invariant every other: Code {
      if any i in 0..done { shop_holds[i].0 == other } {
        @is_after(old self, other, seller, event)
      } else {
        @holds.row(other) == (old @holds).row(other)
          and @expired.row(other) == (old @expired).row(other)
      }
    }

    if hold.ending_after(event) is some(ending) { @end_hold(code, hold, ending) }
  }
}

// Whether the hold with this code has ended just if it's the seller's and the event ends it, and is
// kept for EXTEND just if it has expired.
pub spec fn Market.is_after(
  self,
  earlier: Market,
  code: Code,
  seller: Seller,
  event: Event,
) -> Bool {
  if earlier.holds.row(code) is some(hold)
      and hold.offer.seller == seller
      and hold.ending_after(event) is some(ending) {
    @holds.row(code) is none
      and @endings.row((code, hold.revivals)) == some(ending)
      and @expired.row(code)
        == if ending is :expired { some(hold) } else { earlier.expired.row(code) }
  } else {
    @holds.row(code) == earlier.holds.row(code) and @expired.row(code) == earlier.expired.row(code)
  }
}

// Whether it differs from `earlier` in nothing that's saved but its holds, and in that shoppers
// would search this shop again if those have changed.
spec fn Market.has_only_ended_holds(self, earlier: Market, seller: Seller) -> Bool {
  identical(@listings, earlier.listings)
    and identical(@sales, earlier.sales)
    and @terms_of(seller) == earlier.terms_of(seller)
    and @shops.differs_only_at(earlier.shops, seller)
    and @is_same_or_revised(earlier, seller)
}

// Whether nothing that shoppers see has changed since `earlier`, or else this shop has a new
// revision.
pub spec fn Market.is_same_or_revised(self, earlier: Market, seller: Seller) -> Bool {
  (identical(@listings, earlier.listings)
      and identical(@holds, earlier.holds)
      and identical(@shops, earlier.shops)
      and @revision == earlier.revision)
    or (@shops.row(seller) is some(shop) and earlier.revision < shop.revision <= @revision)
}

fn Market.end_hold(edit self, code: Code, hold: Hold, ending: Ending) {
  @holds.remove(code)
  @endings.put((code, hold.revivals), ending)
  if ending is :expired { @expired.put(code, hold) }
  @announce_listings(hold.offer.seller)
}

pub fn Market.forget_endings(edit self, stints: [Stint]) {
  claim identical(@holds, old @holds) and @has_same_shops(old self)

  for stint in stints { @endings.remove(stint) }
}

pub fn Market.has_expired_to_forget(self, now: Moment) -> Bool {
  @expired.all_by(it => it.end).before(now - grace_time).limit(1).count() > 0
}

// Forgets up to `limit` of the expired holds that it's too late to bring back.
pub fn Market.forget_expired(edit self, now: Moment, limit: Int) {
  claim identical(@holds, old @holds) and @has_same_shops(old self)

  _ = @expired.remove_range_by(it => it.end, :before(now - grace_time), limit)
}
