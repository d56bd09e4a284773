// The stored data, which is every seller's shop. This file has the tables and their indexes, and
// the parts in market/ have all that reads or changes them.
part market/store_rules, market/shops, market/listings
part market/making_holds, market/ending_holds, market/extending_holds

import server/rules
import server/saved_state
import server/store
import ./garments { Grams, ItemId, Label, Listing }
import ./hold_rules {
  Code, Contact, Ending, Event, ExtensionSeconds, grace_time, Hold, max_holds_per_seller, Stint,
}
import ./offers { Offer }
import ./rejection { Rejection }
import ./terms { Bands, HoldSeconds, Terms, Tiers }
import ./wishes { WishList }

// A seller's name, from the SELLERS setting.
pub type Seller = Text

// This is kept for good, so that a late or repeated LIST can't bring a sold garment back.
pub data Sale {}

// `revision` is the market's revision at the last change to the shop's terms, listings or holds.
pub data Shop { terms: Terms = Terms {}, revision: Int = 0 }

pub data ShopIndexes { revision: store.Index<Int> }

pub ShopIndexes is store.Indexes<Seller, Shop> {
  fn add_keys(edit self, _seller: Seller, shop: Shop) { @revision.add(shop.revision) }
}

pub type ListingKey = (Seller, ItemId)
pub type TagKey = (Seller, Label, Grams)
pub type TagWalk = store.Iter<ListingKey, Listing, store.InMemory, store.ByIndex<TagKey>>
pub type TagRow = store.IndexRow<TagKey, ListingKey, Listing>

pub data ListingIndexes { tag: store.Index<TagKey> }

pub ListingIndexes is store.Indexes<ListingKey, Listing> {
  fn add_keys(edit self, key: ListingKey, listing: Listing) {
    for tag in listing.tags { @tag.add((key.0, tag, listing.grams)) }
  }
}

pub data HoldIndexes {
  seller: store.Index<Seller>,
  garment: store.Index<ListingKey>,
  end: store.Index<Moment>,
}

pub HoldIndexes is store.Indexes<Code, Hold> {
  fn add_keys(edit self, _code: Code, hold: Hold) {
    claim every name: Seller {
      @seller.has(name) == ((old @seller).has(name) or name == hold.offer.seller)
    }

    claim every key: ListingKey {
      @garment.has(key) == ((old @garment).has(key) or hold.keeps(key.0, key.1))
    }

    @seller.add(hold.offer.seller)
    @end.add(hold.ends_at)
    for done, line in hold.offer.lines {
      invariant every key: ListingKey {
        @garment.has(key)
          == ((old @garment).has(key)
            or (key.0 == hold.offer.seller
              and any i in 0..done { hold.offer.lines[i].id == key.1 }))
      }

      @garment.add_unique((hold.offer.seller, line.id))
    }
  }
}

pub data ExpiredIndexes { end: store.Index<Moment> }

pub ExpiredIndexes is store.Indexes<Code, Hold> {
  fn add_keys(edit self, _code: Code, hold: Hold) { @end.add(hold.ends_at) }
}

pub type Market {
  pub readonly listings: store.Table<ListingKey, Listing, store.InMemory, ListingIndexes> =
    store.Table(),
  pub readonly sales: store.Table<ListingKey, Sale> = store.Table(),
  pub readonly shops: store.Table<Seller, Shop, store.InMemory, ShopIndexes> = store.Table(),
  pub readonly holds: store.Table<Code, Hold, store.InMemory, HoldIndexes> = store.Table(),

  // How holds ended, until their connections have been told. No connection outlives a restart.
  pub readonly endings: store.Table<Stint, Ending, store.Unsaved> = store.Table(),

  // The holds that their sellers may still bring back. They keep no garment off offer.
  pub readonly expired: store.Table<Code, Hold, store.Unsaved, ExpiredIndexes> = store.Table(),
  pub readonly revision: Int = 0,
}

pub Market is store.Tables

pub const database = saved_state.Database<Market>.new()

pub fn Market.new() -> Market { Market {} }

// Saves a small change that has to go through even if memory or the disk is full. `make_change` is
// given the time.
pub fn change_even_when_full<E: Copy + Owned>(make_change: pure fn(edit Market, Moment) fails E) {
  database.change(rules.no_caller(), (market, tx) => {
    tx.allow_when_full()
    make_change(edit market, tx.now)
  })
}
