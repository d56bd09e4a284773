// The stored data: every seller's shop, and the rules that each change to it has to follow.
import server/saved_state
import server/store
import ./garments { ItemId, Listing }
import ./rejection { Rejection }
import ./terms { Bands, Terms, Tiers }

pub const max_listings_per_seller = 1_000

// A seller's name, from the SELLERS setting.
pub type Seller = Text

// This is kept for good, so that a late or repeated LIST can't bring a sold item back.
pub data Sale {}

pub data Shop { terms: Terms = Terms {} }

pub type Market {
  pub readonly listings: store.Table<(Seller, ItemId), Listing> = store.Table(),
  pub readonly sales: store.Table<(Seller, ItemId), Sale> = store.Table(),
  pub readonly shops: store.Table<Seller, Shop> = store.Table(),
}

pub Market is store.Tables

pub const database = saved_state.Database<Market>.new()

pub fn Market.new() -> Market { Market {} }

pub Market is saved_state.Stored {
  // This runs after every change, and nothing is saved if a rule is broken.
  fn rules(before: Market, after: Market, edit tx: saved_state.Tx) {
    sales_are_final = after.sales.all_old_rows(before.sales, _ => false)
    kept_sales_are_final = tx.keeps_rule("a sale is never forgotten", sales_are_final)
    proved require kept_sales_are_final

    sold_is_unlisted = after.sales.all_changes(before.sales, (key, _, _) => after.agrees_on(key))
      and after.listings.all_changes(before.listings, (key, _, _) => after.agrees_on(key))
    kept_sold_is_unlisted = tx.keeps_rule("a sold item isn't listed", sold_is_unlisted)
    proved require kept_sold_is_unlisted
  }
}

fn Market.agrees_on(self, key: (Seller, ItemId)) -> Bool {
  not (@sales.has(key) and @listings.has(key))
}

// ## Terms

pub fn Market.shop(self, seller: Seller) -> Shop { @shops.get(seller) else Shop {} }

pub fn Market.set_discounts(edit self, seller: Seller, tiers: Tiers) {
  @edit_shop(seller, shop => { shop.terms.tiers = tiers })
}

pub fn Market.set_shipping(edit self, seller: Seller, bands: Bands) {
  @edit_shop(seller, shop => { shop.terms.bands = bands })
}

fn Market.edit_shop(edit self, seller: Seller, make_edit: fn(edit Shop)) {
  var shop = @shop(seller)
  make_edit(edit shop)
  @shops.put(seller, shop)
}

// ## Listings

// Returns what a seller has for sale, in the order of the ids.
pub fn Market.stock(self, seller: Seller) -> List<(ItemId, Listing)> {
  @listings.all().under(seller).map(row => (row.key().1, row.value()))
}

// Puts an item up for sale, or replaces its listing.
pub fn Market.list(edit self, seller: Seller, item: ItemId, listing: Listing) {
  if @sales.has((seller, item)) { fail Rejection.sold }
  is_new = not @listings.has((seller, item))
  if is_new and @listings.count_under(seller) >= max_listings_per_seller { fail Rejection.full }
  @listings.put((seller, item), listing)
}

// Takes an item off sale, though it may be listed again. Returns whether it was listed.
pub fn Market.unlist(edit self, seller: Seller, item: ItemId) -> Bool {
  was_listed = @listings.has((seller, item))
  @listings.remove((seller, item))
  was_listed
}

// Records that these items are sold, and returns how many of them were listed. One that wasn't is
// recorded too, since its LIST may still be on the way.
pub fn Market.mark_sold(edit self, seller: Seller, items: [ItemId]) -> Size {
  listed_before = @listings.size()
  for item in items {
    // No sale is lost, and whatever is still listed hasn't been touched.
    invariant every key: (Seller, ItemId) {
      if (old self).sales.row(key) is not none { @sales.row(key) is not none }
    }

    invariant every key: (Seller, ItemId) {
      if @listings.row(key) is not none {
        @listings.row(key) == (old self).listings.row(key)
          and @sales.row(key) == (old self).sales.row(key)
      }
    }

    @listings.remove((seller, item))
    @sales.put((seller, item), Sale {})
  }

  listed_before - @listings.size()
}
