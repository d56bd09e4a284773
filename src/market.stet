// The stored data: every seller's shop, and the rules that each change to it has to follow.
import server/saved_state
import server/store
import ./garments { ItemId, Listing }
import ./rejection { Rejection }

pub const max_listings_per_seller = 1_000

// A seller's name, from the SELLERS setting.
pub type Seller = Text

pub type Market { pub readonly listings: store.Table<(Seller, ItemId), Listing> = store.Table() }

pub Market is store.Tables

pub const database = saved_state.Database<Market>.new()

pub fn Market.new() -> Market { Market {} }

pub Market is saved_state.Stored {
  fn rules(_before: Market, _after: Market, edit _tx: saved_state.Tx) {}
}

// Returns what a seller has for sale, in the order of the ids.
pub fn Market.stock(self, seller: Seller) -> List<(ItemId, Listing)> {
  @listings.all().under(seller).map(row => (row.key().1, row.value()))
}

// Puts an item up for sale, or replaces its listing.
pub fn Market.list(edit self, seller: Seller, item: ItemId, listing: Listing) {
  is_new = not @listings.has((seller, item))
  if is_new and @listings.count_under(seller) >= max_listings_per_seller { fail Rejection.full }
  @listings.put((seller, item), listing)
}
