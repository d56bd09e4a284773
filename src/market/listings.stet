// What each shop has for sale, and what it has sold.
part of market

pub const max_listings_per_seller = 1_000

// Returns what a seller has for sale, in the order of the ids.
pub fn Market.stock(self, seller: Seller) -> List<(ItemId, Listing)> {
  @listings.all().under(seller).map(row => (row.key().1, row.value()))
}

// Walks a seller's listings that have this tag, from the lightest to the heaviest.
pub fn Market.tagged(self, seller: Seller, tag: Label) -> TagWalk {
  @listings.all_by(it => it.tag).under((seller, tag))
}

// Returns the same walk as a list, which a claim can speak of. It copies no listing.
pub fn Market.tagged_rows(self, seller: Seller, tag: Label) -> List<TagRow> {
  @tagged(seller, tag).list()
}

// Whether these are the seller's listings that have the tag, once each and from the lightest up.
pub spec fn Market.are_tagged(self, rows: [TagRow], seller: Seller, tag: Label) -> Bool {
  (every row in rows {
    row.key().0 == seller and @listings.row((seller, row.key().1)) == some(row.value())
  })
    and are_lightest_first(rows)
    and every id: ItemId {
      if @listings.row((seller, id)) is some(listing) and listing.tags.has(tag) {
        any row in rows { row.key().1 == id }
      }
    }
}

pub spec fn are_lightest_first(rows: [TagRow]) -> Bool {
  every j in 0..rows.size {
    every i in 0..j {
      rows[i].key().1 != rows[j].key().1 and rows[i].value().grams <= rows[j].value().grams
    }
  }
}

// Whether the index of tags agrees with the listings. A proof can't see into an index that gives a
// row several keys, so this is only tested.
pub spec fn Market.is_indexed(self, seller: Seller) -> Bool {
  every tag: Label {
    if @tagged_rows(seller, tag) returns rows { @are_tagged(rows, seller, tag) }
  }
}

// Whether the search can rely on this shop. The store's rules keep a sold garment from being
// listed.
pub spec fn Market.is_searchable(self, seller: Seller) -> Bool {
  @is_indexed(seller) and every id: ItemId {
    @sales.row((seller, id)) is none or @listings.row((seller, id)) is none
  }
}

// Puts a garment up for sale, or replaces its listing.
pub fn Market.list(edit self, seller: Seller, id: ItemId, listing: Listing) {
  if @sales.has((seller, id)) { fail Rejection.sold }
  if @is_held((seller, id)) { fail Rejection.held }
  is_new = not @listings.has((seller, id))
  if is_new and @listings.count_under(seller) >= max_listings_per_seller { fail Rejection.full }
  @listings.put((seller, id), listing)
  @mark_changed(seller)
}

// Takes a garment off sale, though it may be listed again. Returns whether it was listed.
pub fn Market.unlist(edit self, seller: Seller, id: ItemId) -> Bool {
  if not @listings.has((seller, id)) { return false }
  @end_holds(seller, :unlisting(id))
  @listings.remove((seller, id))
  @mark_changed(seller)
  true
}

// Records that these garments are sold, and returns how many of them were listed. One that wasn't
// is recorded too, since its LIST may still be on the way.
pub fn Market.mark_sold(edit self, seller: Seller, ids: [ItemId]) -> Size {
  claim every key: ListingKey {
    if key.0 == seller and ids.has(key.1) {
      @sales.row(key) is not none and @listings.row(key) is none
    } else {
      @has_same_item(old self, key)
    }
  }

  @end_holds(seller, :sale(ids))
  listed_before = @listings.size()
  for done, id in ids {
    invariant every key: ListingKey {
      if key.0 == seller and ids[..done].has(key.1) {
        @sales.row(key) is not none and @listings.row(key) is none
      } else {
        @has_same_item(old self, key)
      }
    }

    @listings.remove((seller, id))
    @sales.put((seller, id), Sale {})
  }

  @mark_changed(seller)
  listed_before - @listings.size()
}

// Whether this garment is listed, or sold, just as it was in `earlier`.
pub spec fn Market.has_same_item(self, earlier: Market, key: ListingKey) -> Bool {
  @listings.row(key) == earlier.listings.row(key) and @sales.row(key) == earlier.sales.row(key)
}
