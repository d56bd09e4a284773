// A shop's terms, and the revisions that tell shoppers which shops have changed.
part of market

// Returns the sellers whose shops have changed since the market had this revision.
pub fn Market.changed_since(self, revision: Int) -> List<Seller> {
  claim every seller: Seller { result.has(seller) == @has_changed_since(revision, seller) }

  @shops.all_by(it => it.revision).after(revision).keys()
}

pub spec fn Market.has_changed_since(self, revision: Int, seller: Seller) -> Bool {
  @shops.row(seller) is some(shop) and shop.revision > revision
}

pub fn Market.shop(self, seller: Seller) -> Shop { @shops.get(seller) else Shop {} }

pub spec fn Market.terms_of(self, seller: Seller) -> Terms {
  if @shops.row(seller) is some(shop) {
    shop.terms
  } else {
    Terms { tiers: [], bands: [], hold_seconds: 0 }
  }
}

pub fn Market.set_discounts(edit self, seller: Seller, tiers: Tiers) {
  @revise(seller, Terms { ..@shop(seller).terms, tiers })
}

pub fn Market.set_shipping(edit self, seller: Seller, bands: Bands) {
  @revise(seller, Terms { ..@shop(seller).terms, bands })
}

pub fn Market.set_hold_time(edit self, seller: Seller, hold_seconds: HoldSeconds) {
  @revise(seller, Terms { ..@shop(seller).terms, hold_seconds })
}

fn Market.revise(edit self, seller: Seller, take new_terms: Terms) {
  @revision += 1
  @shops.put(seller, Shop { terms: new_terms, revision: @revision })
}

// Gives the shop a new revision, so that a change to its listings or holds is noticed.
fn Market.mark_changed(edit self, seller: Seller) { @revise(seller, @shop(seller).terms) }

// Whether every shop has the listings, sales and terms that it had in `earlier`.
spec fn Market.has_same_shops(self, earlier: Market) -> Bool {
  identical(@listings, earlier.listings)
    and identical(@sales, earlier.sales)
    and every seller: Seller { @terms_of(seller) == earlier.terms_of(seller) }
}

// Whether nothing that shoppers see has changed since `earlier`, or else this shop has a new
// revision.
pub spec fn Market.is_same_or_revised(self, earlier: Market, seller: Seller) -> Bool {
  (identical(@listings, earlier.listings)
      and identical(@holds, earlier.holds)
      and identical(@shops, earlier.shops)
      and @revision == earlier.revision)
    or (@shops.row(seller) is some(shop) and earlier.revision < shop.revision <= @revision)
}
