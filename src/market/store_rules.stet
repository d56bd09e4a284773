// The rules that every change to the market has to follow.
part of market

pub Market is saved_state.Stored {
  // This runs after every change, and nothing is saved if a rule is broken.
  fn rules(before: Market, after: Market, edit tx: saved_state.Tx) {
    sales_are_final = after.sales.all_old_rows(before.sales, _ => false)
    kept_sales_are_final = tx.keeps_rule("a sale is never forgotten", sales_are_final)
    proved require kept_sales_are_final

    sold_is_unlisted = after.sales.all_changes(
      before.sales,
      (key, _, _) => after.is_unlisted_if_sold(key),
    ) and after.listings.all_changes(before.listings, (key, _, _) => after.is_unlisted_if_sold(key))
    kept_sold_is_unlisted = tx.keeps_rule("a sold item isn't listed", sold_is_unlisted)
    proved require kept_sold_is_unlisted

    is_marked = after.shops.all_changes(before.shops, (key, _, _) => after.is_news(key, before))
      and after.listings.all_changes(before.listings, (key, _, _) => after.is_news(key.0, before))
      and after.holds.all_old_rows(before.holds, hold => after.is_news(hold.offer.seller, before))
      and after.holds.all_new_values(
        before.holds,
        hold => hold.offer.seller,
        seller => after.is_news(seller, before),
      )
    kept_is_marked = tx.keeps_rule("a shop that changes gets a new revision", is_marked)
    proved require kept_is_marked

    holds_only_lengthen = after.holds.all_changes(before.holds, (_, was, now) => {
      if was is some(earlier) and now is some(hold) { hold.continues(earlier) } else { true }
    })

    kept_holds_only_lengthen = tx.keeps_rule("a hold only gets longer", holds_only_lengthen)
    proved require kept_holds_only_lengthen

    holds_begin_as_listed = after.holds.all_changes(before.holds, (_, was, now) => {
      if was is none and now is some(hold) { after.lists_garments_of(hold) } else { true }
    })

    kept_holds_begin_as_listed =
      tx.keeps_rule("a new hold's garments are as listed", holds_begin_as_listed)
    proved require kept_holds_begin_as_listed

    // The unique index of held garments also checks this as the broker runs.
    if not tx.skips_proof {
      proved require if before.holds_are_apart() { after.holds_are_apart() }
    }
  }
}

// Whether no garment is in two holds at once.
pub spec fn Market.holds_are_apart(self) -> Bool {
  every code: Code {
    every other: Code {
      if code != other and @holds.row(code) is some(hold) and @holds.row(other) is some(rival) {
        every line in hold.offer.lines { not rival.keeps(hold.offer.seller, line.id) }
      }
    }
  }
}

pub proof fn a_new_market_has_its_holds_apart() { claim Market {}.holds_are_apart() }

fn Market.is_unlisted_if_sold(self, key: ListingKey) -> Bool {
  not (@sales.has(key) and @listings.has(key))
}

// Whether a shopper who had caught up with `before` would search this shop again.
fn Market.is_news(self, seller: Seller, before: Market) -> Bool {
  before.revision < @shop(seller).revision <= @revision
}
