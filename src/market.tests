fn hat() -> Listing { Listing { price: 5, grams: 90, size: "os", tags: ["hat"] } }

test "a full shop can still change a listing, and doesn't hold up another" {
  var market = Market.new()
  for number in 0..1_000 { market.list("ann", "hat-{number}", hat()) }

  expect market.list("ann", "one-more", hat()) fails :full
  market.list("ann", "hat-0", hat())
  market.list("bo", "one-more", hat())
}

// Returns whether the rules allow this edit, where Ann has listed a hat and sold a cap.
fn is_allowed(make_edit: fn(edit Market)) -> Bool {
  var before = Market.new()
  before.listings.put(("ann", "hat"), hat())
  _ = before.mark_sold("ann", ["cap"])

  var after = copy before, tx = saved_state.fake_tx("", Moment.epoch())
  make_edit(edit after)
  saved_state.run_rules(before, after, edit tx)
  tx.broken_rule is none
}

test "the rules refuse a change that would bring back a sold item, or leave one listed" {
  expect is_allowed(market => { _ = market.mark_sold("ann", ["hat", "cap"]) })
  expect not is_allowed(market => market.sales.remove(("ann", "cap")))
  expect not is_allowed(market => market.listings.put(("ann", "cap"), hat()))
  expect not is_allowed(market => market.sales.put(("ann", "hat"), Sale {}))
}
