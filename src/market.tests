fn hat() -> Listing { Listing { price: 5, grams: 90, size: "os", tags: ["hat"] } }

test "a full shop can still change a listing, and doesn't hold up another" {
  var market = Market.new()
  for number in 0..1_000 { market.list("ann", "hat-{number}", hat()) }

  expect market.list("ann", "one-more", hat()) fails :full
  market.list("ann", "hat-0", hat())
  market.list("bo", "one-more", hat())
}
