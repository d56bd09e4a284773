fn hat() -> Listing { Listing { price: 5, grams: 90, size: "os", tags: ["hat"] } }

test "a full shop can still change a listing, and doesn't hold up another" {
  var market = Market.new()
  for number in 0..1_000 { market.list("ann", "hat-{number}", hat()) }

  expect market.list("ann", "one-more", hat()) fails :full
  market.list("ann", "hat-0", hat())
  market.list("bo", "one-more", hat())
}

test "a shop that has changed is reported once, however often it changed" {
  var market = Market.new()
  market.list("bo", "hat", hat())
  market.list("ann", "hat", hat())
  expect market.changed_since(0) == ["bo", "ann"]

  seen = market.revision
  expect market.changed_since(seen).is_empty()
  market.set_discounts("bo", [])
  _ = market.mark_sold("bo", ["hat"])
  expect market.changed_since(seen) == ["bo"]
}

// Returns the rule that this edit breaks, where Ann has listed a hat and sold a cap.
fn broken_rule(make_edit: fn(edit Market)) -> Text {
  var before = Market.new()
  before.listings.put(("ann", "hat"), hat())
  _ = before.mark_sold("ann", ["cap"])

  var after = copy before, tx = saved_state.fake_tx("", Moment.epoch())
  make_edit(edit after)
  saved_state.run_rules(before, after, edit tx)
  "{tx.broken_rule else return "none"}"
}

test "the rules refuse a change that would bring back a sold item, or leave one listed" {
  expect broken_rule(market => { _ = market.mark_sold("ann", ["hat", "cap"]) }) == "none"
  expect broken_rule(market => market.sales.remove(("ann", "cap"))) == "a sale is never forgotten"
  rule = "a sold item isn't listed"
  expect broken_rule(market => market.listings.put(("ann", "cap"), hat())) == rule
  expect broken_rule(market => market.sales.put(("ann", "hat"), Sale {})) == rule
}

test "the rules refuse a change that shoppers wouldn't hear of" {
  rule = "a shop that changes gets a new revision"
  expect broken_rule(market => market.listings.remove(("ann", "hat"))) == rule
  expect broken_rule(market => market.shops.put("bo", Shop {})) == rule
}

test "a listing is found once by each of its current tags, and only in its own shop" {
  var market = Market.new()
  market.list("ann", "a", Listing { ..hat(), tags: ["cap"] })
  market.list("ann", "a", Listing { ..hat(), grams: 300, tags: ["hat", "red", "hat"] })
  market.list("ann", "b", hat())
  market.list("ann", "c", Listing { ..hat(), tags: ["hats"] })
  market.list("anna", "d", hat())
  expect market.tagged("ann", "hat").map(row => row.key().1) == ["b", "a"]
  expect market.tagged("ann", "cap").count() == 0
}

// There are few names, so that steps collide, and some of them begin with others.
type Name = a | ab | b

type Step =
  | list(seller: Name, item: Name, grams: Grams, tag: Name, other_tag: Name)
  | unlist(seller: Name, item: Name)
  | sell(seller: Name, item: Name)

fn Market.take_step(edit self, step: Step) {
  match step {
    :list(seller, item, grams, tag, other_tag) => {
      listing = Listing { ..hat(), grams, tags: [tag.name, other_tag.name] }
      @list(seller.name, item.name, listing) catch :sold {}
    }
    :unlist(seller, item) => _ = @unlist(seller.name, item.name)
    :sell(seller, item) => _ = @mark_sold(seller.name, [item.name])
  }
}

// The search's proofs take this for granted, as `is_indexed`.
test "the index has each listing once under each of its tags, from the lightest up" (
  steps: List<Step>,
) {
  var market = Market.new()
  for step in steps {
    market.take_step(step)
    for seller in Name.all {
      for tag in Name.all {
        found = market.tagged_rows(seller.name, tag.name).map(row => (row.key().1, row.value()))
        tagged = market.stock(seller.name).filter(((_, listing)) => listing.tags.has(tag.name))
        expect found == tagged.sorted_by(((_, listing)) => listing.grams)
      }
    }
  }
}
