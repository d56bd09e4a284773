import ./samples { accept, hat, hat_shop, market_with_a_hold, offer_of }

test "a full shop can still change a listing, and doesn't hold up another" {
  var market = Market.new()
  for number in 0..1_000 { market.list("ann", "hat-{number}", hat()) }

  expect market.list("ann", "one-more", hat()) fails :full
  market.list("ann", "hat-0", hat())
  market.list("bo", "one-more", hat())
}

test "a shop that has changed is reported once, however often it changed" {
  var market = Market.new()
  market.list("bo", "hat", hat())
  market.list("ann", "hat", hat())
  expect market.changed_since(0) == ["bo", "ann"]

  seen = market.revision
  expect market.changed_since(seen).is_empty()
  market.set_discounts("bo", [])
  _ = market.mark_sold("bo", ["hat"])
  expect market.changed_since(seen) == ["bo"]
}

// Returns the rule that this edit breaks, where Ann has listed a hat and sold a cap.
fn broken_rule(make_edit: fn(edit Market)) -> Text {
  var before = Market.new()
  before.listings.put(("ann", "hat"), hat())
  _ = before.mark_sold("ann", ["cap"])
  rule_broken_by(before, make_edit)
}

fn rule_broken_by(before: Market, make_edit: fn(edit Market)) -> Text {
  var after = copy before, tx = saved_state.fake_tx("", Moment.epoch())
  make_edit(edit after)
  saved_state.run_rules(before, after, edit tx)
  "{tx.broken_rule else return "none"}"
}

test "the rules refuse a change that would bring back a sold item, or leave one listed" {
  expect broken_rule(market => { _ = market.mark_sold("ann", ["hat", "cap"]) }) == "none"
  expect broken_rule(market => market.sales.remove(("ann", "cap"))) == "a sale is never forgotten"
  rule = "a sold item isn't listed"
  expect broken_rule(market => market.listings.put(("ann", "cap"), hat())) == rule
  expect broken_rule(market => market.sales.put(("ann", "hat"), Sale {})) == rule
}

test "the rules refuse a change that shoppers wouldn't hear of" {
  rule = "a shop that changes gets a new revision"
  expect broken_rule(market => market.listings.remove(("ann", "hat"))) == rule
  expect broken_rule(market => market.shops.put("bo", Shop {})) == rule
}

test "a listing is found once by each of its current tags, and only in its own shop" {
  var market = Market.new()
  market.list("ann", "a", Listing { ..hat(), tags: ["cap"] })
  market.list("ann", "a", Listing { ..hat(), grams: 300, tags: ["hat", "red", "hat"] })
  market.list("ann", "b", hat())
  market.list("ann", "c", Listing { ..hat(), tags: ["hats"] })
  market.list("anna", "d", hat())
  expect market.tagged("ann", "hat").map(row => row.key().1) == ["b", "a"]
  expect market.tagged("ann", "cap").count() == 0
}

// There are few names, so that steps collide, and some of them begin with others.
type Name = a | ab | b

type Step =
  | list(seller: Name, id: Name, grams: Grams, tag: Name, other_tag: Name)
  | unlist(seller: Name, id: Name)
  | sell(seller: Name, id: Name)

fn Market.take_step(edit self, step: Step) {
  match step {
    :list(seller, id, grams, tag, other_tag) => {
      listing = Listing { ..hat(), grams, tags: [tag.name, other_tag.name] }
      @list(seller.name, id.name, listing) catch :sold {}
    }
    :unlist(seller, id) => _ = @unlist(seller.name, id.name)
    :sell(seller, id) => _ = @mark_sold(seller.name, [id.name])
  }
}

// The search's proofs take this for granted, as `is_indexed`.
test "the index has each listing once under each of its tags, from the lightest up" (
  steps: List<Step>,
) {
  var market = Market.new()
  for step in steps {
    market.take_step(step)
    for seller in Name.all {
      for tag in Name.all {
        found = market.tagged_rows(seller.name, tag.name).map(row => (row.key().1, row.value()))
        tagged = market.stock(seller.name).filter(((_, listing)) => listing.tags.has(tag.name))
        expect market.tagged_rows(seller.name, tag.name).all(row => row.key().0 == seller.name)
        expect found == tagged.sorted_by(((_, listing)) => listing.grams)
      }
    }
  }
}

// ## Holds

test "a held garment can't be offered, held again or listed again, but its namesake can" {
  var market = hat_shop()
  rival = offer_of(market, ["1", "2"])
  accept(edit market, "first", offer_of(market, ["0", "1"]))
  expect offer_of(market, ["1"]) is none
  expect accept(edit market, "second", rival) fails :stale
  expect market.list("ann", "1", hat()) fails :held
  market.list("bo", "1", hat())
  accept(edit market, "second", offer_of(market, ["2"]))
}

test "a hold is refused as stale, then as not allowed, and then as one too many" {
  var market = hat_shop()
  taken = offer_of(market, ["0"])
  for number in 0..20 {
    accept(edit market, "code-{number}", offer_of(market, ["{number}"]))
  }

  expect accept(edit market, "more", offer_of(market, ["20"])) fails :busy
  market.set_hold_time("ann", 0)
  expect accept(edit market, "more", offer_of(market, ["20"])) fails :noholds
  expect accept(edit market, "more", taken) fails :stale
}

test "taking a garment off sale ends its hold and no other, and frees the rest of it" {
  var market = hat_shop()
  accept(edit market, "pair", offer_of(market, ["0", "1"]))
  accept(edit market, "single", offer_of(market, ["2"]))
  _ = market.mark_sold("bo", ["0", "2"])
  if each(true, false) { _ = market.mark_sold("ann", ["0"]) } else { _ = market.unlist("ann", "0") }
  expect market.holds.all().keys() == ["single"]
  expect offer_of(market, ["1"]) is not none
}

// Returns the rule that this edit breaks, where one of Ann's hats is held.
fn broken_hold_rule(make_edit: fn(edit Market)) -> Text {
  rule_broken_by(market_with_a_hold("code"), make_edit)
}

test "the rules refuse a change to a hold, or an end that shoppers wouldn't hear of" {
  expect broken_hold_rule(market => market.holds.remove("code"))
    == "a shop that changes gets a new revision"
  expect broken_hold_rule(market => {
    dearer = offer_of(market, ["1", "2"]) else panic("no offer")
    _ = market.holds.update("code", hold => { hold.offer = dearer })
    market.mark_changed("ann")
  }) == "a hold only gets longer"
}

test "the rules let a hold end later, but not sooner or with another contact" {
  (later_by, contact, rule) = each(
    (1ms, "cy@example.org", "none"),
    (-1ms, "cy@example.org", "a hold only gets longer"),
    (1ms, "di@example.org", "a hold only gets longer"),
  )
  expect broken_hold_rule(market => {
    _ = market.holds.update("code", hold => {
      hold.ends_at += later_by
      hold.contact = contact
    })

    market.mark_changed("ann")
  }) == rule
}

test "the rules refuse a new hold on a garment that's listed with another size or other tags" {
  broken = "a new hold's garments are as listed"
  (listing, rule) = each(
    (Listing { ..hat(), price: 9, grams: 200, tags: ["hat", "hat"] }, "none"),
    (Listing { ..hat(), size: "xl" }, broken),
    (Listing { ..hat(), tags: ["cap"] }, broken),
    (Listing { ..hat(), tags: ["hat", "torn"] }, broken),
  )
  expect broken_hold_rule(market => {
    offer = offer_of(market, ["1"]) else panic("no offer")
    market.list("ann", "1", listing)
    market.holds.insert("new", Hold { offer, contact: "cy", ends_at: Moment.epoch(), revision: 0 })
  }) == rule
}

test "an expired hold can be brought back until five minutes after its time ran out" {
  var market = market_with_a_hold("code")
  last_chance = Moment.epoch() + 6m
  market.expire_holds("ann", each(Moment.epoch() + 1m, last_chance))
  expect market.extend("ann", "code", 1, last_chance + 1ms) fails :nohold
  expect market.extend("ann", "code", 1, last_chance) == last_chance + 1s
}

test "a hold that's brought back isn't shortened, even if the clock has been set back" {
  var market = market_with_a_hold("code")
  market.expire_holds("ann", Moment.epoch() + 1m)
  expect market.extend("ann", "code", 1, Moment.epoch()) == Moment.epoch() + 1m
}

test "an expired hold is forgotten once it's too late to bring it back, and not before" {
  var market = hat_shop()
  for id in ["0", "1", "2"] { accept(edit market, "code-{id}", offer_of(market, [id])) }
  _ = market.extend("ann", "code-0", 61, Moment.epoch())
  last_chance = Moment.epoch() + 6m
  market.expire_holds("ann", last_chance)
  expect not market.has_expired_to_forget(last_chance)
  market.forget_expired(last_chance, 9)
  expect market.expired.size() == 3

  too_late = last_chance + 1ms
  for left in [2, 1] {
    expect market.has_expired_to_forget(too_late)
    market.forget_expired(too_late, 1)
    expect market.expired.size() == left
  }

  expect not market.has_expired_to_forget(too_late) and market.expired.has("code-0")
}
