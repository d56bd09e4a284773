// Shoppers hold bundles in Ann's shop, while she changes it and extends their holds. All that
// they're told is compared with the model.
import random
import tasks
import server/scenarios { move_clock, wait }
import ./hold_scenes/setups { checked }
import ./model { Shop }
import ./offer_lines { hold_line, ids_in, ShownOffer }
import ./scenes { publish, reason, receive, send, sign_in, with_broker }
import ./traders { change_shop, Client, new_clients }

with scenarios

const round_seconds = 240

// A hold's time always runs out halfway through a round, so that it's clear which.
fn seconds_for(whole_rounds: Int) -> Int { round_seconds * whole_rounds + round_seconds / 2 }

const whole_rounds_per_hold = 4

data KnownHold {
  shopper: Text?,  // who is owed its ENDED, which for one that was brought back is no one
  code: Text,
  offer: ShownOffer,
  last_round: Int,       // the one in which its time runs out
  ending: Text? = none,  // the reason that it ended for, once it has
}

// What came of an EXTEND.
type Extension = end_kept | end_moved | refused | brought_back

// What the broker should know by now.
type Trading {
  rng: random.Rng,
  clients: List<Client>,
  shop: Shop = Shop {},
  holds: List<KnownHold> = [],  // One that ends stays here for the rest of its round.
  ended: List<KnownHold> = [],
  round: Int = 0,
}

// Opens the shop, and subscribes the shoppers. Each has a twin, who wants the same bundles.
fn Trading.new(seed: u64) -> Trading {
  twins = new_clients().map(twin => Client { ..twin, name: "twin-{twin.name}" })
  var trading = Trading { rng: random.new(seed), clients: new_clients() + twins }
  sign_in("ann", "ann")
  publish("ann", ["HOLDTIME {seconds_for(whole_rounds_per_hold)}"])
  for i in 0..12 {
    publish("ann", [change_shop(edit trading.shop, edit trading.rng, "first-{i}")])
  }

  for edit client in trading.clients { client.subscribe() }
  trading
}

fn Trading.begin_round(edit self) {
  if @round % 3 == 0 { @rush_to_hold() }
  @update_held_ids()
}

fn Trading.update_held_ids(edit self) {
  @shop.held_ids = @holds.flat_map(hold => ids_in(hold.offer))
  expect Set.of(@shop.held_ids).size == @shop.held_ids.size
}

// Everyone who has an offer tries to hold it at the same time.
fn Trading.rush_to_hold(edit self) {
  replies = tasks.map(@clients, client => {
    offer = client.offered.get("ann") else return ""
    send(client.name, hold_line(offer))
  })

  holds_before = @holds.size
  last_round = @round + whole_rounds_per_hold
  for i, edit client in @clients {
    if replies[i].words().list()[..] is ["OK", code, ..] {
      offer = client.offered.swap_remove("ann") else panic("held without an offer")
      @holds.push(KnownHold { shopper: client.name, code, offer, last_round })
    } else if not replies[i].is_empty() {
      expect replies[i].lines().any(line => reason(line) == "stale")
      client.read_notices(replies[i])
    }
  }

  expect (@holds.size == holds_before) == replies.all(reply => reply.is_empty())
}

// ## Ann's changes

// She makes one random change, which may end some holds.
fn Trading.disturb(edit self) {
  if not @holds.is_empty() and @rng.below(3) == 0 { return @end_a_hold() }

  before = copy @shop
  line = change_shop(edit @shop, edit @rng, "g{@round}")
  reply = send("ann", line)
  if line.words().list()[..] is ["LIST", id, ..] and @shop.held_ids.has(id) {
    expect reason(reply) == "held"
    @shop = before
  } else {
    expect reply.starts_with("OK")
  }

  @mark_endings(line)
}

// She releases it, sells it, or sells or unlists its first garment.
fn Trading.end_a_hold(edit self) {
  at = @rng.below(@holds.size)
  kind = @rng.below(4)
  if kind == 0 {
    expect send("ann", "RELEASE {@holds[at].code}") == "OK"
    @holds[at].ending = "released"
    return
  }

  var ids = ids_in(@holds[at].offer)
  if kind > 1 { ids.truncate(1) }
  removal = "{if kind == 3 { "UNLIST" } else { "SOLD" }} {ids.join(" ")}"
  @shop.garments.retain(garment => not ids.has(garment.id))
  expect send("ann", removal) == "OK {ids.size}"
  @mark_endings(removal)
}

fn Trading.mark_endings(edit self, line: Str) {
  for edit hold in @holds { hold.ending = model.ending(ids_in(hold.offer), line) }
}

// ## Ann's extensions

// She picks a hold that has lately expired if she can, and otherwise one that's running or was the
// last to end. Returns none if there's no hold to try.
fn Trading.extend_a_hold(edit self) -> Extension? {
  more_rounds = @rng.below(3)
  just_expired =
    @ended.find_last_where(hold => hold.ending == "expired" and @round - hold.last_round <= 2)
  if just_expired is some(at) { return @extend_ended(at, more_rounds) }
  if not @holds.is_empty() and @rng.below(2) == 0 {
    at = @rng.below(@holds.size)
    return @extend_running(at, more_rounds)
  }

  if @ended.is_empty() { none } else { @extend_ended(@ended.size - 1, more_rounds) }
}

fn Trading.extend_running(edit self, at: Int, more_rounds: Int) -> Extension {
  edit hold = @holds[at]
  reply = send("ann", "EXTEND {hold.code} {seconds_for(more_rounds)}")
  left = reply.trim_prefix("OK ").to_int() else panic("not extended: {reply}")
  if @round + more_rounds < hold.last_round {
    expect 0 <= seconds_for(hold.last_round - @round) - left < 60  // Rounds run a little over.
    return :end_kept
  }

  expect left == seconds_for(more_rounds)
  hold.last_round = @round + more_rounds
  :end_moved
}

fn Trading.extend_ended(edit self, at: Int, more_rounds: Int) -> Extension {
  hold = copy @ended[at]
  ending = hold.ending else panic("an ended hold has a reason")
  accepted = hold.offer.items.map(item => copy item.garment)
  minutes_ago = seconds_for(@round - hold.last_round - 1) / 60
  reply = send("ann", "EXTEND {hold.code} {seconds_for(more_rounds)}")
  if not model.comes_back(@shop, accepted, ending, minutes_ago) {
    expect reason(reply) == "nohold"
    return :refused
  }

  expect reply == "OK {seconds_for(more_rounds)}"
  _ = @ended.remove(at)
  @holds.push(KnownHold { ..hold, shopper: none, last_round: @round + more_rounds, ending: none })
  @update_held_ids()
  :brought_back
}

// ## What everyone has been told

// Lets the round's time go by, and then checks each hold and each shopper.
fn Trading.end_round(edit self) {
  move_clock(1s * round_seconds)
  wait(1s)
  for edit hold in @holds {
    if hold.ending is none and @round >= hold.last_round { hold.ending = "expired" }
  }

  just_ended = @holds.filter(hold => hold.ending is not none)
  @holds.retain(hold => hold.ending is none)
  @update_held_ids()
  for hold in @holds {
    expect checked("checker-{@round}", hold.code) == hold.offer.text
  }

  for edit client in @clients {
    notices = receive(client.name)
    owed = just_ended.filter(hold => hold.shopper == client.name).map(hold => ended_line(hold))
    expect notices.lines().filter(line => line.starts_with("ENDED")).join("\n") == owed.join("\n")
    client.read_notices(notices)
    if @holds.any(hold => hold.shopper == client.name) {
      expect client.offered.is_empty()
    } else {
      client.expect_best_offer("ann", @shop)
    }
  }

  @ended.append(just_ended)
  @round += 1
}

fn ended_line(hold: KnownHold) -> Text {
  "ENDED {hold.code} {hold.ending else panic("an ended hold has a reason")}"
}

// ## The tests

// Returns the reasons that holds ended for.
fn trade_with_holds(seed: u64, rounds: Int) -> Set<Text> {
  var trading = Trading(seed)
  for _ in 0..rounds {
    trading.begin_round()
    trading.disturb()
    trading.end_round()
  }

  Set.of(trading.ended.filter_map(hold => copy hold.ending))
}

test "as holds come and go, each keeps its bill, and the others get the best of what's left" {
  with_broker(() => { expect trade_with_holds(each(1, 2, 3), 60).size == 4 })
}

test "in whatever order tasks run, each hold keeps its bill, and others get the best that's left" {
  with_broker(() => { _ = simulate(only: [], () => trade_with_holds(4, 5)) })
}

test "as holds are extended and brought back, each keeps its bill and ends when it should" {
  with_broker(() => {
    var trading = Trading(each(1, 2, 3)), seen = Set<Extension>()
    for _ in 0..90 {
      trading.begin_round()
      if trading.extend_a_hold() is some(extension) { seen.add(extension) }
      if trading.rng.below(2) == 1 { trading.disturb() }  // With quiet rounds, more holds expire.
      trading.end_round()
    }

    expect seen == Set.of(Extension.all)
  })
}
