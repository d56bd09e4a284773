// Sellers and shoppers use the real broker at the same time. What each shopper is told is compared
// with the model, by reading the lines as a client would.
import random
import tasks
import server/scenarios { move_clock, power_loss, start, write_bytes }
import ./model { Garment, Shop, Shopper, Wish }
import ./offer_lines { amount, hold_line, ids_in, read_offer, ShownOffer }
import ./scenes { publish, reason, receive, send, sign_in, with_broker }

with scenarios

const sellers: List<Text> = ["ann", "bo"]

// Makes a random change to the model's shop, and returns the line that tells the broker.
fn change_shop(edit shop: Shop, edit rng: random.Rng, new_id: Str) -> Text {
  kind = rng.below(8)
  if kind == 0 {
    percent = rng.below(70)
    shop.percent_by_count = [(2, percent / 2), (3, percent)]
    return "DISCOUNTS 2:{percent / 2} 3:{percent}"
  }

  if kind == 1 or shop.cents_by_grams.is_empty() {
    (grams, cents) = (1 + rng.below(900), rng.below(600))
    shop.cents_by_grams = [(grams, cents), (grams + 600, cents + 400)]
    return "SHIPPING {grams}:{amount(cents)} {grams + 600}:{amount(cents + 400)}"
  }

  var id = copy new_id
  if kind <= 3 and shop.garments.size > 1 {
    id = shop.garments.remove(rng.below(shop.garments.size)).id
    if kind == 2 { return "SOLD {id}" }
    if rng.below(2) == 0 { return "UNLIST {id}" }
  }

  (cents, grams) = (rng.below(1_500), 1 + rng.below(600))
  (size, tag) = ("s{rng.below(2)}", "t{rng.below(2)}")
  shop.garments.push(Garment { id, cents, grams, size, tags: ["any", tag] })
  "LIST {id} {amount(cents)} {grams} {size} any+{tag}"
}

// What a shopper knows: the last offer from each seller.
type Client { name: Text, wants: Shopper, offered: Map<Text, ShownOffer> = Map() }

fn Client.subscribe(edit self) {
  words = @wants.wishes.map(wish => {
    wish.tags.join("+") + if wish.sizes.is_empty() { "" } else { ":{wish.sizes.join(",")}" }
  })

  reply = send(@name, "WANT {amount(@wants.budget_cents)} {@wants.enough} {words.join(" ")}")
  (first_line, notices) = reply.cut('\n')
  expect first_line == "OK"
  @read_notices(notices else "")
}

fn Client.read_notices(edit self, lines: Str) {
  for line in lines.lines() {
    [kind, seller, ..] = line.words().list()[..] else panic("not a notice: {line}")
    if kind is "REPAIR" | "WITHDRAW" { expect @offered.swap_remove(seller) is not none }
    if kind is "OFFER" | "REPAIR" { @offered[seller] = read_offer(line) }
  }
}

fn Client.expect_best_offer(self, seller: Str, shop: Shop) {
  best = model.best(shop, @wants)
  offer = @offered.get(seller) else {
    expect best is none
    return
  }

  var bundle = List<Garment>(), filled = Set<Int>()
  for item in offer.items {
    garment = item.garment
    expect shop.garments.has(garment) and model.suits(garment, @wants.wishes[item.wish])
    expect not shop.held_ids.has(garment.id)
    expect filled.add(item.wish) and not bundle.has(garment)
    bundle.push(garment)
  }

  expect offer.total == offer.subtotal - offer.discount + offer.shipping
  expect offer.total == model.total(shop, bundle)
  expect (offer.total, bundle.size) == best
}

fn new_clients() -> List<Client> {
  wish_list: List<Wish> = [
    Wish { tags: ["t0"], sizes: [] },
    Wish { tags: ["any"], sizes: ["s1"] },
    Wish { tags: ["any", "t1"], sizes: ["s0", "s1"] },
  ]
  List.filled_by(3, i => Client {
    name: "shopper-{i}",
    wants: Shopper { wishes: wish_list, enough: i + 1, budget_cents: 500 + 600 * i },
  })
}

// In each round, both sellers send a few changes at once, while the shoppers listen.
fn trade(seed: u64, rounds: Int) -> List<Shop> {
  var shops = List.filled(2, Shop {}), clients = new_clients(), rng = random.new(seed)
  for seller in sellers { sign_in(seller, seller) }
  for edit client in clients {
    client.subscribe()
    expect client.offered.is_empty()
  }

  for round in 0..rounds {
    var batches = List<Text>()
    for edit shop in shops {
      batches.push(
        List.filled_by(4, i => change_shop(edit shop, edit rng, "g{round}-{i}")).join("\n")
      )
    }

    for replies in tasks.map_index(2, i => send(sellers[i], batches[i])) {
      expect replies.lines().count(reply => reply.starts_with("OK")) == 4
    }

    for edit client in clients {
      client.read_notices(receive(client.name))
      for i, seller in sellers { client.expect_best_offer(seller, shops[i]) }
    }
  }

  shops
}

test "after each burst of changes, every shopper has each seller's best bundle" {
  with_broker(() => { _ = trade(each(1, 2, 3, 4, 5), 25) })
}

test "that's so in whatever order the broker's tasks run" {
  with_broker(() => { _ = simulate(only: [], () => trade(6, 4)) })
}

test "after a power failure, the best bundles are found in the shops that were recovered" {
  with_broker(() => {
    shops = trade(each(7, 8), 15)
    power_loss()
    start([])
    for earlier in new_clients() {
      var client = Client { name: "later-{earlier.name}", wants: earlier.wants }
      client.subscribe()
      for i, seller in sellers { client.expect_best_offer(seller, shops[i]) }
    }
  })
}

test "a shopper who stops reading holds up nobody, and later skips to the latest offer" {
  with_broker(() => {
    var sleeper = Client { name: "sleeper", wants: new_clients()[0].wants }
    sleeper.subscribe()
    expect sleeper.offered.is_empty()
    expect send("awake", "WANT 5 1 t0") == "OK"
    sign_in("ann", "ann")
    publish("ann", ["SHIPPING 500:0"])

    // These notices are far more than the 64 KB that a connection holds.
    tags = List.filled(9, "x".repeat(32)).join("+")
    for cents in 0..300 {
      publish("ann", ["LIST hat {amount(cents)} 90 os t0+{tags}"])
      expect receive("awake").contains(" total={amount(cents)} ")
    }

    publish("ann", ["SOLD hat"])
    backlog = receive("sleeper")
    expect backlog.lines().size < 300
    sleeper.read_notices(backlog)
    sleeper.read_notices(receive("sleeper"))  // The broker rests before it catches up.
    expect sleeper.offered.is_empty()
  })
}

// ## Holds

// A hold as its shopper knows it, with the offer that they accepted. A round is four
// minutes, and the hold's time runs out halfway through `last_round`.
data Accepted { shopper: Text, code: Text, offer: ShownOffer, last_round: Int }

// Everyone who has an offer tries to hold it at the same time. Returns the holds that were made.
fn rush(edit clients: List<Client>, round: Int) -> List<Accepted> {
  replies = tasks.map(clients, client => {
    offer = client.offered.get("ann") else return ""
    send(client.name, hold_line(offer))
  })

  var made = List<Accepted>()
  for i, edit client in clients {
    if replies[i].starts_with("OK ") {
      offer = client.offered.swap_remove("ann") else panic("held without an offer")
      code = replies[i].words().list()[1]
      made.push(Accepted { shopper: client.name, code, offer, last_round: round + 4 })
    } else if not replies[i].is_empty() {
      expect replies[i].lines().any(line => reason(line) == "stale")
      client.read_notices(replies[i])
    }
  }

  expect made.is_empty() == replies.all(reply => reply.is_empty())
  made
}

// Ann makes one random change. Returns the reason that it ends each hold for, if it does.
fn disturb(edit shop: Shop, holds: [Accepted], edit rng: random.Rng, round: Int) -> List<Text?> {
  if not holds.is_empty() and rng.below(3) == 0 {
    chosen = holds[rng.below(holds.size)]
    kind = rng.below(4)
    if kind == 0 {
      expect send("ann", "RELEASE {chosen.code}") == "OK"
      return holds.map(hold => if hold == chosen { some("released") } else { none })
    }

    var ids = ids_in(chosen.offer)
    if kind > 1 { ids.truncate(1) }
    removal = "{if kind == 3 { "UNLIST" } else { "SOLD" }} {ids.join(" ")}"
    shop.garments.retain(garment => not ids.has(garment.id))
    expect send("ann", removal) == "OK {ids.size}"
    return holds.map(hold => model.ending(ids_in(hold.offer), removal))
  }

  before = copy shop
  line = change_shop(edit shop, edit rng, "g{round}")
  reply = send("ann", line)
  if line.words().list()[..] is ["LIST", id, ..] and shop.held_ids.has(id) {
    expect reason(reply) == "held"
    shop = before
  } else {
    expect reply.starts_with("OK")
  }

  holds.map(hold => model.ending(ids_in(hold.offer), line))
}

// Ann tries to extend one of the latest holds, whether or not it has ended. Returns what came of
// it.
fn extend_one(
  edit shop: Shop,
  edit holds: List<Accepted>,
  edit ended: List<(Accepted, Text)>,
  edit rng: random.Rng,
  round: Int,
) -> Text {
  more_rounds = rng.below(3)
  seconds = 240 * more_rounds + 120
  just_expired =
    ended.find_last_where(((hold, why)) => why == "expired" and round - hold.last_round <= 2)
  if just_expired is none and not holds.is_empty() and rng.below(2) == 0 {
    edit hold = holds[rng.below(holds.size)]
    left = send("ann", "EXTEND {hold.code} {seconds}").trim_prefix("OK ").to_int() else panic("no")
    if round + more_rounds < hold.last_round {
      expect 0 <= 240 * (hold.last_round - round) + 120 - left < 60  // Rounds run a little over.
      return "kept"
    }

    expect left == seconds
    hold.last_round = round + more_rounds
    return "extended"
  }

  if ended.is_empty() { return "untried" }
  at = just_expired else ended.size - 1
  (hold, why) = copy ended[at]
  reply = send("ann", "EXTEND {hold.code} {seconds}")
  accepted = hold.offer.items.map(item => copy item.garment)
  if not model.comes_back(shop, accepted, why, 4 * (round - hold.last_round) - 2) {
    expect reason(reply) == "nohold"
    return "refused"
  }

  expect reply == "OK {seconds}"
  _ = ended.remove(at)
  holds.push(Accepted { ..hold, shopper: "nobody", last_round: round + more_rounds })
  shop.held_ids.append(ids_in(hold.offer))
  "revived"
}

// A hold lasts for four and a half rounds. Returns the reasons that were seen, and what came of any
// extensions.
fn trade_with_holds(seed: u64, rounds: Int, extends: Bool = false) -> Set<Text> {
  var ended = List<(Accepted, Text)>()
  var shop = Shop {}, holds = List<Accepted>(), rng = random.new(seed), reasons = Set<Text>()
  var clients =
    new_clients() + new_clients().map(twin => Client { ..twin, name: "twin-{twin.name}" })
  sign_in("ann", "ann")
  publish("ann", ["HOLDTIME 1080"])
  for i in 0..12 {
    publish("ann", [change_shop(edit shop, edit rng, "first-{i}")])
  }

  for edit client in clients { client.subscribe() }

  for round in 0..rounds {
    if round % 3 == 0 { holds.append(rush(edit clients, round)) }
    shop.held_ids = holds.flat_map(hold => ids_in(hold.offer))
    expect Set.of(shop.held_ids).size == shop.held_ids.size

    if extends {
      reasons.add(extend_one(edit shop, edit holds, edit ended, edit rng, round))
    }

    // With quiet rounds, more holds live to expire.
    endings: List<Text?> = if extends and rng.below(2) == 0 {
      List.filled(holds.size, none)
    } else {
      disturb(edit shop, holds, edit rng, round)
    }

    move_clock(4m)
    scenarios.wait(1s)
    var owed = List<(Text, Text)>()
    for i, hold in replace(edit holds, []) {
      if endings[i] is none and round < hold.last_round {
        expect send("checker-{round}", "CHECK {hold.code}").words().list()[2..].join(" ")
          == hold.offer.text
        holds.push(hold)
      } else {
        why = endings[i] else "expired"
        reasons.add(why)
        owed.push((hold.shopper, "ENDED {hold.code} {why}"))
        ended.push((hold, why))
      }
    }

    shop.held_ids = holds.flat_map(hold => ids_in(hold.offer))
    for edit client in clients {
      notices = receive(client.name)
      expect notices.lines().filter(line => line.starts_with("ENDED")).join("")
        == (owed.first_where(each => each.0 == client.name)?.1 else "")
      client.read_notices(notices)
      if holds.any(hold => hold.shopper == client.name) {
        expect client.offered.is_empty()
      } else {
        client.expect_best_offer("ann", shop)
      }
    }
  }

  reasons
}

test "as holds come and go, each keeps its bill, and the others get the best of what's left" {
  with_broker(() => { expect trade_with_holds(each(1, 2, 3), 60).size == 4 })
}

test "that's so of holds in whatever order the broker's tasks run" {
  with_broker(() => { _ = simulate(only: [], () => trade_with_holds(4, 5)) })
}

test "that's so as holds are extended and brought back" {
  with_broker(() => {
    seen = trade_with_holds(each(1, 2, 3), 90, extends: true)
    expect ["kept", "extended", "refused", "revived"].all(outcome => seen.has(outcome))
  })
}
