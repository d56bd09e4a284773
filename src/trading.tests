// Sellers and shoppers use the real broker at the same time. What each shopper is told is compared
// with the model, by reading the lines as a client would.
import random
import tasks
import server/scenarios { power_loss, start, write_bytes }
import ./model { Garment, Shop, Shopper, Wish }
import ./scenes { publish, receive, send, sign_in, with_broker }

with scenarios

const sellers: List<Text> = ["ann", "bo"]

fn amount(cents: Int) -> Text { "{cents / 100}.{(cents % 100).zero_pad(2)}" }

fn cents_in(field: Str) -> Int {
  (field.cut('=').1 else "").replace(".", "").to_int() else panic("not an amount: {field}")
}

// Makes a random change to the model's shop, and returns the line that tells the broker.
fn change_shop(edit shop: Shop, edit rng: random.Rng, new_id: Str) -> Text {
  kind = rng.below(8)
  if kind == 0 {
    percent = rng.below(70)
    shop.percent_by_count = [(2, percent / 2), (3, percent)]
    return "DISCOUNTS 2:{percent / 2} 3:{percent}"
  }

  if kind == 1 or shop.cents_by_grams.is_empty() {
    (grams, cents) = (1 + rng.below(900), rng.below(600))
    shop.cents_by_grams = [(grams, cents), (grams + 600, cents + 400)]
    return "SHIPPING {grams}:{amount(cents)} {grams + 600}:{amount(cents + 400)}"
  }

  var id = copy new_id
  if kind <= 3 and shop.garments.size > 1 {
    id = shop.garments.remove(rng.below(shop.garments.size)).id
    if kind == 2 { return "SOLD {id}" }
    if rng.below(2) == 0 { return "UNLIST {id}" }
  }

  (cents, grams) = (rng.below(1_500), 1 + rng.below(600))
  (size, tag) = ("s{rng.below(2)}", "t{rng.below(2)}")
  shop.garments.push(Garment { id, cents, grams, size, tags: ["any", tag] })
  "LIST {id} {amount(cents)} {grams} {size} any+{tag}"
}

// What a shopper knows: the last offer from each seller, as the words of its line.
type Client { name: Text, wants: Shopper, offered: Map<Text, List<Text>> = Map() }

fn Client.subscribe(edit self) {
  words = @wants.wishes.map(wish => {
    wish.tags.join("+") + if wish.sizes.is_empty() { "" } else { ":{wish.sizes.join(",")}" }
  })

  reply = send(@name, "WANT {amount(@wants.budget_cents)} {@wants.enough} {words.join(" ")}")
  (first_line, notices) = reply.cut('\n')
  expect first_line == "OK"
  @read_notices(notices else "")
}

fn Client.read_notices(edit self, lines: Str) {
  for line in lines.lines() {
    words: List<Text> = line.words().map(word => copy word)
    if words[0] is "REPAIR" | "WITHDRAW" { expect @offered.swap_remove(words[1]) is not none }
    if words[0] is "OFFER" | "REPAIR" { @offered[words[1]] = words }
  }
}

fn Client.expect_best_offer(self, seller: Str, shop: Shop) {
  best = model.best(shop, @wants)
  words = @offered.get(seller) else {
    expect best is none
    return
  }

  var bundle = List<Garment>(), filled = Set<Int>()
  for word in words[6..] {
    parts = word.split(':').list()
    wish = (parts[0].to_int() else panic("no wish in {word}")) - 1
    garment = shop.garments.first_where(each => each.id == parts[1]) else panic("{word} has gone")
    expect parts[2] == amount(garment.cents) and model.suits(garment, @wants.wishes[wish])
    expect filled.add(wish) and not bundle.has(garment)
    bundle.push(garment)
  }

  total = cents_in(words[2])
  expect total == cents_in(words[3]) - cents_in(words[4]) + cents_in(words[5])
  expect total == model.total(shop, bundle)
  expect (total, bundle.size) == best
}

fn new_clients() -> List<Client> {
  wish_list: List<Wish> = [
    Wish { tags: ["t0"], sizes: [] },
    Wish { tags: ["any"], sizes: ["s1"] },
    Wish { tags: ["any", "t1"], sizes: ["s0", "s1"] },
  ]
  List.filled_by(3, i => Client {
    name: "shopper-{i}",
    wants: Shopper { wishes: wish_list, enough: i + 1, budget_cents: 500 + 600 * i },
  })
}

// In each round, both sellers send a few changes at once, while the shoppers listen.
fn trade(seed: u64, rounds: Int) -> List<Shop> {
  var shops = List.filled(2, Shop {}), clients = new_clients(), rng = random.new(seed)
  for seller in sellers { sign_in(seller, seller) }
  for edit client in clients {
    client.subscribe()
    expect client.offered.is_empty()
  }

  for round in 0..rounds {
    var batches = List<Text>()
    for edit shop in shops {
      batches.push(
        List.filled_by(4, i => change_shop(edit shop, edit rng, "g{round}-{i}")).join("\n")
      )
    }

    for replies in tasks.map_index(2, i => send(sellers[i], batches[i])) {
      expect replies.lines().count(reply => reply.starts_with("OK")) == 4
    }

    for edit client in clients {
      client.read_notices(receive(client.name))
      for i, seller in sellers { client.expect_best_offer(seller, shops[i]) }
    }
  }

  shops
}

test "after each burst of changes, every shopper has each seller's best bundle" {
  with_broker(() => { _ = trade(each(1, 2, 3, 4, 5), 25) })
}

test "that's so in whatever order the broker's tasks run" {
  with_broker(() => { _ = simulate(only: [], () => trade(6, 4)) })
}

test "after a power failure, the best bundles are found in the shops that were recovered" {
  with_broker(() => {
    shops = trade(each(7, 8), 15)
    power_loss()
    start([])
    for earlier in new_clients() {
      var client = Client { name: "later-{earlier.name}", wants: earlier.wants }
      client.subscribe()
      for i, seller in sellers { client.expect_best_offer(seller, shops[i]) }
    }
  })
}

test "a shopper who stops reading holds up nobody, and later skips to the latest offer" {
  with_broker(() => {
    var sleeper = Client { name: "sleeper", wants: new_clients()[0].wants }
    sleeper.subscribe()
    expect sleeper.offered.is_empty()
    expect send("awake", "WANT 5 1 t0") == "OK"
    sign_in("ann", "ann")
    publish("ann", ["SHIPPING 500:0"])

    // These notices are far more than the 64 KB that a connection holds.
    tags = List.filled(9, "x".repeat(32)).join("+")
    for cents in 0..300 {
      publish("ann", ["LIST hat {amount(cents)} 90 os t0+{tags}"])
      expect receive("awake").contains(" total={amount(cents)} ")
    }

    publish("ann", ["SOLD hat"])
    backlog = receive("sleeper")
    expect backlog.lines().size < 300
    sleeper.read_notices(backlog)
    sleeper.read_notices(receive("sleeper"))  // The broker rests before it catches up.
    expect sleeper.offered.is_empty()
  })
}
