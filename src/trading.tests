// Sellers and shoppers use the real broker at the same time. What each shopper is told is compared
// with the model, by reading the lines as a client would.
import random
import tasks
import server/scenarios { power_loss, start }
import ./model { Shop }
import ./offer_lines { amount }
import ./scenes { publish, receive, send, sign_in, with_broker }
import ./traders { change_shop, Client, new_clients }

with scenarios

const sellers: List<Text> = ["ann", "bo"]

// In each round, both sellers send a few changes at once, while the shoppers listen.
fn trade(seed: u64, rounds: Int) -> List<Shop> {
  var shops = List.filled(2, Shop {}), clients = new_clients(), rng = random.new(seed)
  for seller in sellers { sign_in(seller, seller) }
  for edit client in clients {
    client.subscribe()
    expect client.offered.is_empty()
  }

  for round in 0..rounds {
    var batches = List<Text>()
    for edit shop in shops {
      batches.push(
        List.filled_by(4, i => change_shop(edit shop, edit rng, "g{round}-{i}")).join("\n")
      )
    }

    for replies in tasks.map_index(2, i => send(sellers[i], batches[i])) {
      expect replies.lines().count(reply => reply.starts_with("OK")) == 4
    }

    for edit client in clients {
      client.read_notices(receive(client.name))
      for i, seller in sellers { client.expect_best_offer(seller, shops[i]) }
    }
  }

  shops
}

test "after each burst of changes, every shopper has each seller's best bundle" {
  with_broker(() => { _ = trade(each(1, 2, 3, 4, 5), 25) })
}

test "in whatever order the broker's tasks run, every shopper has each seller's best bundle" {
  with_broker(() => { _ = simulate(only: [], () => trade(6, 4)) })
}

test "after a power failure, the best bundles are found in the shops that were recovered" {
  with_broker(() => {
    shops = trade(each(7, 8), 15)
    power_loss()
    start([])
    for earlier in new_clients() {
      var client = Client { name: "later-{earlier.name}", wants: earlier.wants }
      client.subscribe()
      for i, seller in sellers { client.expect_best_offer(seller, shops[i]) }
    }
  })
}

test "a shopper who stops reading holds up nobody, and later skips to the latest offer" {
  with_broker(() => {
    var sleeper = Client { name: "sleeper", wants: new_clients()[0].wants }
    sleeper.subscribe()
    expect sleeper.offered.is_empty()
    expect send("awake", "WANT 5 1 t0") == "OK"
    sign_in("ann", "ann")
    publish("ann", ["SHIPPING 500:0"])

    // These notices are far more than the 64 KB that a connection holds.
    tags = List.filled(9, "x".repeat(32)).join("+")
    for cents in 0..300 {
      publish("ann", ["LIST hat {amount(cents)} 90 os t0+{tags}"])
      expect receive("awake").contains(" total={amount(cents)} ")
    }

    publish("ann", ["SOLD hat"])
    backlog = receive("sleeper")
    expect backlog.lines().size < 300
    sleeper.read_notices(backlog)
    sleeper.read_notices(receive("sleeper"))  // The broker rests before it catches up.
    expect sleeper.offered.is_empty()
  })
}
