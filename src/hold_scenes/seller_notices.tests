// What a seller is sent after HOLDS.
import server/scenarios { send_sigterm, wait }
import /src/scenes { expect_not_a_command, publish, receive, send, sign_in }
import ./setups {
  a_holds, blue_and_levis, checked, code_in, line_to_hold, red_and_wool, with_one_shopper,
  with_two_shoppers,
}

with scenarios

test "a seller who has sent HOLDS is told of each hold, and of its end after her reply" {
  with_two_shoppers(() => {
    sign_in("till", "ann")
    sign_in("bo", "bo")
    for seller in ["ann", "bo"] { expect send(seller, "HOLDS") == "OK 0" }

    code = a_holds()
    expect receive("ann") == "HELD {code} 600 a@example.org {red_and_wool}"
    expect send("a", "SYNC") == "OK"
    expect send("ann", "SOLD wool red") == "OK 2\nENDED {code} sold"
    expect receive("a") == "ENDED {code} sold\nOFFER ann {blue_and_levis}"
    for other in ["till", "bo"] { expect receive(other) == "" }
  })
}

test "a seller sees a hold and its contact by HOLDS, since CHECK is only for shoppers" {
  with_one_shopper(() => {
    code = code_in(send("a", "HOLD ann 22.50 tel:+15550100 red wool"))
    expect send("ann", "HOLDS") == "OK 1\nHELD {code} 600 tel:+15550100 {red_and_wool}"
    expect_not_a_command("ann", "CHECK {code}")
    expect checked("a", code) == "ann {red_and_wool}"
  })
}

test "a hold that HOLDS lists twice ends once, and a seller who listens may be silent for a day" {
  with_two_shoppers(() => {
    code = a_holds()
    wait(10s)
    for _ in 0..2 {
      expect send("ann", "HOLDS") == "OK 1\nHELD {code} 590 a@example.org {red_and_wool}"
    }

    wait(24h)
    expect send("ann", "HOLDS") == "ENDED {code} expired\nOK 0"
    send_sigterm()
    expect receive("ann") == "BYE stopping"
  })
}

test "a seller who stops reading delays nobody, and later hears the end of all that she was shown" {
  with_two_shoppers(() => {
    tags = List.filled(9, "x".repeat(32)).join("+")
    for number in 0..6 { publish("ann", ["LIST hat-{number} 1 9 os hat+{tags}"]) }
    expect send("ann", "HOLDS") == "OK 0"

    // These HELD lines are far more than the 64 KB that a connection holds.
    line = line_to_hold("cy", "WANT 40 6{" hat".repeat(6)}")
    for _ in 0..60 {
      code = code_in(send("cy", line))
      expect send("cy", "RELEASE {code}").starts_with("OK\nENDED {code} released\nOFFER ann ")
    }

    backlog =
      receive("ann").lines().map(told => told.words().list().first_items(3).map(word => copy word))
    expect 20 < backlog.size < 120
    for pair in backlog.chunks(2) {
      expect pair[0][0] == "HELD" and pair[1] == ["ENDED", pair[0][1], "released"]
    }
  })
}
