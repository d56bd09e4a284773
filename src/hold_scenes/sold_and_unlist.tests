// How a hold ends when its garments are taken off sale.
import server/scenarios { wait, write_bytes }
import /src/scenes { brief, publish, reason, receive, send }
import ./setups { a_holds, blue_and_levis, checked, red_and_wool, with_two_shoppers }

with scenarios

test "a sale of the whole bundle ends its hold, and the holder is offered what's left" {
  with_two_shoppers(() => {
    code = a_holds()
    expect send("a", "SYNC") == "OK"
    expect send("ann", each("SOLD wool red", "SOLD red other wool red")) == "OK 2"
    expect receive("a") == "ENDED {code} sold\nOFFER ann {blue_and_levis}"
    expect checked("a", code) == "nohold"
    expect receive("b") == ""
  })
}

test "any other SOLD or UNLIST of its garments breaks a hold, and frees the rest" {
  with_two_shoppers(() => {
    code = a_holds()
    expect send("ann", each("SOLD red", "SOLD red red", "UNLIST red")) == "OK 1"
    expect brief(receive("a")) == "ENDED {code} broken; OFFER ann total=24.30"
    expect brief(receive("b")) == "OFFER ann total=24.30"
  })
}

test "a holder who reads slowly still learns how their hold ended" {
  with_two_shoppers(() => {
    code = a_holds()

    // The replies are more than the 64 KB that a connection holds.
    _ = write_bytes("a", "WANT\n".repeat(3_000), 0s)
    publish("ann", ["UNLIST red", "LIST red 12 300 m shirt+flannel"])
    wait(50s)
    expect receive("a").lines().filter(line => reason(line) != "args")
      == ["ENDED {code} broken", "OFFER ann {red_and_wool}"]
  })
}
