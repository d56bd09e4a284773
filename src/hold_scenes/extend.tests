// EXTEND, which gives a hold more time or brings an expired one back.
import tasks
import server/scenarios { kill, move_clock, power_loss, set_disk_fault, start, wait, write_bytes }
import /src/scenes { brief, publish, reason, receive, send, sign_in }
import ./setups {
  a_holds, ann_brings_back, blue_and_levis, checked, code_in, hold_red_and_wool, line_to_hold,
  red_and_wool, want, with_expired_hold, with_short_hold, with_two_shoppers,
}

with scenarios

test "an extension is sent to nobody, and survives a crash" {
  with_short_hold(code => {
    expect send("ann", "EXTEND {code} 3600") == "OK 3600"
    for connection in ["ann", "a", "b"] { expect receive(connection) == "" }  // Each waits 1 s.
    expect send("ann", "HOLDS") == "OK 1\nHELD {code} 3597 a@example.org {red_and_wool}"
    if each(true, false) { kill() } else { power_loss() }
    start([])
    expect send("anyone", "CHECK {code}") == "OK 3597 ann {red_and_wool}"
  })
}

test "EXTEND counts from now, and never shortens a hold" {
  with_short_hold(code => {
    expect send("ann", "EXTEND {code} 600") == "OK 600"
    expect send("ann", "EXTEND {code} 10") == "OK 600"
    wait(100s)
    expect send("ann", "EXTEND {code} 499") == "OK 500"
    expect send("ann", "EXTEND {code} 86400") == "OK 86400"
  })
}

test "a hold can be extended whatever HOLDTIME says, and expires at its new time" {
  with_short_hold(code => {
    publish("ann", ["HOLDTIME 0"])
    sent_at = Clock.monotonic()
    expect send("ann", "EXTEND {code} 4") == "OK 4"
    expect write_bytes("ann", "", 10s).bytes() == "ENDED {code} expired\n"
    expect receive("a") == "ENDED {code} expired\nOFFER ann {red_and_wool}"
    expect receive("b") == "OFFER ann {red_and_wool}"
    expect 4s <= Clock.monotonic() - sent_at <= 5s
  })
}

test "only its own seller can extend a hold, and by 1 to 86400 seconds" {
  with_short_hold(code => {
    sign_in("bo", "bo")
    for (connection, line, expected) in [
      ("ann", "EXTEND {code} 0", "holdtime"),
      ("ann", "EXTEND {code} 86401", "holdtime"),
      ("ann", "EXTEND {code}", "args"),
      ("ann", "EXTEND {code[1..]} 600", "nohold"),
      ("bo", "EXTEND {code} 600", "nohold"),
      ("a", "EXTEND {code} 600", "unknown"),
    ] {
      expect reason(send(connection, line)) == expected
    }

    expect send("anyone", "CHECK {code}") == "OK 2 ann {red_and_wool}"
  })
}

test "a hold that was released, sold or broken can't be extended" {
  with_short_hold(code => {
    publish(
      "ann",
      each(
        ["RELEASE {code}", "STOCK"],
        ["SOLD red wool", "STOCK"],
        ["UNLIST red", "LIST red 12 300 m shirt+flannel"],
      ),
    )
    expect reason(send("ann", "EXTEND {code} 600")) == "nohold"
    expect send("ann", "HOLDS") == "OK 0"
  })
}

test "the seconds in the reply to EXTEND leave out the time that it took to save" {
  with_two_shoppers(() => {
    code = a_holds()
    set_disk_fault(:slow(3s))
    expect send("ann", "EXTEND {code} 1000") == "OK 997"
  })
}

// ## Bringing a hold back

test "an expired hold comes back, and belongs to no shopper's connection" {
  with_expired_hold(code => {
    ann_brings_back(code)
    for shopper in ["a", "b"] { expect receive(shopper) == "REPAIR ann {blue_and_levis}" }
    expect reason(send("ann", "LIST red 30 300 m shirt+flannel")) == "held"
    expect send("ann", "SOLD red wool") == "OK 2\nENDED {code} sold"
    expect receive("a") == ""
  })
}

test "a hold comes back with its own bill, whatever the shop's prices and terms are now" {
  with_expired_hold(code => {
    publish("ann", ["DISCOUNTS 2:50"])
    for shopper in ["a", "b"] { expect brief(receive(shopper)) == "REPAIR ann total=14.50" }
    ann_brings_back(code, 2)
    for shopper in ["a", "b"] { expect brief(receive(shopper)) == "REPAIR ann total=23.47" }
    expect checked("anyone", code) == "ann {red_and_wool}"

    wait(3s)
    expect receive("ann") == "ENDED {code} expired"
    publish("ann", ["LIST red 30 900 m shirt+flannel", "SHIPPING", "HOLDTIME 0"])
    ann_brings_back(code)
    power_loss()
    start([])
    expect send("later", "CHECK {code}") == "OK 600 ann {red_and_wool}"
  })
}

test "only its own seller can bring a hold back, and not once it has come back and been released" {
  with_expired_hold(code => {
    sign_in("bo", "bo")
    publish("bo", ["LIST red 12 300 m shirt+flannel", "LIST wool 8 150 os scarf"])
    expect reason(send("bo", "EXTEND {code} 600")) == "nohold"
    expect reason(send("bo", "RELEASE {code}")) == "nohold"
    ann_brings_back(code, 2)
    expect send("anyone", "RELEASE {code}") == "OK"
    expect receive("ann") == "ENDED {code} released"
    expect reason(send("ann", "EXTEND {code} 600")) == "nohold"
  })
}

test "a hold doesn't come back after six minutes, even if the broker was down for them" {
  with_short_hold(code => {
    is_down = each(false, true)
    if is_down { kill() }
    wait(6m + 2s)
    if is_down { start([]) }
    sign_in("till", "ann")
    expect reason(send("till", "EXTEND {code} 600")) == "nohold"
  })
}

test "a hold doesn't come back while one of its garments is sold, unlisted or held" {
  with_expired_hold(code => {
    sign_in("till", "ann")
    publish("till", ["HOLDTIME 600"])
    rival = code_in(send("cy", line_to_hold("cy", "WANT 40 1 scarf")))
    expect reason(send("till", "EXTEND {code} 600")) == "nohold"
    publish("till", ["RELEASE {rival}", "UNLIST wool"])
    expect reason(send("till", "EXTEND {code} 600")) == "nohold"
    expect send("till", "HOLDS") == "OK 0"

    publish("till", ["LIST wool 8 150 os scarf"])
    (line, reply) = each(("STOCK", "OK 600"), ("SOLD red", "ERR nohold"))
    publish("till", [line])
    expect send("till", "EXTEND {code} 600").starts_with(reply)
  })
}

test "a hold doesn't come back while one of its garments has another size or other tags" {
  with_expired_hold(code => {
    for red in ["99 9000 xl coat", "12 300 xl shirt+flannel", "12 300 m shirt"] {
      publish("ann", ["LIST red {red}"])
      expect reason(send("ann", "EXTEND {code} 600")) == "nohold"
      expect send("ann", "HOLDS") == "OK 0"
    }

    publish("ann", ["LIST red 15 340 m flannel+shirt"])
    ann_brings_back(code)
    expect checked("anyone", code) == "ann {red_and_wool}"
  })
}

test "a hold that comes back needs one of the shop's 20 places, and is the newest" {
  with_expired_hold(code => {
    sign_in("till", "ann")
    publish("till", ["HOLDTIME 600"])
    for number in 0..20 { publish("till", ["LIST hat-{number} 5.00 100 os hat"]) }
    hats = List.filled_by(20, i => {
      code_in(send("cy-{i}", line_to_hold("cy-{i}", "WANT 40 1 hat")))
    })

    expect reason(send("till", "EXTEND {code} 600")) == "busy"
    for change in ["UNLIST red", "LIST red 12 300 xl shirt+flannel"] {
      publish("till", [change])
      expect reason(send("till", "EXTEND {code} 600")) == "nohold"
    }

    publish("till", ["LIST red 12 300 m shirt+flannel"])

    expect send("till", "EXTEND {hats[1]} 900") == "OK 900"
    publish("till", ["RELEASE {hats[0]}"])
    expect send("till", "EXTEND {code} 600") == "OK 600"
    expect send("till", "HOLDS").lines()[1..].map(held => copy held.words().list()[1])
      == hats[1..] + [code]
  })
}

test "an EXTEND that comes just as the time has run out expires the hold, and brings it back" {
  with_short_hold(code => {
    move_clock(2s)  // The line then comes before the broker has looked for overdue holds.
    expect brief(send("ann", "EXTEND {code} 600"))
      == "OK 600; ENDED {code} expired; HELD {code} 600"
    expect receive("a") == "ENDED {code} expired\nOFFER ann {blue_and_levis}"
    for connection in ["ann", "b"] { expect receive(connection) == "" }
  })
}

// ## Races and faults

test "a hold that's brought back as its garments are held, sold or brought back is made once at most" {
  with_expired_hold(code => {
    for connection in ["till", "phone"] { sign_in(connection, "ann") }
    publish("till", ["HOLDTIME 600"])
    (rival, line) =
      each(("b", hold_red_and_wool), ("phone", "SOLD red"), ("phone", "EXTEND {code} 600"))
    (extended, other) = simulate(only: [], () => {
      tasks.all(() => send("till", "EXTEND {code} 600"), () => send(rival, line))
    })

    listed = brief(send("till", "HOLDS"))
    if line.starts_with("SOLD") {
      expect other == "OK 1" and listed == "OK 0"
    } else if line.starts_with("HOLD") and other.starts_with("OK ") {
      expect reason(extended) == "nohold" and listed == "OK 1; HELD {code_in(other)} 600"
    } else {
      expect extended == "OK 600" and listed == "OK 1; HELD {code} 600"
      expect if rival == "b" {
        other.lines().any(told => reason(told) == "stale")
      } else {
        other == "OK 600"
      }
    }
  })
}

test "an EXTEND that can't be saved changes nothing, and can be sent again" {
  with_short_hold(code => {
    wait(each(0s, 3s))
    sign_in("till", "ann")
    (fault, expected) = each((scenarios.DiskFault.full, "unsaved"), (:error, "unsure"))
    set_disk_fault(fault)
    expect reason(send("till", "EXTEND {code} 600")) == expected
    wait(3s)
    expect checked("anyone", code) == "nohold"

    set_disk_fault(:ok)
    wait(1m)
    expect send("till", "EXTEND {code} 600") == "OK 600"
    expect brief(receive("ann")) == "ENDED {code} expired; HELD {code} 600"
    expect checked("anyone", code) == "ann {red_and_wool}"
  })
}

test "whatever fails, a hold has the time that EXTEND confirmed" {
  with_short_hold(code => {
    wait(each(0s, 3s))
    sign_in("till", "ann")
    sent_at = Clock.now()

    // The second changes nothing if the first was made, but it still confirms that time.
    replies = simulate(
      () => tasks.all(
        () => send("ann", "EXTEND {code} 3600"),
        () => send("till", "EXTEND {code} 1800"),
      )
    )
    wait(1m)  // A change that got no reply may still be on its way to the disk.
    power_loss()
    start([])

    shown = send("after", "CHECK {code}")
    for reply in [replies.0, replies.1].flat_map(lines => lines.lines().map(line => copy line)) {
      confirmed = reply.strip_prefix("OK ")?.to_int() else continue
      expect shown.ends_with(" ann {red_and_wool}")
      left = shown.words().list()[1].to_int() else panic("no seconds in {shown}")
      expect Clock.now() + 1s * left >= sent_at + 1s * (confirmed - 1)  // They're rounded up.
    }

    offer = if shown.starts_with("OK ") { blue_and_levis } else { red_and_wool }
    expect send("new", want) == "OK\nOFFER ann {offer}"
  })
}
