// How a hold ends when its time runs out.
import server/scenarios { kill, move_clock, set_disk_fault, start, wait, write_bytes }
import /src/scenes { publish, reason, receive, send }
import ./setups {
  a_holds, ann_brings_back, blue_and_levis, checked, red_and_wool, want, with_expired_hold,
  with_short_hold, with_two_shoppers,
}

with scenarios

test "a hold expires within a second of its time, though nobody sends anything" {
  with_two_shoppers(() => {
    publish("ann", ["HOLDTIME 2"])
    wait(each(0ms, 80ms, 160ms))
    sent_at = Clock.monotonic()
    code = a_holds(2)
    ended = write_bytes("a", "", 5s).bytes().utf8_lossy()
    expect 2s <= Clock.monotonic() - sent_at <= 3s
    expect ended == "ENDED {code} expired\nOFFER ann {red_and_wool}\n"
    expect receive("b") == "OFFER ann {red_and_wool}"
  })
}

test "a hold's time runs while the broker is down" {
  with_two_shoppers(() => {
    publish("ann", ["HOLDTIME 2"])
    code = a_holds(2)
    kill()
    wait(3s)
    start([])
    expect send("new", want) == "OK\nOFFER ann {red_and_wool}"
    expect checked("new", code) == "nohold"
  })
}

test "a hold whose time has run out has expired, whatever line comes next" {
  with_two_shoppers(() => {
    code = a_holds()
    (connection, line, expected) = each(
      ("anyone", "CHECK {code}", "ERR nohold"),
      ("anyone", "RELEASE {code}", "OK"),
      ("ann", "RELEASE {code}", "OK"),
      ("ann", "HOLDS", "OK 0"),
      ("ann", "SOLD red wool", "OK 2"),
      ("ann", "LIST red 13 300 m shirt+flannel", "OK"),
    )
    move_clock(600s)  // The line then comes before the broker has looked for overdue holds.
    expect send(connection, line).starts_with(expected)
    expect receive("a").starts_with("ENDED {code} expired\n")

    move_clock(-600s)
    expect checked("anyone", code) == "nohold"
  })
}

test "an expiry that can't be saved is tried again" {
  with_two_shoppers(() => {
    publish("ann", ["HOLDTIME 2"])
    code = a_holds(2)
    set_disk_fault(each(:full, :error))
    wait(10s)
    expect checked("anyone", code) == "nohold"
    expect receive("a") == ""

    set_disk_fault(:ok)
    wait(1m)
    expect receive("a") == "ENDED {code} expired\nOFFER ann {red_and_wool}"
  })
}

test "a holder who reads slowly is told of the expiry, and not of what came after it" {
  with_short_hold(code => {
    _ = write_bytes("a", "WANT\n".repeat(3_000), 0s)
    wait(3s)
    expect receive("ann") == "ENDED {code} expired"
    ann_brings_back(code)
    expect receive("ann") == ""
    expect send("ann", "SOLD red wool") == "OK 2\nENDED {code} sold"
    expect receive("a").lines().filter(line => reason(line) != "args")
      == ["ENDED {code} expired", "OFFER ann {blue_and_levis}"]
  })
}

test "the broker keeps an expired hold for five minutes, and then forgets it" {
  with_expired_hold(code => {
    (delay, reply) = each((290s, "OK 600"), (300s, "ERR nohold"))
    wait(delay)
    move_clock(-1m)  // One that was only too old, and not forgotten, would now come back.
    expect send("ann", "EXTEND {code} 600").starts_with(reply)
  })
}
