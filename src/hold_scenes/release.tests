// RELEASE, of a hold that's running or has just expired.
import tasks
import server/scenarios { kill, move_clock, power_loss, set_disk_fault, start, wait }
import /src/scenes { brief, publish, reason, receive, send, sign_in }
import ./setups {
  a_holds, checked, code_in, hold_red_and_wool, red_and_wool, with_expired_hold, with_one_shopper,
  with_short_hold, with_two_shoppers,
}

with scenarios

test "a released bundle is offered again, at the shop's present terms" {
  with_two_shoppers(() => {
    code = a_holds()
    publish("ann", ["DISCOUNTS 2:50"])
    expect brief(receive("b")) == "REPAIR ann total=23.47"
    expect checked("b", code) == "ann {red_and_wool}"

    releaser = each("ann", "anyone")
    expect send(releaser, "RELEASE {code}") == "OK"
    expect brief(receive("a")) == "ENDED {code} released; OFFER ann total=14.50"
    expect brief(receive("b")) == "OFFER ann total=14.50"
    expect reason(send(releaser, "RELEASE {code}")) == "nohold"
  })
}

test "an expired hold that's released never comes back, and nobody is told" {
  with_expired_hold(code => {
    sign_in("bo", "bo")
    expect reason(send("bo", "RELEASE {code}")) == "nohold"
    releaser = each("a", "ann", "anyone")
    expect send(releaser, "RELEASE {code}") == "OK"
    for connection in ["a", "b", "ann"] { expect receive(connection) == "" }
    expect reason(send(releaser, "RELEASE {code}")) == "nohold"
    expect reason(send("ann", "EXTEND {code} 600")) == "nohold"

    kill()
    start([])
    sign_in("till", "ann")
    expect reason(send("till", "EXTEND {code} 600")) == "nohold"
  })
}

test "an expired hold can be released for five minutes, whatever has become of its garments" {
  with_expired_hold(code => {
    sign_in("till", "ann")
    publish("till", ["HOLDTIME 600"])
    change = each("SOLD red", "UNLIST red", "LIST red 99 9000 xl coat", "")
    if change.is_empty() {
      _ = code_in(send("a", hold_red_and_wool))
    } else {
      publish("till", [change])
    }

    holds_before = send("till", "HOLDS").lines().size

    (delay, reply) = each((290s, "OK"), (300s, "ERR nohold"))
    move_clock(delay)  // The line then comes before the broker has forgotten the hold.
    expect send(each("till", "anyone"), "RELEASE {code}").starts_with(reply)
    expect send("till", "HOLDS").lines().size == holds_before
  })
}

test "the shopper can release a hold that has come back and expired again, with no second ENDED" {
  with_one_shopper(() => {
    publish("ann", ["HOLDTIME 1"])
    code = code_in(send("a", hold_red_and_wool), 1)
    wait(2s)
    expect receive("a") == "ENDED {code} expired\nOFFER ann {red_and_wool}"
    expect send("ann", "EXTEND {code} 1") == "OK 1"
    expect receive("a") == "WITHDRAW ann"
    wait(2s)
    expect receive("a") == "OFFER ann {red_and_wool}"

    expect send("a", "RELEASE {code}") == "OK"
    expect reason(send("ann", "EXTEND {code} 600")) == "nohold"
  })
}

// ## Races and faults

// Whether the hold is running, or Ann can make it so, before or after the power fails.
fn can_come_back(code: Str) -> Bool {
  if each(true, false) {
    power_loss()
    start([])
  }

  sign_in("after", "ann")
  reason(send("after", "EXTEND {code} 600")) != "nohold"
}

test "whatever fails, and however it races with EXTEND, a confirmed RELEASE is final" {
  with_short_hold(code => {
    for connection in ["till", "phone"] { sign_in(connection, "ann") }
    releaser = each("anyone", "phone")
    if each(true, false) { wait(3s) } else { move_clock(2s) }  // The expiry may not be saved yet.
    (_, released) = simulate(() => {
      tasks.all(() => send("till", "EXTEND {code} 600"), () => send(releaser, "RELEASE {code}"))
    })

    wait(1m)  // A change that got no reply may still be on its way to the disk.
    if released == "OK" { expect not can_come_back(code) }
  })
}

test "in any order with EXTEND, a RELEASE within the five minutes is confirmed" {
  with_expired_hold(code => {
    (_, released) = simulate(only: [], () => {
      tasks.all(() => send("ann", "EXTEND {code} 600"), () => send("anyone", "RELEASE {code}"))
    })

    expect released == "OK" and not can_come_back(code)
  })
}

test "an EXTEND that may have reached a failing disk doesn't undo a later RELEASE" {
  with_expired_hold(code => {
    set_disk_fault(:error)
    expect reason(send("ann", "EXTEND {code} 600")) == "unsure"
    if each(true, false) {
      set_disk_fault(:ok)
      wait(each(0s, 1m))
    }

    released = send("anyone", "RELEASE {code}")
    expect released == "OK" or reason(released) is "unsaved" | "unsure"
    kill()
    set_disk_fault(:ok)
    start([])
    if released == "OK" { expect not can_come_back(code) }
  })
}
