import tasks
import server/scenarios { kill, power_loss, send_sigterm, set_disk_fault, start, wait, write_bytes }
import ./scenes { publish, reason, receive, send, sign_in, with_broker }

with scenarios

test "a listing can be replaced, and each seller has their own" {
  with_broker(() => {
    sign_in("ann", "ann")
    sign_in("bo", "bo")
    publish("ann", ["LIST b 12 300 M Shirt+flannel", "LIST a 5 90 os hat", "LIST a 4.5 90 os hat"])
    publish("bo", ["LIST a 20.00 700 32/34 jeans"])
    expect send("ann", "STOCK") == "OK 2\na 4.50 90 os hat\nb 12.00 300 m shirt+flannel"
    expect send("bo", "STOCK") == "OK 1\na 20.00 700 32/34 jeans"
  })
}

test "a bad argument leaves the connection open, and a line that isn't a command closes it" {
  with_broker(() => {
    sign_in("ann", "ann")
    expect reason(send("ann", "LIST a free 90 os hat")) == "amount"
    expect send("ann", "STOCK") == "OK 0"
    expect write_bytes("ann", "HELLO\nLIST a 5 90 os hat\n", 1s).is_closed()

    sign_in("again", "ann")
    expect send("again", "STOCK") == "OK 0"
  })
}

test "a confirmed listing survives a power failure" {
  with_broker(() => {
    sign_in("before", "ann")
    publish("before", ["LIST a 5 90 os hat"])
    power_loss()
    start([])
    sign_in("after", "ann")
    expect send("after", "STOCK") == "OK 1\na 5.00 90 os hat"
  })
}

test "after any restart, each kind of change is still there, and a sold id is still refused" {
  with_broker(() => {
    sign_in("before", "ann")
    publish("before", ["LIST a 5 90 os hat", "LIST b 5 90 os hat", "LIST c 5 90 os hat"])
    publish("before", ["DISCOUNTS 2:10", "SHIPPING 500:4", "UNLIST b", "SOLD a never-listed"])
    match each(0..3) {
      0 => power_loss()
      1 => kill()
      else => send_sigterm()
    }

    start([])
    sign_in("after", "ann")
    for id in ["a", "never-listed"] {
      expect reason(send("after", "LIST {id} 5 90 os hat")) == "sold"
    }

    expect send("after", "STOCK") == "OK 1\nc 5.00 90 os hat"
    expect send("after", "TERMS") == "OK 2\nDISCOUNTS 2:10\nSHIPPING 500:4.00"
    expect send("after", "LIST b 5 90 os hat") == "OK"
  })
}

test "a seller is told when a change can't be saved" {
  with_broker(() => {
    sign_in("ann", "ann")
    set_disk_fault(:full)
    expect reason(send("ann", "LIST a 5 90 os hat")) == "unsaved"
    expect send("ann", "STOCK") == "OK 0"
  })
}

test "a sale that may have reached the disk is unsure, and counts once it's sent again" {
  with_broker(() => {
    sign_in("ann", "ann")
    publish("ann", ["SHIPPING 500:5", "LIST a 5 90 os hat"])
    expect send("cy", "WANT 20 1 hat").starts_with("OK\nOFFER ann ")

    set_disk_fault(:error)  // The write goes through, and the sync fails.
    expect reason(send("ann", "SOLD a")) == "unsure"
    expect receive("cy") == ""

    set_disk_fault(:ok)
    wait(1m)
    expect send("ann", "SOLD a") == "OK 1"
    expect receive("cy") == "WITHDRAW ann"
  })
}

test "an unlisted item may come back, but a sold one can't, even if it was never listed" {
  with_broker(() => {
    sign_in("ann", "ann")
    publish("ann", ["LIST a 5 90 os hat", "LIST b 5 90 os hat"])
    expect send("ann", "UNLIST a") == "OK 1"
    expect send("ann", "UNLIST a") == "OK 0"
    expect send("ann", "SOLD b b c") == "OK 1"
    expect send("ann", "SOLD b") == "OK 0"
    expect send("ann", "STOCK") == "OK 0"

    expect send("ann", "LIST a 5 90 os hat") == "OK"
    for id in ["b", "c"] {
      expect reason(send("ann", "LIST {id} 5 90 os hat")) == "sold"
    }
  })
}

test "a seller can't take another's item off sale" {
  with_broker(() => {
    sign_in("ann", "ann")
    sign_in("bo", "bo")
    publish("ann", ["LIST a 5 90 os hat"])
    for line in ["UNLIST a", "SOLD a"] { expect send("bo", line) == "OK 0" }
    expect send("ann", "STOCK") == "OK 1\na 5.00 90 os hat"
  })
}

test "if an item is listed and sold at the same time, it ends up sold" {
  with_broker(() => {
    for connection in ["desk", "till"] { sign_in(connection, "ann") }
    _ = simulate(only: [], () => {
      tasks.all(() => send("desk", "LIST a 5 90 os hat"), () => send("till", "SOLD a"))
    })

    expect send("desk", "STOCK") == "OK 0"
  })
}

fn sell_two_through_faults(replay: Str = "") {
  with_broker(() => {
    sign_in("before", "ann")
    publish("before", ["LIST a 5 90 os hat", "LIST b 5 90 os hat"])
    reply = simulate(replay: replay, () => send("before", "SOLD a b"))

    // A sale that got no reply may still be on its way to the disk.
    if reply.is_empty() { wait(1m) }

    sign_in("after", "ann")
    stock = send("after", "STOCK")
    was_dropped = stock == "OK 2\na 5.00 90 os hat\nb 5.00 90 os hat"
    expect stock == "OK 0" or (was_dropped and reply != "OK 2")
    if reason(reply) == "unsaved" { expect was_dropped }
    for id in ["a", "b"] {
      relisted = send("after", "LIST {id} 5 90 os hat")
      expect if was_dropped { relisted == "OK" } else { reason(relisted) == "sold" }
    }
  })
}

test "whatever fails, a sale happens whole or not at all, and a confirmed one is kept" {
  sell_two_through_faults()
}

test "a sale happens whole or not at all if its connection is reset during a slow sync" {
  sell_two_through_faults(
    "random_fault(step, 1), random_fault(step, 2), random_fault(step, 6), order(3988161472),"
      + " dice(191734)"
  )
}

test "discounts and shipping are each replaced as a whole" {
  with_broker(() => {
    sign_in("ann", "ann")
    expect send("ann", "TERMS") == "OK 2\nDISCOUNTS\nSHIPPING"
    publish("ann", ["DISCOUNTS 2:10 3:15", "SHIPPING 500:4 2000:6.5"])
    expect send("ann", "TERMS") == "OK 2\nDISCOUNTS 2:10 3:15\nSHIPPING 500:4.00 2000:6.50"
    publish("ann", ["DISCOUNTS", "SHIPPING 900:5"])
    expect send("ann", "TERMS") == "OK 2\nDISCOUNTS\nSHIPPING 900:5.00"
  })
}

test "a hold time is saved beside the other terms, and shown unless it's 0" {
  with_broker(() => {
    sign_in("before", "ann")
    publish("before", ["DISCOUNTS 2:10", "HOLDTIME 86400", "SHIPPING 500:4"])
    power_loss()
    start([])
    sign_in("after", "ann")
    expect send("after", "TERMS") == "OK 3\nDISCOUNTS 2:10\nSHIPPING 500:4.00\nHOLDTIME 86400"
    expect send("after", "HOLDTIME 0") == "OK"
    expect send("after", "TERMS") == "OK 2\nDISCOUNTS 2:10\nSHIPPING 500:4.00"
  })
}
