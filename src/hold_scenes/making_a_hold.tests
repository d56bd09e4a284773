// Which HOLDs are taken, and what they hold.
import tasks
import server/scenarios { checkpoint, set_disk_fault, wait, write_bytes }
import /src/scenes { publish, reason, receive, send, sign_in }
import ./setups {
  a_holds, bill, blue_and_levis, checked, code_in, hold_red_and_wool, line_to_hold, red_and_wool,
  want, whole_red, whole_wool, with_one_shopper, with_two_shoppers,
}

with scenarios

test "only the shopper's present offer can be held, and only if the seller allows it" {
  with_two_shoppers(() => {
    for line in [
      "HOLD ann 22.49 a@example.org red wool",
      "HOLD ann 22.50 a@example.org red",
      "HOLD ann 24.30 a@example.org blue wool",
      "HOLD ann 22.50 a@example.org red red",
      "HOLD ann 22.50 a@example.org red wool red",
      "HOLD bo 22.50 a@example.org red wool",
    ] {
      expect reason(send("a", line)) == "stale"
    }

    expect reason(send("unsubscribed", hold_red_and_wool)) == "stale"
    expect send("ann", "TERMS").starts_with("OK 3\n")
    publish("ann", ["HOLDTIME 0"])
    expect send("ann", "TERMS").starts_with("OK 2\n")
    expect reason(send("a", hold_red_and_wool)) == "noholds"
    expect send("a", "SYNC") == "OK"

    publish("ann", ["HOLDTIME 600"])
    _ = a_holds()
  })
}

test "a shop has room for 20 holds" {
  with_two_shoppers(() => {
    for number in 0..21 { publish("ann", ["LIST hat-{number} 5.00 100 os hat"]) }
    codes = List.filled_by(20, i => {
      code_in(send("cy-{i}", line_to_hold("cy-{i}", "WANT 40 1 hat")))
    })

    line = line_to_hold("last", "WANT 40 1 hat")
    expect reason(send("last", line)) == "busy"
    expect send("ann", "HOLDS").lines()[1..].map(held => copy held.words().list()[1]) == codes

    expect send("ann", "RELEASE {codes[0]}") == "OK\nENDED {codes[0]} released"
    _ = code_in(send("last", line))
  })
}

test "a hold that's refused doesn't wait its turn among the changes" {
  with_two_shoppers(() => {
    publish("ann", ["HOLDTIME 0"])
    set_disk_fault(:slow(30s))
    _ = write_bytes("ann", "SOLD blue\n", 1s)
    expect reason(send("a", hold_red_and_wool)) == "noholds"
    expect reason(send("a", "RELEASE guess")) == "nohold"
  })
}

// ## Whole items

test "a whole item doesn't hold a garment that has been listed again as another" {
  with_one_shopper(() => {
    new_red = "1:red:12.00:300:xxl:shirt+polyester"
    publish("ann", ["LIST red 12 300 xxl shirt+polyester"])
    expect receive("a") == "REPAIR ann {bill} {new_red} {whole_wool}"
    expect reason(send("a", "HOLD ann 22.50 a@example.org {whole_red} {whole_wool}")) == "stale"

    code = code_in(send("a", "HOLD ann 22.50 a@example.org wool {new_red}"))
    expect checked("anyone", code) == "ann {bill} {new_red} {whole_wool}"
  })
}

test "a bare id holds the garment as it's listed now, if the total is the same" {
  with_one_shopper(() => {
    new_bundle = "{bill} 1:red:12.00:300:xxl:shirt+polyester {whole_wool}"
    publish("ann", ["LIST red 12 300 xxl shirt+polyester"])
    expect receive("a") == "REPAIR ann {new_bundle}"
    expect checked("a", code_in(send("a", "HOLD ann 22.50 x red wool"))) == "ann {new_bundle}"
  })
}

test "a whole item has to be letter for letter, and each garment is named once" {
  with_one_shopper(() => {
    for items in [
      "1:red:12:300:m:shirt+flannel wool",
      "{whole_red} red",
      "{whole_red} {whole_red}",
      "{whole_red} wool red",
      "{whole_red} {whole_wool} {whole_wool}",
      "{whole_red}",
      "{whole_red.upper_ascii()} wool",
      "1:red wool",
      "red: wool",
      "red wool :",
      "red 2:wool:8.00:150:os:écharpe",
    ] {
      expect reason(send("a", "HOLD ann 22.50 x {items}")) == "stale"
    }

    items = each("wool red", "{whole_wool} {whole_red}", "red {whole_wool}", "{whole_red} wool")
    expect checked("anyone", code_in(send("a", "HOLD ann 22.50 x {items}"))) == "ann {red_and_wool}"
  })
}

// ## Races and faults

test "of two shoppers who hold the same bundle at once, exactly one gets it" {
  with_two_shoppers(() => {
    replies = simulate(only: [], () => {
      tasks.map(["a", "b"], shopper => send(shopper, hold_red_and_wool))
    })

    lines = replies.flat_map(reply => reply.lines())
    expect lines.count(line => line.starts_with("OK ")) == 1
    expect lines.count(line => reason(line) == "stale") == 1
    expect send("ann", "HOLDS").starts_with("OK 1\nHELD ")
  })
}

test "a hold that races with a change is either stale, or made just as it was offered" {
  with_two_shoppers(() => {
    (change, outcome) = each(
      ("SOLD red", "nohold"),
      ("LIST red 30 300 m shirt+flannel", "ann {red_and_wool}"),
      ("DISCOUNTS", "ann {red_and_wool}"),
    )
    (held, changed) = simulate(only: [], () => {
      tasks.all(() => send("a", hold_red_and_wool), () => send("ann", change))
    })

    if held.starts_with("OK ") {
      expect checked("anyone", code_in(held)) == outcome
      expect (reason(changed) == "held") == change.starts_with("LIST")
    } else {
      expect held.lines().any(line => reason(line) == "stale") and changed.starts_with("OK")
      expect send("ann", "HOLDS") == "OK 0"
    }
  })
}

test "however a listing changes as a HOLD arrives, what's held is what its whole items showed" {
  with_one_shopper(() => {
    red = "red {each("12.00 300", "12.00 301")} {each("m", "xl")} "
      + each("shirt+flannel", "flannel+shirt", "shirt", "shirt+flannel+torn")
    is_unchanged = red == "red 12.00 300 m shirt+flannel"
    publish("ann", ["HOLDS"])  // Her notices then race with the other two.
    sign_in("till", "ann")

    // With a pause, the broker has made its repair, and the shopper hasn't read it.
    pause = each(0ms, 500ms)
    (held, listed) = simulate(only: [], () => {
      tasks.all(
        () => {
          _ = tasks.sleep(pause)
          send("a", "HOLD ann 22.50 x {whole_red} {whole_wool}")
        },
        () => send("till", "LIST {red}"),
      )
    })

    if held.starts_with("OK ") {
      expect checked("anyone", code_in(held)) == "ann {red_and_wool}"
      expect send("till", "STOCK").contains("\nred 12.00 300 m shirt+flannel\n")
    } else {
      expect held.lines().any(line => reason(line) == "stale")
      expect listed == "OK" and not is_unchanged
    }
  })
}

test "a hold that can't be saved isn't made, and the offer still stands" {
  with_two_shoppers(() => {
    (fault, expected) = each((scenarios.DiskFault.full, "unsaved"), (:error, "unsure"))
    since = checkpoint()
    set_disk_fault(fault)
    expect reason(send("a", hold_red_and_wool)) == expected
    expect receive("b") == ""
    expect since.places_reached("a@example.org").is_empty()

    set_disk_fault(:ok)
    wait(1m)
    _ = a_holds()
  })
}

test "whatever fails, a confirmed hold is kept, and its garments are offered only if it isn't made" {
  with_two_shoppers(() => {
    reply = simulate(() => send("a", hold_red_and_wool))
    wait(1m)  // A hold that got no reply may still be on its way to the disk.

    sign_in("after", "ann")
    listed = send("after", "HOLDS")
    if listed == "OK 0" {
      expect not reply.starts_with("OK ")
      expect send("new", want) == "OK\nOFFER ann {red_and_wool}"
    } else {
      expect reason(reply) != "unsaved" and listed.ends_with(" a@example.org {red_and_wool}")
      if reply.starts_with("OK ") { expect listed.contains(reply.words().list()[1]) }
      expect send("new", want) == "OK\nOFFER ann {blue_and_levis}"
    }
  })
}
