// The cases of a hold's life, as shoppers and a seller see them.
import tasks
import server/scenarios {
  checkpoint, close, kill, move_clock, power_loss, send_sigterm, set_disk_fault, start, wait,
}
import ./scenes { brief, publish, reason, receive, send, sign_in, with_broker }

with scenarios

const want = "WANT 40 2 shirt+flannel:m,l scarf jeans:32"
const hold_red_and_wool = "HOLD ann 22.50 a@example.org wool red"

const bill = "total=22.50 subtotal=20.00 discount=2.00 shipping=4.50"
const whole_red = "1:red:12.00:300:m:shirt+flannel"
const whole_wool = "2:wool:8.00:150:os:scarf"
const red_and_wool = "{bill} {whole_red} {whole_wool}"

const blue_and_levis = "total=36.65 subtotal=32.95 discount=3.30 shipping=7.00"
  + " 1:blue:14.00:320:l:shirt+flannel 3:levis:18.95:700:32:jeans"

// Ann has signed in on the connection "ann". She has listed red and wool, and allows holds.
fn with_shop(scene: fn()) {
  with_broker(() => {
    sign_in("ann", "ann")
    publish("ann", [
      "SHIPPING 500:4.50 2000:7",
      "DISCOUNTS 2:10 3:15",
      "HOLDTIME 600",
      "LIST red 12 300 m shirt+flannel",
      "LIST wool 8 150 os scarf",
    ])
    scene()
  })
}

// The shopper "a" wants any shirt and a scarf, and has been offered the shop's only bundle.
fn with_one_shopper(scene: fn()) {
  with_shop(() => {
    expect send("a", "WANT 40 2 shirt scarf") == "OK\nOFFER ann {red_and_wool}"
    scene()
  })
}

// "a" and "b" have both been offered red and wool, and the shop has blue and levis to fall back on.
fn with_two_shoppers(scene: fn()) {
  with_shop(() => {
    publish("ann", ["LIST blue 14 320 l shirt+flannel", "LIST levis 18.95 700 32 jeans"])
    for shopper in ["a", "b"] { expect send(shopper, want) == "OK\nOFFER ann {red_and_wool}" }
    scene()
  })
}

// Returns the code in a reply to HOLD, which has to give this many seconds.
fn code_in(reply: Str, seconds: Int = 600) -> Text {
  ["OK", code, left] = reply.lines()[0].words().list()[..] else panic("not held: {reply}")
  expect left == "{seconds}"
  code
}

// "a" holds red and wool, so "b" gets a repair. Returns the code.
fn a_holds(seconds: Int = 600) -> Text {
  code = code_in(send("a", hold_red_and_wool), seconds)
  expect receive("b") == "REPAIR ann {blue_and_levis}"
  code
}

// Returns what CHECK shows after the seconds, or why it was rejected.
fn checked(connection: Str, code: Str) -> Text {
  reply = send(connection, "CHECK {code}")
  if reply.starts_with("OK ") { reply.words().list()[2..].join(" ") } else { reason(reply) }
}

test "of two shoppers who hold the same bundle at once, exactly one gets it" {
  with_two_shoppers(() => {
    replies = simulate(only: [], () => {
      tasks.map(["a", "b"], shopper => send(shopper, hold_red_and_wool))
    })

    lines = replies.flat_map(reply => reply.lines())
    expect lines.count(line => line.starts_with("OK ")) == 1
    expect lines.count(line => reason(line) == "stale") == 1
    expect send("ann", "HOLDS").starts_with("OK 1\nHELD ")
  })
}

test "only the shopper's present offer can be held, and only if the seller allows it" {
  with_two_shoppers(() => {
    for line in [
      "HOLD ann 22.49 a@example.org red wool",
      "HOLD ann 22.50 a@example.org red",
      "HOLD ann 24.30 a@example.org blue wool",
      "HOLD ann 22.50 a@example.org red red",
      "HOLD ann 22.50 a@example.org red wool red",
      "HOLD bo 22.50 a@example.org red wool",
    ] {
      expect reason(send("a", line)) == "stale"
    }

    expect reason(send("unsubscribed", hold_red_and_wool)) == "stale"
    expect send("ann", "TERMS").starts_with("OK 3\n")
    publish("ann", ["HOLDTIME 0"])
    expect send("ann", "TERMS").starts_with("OK 2\n")
    expect reason(send("a", hold_red_and_wool)) == "noholds"
    expect send("a", "SYNC") == "OK"

    publish("ann", ["HOLDTIME 600"])
    _ = a_holds()
  })
}

test "a hold's garments, bill and end are fixed, whatever the seller sends later" {
  with_two_shoppers(() => {
    code = a_holds()
    expect reason(send("ann", "LIST red 30 300 m shirt+flannel")) == "held"
    expect send("ann", "STOCK").contains("\nred 12.00 300 m shirt+flannel\n")
    publish("ann", ["DISCOUNTS 2:50"])
    expect brief(receive("b")) == "REPAIR ann total=23.47"
    publish("ann", ["SHIPPING", "HOLDTIME 0"])
    wait(100s)
    expect send("anyone", "CHECK {code}") == "OK 500 ann {red_and_wool}"
    expect checked("anyone", each("guess", code[1..], "é".repeat(4_000))) == "nohold"
  })
}

test "a hold survives a hang-up and any restart" {
  with_two_shoppers(() => {
    code = a_holds()
    close("a")
    match each(0..3) {
      0 => power_loss()
      1 => kill()
      else => send_sigterm()
    }

    start([])
    expect send("new", want) == "OK\nOFFER ann {blue_and_levis}"
    expect checked("other", code) == "ann {red_and_wool}"

    sign_in("bo", "bo")
    expect reason(send("bo", "RELEASE {code}")) == "nohold"
    expect send("other", "RELEASE {code}") == "OK"
    expect receive("new") == "OFFER ann {red_and_wool}"
  })
}

test "a hold that's refused doesn't wait its turn among the changes" {
  with_two_shoppers(() => {
    publish("ann", ["HOLDTIME 0"])
    set_disk_fault(:slow(30s))
    _ = scenarios.write_bytes("ann", "SOLD blue\n", 1s)
    expect reason(send("a", hold_red_and_wool)) == "noholds"
    expect reason(send("a", "RELEASE guess")) == "nohold"
  })
}

test "a hold that can't be saved isn't made, and the offer still stands" {
  with_two_shoppers(() => {
    (fault, expected) = each((scenarios.DiskFault.full, "unsaved"), (:error, "unsure"))
    since = checkpoint()
    set_disk_fault(fault)
    expect reason(send("a", hold_red_and_wool)) == expected
    expect receive("b") == ""
    expect since.places_reached("a@example.org").is_empty()

    set_disk_fault(:ok)
    wait(1m)
    _ = a_holds()
  })
}

test "a sale of the whole bundle ends its hold, and the holder is offered what's left" {
  with_two_shoppers(() => {
    code = a_holds()
    expect send("a", "SYNC") == "OK"
    expect send("ann", each("SOLD wool red", "SOLD red other wool red")) == "OK 2"
    expect receive("a") == "ENDED {code} sold\nOFFER ann {blue_and_levis}"
    expect checked("a", code) == "nohold"
    expect receive("b") == ""
  })
}

test "any other SOLD or UNLIST of its garments breaks a hold, and frees the rest" {
  with_two_shoppers(() => {
    code = a_holds()
    expect send("ann", each("SOLD red", "SOLD red red", "UNLIST red")) == "OK 1"
    expect brief(receive("a")) == "ENDED {code} broken; OFFER ann total=24.30"
    expect brief(receive("b")) == "OFFER ann total=24.30"
  })
}

test "a released bundle is offered again, at the shop's present terms" {
  with_two_shoppers(() => {
    code = a_holds()
    publish("ann", ["DISCOUNTS 2:50"])
    expect brief(receive("b")) == "REPAIR ann total=23.47"
    expect checked("b", code) == "ann {red_and_wool}"

    releaser = each("ann", "anyone")
    expect send(releaser, "RELEASE {code}") == "OK"
    expect brief(receive("a")) == "ENDED {code} released; OFFER ann total=14.50"
    expect brief(receive("b")) == "OFFER ann total=14.50"
    expect reason(send(releaser, "RELEASE {code}")) == "nohold"
  })
}

test "a holder gets nothing from that seller, even after a new WANT, but does from others" {
  with_two_shoppers(() => {
    code = a_holds()
    expect reason(send("a", hold_red_and_wool)) == "stale"
    sign_in("bo", "bo")
    publish("bo", ["SHIPPING 900:1", "LIST wrangler 9 700 32 jeans"])
    expect brief(send("a", "WANT 40 1 jeans")) == "OK; OFFER bo total=10.00"
    publish("ann", ["LIST lee 2 700 32 jeans"])
    expect send("a", "SYNC") == "OK"
    expect brief(send("a", "RELEASE {code}\nSYNC"))
      == "OK; ENDED {code} released; OFFER ann total=9.00; OK"
  })
}

test "a holder who reads slowly still learns how their hold ended" {
  with_two_shoppers(() => {
    code = a_holds()

    // The replies are more than the 64 KB that a connection holds.
    _ = scenarios.write_bytes("a", "WANT\n".repeat(3_000), 0s)
    publish("ann", ["UNLIST red", "LIST red 12 300 m shirt+flannel"])
    wait(50s)
    expect receive("a").lines().filter(line => reason(line) != "args")
      == ["ENDED {code} broken", "OFFER ann {red_and_wool}"]
  })
}

// Returns the line that holds an offer, given the notice of it.
fn hold_line(notice: Str) -> Text {
  words = notice.words().list()
  items = words[6..].map(word => word.split(':').list()[1])
  "HOLD {words[1]} {words[2].trim_prefix("total=")} cy@example.org {items.join(" ")}"
}

test "a shop has room for 20 holds" {
  with_two_shoppers(() => {
    for number in 0..21 { publish("ann", ["LIST hat-{number} 5.00 100 os hat"]) }
    codes = List.filled_by(20, i => {
      code_in(send("cy-{i}", hold_line(send("cy-{i}", "WANT 40 1 hat").lines()[1])))
    })

    line = hold_line(send("last", "WANT 40 1 hat").lines()[1])
    expect reason(send("last", line)) == "busy"
    expect send("ann", "HOLDS").lines()[1..].map(held => copy held.words().list()[1]) == codes

    expect send("ann", "RELEASE {codes[0]}") == "OK\nENDED {codes[0]} released"
    _ = code_in(send("last", line))
  })
}

test "a hold expires within a second of its time, though nobody sends anything" {
  with_two_shoppers(() => {
    publish("ann", ["HOLDTIME 2"])
    wait(each(0ms, 80ms, 160ms))
    sent_at = Clock.monotonic()
    code = a_holds(2)
    ended = scenarios.write_bytes("a", "", 5s).bytes().utf8_lossy()
    expect 2s <= Clock.monotonic() - sent_at <= 3s
    expect ended == "ENDED {code} expired\nOFFER ann {red_and_wool}\n"
    expect receive("b") == "OFFER ann {red_and_wool}"
  })
}

test "a hold's time runs while the broker is down" {
  with_two_shoppers(() => {
    publish("ann", ["HOLDTIME 2"])
    code = a_holds(2)
    kill()
    wait(3s)
    start([])
    expect send("new", want) == "OK\nOFFER ann {red_and_wool}"
    expect checked("new", code) == "nohold"
  })
}

test "a hold whose time has run out has expired, whatever line comes next" {
  with_two_shoppers(() => {
    code = a_holds()
    (connection, line, expected) = each(
      ("anyone", "CHECK {code}", "ERR nohold"),
      ("anyone", "RELEASE {code}", "OK"),
      ("ann", "RELEASE {code}", "OK"),
      ("ann", "HOLDS", "OK 0"),
      ("ann", "SOLD red wool", "OK 2"),
      ("ann", "LIST red 13 300 m shirt+flannel", "OK"),
    )
    move_clock(600s)  // The line then comes before the broker has looked for overdue holds.
    expect send(connection, line).starts_with(expected)
    expect receive("a").starts_with("ENDED {code} expired\n")

    move_clock(-600s)
    expect checked("anyone", code) == "nohold"
  })
}

test "an expiry that can't be saved is tried again" {
  with_two_shoppers(() => {
    publish("ann", ["HOLDTIME 2"])
    code = a_holds(2)
    set_disk_fault(each(:full, :error))
    wait(10s)
    expect checked("anyone", code) == "nohold"
    expect receive("a") == ""

    set_disk_fault(:ok)
    wait(1m)
    expect receive("a") == "ENDED {code} expired\nOFFER ann {red_and_wool}"
  })
}

test "a seller who has sent HOLDS is told of each hold, and of its end after her reply" {
  with_two_shoppers(() => {
    sign_in("till", "ann")
    sign_in("bo", "bo")
    for seller in ["ann", "bo"] { expect send(seller, "HOLDS") == "OK 0" }

    code = a_holds()
    expect receive("ann") == "HELD {code} 600 a@example.org {red_and_wool}"
    expect send("a", "SYNC") == "OK"
    expect send("ann", "SOLD wool red") == "OK 2\nENDED {code} sold"
    expect receive("a") == "ENDED {code} sold\nOFFER ann {blue_and_levis}"
    for other in ["till", "bo"] { expect receive(other) == "" }
  })
}

test "a hold that HOLDS lists twice ends once, and a seller who listens may be silent for a day" {
  with_two_shoppers(() => {
    code = a_holds()
    wait(10s)
    for _ in 0..2 {
      expect send("ann", "HOLDS") == "OK 1\nHELD {code} 590 a@example.org {red_and_wool}"
    }

    wait(24h)
    expect send("ann", "HOLDS") == "ENDED {code} expired\nOK 0"
    send_sigterm()
    expect receive("ann") == "BYE stopping"
  })
}

test "a seller who stops reading delays nobody, and later hears the end of all that she was shown" {
  with_two_shoppers(() => {
    tags = List.filled(9, "x".repeat(32)).join("+")
    for number in 0..6 { publish("ann", ["LIST hat-{number} 1 9 os hat+{tags}"]) }
    expect send("ann", "HOLDS") == "OK 0"

    // These HELD lines are far more than the 64 KB that a connection holds.
    line = hold_line(send("cy", "WANT 40 6{" hat".repeat(6)}").lines()[1])
    for _ in 0..60 {
      code = code_in(send("cy", line))
      expect send("cy", "RELEASE {code}").starts_with("OK\nENDED {code} released\nOFFER ann ")
    }

    backlog =
      receive("ann").lines().map(told => told.words().list().first_items(3).map(word => copy word))
    expect 20 < backlog.size < 120
    for pair in backlog.chunks(2) {
      expect pair[0][0] == "HELD" and pair[1] == ["ENDED", pair[0][1], "released"]
    }
  })
}

test "a contact only reaches its seller, and neither it nor the code is logged" {
  with_two_shoppers(() => {
    since = checkpoint()
    code = a_holds()
    sign_in("bo", "bo")
    expect send("bo", "HOLDS") == "OK 0"
    for line in ["CHECK {code}", "HOLDS"] { expect not send("b", line).contains("a@example.org") }
    expect reason(send("a", "HOLD ann free a@example.org red")) == "amount"
    kill()
    start([])
    wait(1h)
    for secret in ["a@example.org", code] {
      expect since.places_reached(secret).is_empty() and not since.output().contains(secret)
    }
  })
}

test "a hold that races with a change is either stale, or made just as it was offered" {
  with_two_shoppers(() => {
    (change, outcome) = each(
      ("SOLD red", "nohold"),
      ("LIST red 30 300 m shirt+flannel", "ann {red_and_wool}"),
      ("DISCOUNTS", "ann {red_and_wool}"),
    )
    (held, changed) = simulate(only: [], () => {
      tasks.all(() => send("a", hold_red_and_wool), () => send("ann", change))
    })

    if held.starts_with("OK ") {
      expect checked("anyone", code_in(held)) == outcome
      expect (reason(changed) == "held") == change.starts_with("LIST")
    } else {
      expect held.lines().any(line => reason(line) == "stale") and changed.starts_with("OK")
      expect send("ann", "HOLDS") == "OK 0"
    }
  })
}

test "whatever fails, a confirmed hold is kept, and its garments are offered only if it isn't made" {
  with_two_shoppers(() => {
    reply = simulate(() => send("a", hold_red_and_wool))
    wait(1m)  // A hold that got no reply may still be on its way to the disk.

    sign_in("after", "ann")
    listed = send("after", "HOLDS")
    if listed == "OK 0" {
      expect not reply.starts_with("OK ")
      expect send("new", want) == "OK\nOFFER ann {red_and_wool}"
    } else {
      expect reason(reply) != "unsaved" and listed.ends_with(" a@example.org {red_and_wool}")
      if reply.starts_with("OK ") { expect listed.contains(reply.words().list()[1]) }
      expect send("new", want) == "OK\nOFFER ann {blue_and_levis}"
    }
  })
}

// ## More time

// Ann has sent HOLDS, and "a" has just held red and wool for two seconds. `scene` gets the code.
fn with_short_hold(scene: fn(Text)) {
  with_two_shoppers(() => {
    publish("ann", ["HOLDTIME 2", "HOLDS"])
    code = a_holds(2)
    expect receive("ann") == "HELD {code} 2 a@example.org {red_and_wool}"
    scene(code)
  })
}

test "an extension is sent to nobody, and survives a crash" {
  with_short_hold(code => {
    expect send("ann", "EXTEND {code} 3600") == "OK 3600"
    for connection in ["ann", "a", "b"] { expect receive(connection) == "" }  // Each waits 1 s.
    expect send("ann", "HOLDS") == "OK 1\nHELD {code} 3597 a@example.org {red_and_wool}"
    if each(true, false) { kill() } else { power_loss() }
    start([])
    expect send("anyone", "CHECK {code}") == "OK 3597 ann {red_and_wool}"
  })
}

test "EXTEND counts from now, and never shortens a hold" {
  with_short_hold(code => {
    expect send("ann", "EXTEND {code} 600") == "OK 600"
    expect send("ann", "EXTEND {code} 10") == "OK 600"
    wait(100s)
    expect send("ann", "EXTEND {code} 499") == "OK 500"
    expect send("ann", "EXTEND {code} 86400") == "OK 86400"
  })
}

test "a hold can be extended whatever HOLDTIME says, and expires at its new time" {
  with_short_hold(code => {
    publish("ann", ["HOLDTIME 0"])
    sent_at = Clock.monotonic()
    expect send("ann", "EXTEND {code} 4") == "OK 4"
    expect scenarios.write_bytes("ann", "", 10s).bytes() == "ENDED {code} expired\n"
    expect receive("a") == "ENDED {code} expired\nOFFER ann {red_and_wool}"
    expect receive("b") == "OFFER ann {red_and_wool}"
    expect 4s <= Clock.monotonic() - sent_at <= 5s
  })
}

test "only its own seller can extend a hold, and by 1 to 86400 seconds" {
  with_short_hold(code => {
    sign_in("bo", "bo")
    for (connection, line, expected) in [
      ("ann", "EXTEND {code} 0", "holdtime"),
      ("ann", "EXTEND {code} 86401", "holdtime"),
      ("ann", "EXTEND {code}", "args"),
      ("ann", "EXTEND {code[1..]} 600", "nohold"),
      ("bo", "EXTEND {code} 600", "nohold"),
      ("a", "EXTEND {code} 600", "unknown"),
    ] {
      expect reason(send(connection, line)) == expected
    }

    expect send("anyone", "CHECK {code}") == "OK 2 ann {red_and_wool}"
  })
}

test "a hold that was released, sold or broken can't be extended" {
  with_short_hold(code => {
    publish(
      "ann",
      each(
        ["RELEASE {code}", "STOCK"],
        ["SOLD red wool", "STOCK"],
        ["UNLIST red", "LIST red 12 300 m shirt+flannel"],
      ),
    )
    expect reason(send("ann", "EXTEND {code} 600")) == "nohold"
    expect send("ann", "HOLDS") == "OK 0"
  })
}

test "the seconds in the reply to EXTEND leave out the time that it took to save" {
  with_two_shoppers(() => {
    code = a_holds()
    set_disk_fault(:slow(3s))
    expect send("ann", "EXTEND {code} 1000") == "OK 997"
  })
}

// ## Bringing a hold back

// That short hold has just expired, and everyone has been told.
fn with_expired_hold(scene: fn(Text)) {
  with_short_hold(code => {
    wait(3s)
    expect receive("ann") == "ENDED {code} expired"
    expect receive("a") == "ENDED {code} expired\nOFFER ann {red_and_wool}"
    expect receive("b") == "OFFER ann {red_and_wool}"
    scene(code)
  })
}

fn ann_brings_back(code: Str, seconds: Int = 600) {
  expect send("ann", "EXTEND {code} {seconds}")
    == "OK {seconds}\nHELD {code} {seconds} a@example.org {red_and_wool}"
}

test "an expired hold comes back, and belongs to no shopper's connection" {
  with_expired_hold(code => {
    ann_brings_back(code)
    for shopper in ["a", "b"] { expect receive(shopper) == "REPAIR ann {blue_and_levis}" }
    expect reason(send("ann", "LIST red 30 300 m shirt+flannel")) == "held"
    expect send("ann", "SOLD red wool") == "OK 2\nENDED {code} sold"
    expect receive("a") == ""
  })
}

test "a hold comes back with its own bill, whatever the shop's prices and terms are now" {
  with_expired_hold(code => {
    publish("ann", ["DISCOUNTS 2:50"])
    for shopper in ["a", "b"] { expect brief(receive(shopper)) == "REPAIR ann total=14.50" }
    ann_brings_back(code, 2)
    for shopper in ["a", "b"] { expect brief(receive(shopper)) == "REPAIR ann total=23.47" }
    expect checked("anyone", code) == "ann {red_and_wool}"

    wait(3s)
    expect receive("ann") == "ENDED {code} expired"
    publish("ann", ["LIST red 30 900 m shirt+flannel", "SHIPPING", "HOLDTIME 0"])
    ann_brings_back(code)
    power_loss()
    start([])
    expect send("later", "CHECK {code}") == "OK 600 ann {red_and_wool}"
  })
}

test "only its own seller can bring a hold back, and not once it has come back and been released" {
  with_expired_hold(code => {
    sign_in("bo", "bo")
    publish("bo", ["LIST red 12 300 m shirt+flannel", "LIST wool 8 150 os scarf"])
    expect reason(send("bo", "EXTEND {code} 600")) == "nohold"
    expect reason(send("bo", "RELEASE {code}")) == "nohold"
    ann_brings_back(code, 2)
    expect send("anyone", "RELEASE {code}") == "OK"
    expect receive("ann") == "ENDED {code} released"
    expect reason(send("ann", "EXTEND {code} 600")) == "nohold"
  })
}

test "a hold doesn't come back after six minutes, even if the broker was down for them" {
  with_short_hold(code => {
    is_down = each(false, true)
    if is_down { kill() }
    wait(6m + 2s)
    if is_down { start([]) }
    sign_in("till", "ann")
    expect reason(send("till", "EXTEND {code} 600")) == "nohold"
  })
}

test "the broker keeps an expired hold for five minutes, and then forgets it" {
  with_expired_hold(code => {
    (delay, reply) = each((290s, "OK 600"), (300s, "ERR nohold"))
    wait(delay)
    move_clock(-1m)  // One that was only too old, and not forgotten, would now come back.
    expect send("ann", "EXTEND {code} 600").starts_with(reply)
  })
}

test "a hold doesn't come back while one of its garments is sold, unlisted or held" {
  with_expired_hold(code => {
    sign_in("till", "ann")
    publish("till", ["HOLDTIME 600"])
    rival = code_in(send("cy", hold_line(send("cy", "WANT 40 1 scarf").lines()[1])))
    expect reason(send("till", "EXTEND {code} 600")) == "nohold"
    publish("till", ["RELEASE {rival}", "UNLIST wool"])
    expect reason(send("till", "EXTEND {code} 600")) == "nohold"
    expect send("till", "HOLDS") == "OK 0"

    publish("till", ["LIST wool 8 150 os scarf"])
    (line, reply) = each(("STOCK", "OK 600"), ("SOLD red", "ERR nohold"))
    publish("till", [line])
    expect send("till", "EXTEND {code} 600").starts_with(reply)
  })
}

test "a hold that comes back needs one of the shop's 20 places, and is the newest" {
  with_expired_hold(code => {
    sign_in("till", "ann")
    publish("till", ["HOLDTIME 600"])
    for number in 0..20 { publish("till", ["LIST hat-{number} 5.00 100 os hat"]) }
    hats = List.filled_by(20, i => {
      code_in(send("cy-{i}", hold_line(send("cy-{i}", "WANT 40 1 hat").lines()[1])))
    })

    expect reason(send("till", "EXTEND {code} 600")) == "busy"
    for change in ["UNLIST red", "LIST red 12 300 xl shirt+flannel"] {
      publish("till", [change])
      expect reason(send("till", "EXTEND {code} 600")) == "nohold"
    }

    publish("till", ["LIST red 12 300 m shirt+flannel"])

    expect send("till", "EXTEND {hats[1]} 900") == "OK 900"
    publish("till", ["RELEASE {hats[0]}"])
    expect send("till", "EXTEND {code} 600") == "OK 600"
    expect send("till", "HOLDS").lines()[1..].map(held => copy held.words().list()[1])
      == hats[1..] + [code]
  })
}

test "an EXTEND that comes just as the time has run out expires the hold, and brings it back" {
  with_short_hold(code => {
    move_clock(2s)  // The line then comes before the broker has looked for overdue holds.
    expect brief(send("ann", "EXTEND {code} 600"))
      == "OK 600; ENDED {code} expired; HELD {code} 600"
    expect receive("a") == "ENDED {code} expired\nOFFER ann {blue_and_levis}"
    for connection in ["ann", "b"] { expect receive(connection) == "" }
  })
}

test "a holder who reads slowly is told of the expiry, and not of what came after it" {
  with_short_hold(code => {
    _ = scenarios.write_bytes("a", "WANT\n".repeat(3_000), 0s)
    wait(3s)
    expect receive("ann") == "ENDED {code} expired"
    ann_brings_back(code)
    expect receive("ann") == ""
    expect send("ann", "SOLD red wool") == "OK 2\nENDED {code} sold"
    expect receive("a").lines().filter(line => reason(line) != "args")
      == ["ENDED {code} expired", "OFFER ann {blue_and_levis}"]
  })
}

test "a hold that's brought back as its garments are held, sold or brought back is made once at most" {
  with_expired_hold(code => {
    for connection in ["till", "phone"] { sign_in(connection, "ann") }
    publish("till", ["HOLDTIME 600"])
    (rival, line) =
      each(("b", hold_red_and_wool), ("phone", "SOLD red"), ("phone", "EXTEND {code} 600"))
    (extended, other) = simulate(only: [], () => {
      tasks.all(() => send("till", "EXTEND {code} 600"), () => send(rival, line))
    })

    listed = brief(send("till", "HOLDS"))
    if line.starts_with("SOLD") {
      expect other == "OK 1" and listed == "OK 0"
    } else if line.starts_with("HOLD") and other.starts_with("OK ") {
      expect reason(extended) == "nohold" and listed == "OK 1; HELD {code_in(other)} 600"
    } else {
      expect extended == "OK 600" and listed == "OK 1; HELD {code} 600"
      expect if rival == "b" {
        other.lines().any(told => reason(told) == "stale")
      } else {
        other == "OK 600"
      }
    }
  })
}

test "an EXTEND that can't be saved changes nothing, and can be sent again" {
  with_short_hold(code => {
    wait(each(0s, 3s))
    sign_in("till", "ann")
    (fault, expected) = each((scenarios.DiskFault.full, "unsaved"), (:error, "unsure"))
    set_disk_fault(fault)
    expect reason(send("till", "EXTEND {code} 600")) == expected
    wait(3s)
    expect checked("anyone", code) == "nohold"

    set_disk_fault(:ok)
    wait(1m)
    expect send("till", "EXTEND {code} 600") == "OK 600"
    expect brief(receive("ann")) == "ENDED {code} expired; HELD {code} 600"
    expect checked("anyone", code) == "ann {red_and_wool}"
  })
}

test "whatever fails, a hold has the time that EXTEND confirmed" {
  with_short_hold(code => {
    wait(each(0s, 3s))
    sign_in("till", "ann")
    sent_at = Clock.now()

    // The second changes nothing if the first was made, but it still confirms that time.
    replies = simulate(
      () => tasks.all(
        () => send("ann", "EXTEND {code} 3600"),
        () => send("till", "EXTEND {code} 1800"),
      )
    )
    wait(1m)  // A change that got no reply may still be on its way to the disk.
    power_loss()
    start([])

    shown = send("after", "CHECK {code}")
    for reply in [replies.0, replies.1].flat_map(lines => lines.lines().map(line => copy line)) {
      confirmed = reply.strip_prefix("OK ")?.to_int() else continue
      expect shown.ends_with(" ann {red_and_wool}")
      left = shown.words().list()[1].to_int() else panic("no seconds in {shown}")
      expect Clock.now() + 1s * left >= sent_at + 1s * (confirmed - 1)  // They're rounded up.
    }

    offer = if shown.starts_with("OK ") { blue_and_levis } else { red_and_wool }
    expect send("new", want) == "OK\nOFFER ann {offer}"
  })
}

// ## Holding just the garments that were accepted

test "a whole item doesn't hold a garment that has been listed again as another" {
  with_one_shopper(() => {
    new_red = "1:red:12.00:300:xxl:shirt+polyester"
    publish("ann", ["LIST red 12 300 xxl shirt+polyester"])
    expect receive("a") == "REPAIR ann {bill} {new_red} {whole_wool}"
    expect reason(send("a", "HOLD ann 22.50 a@example.org {whole_red} {whole_wool}")) == "stale"

    code = code_in(send("a", "HOLD ann 22.50 a@example.org wool {new_red}"))
    expect checked("anyone", code) == "ann {bill} {new_red} {whole_wool}"
  })
}

test "a whole item has to be letter for letter, and each garment is named once" {
  with_one_shopper(() => {
    for items in [
      "1:red:12:300:m:shirt+flannel wool",
      "{whole_red} red",
      "{whole_red} {whole_red}",
      "{whole_red} wool red",
      "{whole_red} {whole_wool} {whole_wool}",
      "{whole_red}",
      "{whole_red.upper_ascii()} wool",
      "1:red wool",
      "red: wool",
      "red wool :",
      "red 2:wool:8.00:150:os:écharpe",
    ] {
      expect reason(send("a", "HOLD ann 22.50 x {items}")) == "stale"
    }

    items = each("wool red", "{whole_wool} {whole_red}", "red {whole_wool}", "{whole_red} wool")
    expect checked("anyone", code_in(send("a", "HOLD ann 22.50 x {items}"))) == "ann {red_and_wool}"
  })
}

test "however a listing changes as a HOLD arrives, what's held is what its whole items showed" {
  with_one_shopper(() => {
    red = "red {each("12.00 300", "12.00 301")} {each("m", "xl")} "
      + each("shirt+flannel", "flannel+shirt", "shirt", "shirt+flannel+torn")
    is_unchanged = red == "red 12.00 300 m shirt+flannel"
    publish("ann", ["HOLDS"])  // Her notices then race with the other two.
    sign_in("till", "ann")

    // With a pause, the broker has made its repair, and the shopper hasn't read it.
    pause = each(0ms, 500ms)
    (held, listed) = simulate(only: [], () => {
      tasks.all(
        () => {
          _ = tasks.sleep(pause)
          send("a", "HOLD ann 22.50 x {whole_red} {whole_wool}")
        },
        () => send("till", "LIST {red}"),
      )
    })

    if held.starts_with("OK ") {
      expect checked("anyone", code_in(held)) == "ann {red_and_wool}"
      expect send("till", "STOCK").contains("\nred 12.00 300 m shirt+flannel\n")
    } else {
      expect held.lines().any(line => reason(line) == "stale")
      expect listed == "OK" and not is_unchanged
    }
  })
}

test "a hold doesn't come back while one of its garments has another size or other tags" {
  with_expired_hold(code => {
    for red in ["99 9000 xl coat", "12 300 xl shirt+flannel", "12 300 m shirt"] {
      publish("ann", ["LIST red {red}"])
      expect reason(send("ann", "EXTEND {code} 600")) == "nohold"
      expect send("ann", "HOLDS") == "OK 0"
    }

    publish("ann", ["LIST red 15 340 m flannel+shirt"])
    ann_brings_back(code)
    expect checked("anyone", code) == "ann {red_and_wool}"
  })
}

// ## Calling off an expired hold

test "an expired hold that's released never comes back, and nobody is told" {
  with_expired_hold(code => {
    sign_in("bo", "bo")
    expect reason(send("bo", "RELEASE {code}")) == "nohold"
    releaser = each("a", "ann", "anyone")
    expect send(releaser, "RELEASE {code}") == "OK"
    for connection in ["a", "b", "ann"] { expect receive(connection) == "" }
    expect reason(send(releaser, "RELEASE {code}")) == "nohold"
    expect reason(send("ann", "EXTEND {code} 600")) == "nohold"

    kill()
    start([])
    sign_in("till", "ann")
    expect reason(send("till", "EXTEND {code} 600")) == "nohold"
  })
}

test "an expired hold can be released for five minutes, whatever has become of its garments" {
  with_expired_hold(code => {
    sign_in("till", "ann")
    publish("till", ["HOLDTIME 600"])
    change = each("SOLD red", "UNLIST red", "LIST red 99 9000 xl coat", "")
    if change.is_empty() {
      _ = code_in(send("a", hold_red_and_wool))
    } else {
      publish("till", [change])
    }

    holds_before = send("till", "HOLDS").lines().size

    (delay, reply) = each((290s, "OK"), (300s, "ERR nohold"))
    move_clock(delay)  // The line then comes before the broker has forgotten the hold.
    expect send(each("till", "anyone"), "RELEASE {code}").starts_with(reply)
    expect send("till", "HOLDS").lines().size == holds_before
  })
}

// Whether the hold is running, or Ann can make it so, before or after the power fails.
fn can_come_back(code: Str) -> Bool {
  if each(true, false) {
    power_loss()
    start([])
  }

  sign_in("after", "ann")
  reason(send("after", "EXTEND {code} 600")) != "nohold"
}

test "whatever fails, and however it races with EXTEND, a confirmed RELEASE is final" {
  with_short_hold(code => {
    for connection in ["till", "phone"] { sign_in(connection, "ann") }
    releaser = each("anyone", "phone")
    if each(true, false) { wait(3s) } else { move_clock(2s) }  // The expiry may not be saved yet.
    (_, released) = simulate(() => {
      tasks.all(() => send("till", "EXTEND {code} 600"), () => send(releaser, "RELEASE {code}"))
    })

    wait(1m)  // A change that got no reply may still be on its way to the disk.
    if released == "OK" { expect not can_come_back(code) }
  })
}

test "in any order with EXTEND, a RELEASE within the five minutes is confirmed" {
  with_expired_hold(code => {
    (_, released) = simulate(only: [], () => {
      tasks.all(() => send("ann", "EXTEND {code} 600"), () => send("anyone", "RELEASE {code}"))
    })

    expect released == "OK" and not can_come_back(code)
  })
}

test "an EXTEND that may have reached a failing disk doesn't undo a later RELEASE" {
  with_expired_hold(code => {
    set_disk_fault(:error)
    expect reason(send("ann", "EXTEND {code} 600")) == "unsure"
    if each(true, false) {
      set_disk_fault(:ok)
      wait(each(0s, 1m))
    }

    released = send("anyone", "RELEASE {code}")
    expect released == "OK" or reason(released) is "unsaved" | "unsure"
    kill()
    set_disk_fault(:ok)
    start([])
    if released == "OK" { expect not can_come_back(code) }
  })
}
