// Where this folder's scenes begin, and the steps that they share.
import server/scenarios { wait }
import /src/offer_lines { hold_line, read_offer }
import /src/scenes { publish, reason, receive, send, sign_in, with_broker }

pub const want = "WANT 40 2 shirt+flannel:m,l scarf jeans:32"
pub const want_shirt_and_scarf = "WANT 40 2 shirt scarf"
pub const hold_red_and_wool = "HOLD ann 22.50 a@example.org wool red"

pub const bill = "total=22.50 subtotal=20.00 discount=2.00 shipping=4.50"
pub const whole_red = "1:red:12.00:300:m:shirt+flannel"
pub const whole_wool = "2:wool:8.00:150:os:scarf"
pub const red_and_wool = "{bill} {whole_red} {whole_wool}"

pub const blue_and_levis = "total=36.65 subtotal=32.95 discount=3.30 shipping=7.00"
  + " 1:blue:14.00:320:l:shirt+flannel 3:levis:18.95:700:32:jeans"

// Ann has signed in on the connection "ann". She has listed red and wool, and allows holds.
fn with_shop(scene: fn()) {
  with_broker(() => {
    sign_in("ann", "ann")
    publish("ann", [
      "SHIPPING 500:4.50 2000:7",
      "DISCOUNTS 2:10 3:15",
      "HOLDTIME 600",
      "LIST red 12 300 m shirt+flannel",
      "LIST wool 8 150 os scarf",
    ])
    scene()
  })
}

// The shopper "a" has been offered the shop's only bundle.
pub fn with_one_shopper(scene: fn()) {
  with_shop(() => {
    expect send("a", want_shirt_and_scarf) == "OK\nOFFER ann {red_and_wool}"
    scene()
  })
}

// "a" and "b" have both been offered red and wool, and the shop has blue and levis to fall back on.
pub fn with_two_shoppers(scene: fn()) {
  with_shop(() => {
    publish("ann", ["LIST blue 14 320 l shirt+flannel", "LIST levis 18.95 700 32 jeans"])
    for shopper in ["a", "b"] { expect send(shopper, want) == "OK\nOFFER ann {red_and_wool}" }
    scene()
  })
}

// Ann has sent HOLDS, and "a" has just held red and wool for two seconds. `scene` gets the code.
pub fn with_short_hold(scene: fn(Text)) {
  with_two_shoppers(() => {
    publish("ann", ["HOLDTIME 2", "HOLDS"])
    code = a_holds(2)
    expect receive("ann") == "HELD {code} 2 a@example.org {red_and_wool}"
    scene(code)
  })
}

// That short hold has just expired, and everyone has been told.
pub fn with_expired_hold(scene: fn(Text)) {
  with_short_hold(code => {
    wait(3s)
    expect receive("ann") == "ENDED {code} expired"
    expect receive("a") == "ENDED {code} expired\nOFFER ann {red_and_wool}"
    expect receive("b") == "OFFER ann {red_and_wool}"
    scene(code)
  })
}

// "a" holds red and wool, so "b" gets a repair. Returns the code.
pub fn a_holds(seconds: Int = 600) -> Text {
  code = code_in(send("a", hold_red_and_wool), seconds)
  expect receive("b") == "REPAIR ann {blue_and_levis}"
  code
}

pub fn ann_brings_back(code: Str, seconds: Int = 600) {
  expect send("ann", "EXTEND {code} {seconds}")
    == "OK {seconds}\nHELD {code} {seconds} a@example.org {red_and_wool}"
}

// Returns the code in a reply to HOLD, which has to give this many seconds.
pub fn code_in(reply: Str, seconds: Int = 600) -> Text {
  ["OK", code, left] = reply.lines()[0].words().list()[..] else panic("not held: {reply}")
  expect left == "{seconds}"
  code
}

// Returns what CHECK shows after the seconds, or why it was rejected.
pub fn checked(connection: Str, code: Str) -> Text {
  reply = send(connection, "CHECK {code}")
  if reply.starts_with("OK ") { reply.words().list()[2..].join(" ") } else { reason(reply) }
}

// Subscribes with this WANT, and returns the line that holds the offer that follows.
pub fn line_to_hold(shopper: Str, want_line: Str) -> Text {
  hold_line(read_offer(send(shopper, want_line).lines()[1]))
}
