// What stays so while a hold lasts.
import server/scenarios { checkpoint, close, kill, power_loss, send_sigterm, start, wait }
import /src/scenes { brief, publish, reason, receive, sellers_setting, send, sign_in }
import ./setups {
  a_holds, blue_and_levis, checked, code_in, hold_red_and_wool, red_and_wool, want,
  want_shirt_and_scarf, with_one_shopper, with_two_shoppers,
}

with scenarios

test "a hold's garments, bill and end are fixed, whatever the seller sends later" {
  with_two_shoppers(() => {
    code = a_holds()
    expect reason(send("ann", "LIST red 30 300 m shirt+flannel")) == "held"
    expect send("ann", "STOCK").contains("\nred 12.00 300 m shirt+flannel\n")
    publish("ann", ["DISCOUNTS 2:50"])
    expect brief(receive("b")) == "REPAIR ann total=23.47"
    publish("ann", ["SHIPPING", "HOLDTIME 0"])
    wait(100s)
    expect send("anyone", "CHECK {code}") == "OK 500 ann {red_and_wool}"
    expect checked("anyone", each("guess", code[1..], "é".repeat(4_000))) == "nohold"
  })
}

test "a hold survives a hang-up and any restart" {
  with_two_shoppers(() => {
    code = a_holds()
    close("a")
    match each(0..3) {
      0 => power_loss()
      1 => kill()
      else => send_sigterm()
    }

    start([])
    expect send("new", want) == "OK\nOFFER ann {blue_and_levis}"
    expect checked("other", code) == "ann {red_and_wool}"

    sign_in("bo", "bo")
    expect reason(send("bo", "RELEASE {code}")) == "nohold"
    expect send("other", "RELEASE {code}") == "OK"
    expect receive("new") == "OFFER ann {red_and_wool}"
  })
}

test "a hold outlives its seller's token, but its garments are only offered once she's back" {
  with_one_shopper(() => {
    code = code_in(send("a", hold_red_and_wool))
    send_sigterm()
    start([sellers_setting(["bo"])])
    expect send("new", want_shirt_and_scarf) == "OK"
    expect checked("new", code) == "ann {red_and_wool}"
    expect send("new", "RELEASE {code}") == "OK"
    expect receive("new") == ""

    send_sigterm()
    start([sellers_setting(["ann", "bo"])])
    expect send("later", want_shirt_and_scarf) == "OK\nOFFER ann {red_and_wool}"
  })
}

test "a holder gets nothing from that seller, even after a new WANT, but does from others" {
  with_two_shoppers(() => {
    code = a_holds()
    expect reason(send("a", hold_red_and_wool)) == "stale"
    sign_in("bo", "bo")
    publish("bo", ["SHIPPING 900:1", "LIST wrangler 9 700 32 jeans"])
    expect brief(send("a", "WANT 40 1 jeans")) == "OK; OFFER bo total=10.00"
    publish("ann", ["LIST lee 2 700 32 jeans"])
    expect send("a", "SYNC") == "OK"
    expect brief(send("a", "RELEASE {code}\nSYNC"))
      == "OK; ENDED {code} released; OFFER ann total=9.00; OK"
  })
}

test "a contact only reaches its seller, and neither it nor the code is logged" {
  with_two_shoppers(() => {
    since = checkpoint()
    code = a_holds()
    sign_in("bo", "bo")
    expect send("bo", "HOLDS") == "OK 0"
    for line in ["CHECK {code}", "HOLDS"] { expect not send("b", line).contains("a@example.org") }
    expect reason(send("a", "HOLD ann free a@example.org red")) == "amount"
    kill()
    start([])
    wait(1h)
    for secret in ["a@example.org", code] {
      expect since.places_reached(secret).is_empty() and not since.output().contains(secret)
    }
  })
}
