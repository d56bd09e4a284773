import server/scenarios { send_sigterm, start, wait, write_bytes }
import ./hold_scenes/setups { with_one_shopper }
import ./scenes { brief, publish, reason, receive, sellers_setting, send, sign_in, with_broker }

with scenarios

fn open_hat_shop(seller: Str) {
  sign_in(seller, seller)
  publish(seller, ["SHIPPING 500:5", "LIST red 10 90 os hat"])
}

test "a bundle is offered once it adds up, repaired after one sale, and withdrawn after another" {
  with_broker(() => {
    expect send("cy", "WANT 35 2 shirt+flannel:m,l jeans:32 scarf") == "OK"
    sign_in("ann", "ann")
    publish("ann", [
      "SHIPPING 500:4.50 2000:7",
      "LIST red 12 300 m shirt+flannel",
      "LIST levis 18.95 700 32 jeans",
    ])
    expect receive("cy") == ""

    publish("ann", ["DISCOUNTS 2:10 3:15"])
    expect receive("cy")
      == "OFFER ann total=34.85 subtotal=30.95 discount=3.10 shipping=7.00"
        + " 1:red:12.00:300:m:shirt+flannel 2:levis:18.95:700:32:jeans"

    publish("ann", ["LIST wool 8 150 os scarf"])
    expect brief(receive("cy")) == "OFFER ann total=22.50"
    publish("ann", ["SOLD red"])
    expect receive("cy")
      == "REPAIR ann total=31.25 subtotal=26.95 discount=2.70 shipping=7.00"
        + " 2:levis:18.95:700:32:jeans 3:wool:8.00:150:os:scarf"

    publish("ann", ["SOLD wool"])
    expect receive("cy") == "WITHDRAW ann"
  })
}

test "each seller has an offer of their own, and a bundle never mixes two" {
  with_broker(() => {
    for seller in ["ann", "bo"] { open_hat_shop(seller) }
    expect send("cy", "WANT 99 2 hat hat") == "OK"
    expect brief(send("di", "WANT 99 1 hat")) == "OK; OFFER ann total=15.00; OFFER bo total=15.00"
    publish("bo", ["SHIPPING"])
    expect receive("di") == "WITHDRAW bo"
  })
}

test "a garment that has a tag twice shows it twice, in lower case, but fills only one wish" {
  with_one_shopper(() => {
    publish("ann", ["LIST cap 5 90 OS Hat+hat"])
    expect send("cy", "WANT 40 2 hat hat") == "OK"
    expect send("cy", "WANT 40 1 hat")
      == "OK\nOFFER ann total=9.50 subtotal=5.00 discount=0.00 shipping=4.50"
        + " 1:cap:5.00:90:os:hat+hat"
  })
}

test "a new wish list withdraws the old one's offers, and a rejected one leaves them" {
  with_broker(() => {
    open_hat_shop("ann")
    expect reason(send("cy", "WANT 20 2 hat")) == "enough"
    expect brief(send("cy", "WANT 20 1 HAT:OS")) == "OK; OFFER ann total=15.00"
    expect reason(send("cy", "WANT 20 2 hat")) == "enough"
    expect brief(send("cy", "WANT 20 1 coat hat")) == "WITHDRAW ann; OK; OFFER ann total=15.00"
    expect send("cy", "WANT 14.99 1 hat") == "WITHDRAW ann\nOK"
  })
}

test "SYNC is answered after the notices that were due" {
  with_broker(() => {
    open_hat_shop("ann")
    expect send("cy", "SYNC") == "OK"
    expect brief(send("cy", "WANT 20 1 hat\nSYNC")) == "OK; OFFER ann total=15.00; OK"
  })
}

test "a shopper can't act as a seller" {
  with_broker(() => {
    open_hat_shop("ann")
    expect send("cy", "WANT 20 1 coat") == "OK"
    expect reason(send("cy", "SOLD red")) == "unknown"
    expect send("ann", "STOCK") == "OK 1\nred 10.00 90 os hat"
  })
}

test "a subscriber may be silent for a day, but another client may not" {
  with_broker(() => {
    expect send("cy", "WANT 20 1 hat") == "OK"
    expect send("di", "SYNC") == "OK"
    wait(24h)
    expect receive("di") == "BYE idle"
    open_hat_shop("ann")
    expect brief(receive("cy")) == "OFFER ann total=15.00"
  })
}

test "a shopper who reads nothing for a minute, while the broker waits to write, is disconnected" {
  with_broker(() => {
    (silence, is_dropped) = each((59s, false), (61s, true))
    open_hat_shop("ann")
    expect send("cy", "WANT 20 1 coat") == "OK"

    // The replies are more than the 64 KB that a connection holds.
    _ = write_bytes("cy", "WANT\n".repeat(2_000), 0s)
    wait(silence)
    expect write_bytes("cy", "", 1s).is_closed() == is_dropped
    expect send("ann", "STOCK") == "OK 1\nred 10.00 90 os hat"
  })
}

test "after a restart the shops are offered again, unless their sellers have lost their tokens" {
  with_broker(() => {
    for seller in ["ann", "bo"] { open_hat_shop(seller) }
    expect send("cy", "WANT 20 1 coat") == "OK"
    send_sigterm()
    expect receive("cy") == "BYE stopping"

    start([sellers_setting(["bo"])])
    expect brief(send("di", "WANT 20 1 hat")) == "OK; OFFER bo total=15.00"
  })
}
