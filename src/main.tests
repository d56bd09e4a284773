import server/scenarios { checkpoint, count_writes_containing, send_sigterm, start, write_bytes }
import ./hold_scenes/setups { code_in, with_one_shopper }
import ./scenes {
  expect_not_a_command, publish, reason, receive, send, sign_in, token_of, with_broker,
}

with scenarios

test "README.md's example runs as it's shown, from a wish list to a sale" {
  with_broker(() => {
    (red, levis, wool) =
      ("1:red:12.00:300:m:shirt+flannel", "2:levis:18.95:700:32:jeans", "3:wool:8.00:150:os:scarf")
    expect send("cy", "WANT 35 2 shirt+flannel:m,l jeans:32 scarf") == "OK"
    sign_in("ann", "ann")
    publish("ann", ["SHIPPING 500:4.50 2000:7", "DISCOUNTS 2:10 3:15", "HOLDTIME 600"])
    publish("ann", ["LIST red 12 300 m shirt+flannel", "LIST levis 18.95 700 32 jeans"])
    expect receive("cy")
      == "OFFER ann total=34.85 subtotal=30.95 discount=3.10 shipping=7.00 {red} {levis}"

    publish("ann", ["LIST wool 8 150 os scarf"])
    expect receive("cy")
      == "OFFER ann total=22.50 subtotal=20.00 discount=2.00 shipping=4.50 {red} {wool}"
    expect send("ann", "SOLD red") == "OK 1"
    repaired = "total=31.25 subtotal=26.95 discount=2.70 shipping=7.00 {levis} {wool}"
    expect receive("cy") == "REPAIR ann {repaired}"

    code = code_in(send("cy", "HOLD ann 31.25 a@example.org {levis} {wool}"))
    expect send("ann", "HOLDS") == "OK 1\nHELD {code} 600 a@example.org {repaired}"
    expect send("ann", "SOLD levis wool") == "OK 2\nENDED {code} sold"
    expect receive("cy") == "ENDED {code} sold"
  })
}

test "a client that isn't signed in is sent away, and its later lines aren't run" {
  with_broker(() => {
    (first_line, expected) = each(("HELLO", "unknown"), ("SELLER guess", "token"))
    reply = write_bytes("stranger", "{first_line}\nLIST a 1 1 m shirt\n", 1s)
    expect reason(reply.bytes().utf8_lossy()) == expected
    expect reply.bytes().utf8_lossy().lines().size == 1
    expect reply.is_closed()
  })
}

test "only the whole token signs a seller in, and a refusal says nothing of the real one" {
  with_broker(() => {
    token = token_of("ann")
    guess = each("", "ann", token[..token.size - 1], "{token}0", token.upper_ascii(), "ann:{token}")
    expect send("stranger", "SELLER {guess}") == "ERR token no seller has that token"
  })
}

test "a token is never logged, printed, saved or sent back" {
  with_broker(() => {
    token = token_of("ann")
    send_sigterm()
    since = checkpoint()
    start([])
    sign_in("ann", "ann")
    publish("ann", ["LIST saved-hat 5 90 os hat"])

    // These are the ways to send a token by mistake.
    for connection, line in ["SELLER {token}x", "seller {token}", "WANT {token} 1 hat"] {
      reply = send("mistake-{connection}", line)
      expect reply.starts_with("ERR ") and not reply.contains(token)
    }

    expect send("ann", "SELLER {token}") == "ERR unknown that isn't a command here"
    expect since.places_reached(token).is_empty()
    expect since.output().contains("listening") and not since.output().contains(token)
    expect count_writes_containing("saved-hat") > 0 and count_writes_containing(token) == 0
  })
}

test "a line may end in a carriage return, or be padded to the limit, but may not be empty" {
  with_one_shopper(() => {
    expect send("till", "SELLER {token_of("ann")}\r") == "OK ann"
    expect send("till", "SOLD wool\r") == "OK 1"
    expect receive("a") == "WITHDRAW ann"
    expect send("a", "SYNC".pad_end(8_192)) == "OK"
    expect_not_a_command("a", "")
  })
}

test "a line that's too long ends the connection" {
  with_broker(() => { expect send("stranger", "x".repeat(8_193)) == "BYE too-long" })
}

test "a shutdown says goodbye to an idle client, and doesn't wait for it" {
  with_broker(() => {
    sign_in("ann", "ann")
    since = checkpoint()
    send_sigterm()
    expect since.exit_codes() == [0]
    expect write_bytes("ann", "", 1s).bytes() == "BYE stopping\n"
  })
}

test "the broker doesn't start if a seller's name isn't a word" {
  with_broker(() => {
    send_sigterm()
    since = checkpoint()
    start(["SELLERS=ann smith:{token_of("ann")}"])
    expect since.exit_codes() == [2]
  })
}
