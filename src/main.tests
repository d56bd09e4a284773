import server/scenarios { checkpoint, send_sigterm, start, write_bytes }
import ./scenes { reason, send, sign_in, token_of, with_broker }

with scenarios

test "a client that isn't signed in is sent away, and its later lines aren't run" {
  with_broker(() => {
    (first_line, expected) = each(("HELLO", "unknown"), ("SELLER guess", "token"))
    reply = write_bytes("stranger", "{first_line}\nLIST a 1 1 m shirt\n", 1s)
    expect reason(reply.bytes().utf8_lossy()) == expected
    expect reply.bytes().utf8_lossy().lines().size == 1
    expect reply.is_closed()
  })
}

test "a line that's too long ends the connection" {
  with_broker(() => { expect send("stranger", "x".repeat(8_193)) == "BYE too-long" })
}

test "a shutdown says goodbye to an idle client, and doesn't wait for it" {
  with_broker(() => {
    sign_in("ann", "ann")
    since = checkpoint()
    send_sigterm()
    expect since.exit_codes() == [0]
    expect write_bytes("ann", "", 1s).bytes() == "BYE stopping\n"
  })
}

test "the broker doesn't start if a seller's name isn't a word" {
  with_broker(() => {
    send_sigterm()
    since = checkpoint()
    start(["SELLERS=ann smith:{token_of("ann")}"])
    expect since.exit_codes() == [2]
  })
}
