// Helpers for the tests that run the real main on a simulated network, disk and clock.
import server/scenarios { write_bytes }
import ./main

pub fn token_of(seller: Str) -> Text { "{seller}-0123456789abcdef" }

pub fn sellers_setting(names: [Str]) -> Text {
  "SELLERS=" + names.map(name => "{name}:{token_of(name)}").join(",")
}

// Starts a broker whose sellers are ann and bo, and runs `scene` against it.
pub fn with_broker(scene: fn()) {
  sellers = sellers_setting(["ann", "bo"])
  scenarios.run(main.main, settings: [sellers, "--listen", "127.0.0.1:8090"], scene)
}

// Sends a line on the named connection, which stays open. Returns the lines that come back.
pub fn send(connection: Str, line: Str) -> Text {
  write_bytes(connection, "{line}\n", 10s).bytes().utf8_lossy().trim_end()
}

// Returns the lines that a connection has been sent, or is sent within a second.
pub fn receive(connection: Str) -> Text {
  write_bytes(connection, "", 1s).bytes().utf8_lossy().trim_end()
}

pub fn sign_in(connection: Str, seller: Str) {
  expect send(connection, "SELLER {token_of(seller)}") == "OK {seller}"
}

// Makes changes that all have to be accepted.
pub fn publish(connection: Str, lines: [Str]) {
  for line in lines { expect send(connection, line).starts_with("OK") }
}

// Returns the word that says why a request was rejected.
pub fn reason(reply: Str) -> Text {
  ["ERR", word, ..] = reply.words().list()[..] else return "not rejected: {reply}"
  word
}

// The line has to be refused as unknown, and end the connection.
pub fn expect_not_a_command(connection: Str, line: Str) {
  reply = write_bytes(connection, "{line}\n", 1s)
  expect reason(reply.bytes().utf8_lossy()) == "unknown" and reply.is_closed()
}

// Returns each line's first three words, which for an offer end with its total.
pub fn brief(lines: Str) -> Text {
  lines.lines().map(line => line.words().list().first_items(3).join(" ")).join("; ")
}
