// The start and the end of a connection. Its first line says who the client is.
import net
import server/auth_throttle
import server/config
import server/listener
import ./replies
import ./requests
import ./room
import ./seller
import ./shopper

pub const options: listener.Options = listener.Options {
  idle_timeout: 5m,
  request_read_timeout: 30s,
  shutdown_timeout: 4s,
  queues_new_callers: false,  // or a seller's sign-in would wait for other clients' searches
  files_per_connection: 0,
  memory_per_connection: 64 << 10,  // during a search, but without any offers
}

pub fn handle_connection(edit connection: listener.Connection, sellers: config.Tokens) {
  connection.mark_idle()
  line = connection.read_line(requests.max_line_size).utf8_lossy()
  token = requests.parse_sign_in(line)
    else return room.admit(options, () => shopper.serve(edit connection, sellers, line))

  match auth_throttle.verify_token_text(connection.socket, token, sellers) {
    :valid(name) => seller.serve(edit connection, name)
    :invalid => connection.send(replies.rejection(:token))
    :try_later => connection.send(replies.rejection(:later))
  }
}

// The listener calls this whenever a connection ends, unless handle_connection returned normally.
pub fn send_goodbye(socket: net.Conn, reason: listener.EndReason) {
  match reason {
    :full => _ = Net.write(socket, "BYE full\n")
    :idle => _ = Net.write(socket, "BYE idle\n")
    :draining => _ = Net.write(socket, "BYE stopping\n")
    :too_long => _ = Net.write(socket, "BYE too-long\n")
    :stopped(_) | :closed | :aborted => {}
  }
}
