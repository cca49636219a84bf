// Handles a connection from maintenance staff. Each line is a question, and nothing here writes.
import net
import server/listener
import ./access { Staff }
import ./layout { Layout }
import ./queries
import ./state { database }

const max_line_size = 256

pub const options: listener.Options = listener.Options {
  idle_timeout: 15m,
  request_read_timeout: 30s,
  shutdown_timeout: 4s,
  files_per_connection: 0,
}

pub fn handle_connection(edit connection: listener.Connection, staff: Staff, plant: Layout) {
  if staff.needs_login() {
    connection.mark_idle()
    login = connection.read_line(max_line_size)
    if not staff.accepts_login(connection.socket, login) {
      return connection.send("error login refused\n")
    }

    connection.send("ok 0\n")
  }

  loop {
    connection.mark_idle()
    line = connection.read_line(max_line_size)

    // A bad line closes the connection, since the client may be speaking some other protocol.
    query = queries.parse(line) else return connection.send("error unknown command\n")
    rows = queries.answer(database.state(), plant, query) catch _ {
      connection.send("error no such belt\n")
      continue
    }

    connection.send("ok {rows.size}\n{rows.map(row => "{row}\n").join("")}")
  }
}

pub fn send_goodbye(socket: net.Conn, reason: listener.EndReason) {
  match reason {
    :full => _ = Net.write(socket, "error too many connections\n")
    :too_long => _ = Net.write(socket, "error line too long\n")
    :draining | :idle | :stopped(_) | :closed | :aborted => {}
  }
}
