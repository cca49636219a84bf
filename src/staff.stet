// Handles a connection from maintenance staff. Each line is a question, or starts a new shift.
import net
import server/listener
import server/rules
import ./access { Staff }
import ./layout { Layout }
import ./queries { Query }
import ./state { database }

const max_line_size = 256

pub const options: listener.Options = listener.Options {
  idle_timeout: 15m,
  request_read_timeout: 30s,
  shutdown_timeout: 4s,
  files_per_connection: 0,
}

type Command = ask(Query) | new_shift

fn parse(line: [u8]) -> Command? {
  if (try line.utf8()).words().list() == ["new_shift"] { return :new_shift }
  :ask(try queries.parse(line))
}

pub fn handle_connection(edit connection: listener.Connection, staff: Staff, plant: Layout) {
  if staff.needs_login() {
    connection.mark_idle()
    login = connection.read_line(max_line_size)
    if not staff.accepts_login(connection.socket, login) {
      return connection.send("error login refused\n")
    }

    connection.send("ok 0\n")
  }

  loop {
    connection.mark_idle()
    line = connection.read_line(max_line_size)

    // A bad line closes the connection, since the client may be speaking some other protocol.
    command = parse(line) else return connection.send("error unknown command\n")
    match command {
      :ask(query) => connection.send(reply_to(query, plant))
      :new_shift => {
        // No reply is held back over a save, since a closing row can't be asked for again.
        connection.flush()
        connection.send(reply_to_new_shift())
        connection.flush()
      }
    }
  }
}

fn reply_to(query: Query, plant: Layout) -> Text {
  rows = queries.answer(database.state(), plant, query) catch _ { return "error no such belt\n" }
  ok(rows)
}

// The row is read in the change that starts the shift, so no report comes between them.
fn reply_to_new_shift() -> Text {
  row = database.change(rules.no_caller(), (state, _) => queries.close_shift(edit state)) catch e {
    Log.line("can't start a new shift: {e}")
    return if e.had_no_effect() { "error not saved\n" } else { "error may have been saved\n" }
  }

  ok([row])
}

fn ok(rows: [Text]) -> Text { "ok {rows.size}\n{rows.map(row => "{row}\n").join("")}" }

pub fn send_goodbye(socket: net.Conn, reason: listener.EndReason) {
  match reason {
    :full => _ = Net.write(socket, "error too many connections\n")
    :too_long => _ = Net.write(socket, "error line too long\n")
    :draining | :idle | :stopped(_) | :closed | :aborted => {}
  }
}
