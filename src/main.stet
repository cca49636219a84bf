// beams --layout FILE --controllers HOST:PORT --staff HOST:PORT [--data DIR]
//
// Follows bags along conveyors by their shadows. README.md describes the layout and the protocols.
import cli
import net
import settings
import system
import tasks
import server/config
import server/listener
import server/rules
import server/saved_state
import ./access { Signer, Staff }
import ./collector
import ./layout { Layout, LayoutFile }
import ./staff
import ./state { database }
import ./tracking

data Options is cli.Cli {
  layout: cli.File,          // the plan of the belts, in JSON
  controllers: net.Address,  // where controllers send their reports, over UDP
  staff: net.Address,        // where maintenance staff connect, over TCP
  data: cli.File?,           // the folder for what has been tracked (data by default)
}

fn read_layout(path: Path) -> Layout {
  Layout(settings.json_file<LayoutFile>(path)) catch layout.InvalidLayout(invalid) {
    fail config.exit_error(2, "invalid layout: {invalid.reason}")
  }
}

fn serve(options: Options, signer: Signer, logins: Staff, plant: Layout) {
  database.change(
    rules.no_caller(),
    (state, tx) => tracking.adopt_layout(edit state, plant, tx.now.ms()),
  )
  socket = net.listen_udp(options.controllers.host, options.controllers.port)
  address = options.staff
  has_listened = listener.serve(
    address.host,
    address.port,
    staff.options,
    port => Console.line("listening for staff on {address.line_with_port(port)}"),
    connection => staff.handle_connection(edit connection, logins, plant),
    staff.send_goodbye,
    background: () => collector.run(socket, signer, plant),
  )
  if not has_listened { tasks.quit(1) }
}

// The exit code is 2 for a bad option or layout, 3 if the data is in use, 4 if it's damaged, and 1
// for any other failure.
fn main() {
  system.private_file_modes()
  options = cli.read<Options>("beams")
  plant = read_layout(options.layout.path())
  signer = Signer.for_host(options.controllers.host)
  logins = Staff.for_host(options.staff.host)
  data: Path = options.data?.path() else "data"
  with saved_state.Store = database.open_in(data) {
    database.upkeep().run(() => serve(options, signer, logins, plant))
  }
}
