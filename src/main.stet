// A collector that joins gateways' partial usage records into whole sessions. README.md describes
// its protocols.
import cli
import net
import settings
import system
import tasks
import server/listener
import server/saved_state
import server/saved_state_disk
import ./catch_up { CatchUp, Interruptions }
import ./closer
import ./gateways
import ./line_port
import ./operators
import ./readers
import ./simulator
import ./state { database }
import ./steady_clock { SteadyClock }
import ./traffic

type Wait = Duration where it > 0s, "must be more than 0s"

// Joins gateways' partial usage records into whole sessions.
type Command is cli.Cli =
  | serve(Serve)        // run the collector
  | simulate(Simulate)  // send a collector the records of some made-up gateways

data Serve {
  gateways: net.Address,    // where gateways send records
  readers: net.Address,     // where readers collect sessions
  operators: net.Address?,  // where operators settle overlapping claims (nowhere by default)
  wait: Wait = 1h,          // how long an unfinished session may be silent before it's closed
  data: cli.File?,          // the folder that holds what's saved (data by default)
}

data Simulate {
  to: settings.Peer,                   // the collector's address for gateways
  gateways: traffic.GatewayCount = 4,  // how many gateways there are
  sessions: u32 = 100,                 // how many sessions they carry
  trouble: traffic.Percent = 5,        // the chance of each mishap, in percent
  seed: u64 = 1,                       // the same seed sends the same records
}

// Serves one port until the collector stops. If it can't listen there, the whole program ends.
fn listen(
  clients: Str,
  address: net.Address,
  options: listener.Options,
  handle: concurrent fn(edit listener.Connection) fails listener.EndReason,
  send_goodbye: concurrent fn(net.Conn, listener.EndReason),
  background: concurrent fn() = listener.no_background,
) {
  has_listened = listener.serve(
    address.host,
    address.port,
    options,
    port => Console.line("listening for {clients} on {address.line_with_port(port)}"),
    handle,
    send_goodbye,
    background,
  )
  if not has_listened { tasks.quit(1) }
}

fn serve_gateways(address: net.Address, wait: Duration) {
  clock = SteadyClock.start(database.state().clock_lead)
  with CatchUp = Interruptions(wait, Clock.monotonic(), Clock.now()) {
    listen(
      "gateways",
      address,
      gateways.options,
      connection => gateways.handle_connection(edit connection, clock),
      gateways.send_goodbye,
      background: () => closer.run(wait, clock),
    )
  }
}

fn serve_lines(
  clients: Str,
  address: net.Address,
  handle: concurrent fn(edit listener.Connection) fails listener.EndReason,
) {
  listen(clients, address, line_port.options, handle, line_port.send_goodbye)
}

fn serve(options: Serve) {
  system.private_file_modes()  // so that this machine's other users can't read what it saves
  folder: Path = options.data?.path() else "data"
  with saved_state.Store = saved_state_disk.open_in(database, folder) {
    database.upkeep().run(() => {
      _ = tasks.all(
        () => serve_gateways(options.gateways, options.wait),
        () => serve_lines("readers", options.readers, readers.handle_connection),
        () => if options.operators is some(address) {
          serve_lines("operators", address, operators.handle_connection)
        },
      )
    })
  }
}

fn simulate_gateways(options: Simulate) {
  var network = traffic.Network(options.gateways, options.trouble, options.seed)
  tally = simulator.run(options.to, edit network, options.sessions)
  Console.print(
    "accepted {tally.accepted}, duplicates {tally.duplicates}, overlaps {tally.overlaps}"
  )
  Console.print("accepted bytes: up {tally.up}, down {tally.down}")
}

// The exit code is 2 for a bad option, 3 if the data is in use, 4 if it's damaged, and 1 for any
// other failure.
pub fn main() {
  match cli.read<Command>("stitcher") {
    :serve(options) => serve(options)
    :simulate(options) => simulate_gateways(options)
  }
}
