// elevators --listen HOST:PORT --map FILE [--data DIR]
//
// Collects reports on elevators and ramps, and says which offices can be reached without stairs.
import cli
import io
import net
import system
import tasks
import server/config
import server/listener
import server/saved_state
import ./ledger
import ./map_file
import ./privacy
import ./sign_in { Credentials }
import ./site_map { SiteMap }
import ./state { database }
import ./talk
import ./timekeeper

// Time is only charged by the function that proves what it's charged on.
claim never uses ledger.Ledger.charge except [state.State.charge_until]

// A report is only saved, and a question only answered, by the function that checks who sent it.
claim never uses state.State.hear except [talk.save_report]
claim never uses talk.save_report except [talk.respond]
claim never uses talk.answer except [talk.respond]

// An hour's charges are saved in one change, however wide the outage. If the store refused that
// change for its size, no report could ever be saved after it.
const store_options = saved_state.Options { max_change_bytes: system.no_limit }

data Options is cli.Cli {
  listen: net.Address,  // where the gateway and readers connect
  map: cli.File,        // the map of entrances, corridors and floors
  data: cli.File?,      // the folder for what's saved (data by default)
}

fn main() {
  // The data isn't touched until the map has been accepted, and is only used with a way in.
  claim before saved_state.Database.open_in(_, _, _) { map_file.parse returned _ }
  claim before serve(_, map, _) { map.has_entrance() }

  system.private_file_modes()  // What's saved includes members' phone numbers.
  options = cli.read<Options>("elevators")
  credentials = Credentials.from_env()
  map = map_file.parse(io.read_text(options.map.path())) catch map_file.BadMap(bad) {
    fail config.exit_error(2, "{bad}")
  }

  data: Path = options.data?.path() else "data"
  with saved_state.Store = database.open_in(data, store_options) {
    database.upkeep().run(() => serve(options.listen, map, credentials))
  }
}

fn serve(address: net.Address, map: SiteMap, credentials: Credentials) {
  has_listened = listener.serve(
    address.host,
    address.port,
    talk.options,
    port => Console.line("listening on {address.line_with_port(port)}"),
    connection => talk.handle_connection(edit connection, map, credentials),
    talk.send_goodbye,
    background: () => timekeeper.run(map),
  )
  if not has_listened { tasks.quit(1) }
}
