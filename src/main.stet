// elevators --listen HOST:PORT [--data DIR]
//
// Collects reports on elevators and ramps, and says which offices can be reached without stairs.
import cli
import net
import system
import tasks
import server/listener
import server/saved_state
import ./state { database }
import ./talk

data Options is cli.Cli {
  listen: net.Address,  // where the gateway and readers connect
  data: cli.File?,      // the folder for what's saved (data by default)
}

fn main() {
  system.private_file_modes()  // What's saved includes members' phone numbers.
  options = cli.read<Options>("elevators")
  data: Path = options.data?.path() else "data"
  with saved_state.Store = database.open_in(data) {
    database.upkeep().run(() => serve(options.listen))
  }
}

fn serve(address: net.Address) {
  has_listened = listener.serve(
    address.host,
    address.port,
    talk.options,
    port => Console.line("listening on {address.line_with_port(port)}"),
    connection => talk.handle_connection(edit connection),
    talk.send_goodbye,
  )
  if not has_listened { tasks.quit(1) }
}
