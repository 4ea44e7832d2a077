// Handles one connection. A report gets its reply only once it's on disk.
import error
import net
import server/listener
import server/rules
import ./protocol { Refusal }
import ./site_map { SiteMap }
import ./state { database }

const max_line_size = 1_024

pub const options: listener.Options = listener.Options {
  files_per_connection: 0,
  request_read_timeout: 30s,
  shutdown_timeout: 4s,
}

pub fn handle_connection(edit connection: listener.Connection, map: SiteMap) {
  loop {
    connection.mark_idle()  // A shutdown doesn't wait for a connection that is between requests.
    line = connection.read_line(max_line_size)
    reply = respond(line, map) catch e {
      match e {
        // The client may be speaking another protocol, so its later lines mustn't run as commands.
        Refusal(:unknown_command) => return connection.send("ERR unknown_command\n")
        Refusal(reason) => "ERR {reason.name}"
        error.Error(failure) => {
          Log.line("can't answer a request: {failure}")
          "ERR try_later"
        }
      }
    }

    connection.send("{reply}\n")
  }
}

fn respond(line: [u8], map: SiteMap) -> Text {
  match protocol.parse(line, map, Clock.now()) {
    :report(sender, obstacle, report) => {
      witnesses = database.change(
        rules.no_caller(),
        (state, tx) => state.hear(map.obstacles[obstacle].name, sender, report, tx.now),
      )
      "OK witnesses={witnesses}"
    }
  }
}

pub fn send_goodbye(socket: net.Conn, reason: listener.EndReason) {
  match reason {
    :full => _ = Net.write(socket, "ERR try_later\n")
    :too_long => _ = Net.write(socket, "ERR too_long\n")
    :draining | :idle | :stopped(_) | :closed | :aborted => {}
  }
}
