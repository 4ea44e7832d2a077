// Handles one connection. A report gets its reply only once it's on disk.
import cores
import error
import net
import server/listener
import server/rate
import server/saved_state
import ./evidence { Message }
import ./protocol { Query, Refusal }
import ./replies
import ./senders { Sender }
import ./sign_in { Credentials, Role }
import ./site_map { Obstacle, SiteMap }
import ./state { State, database }
import ./timekeeper

const max_line_size = 1_024
const signed_in_idle_timeout = 24h  // The gateway may have nothing to forward all night.

// Each address's quota of questions, so that strangers can't keep the server from the gateway.
const reader_rate = rate.Rate { name: "readers' questions", n: 5, per: 1s, burst: 50 }

pub const options: listener.Options = listener.Options {
  files_per_connection: 0,
  request_read_timeout: 30s,
  shutdown_timeout: 4s,
}

pub fn handle_connection(
  edit connection: listener.Connection,
  map: SiteMap,
  credentials: Credentials,
) {
  // All that it sends is an error, or the reply that `respond` has just made.
  claim before listener.Connection.send(_, bytes) {
    bytes.starts_with("ERR ")
      or (last respond(_, _, _, _, _) returned reply and bytes == "{reply}\n".bytes)
  }

  // A connection is a reader's until a token has been accepted on it.
  claim before respond(_, role, _, _, _) { role is :reader or Credentials.accept returned true }

  var role = Role.reader
  loop {
    connection.mark_idle()  // A shutdown doesn't wait for a connection that is between requests.
    line = connection.read_line(max_line_size) catch :too_long {
      if role is :reader { fail listener.EndReason.too_long }
      connection.skip_line()
      connection.send("ERR too_long\n")
      continue
    }

    reply = respond(edit connection, edit role, line, map, credentials) catch e {
      match e {
        Refusal(reason) if ends_connection(role, reason) =>
          return connection.send("ERR {reason.name}\n")
        Refusal(reason) => "ERR {reason.name}"
        error.Error(failure) => {
          Log.line("can't answer a request: {failure}")
          "ERR try_later"
        }
      }
    }

    connection.send("{reply}\n")
  }
}

// A stranger who sends something else may be speaking another protocol. But the gateway forwards
// whatever members type, and one member's slip mustn't cost the others their reports.
table ends_connection(role: Role, reason: Refusal) -> Bool {
  _       | :bad_token       => true
  :reader | :unknown_command => true
  _       | _                => false
}

fn respond(
  edit connection: listener.Connection,
  edit role: Role,
  line: [u8],
  map: SiteMap,
  credentials: Credentials,
) -> Text {
  // Only the gateway can report.
  claim if (old role) is not :gateway { save_report never called }

  // Only the group is given a sender's record or the hours lost, and no reader gets an answer about
  // a phone number.
  claim before answer(_, query) {
    (old role) is :group
      or ((old role) is :gateway and query is :needed(_))
      or query is :obstacles | :status(_) | :needed(none) | :offices(_) | :route(_, _)
  }

  // A connection takes a role only when a token for that role is accepted.
  claim role == old role
    or any Credentials.accept(_, _, granted, _) returned true { granted == role }

  // A question that isn't refused gets its own answer, as it is, except that a reader's NEEDED
  // loses its PHONE.
  claim before answer(used_map, query) {
    identical(used_map, map)
      and last protocol.parse(_, _, _) returned request
      and if (old role) is :reader and request is :query(:needed(_)) {
        query == :needed(none)
      } else {
        request == :query(query)
      }
  }

  claim if succeeds and answer called { last answer(_, _) returned reply and reply == result }

  request = protocol.parse(line, map, Clock.now())
  if not protocol.is_allowed(role, request) { fail Refusal.not_allowed }
  match request {
    :sign_in(wanted, token) => {
      if not credentials.accept(connection.socket, wanted, token) { fail Refusal.bad_token }
      role = wanted
      connection.idle_timeout = signed_in_idle_timeout
      "OK"
    }
    :report(sender, obstacle, message) => save_report(map, map.obstacles[obstacle], sender, message)
    :query(query) => {
      if role is :reader and not rate.spend(reader_rate, "{connection.source()}", 1) {
        fail Refusal.slow_down
      }

      answer(map, query.as_asked_by(role))
    }
  }
}

// Replies with the obstacle's status, so that the sender can be told what came of their report.
fn save_report(map: SiteMap, obstacle: Obstacle, sender: Sender, message: Message) -> Text {
  // A report is only acknowledged once a change in which it was heard has been saved.
  claim if succeeds {
    saved_state.Database.change returned _
      and any State.hear(_, name, from, heard, _) returned _ {
        name == obstacle.name and from == sender and heard == message
      }
  }

  timekeeper.change(map, (state, now) => {
    state.hear(obstacle.name, sender, message, now)
    replies.status(state, obstacle, now)
  })
}

// Works from one version of the saved state, and lets other connections go on meanwhile.
fn answer(map: SiteMap, query: Query) -> Text {
  // OFFICES and ROUTE get the replies that are proved, on the saved state and the present time,
  // for the time that was asked about.
  claim if succeeds and query is :offices(ahead) {
    any replies.offices(state, used_map, now, when) returned reply {
      reply == result
        and when == (ahead else now)
        and identical(used_map, map)
        and is_current(state, now)
    }
  }

  claim if succeeds and query is :route(asked, ahead) {
    any replies.route(state, used_map, place, now, when) returned reply {
      reply == result
        and place == asked
        and when == (ahead else now)
        and identical(used_map, map)
        and is_current(state, now)
    }
  }

  // So does NEEDED, for the number that was given.
  claim if succeeds and query is :needed(asked) {
    any replies.needed(state, used_map, member, now) returned reply {
      reply == result and member == asked and identical(used_map, map) and is_current(state, now)
    }
  }

  // These questions save nothing, whatever time or number they're about.
  claim if query is :offices(_) | :route(_, _) | :needed(_) {
    saved_state.Database.change never called
  }

  // The group's figures are up to the minute.
  if not query.is_public() { timekeeper.catch_up(map) }
  state = database.state()
  now = Clock.now()
  cores.compute(() => replies.to_query(state, map, query, now)) else fail Refusal.try_later
}

spec fn is_current(state: State, now: Moment) -> Bool {
  Clock.now returned now
    and any saved_state.Database<State>.state(_) returned saved { identical(saved.value, state) }
}

pub fn send_goodbye(socket: net.Conn, reason: listener.EndReason) {
  match reason {
    :full => _ = Net.write(socket, "ERR try_later\n")
    :too_long => _ = Net.write(socket, "ERR too_long\n")
    :draining | :idle | :stopped(_) | :closed | :aborted => {}
  }
}
