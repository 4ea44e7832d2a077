// Parses a line into a request. README.md lists the commands.
import time
import ./evidence { Condition, Message, Report }
import ./nairobi
import ./senders { Sender }
import ./sign_in { Role }
import ./site_map { SiteMap }

pub type Request =
  | sign_in(role: Role, token: Text)
  | report(sender: Sender, obstacle: Size, message: Message)
  | query(Query)

// How far ahead a reader may ask.
const longest_plan = 24h * 30

// With no `ahead`, a question is about now.
pub type Query =
  | obstacles
  | status(obstacle: Size)
  | needed(member: Sender?)
  | offices(ahead: Moment?)
  | route(place: Size, ahead: Moment?)
  | record(sender: Sender)
  | lost(first: time.Date, last: time.Date, office: Size?)

pub fn is_allowed(role: Role, request: Request) -> Bool {
  match request {
    :sign_in(_, _) => role is :reader
    :report(_, _, _) => role is :gateway
    :query(query) => query.is_public() or role is :group
  }
}

pub fn Query.is_public(self) -> Bool {
  match self {
    :obstacles | :status(_) | :needed(_) | :offices(_) | :route(_, _) => true
    :record(_) | :lost(_, _, _) => false
  }
}

// The question that's answered for this role. What NEEDED leaves out for a number shows what that
// number reported, so a reader gets the whole listing.
pub fn Query.as_asked_by(self, role: Role) -> Query {
  if role is :reader and self is :needed(_) { :needed(none) } else { self }
}

// Why a request was refused. The client gets "ERR" and the case's name.
pub type Refusal =
  | unknown_command
  | bad_arguments  // There are too many or too few.
  | not_allowed    // The connection hasn't signed in with a role that may do this.
  | bad_token
  | bad_sender
  | unknown_obstacle
  | unknown_place
  | not_an_office
  | bad_condition
  | bad_time
  | bad_date  // It isn't a date, or the period ends before it starts.
  | too_old
  | in_the_future
  | slow_down
  | try_later

// People type these lines on phones, so case and extra spaces don't matter.
pub fn parse(line: [u8], map: SiteMap, now: Moment) -> Request {
  words = line.utf8_lossy().words().map(word => copy word)
  [command, ..] = words else fail Refusal.unknown_command
  arguments = words[1..]
  match command.lower_ascii() {
    "auth" => parse_sign_in(arguments)
    "report" => parse_report(arguments, map, now)
    "obstacles" => without_arguments(arguments, :obstacles)
    "status" => :query(:status(parse_obstacle(only_argument(arguments), map)))
    "needed" => :query(:needed(parse_member(arguments)))
    "offices" => :query(:offices(parse_ahead(arguments, now)))
    "route" => :query(parse_route(arguments, map, now))
    "record" => :query(:record(parse_sender(only_argument(arguments))))
    "lost" => :query(parse_lost(arguments, map))
    else => fail Refusal.unknown_command
  }
}

fn without_arguments(arguments: [Text], query: Query) -> Request {
  if not arguments.is_empty() { fail Refusal.bad_arguments }
  :query(query)
}

fn only_argument(arguments: [Text]) -> Str {
  if arguments.size != 1 { fail Refusal.bad_arguments }
  arguments[0]
}

fn parse_sign_in(arguments: [Text]) -> Request {
  [role, token] = arguments else fail Refusal.bad_arguments
  :sign_in(Role.from_name(role.lower_ascii()) else fail Refusal.bad_arguments, token)
}

fn parse_report(arguments: [Text], map: SiteMap, now: Moment) -> Request {
  sent: Moment? = match arguments {
    [_, _, _] => none
    [_, _, _, when] => time.parse(when) else fail Refusal.bad_time
    else => fail Refusal.bad_arguments
  }

  sender = parse_sender(arguments[0])
  obstacle = parse_obstacle(arguments[1], map)
  condition = parse_condition(arguments[2])
  if sent is some(seen) {
    report = Report { condition, seen }
    if report.is_postdated(now) { fail Refusal.in_the_future }
    if not report.stands(now) { fail Refusal.too_old }
  }

  :report(sender, obstacle, Message { condition, sent })
}

fn parse_member(arguments: [Text]) -> Sender? {
  if arguments.is_empty() { none } else { parse_sender(only_argument(arguments)) }
}

fn parse_route(arguments: [Text], map: SiteMap, now: Moment) -> Query {
  if not (1 <= arguments.size <= 2) { fail Refusal.bad_arguments }
  :route(parse_place(arguments[0], map), parse_ahead(arguments[1..], now))
}

fn parse_ahead(arguments: [Text], now: Moment) -> Moment? {
  if arguments.is_empty() { return none }
  when = nairobi.parse_moment(only_argument(arguments)) else fail Refusal.bad_time
  if when <= now or when - now > longest_plan { fail Refusal.bad_time }
  when
}

fn parse_lost(arguments: [Text], map: SiteMap) -> Query {
  office: Size? = match arguments {
    [_, _] => none
    [_, _, name] => parse_office(name, map)
    else => fail Refusal.bad_arguments
  }

  first = time.Date.parse(arguments[0]) else fail Refusal.bad_date
  last = time.Date.parse(arguments[1]) else fail Refusal.bad_date
  if last < first { fail Refusal.bad_date }
  :lost(first, last, office)
}

fn parse_office(word: Str, map: SiteMap) -> Size {
  place = parse_place(word, map)
  if map.places[place].kind is not :office { fail Refusal.not_an_office }
  place
}

fn parse_sender(word: Str) -> Sender { Sender.read(word) else fail Refusal.bad_sender }

fn parse_obstacle(word: Str, map: SiteMap) -> Size {
  map.find_obstacle(word.lower_ascii()) else fail Refusal.unknown_obstacle
}

fn parse_place(word: Str, map: SiteMap) -> Size {
  map.find_place(word.lower_ascii()) else fail Refusal.unknown_place
}

fn parse_condition(word: Str) -> Condition {
  match word.lower_ascii() {
    "working" | "clear" => :working
    "broken" | "blocked" => :broken
    else => fail Refusal.bad_condition
  }
}
