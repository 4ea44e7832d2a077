// Parses a line into a request. README.md lists the commands.
import time
import ./evidence { Condition, Report }
import ./senders { Sender }
import ./site_map { SiteMap }

pub type Request = report(sender: Sender, obstacle: Size, report: Report)

// Why a request was refused. The client gets "ERR" and the case's name.
pub type Refusal =
  | unknown_command
  | bad_arguments  // There are too many or too few.
  | bad_sender
  | unknown_obstacle
  | bad_condition
  | bad_time
  | too_old
  | in_the_future

// People type these lines on phones, so case and extra spaces don't matter.
pub fn parse(line: [u8], map: SiteMap, now: Moment) -> Request {
  words = line.utf8_lossy().words().map(word => copy word)
  [command, ..] = words else fail Refusal.unknown_command
  arguments = words[1..]
  match command.lower_ascii() {
    "report" => parse_report(arguments, map, now)
    else => fail Refusal.unknown_command
  }
}

fn parse_report(arguments: [Text], map: SiteMap, now: Moment) -> Request {
  seen = match arguments {
    [_, _, _] => now
    [_, _, _, when] => time.parse(when) else fail Refusal.bad_time
    else => fail Refusal.bad_arguments
  }

  sender = Sender.read(arguments[0]) else fail Refusal.bad_sender
  obstacle = parse_obstacle(arguments[1], map)
  report = Report { condition: parse_condition(arguments[2]), seen }
  if report.is_postdated(now) { fail Refusal.in_the_future }
  if not report.stands(now) { fail Refusal.too_old }
  :report(sender, obstacle, report)
}

fn parse_obstacle(word: Str, map: SiteMap) -> Size {
  map.find_obstacle(word.lower_ascii()) else fail Refusal.unknown_obstacle
}

fn parse_condition(word: Str) -> Condition {
  match word.lower_ascii() {
    "working" | "clear" => :working
    "broken" | "blocked" => :broken
    else => fail Refusal.bad_condition
  }
}
