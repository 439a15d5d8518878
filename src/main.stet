// rollup BRIDGE
//
// Reads an inspector's commands a line at a time, and prints the answer to each.
import cli
import io
import system
import terminal
import time { Date }
import zone
import ./archive { Archive }
import ./interactive
import ./output { complain, could_not_go_on, show }
import ./owner { Policy }
import ./piped
import ./session { Session }

// Takes a bridge's element notes. Type help at its prompt for the commands.
data Options {
  bridge: cli.File,  // the folder that keeps this bridge's sessions
  owner: cli.File?,  // the owner's transition tables, importance, triggers and costs
  date: Date?,       // the day of the inspection, if it wasn't today
}

Options is cli.Cli {
  bridge as "BRIDGE", owner as "--owner FILE", date as "--date YYYY-MM-DD"
}

// No command can write, rename or remove a file except by Archive.change, and so under its claims.
claim never uses files except [files.read, Archive.change]

fn read_policy(file: cli.File?) -> Policy {
  named = file else return Policy {}
  owner.parse(io.read_text(named.path()))
}

// The newest session can be after today, as when it was entered in a time zone that's a day ahead.
fn default_date(bridge: Archive, today: Date) -> Date {
  newest = bridge.dates().last() else return today
  max(newest, today)
}

fn run(options: Options) -> u8 {
  // Only --date can leave a session out.
  claim before Session.new(date: date) {
    if options.date is some(asked) {
      date == asked
    } else {
      any Archive.dates returned dates { dates.all(each => each <= date) }
    }
  }

  today = zone.local(system.time_zone()).to_local(Clock.now()).date

  // A session in the future would lock out every real one until then.
  if options.date is some(asked) and asked > today {
    return complain(could_not_go_on, "{asked} is in the future")
  }

  policy = read_policy(options.owner) catch owner.BadLine(bad) {
    return complain(could_not_go_on, "the owner's file, {bad}")
  }

  bridge = Archive { folder: options.bridge.path() }
  date = options.date else default_date(bridge, today)
  is_piped = not Terminal.is_terminal(:input)
  var session = Session.new(bridge, date, today, policy, is_piped)
  show(session.greeting())
  if is_piped { return piped.run(edit session) }

  Console.print("Type help for the commands. Tab finds an element, and Up recalls a span's notes.")
  interactive.run(edit session) catch terminal.NoTerminal(_) { return piped.run(edit session) }
  0
}

fn main() -> u8 {
  options = cli.read<Options>("rollup") catch e { return cli.report(e) }
  run(options) catch e { complain(could_not_go_on, "{e}") }
}
