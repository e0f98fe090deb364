// The command line of breach-notices.
import cli
import error
import io
import smtp
import system
import time { Timestamp }
import zone
import ./findings { find_breaches }
import ./history { Conflict, Journal }
import ./history_file
import ./inputs
import ./letters { Letterhead }
import ./relay
import ./report
import ./sending { Mailer }
import ./weekly { Week }

// Every email goes through the one function that saves it in the history first.
claim never uses Mailer except [sending.send]
claim never uses network except [sending.send, relay.Relay.close]

// Only the weekly run sends notices, so its claims are about all of them.
claim never uses sending.send except [weekly.run]

// Only the officer's command withdraws an event.
claim never uses history.History.withdraw except [withdraw]

// A command that saves changes the history in memory and in its file together.
claim never uses Journal except [history.History.save]

claim never uses history.History.apply except [
  history.History.save,
  history_file.replay,
  weekly.preview,
]

// Finds export-cap breaches in meter data, and emails their owners.
data Options {
  history: cli.File,  // the file that keeps past events and notices
  command: Command,
}

Options is cli.Cli { command as "COMMAND" }

type Command =
  | init                                                // start a new history file
  | run(intervals: IntervalFiles, Run)                  // find breaches, and email the owners
  | history                                             // list every event and its notice
  | settle(connection: Text, start: Timestamp, Settle)  // resolve an unconfirmed email
  | withdraw(connection: Text, start: Timestamp)        // take a wrong event off the record

type IntervalFiles = List<cli.File> where it.size > 0

data Run {
  connections: cli.File,  // the CSV file of caps and owners
  from: Text,             // the address that notices come from
  dry_run: Bool,          // list the emails, but send and save nothing
  no_tls: Bool,           // the mail relay in $SMTP is on this machine, and has no TLS
}

Run is cli.Cli { from as "--from ADDRESS" }

data Settle {
  outcome: Settlement,  // what the relay's log shows
}

Settle is cli.Cli { outcome as "--as" }

type Settlement = sent | unsent

fn read_week(intervals: [cli.File], options: Run) -> Week {
  sender = smtp.Address.parse(options.from) else fail error.other("--from isn't an email address")
  letterhead = Letterhead { sender, zone: zone.local(system.time_zone()) }
  connections = inputs.read_connections(options.connections.path())
  findings = find_breaches(intervals.map(file => file.path()), connections, Clock.now())
  Week { connections, findings, letterhead }
}

// Returns true if nothing is left for the officer to look into.
fn run(history_path: Path, intervals: [cli.File], options: Run) -> Bool {
  claim if options.dry_run {
    Mailer.send never called and history_file.open_to_change never called
  }

  if options.dry_run {
    return weekly.preview(history_file.read(history_path), read_week(intervals, options))
  }

  var mailer = relay.from_settings(not options.no_tls)
  week = read_week(intervals, options)
  var (past, file) = history_file.open_to_change(history_path)
  is_clear = with Journal = edit file, Mailer = edit mailer { weekly.run(edit past, week) }
  mailer.close()
  is_clear
}

fn settle(history_path: Path, connection: Str, start: Moment, outcome: Settlement) {
  var (past, file) = history_file.open_to_change(history_path)
  with Journal = edit file {
    past.settle(connection, start, outcome is :sent, Clock.now())
  }
}

fn withdraw(history_path: Path, connection: Str, start: Timestamp) {
  // An event's start is a whole microsecond, and a finer time mustn't be rounded to one.
  if Timestamp.of(start.moment()) != start { fail Conflict.no_such_event }

  var (past, file) = history_file.open_to_change(history_path)
  withdrawn = with Journal = edit file { past.withdraw(connection, start.moment(), Clock.now()) }
  report.withdrawal(connection, withdrawn)
}

// Returns the exit code.
fn execute(options: Options) -> u8 {
  path = options.history.path()
  match options.command {
    :init => history_file.create(path)
    :run(intervals, run_options) => if not run(path, intervals, run_options) { return 1 }
    :history => report.history_table(history_file.read(path))
    :settle(connection, start, settled) => settle(path, connection, start.moment(), settled.outcome)
    :withdraw(connection, start) => withdraw(path, connection, start)
  }

  0
}

fn main() -> u8 {
  options = cli.read<Options>("breach-notices") catch e { return cli.report(e) }
  execute(options) catch e { io.report(2, "breach-notices: {e}") }
}
