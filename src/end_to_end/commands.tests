// The steps that several end-to-end tests take.
import server/scenarios { CommandResult, checkpoint, run_command, set_peer, write_file }
import ./fixtures { write_connections, write_days }
import ./outputs { refused, saved_history, subjects }

pub const weekly_run = "run --connections connections.csv --history history --from co@grid.test"
pub const withdraw_event = "withdraw --history history"

pub fn add_to_history(lines: [Text]) { write_file("history", saved_history() + lines.join("")) }

// Returns what a dry run does, once a real run has been seen to do the same.
pub fn try_week(past: [Text], listed: [Text], files: Str = "w.csv") -> CommandResult {
  add_to_history(past)
  write_connections(listed)
  before = saved_history()
  since = checkpoint()
  dry = run_command("{weekly_run} --dry-run {files}")
  expect saved_history() == before and subjects(since).is_empty()

  real = run_command("{weekly_run} {files}")
  listed_as_sent = dry.stdout.replace("would send", "sent").replace("to send", "sent")
  stdout = if dry.exit_code == 2 {
    listed_as_sent
  } else {
    "{listed_as_sent.trim_end()}, 0 events still owed\n"
  }

  expect real == CommandResult { ..dry, stdout }
  expect subjects(since).size == dry.stdout.count("would send")
  expect saved_history().starts_with(before)
  if real.exit_code == 2 { expect saved_history() == before }
  dry
}

// Runs the file against a relay that gets the first email and hangs up without a reply. Returns the
// history, whose last line is that attempt.
pub fn leave_unconfirmed(file: Str) -> Text {
  set_peer("relay", :drop)
  expect run_command("{weekly_run} {file}").exit_code == 1
  set_peer("relay", :ok)
  saved_history()
}

pub fn leave_days_unconfirmed(count: Size) -> Text {
  write_days(count)
  leave_unconfirmed("days.csv")
}

// Checks that the command prints these figures, adds one line to the history and emails nobody.
pub fn expect_withdrawal(connection: Str, start: Str, figures: Str, stderr: Str = "") {
  before = saved_history()
  since = checkpoint()
  expect run_command("{withdraw_event} {connection} {start}")
    == CommandResult { stdout: "withdrew {connection}: {figures}\n", stderr }
  expect saved_history().strip_prefix(before) is some(added) and added.count("\n") == 1
  expect subjects(since).is_empty()
}

pub fn expect_no_withdrawal(operands: Str, message: Str) {
  before = saved_history()
  expect run_command("{withdraw_event} {operands}") == refused(message)
  expect saved_history() == before
}
