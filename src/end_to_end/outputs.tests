// Reads what the tool saved, listed and emailed, and spells out the messages that tests expect.
import zone
import server/scenarios { Checkpoint, CommandResult, OutgoingCall, read_file, run_command }

pub fn saved_history() -> Text { read_file("history") else panic("init made it") }

pub fn listed_history() -> List<Text> {
  run_command("history --history history").stdout.lines().map(line => line.words().list().join(" "))
}

// Returns the last column of the history's table, without its heading.
pub fn listed_notices() -> List<Text> {
  listed_history()[1..].map(row => row.words().list()[7..].join(" "))
}

pub fn subjects(since: Checkpoint, to: Str = "") -> List<Text> {
  since.outgoing_calls("MAIL {to}".trim()).map(mail => mail.header("subject"))
}

// Returns what the email says about each of its events.
pub fn event_parts(mail: OutgoingCall) -> List<Text> {
  copy mail.body.split_text("\nEvent ").map(part => copy part)[1..]
}

pub fn expect_event(part: Str, email_kind: Str, kind: Str, start: Moment, end: Moment, peak: Int) {
  expect part.contains("(grounds for disconnection)") == (kind != "warning")
  expect part.contains("(warning only)") == (kind != email_kind)
  expect part.contains(zone.format("Start: %-d %B 2027, %H:%M", start))
  expect part.contains(zone.format("End:   %-d %B 2027, %H:%M", end))
  expect part.contains("Peak:  {peak} kW")
}

pub const warning_a = "Export cap warning for connection A"
pub const warning_b = "Export cap warning for connection B"

pub fn refused(message: Str) -> CommandResult {
  CommandResult { exit_code: 2, stderr: "breach-notices: {message}\n" }
}

pub const no_such_event = "there's no such event for that connection"
pub const unsettled = "an email about the event is unconfirmed, so settle that first"

pub fn has_no_rows(connection: Str) -> Text {
  "connection {connection} has no intervals in these files, so it wasn't checked\n"
}

pub fn disagreement(connection: Str, start: Str) -> Text {
  "connection {connection} is held back: two exports disagree for the interval from {start}. "
    + "Mend it and rerun the week\n"
}

pub fn found_unchanged(connection: Str, start: Str) -> Text {
  "passed over the event for {connection} {start}: one with the same figures was withdrawn\n"
}

pub fn already_emailed(connection: Str, start: Str) -> Text {
  "passed over the event for {connection} {start}: it was emailed before it was withdrawn\n"
}

pub fn lost_grounds(connection: Str, start: Str, to: Str) -> Text {
  "the disconnection notice to \"{to}\" about the event for {connection} {start} "
    + "is now without grounds\n"
}
