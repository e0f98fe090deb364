// Words and prints all that a command tells the compliance officer, apart from its help and an
// error that stops it. Results go to standard output, and what needs a look goes to standard error.
// Times are in UTC, as in the history file.
import io
import printf
import system
import time
import unicode
import zone
import ./events { Event, kilowatts_text }
import ./findings { Findings, HoldReason }
import ./history { History, WithdrawalResult }
import ./inputs { Connections }
import ./notices { DisconnectionNotice, Email, Notice, Notices, Record, email_level }
import ./sending { Letter }

pub fn sent(letter: Letter) { print_letter("sent", letter) }

pub fn would_send(letter: Letter) { print_letter("would send", letter) }

fn print_letter(verb: Str, letter: Letter) {
  Letter { connection, dues, to, .. } = letter
  print("{verb} {email_level(dues).title} to {to} for {connection}: {events_text(dues.size)}")
  for due in dues { print("  {due.level.title}: {figures(due.event)}") }
}

pub fn run_summary(interval_count: Int, email_count: Int, event_count: Int, owed_count: Int) {
  emails = "{email_count.with_noun("email")} sent for {events_text(event_count)}"
  print_summary(interval_count, "{emails}, {events_text(owed_count)} still owed")
}

pub fn dry_run_summary(interval_count: Int, email_count: Int, event_count: Int) {
  emails = "{email_count.with_noun("email")} to send for {events_text(event_count)}"
  print_summary(interval_count, emails)
}

fn print_summary(interval_count: Int, outcome: Str) {
  print("{interval_count.with_noun("interval", "intervals")} read, {outcome}")
}

pub fn unaddressed(emails: [(Text, Notices)], listed: Connections) {
  for (id, dues) in emails {
    problem: LogLine = match listed.get(id) {
      some(connection) => "bad address {connection.email}"
      none => "the connection isn't listed"
    }

    Log.line("can't send the {email_name(id, dues)}: {problem}")
  }
}

pub fn refused(letter: Letter, why: Str) {
  Log.line("the relay refused the {email_name(letter.connection, letter.dues)}: {why}")
}

pub fn stopped_unsent(letter: Letter, why: Str) {
  Log.line("{stopped_text(why)}. The {email_name(letter.connection, letter.dues)} is still owed")
}

// The email is named later, with the others that are unconfirmed.
pub fn stopped_unconfirmed(why: Str) { Log.line(stopped_text(why)) }

fn stopped_text(why: Str) -> LogLine {
  "stopped sending, because of trouble with the mail relay: {why}"
}

pub fn unconfirmed(emails: [(Text, Email)]) {
  for (connection, email) in emails {
    name = email_name(connection, email.notices)
    Log.line("unconfirmed: the {name} may have gone to {email.to} at {to_the_minute(email.at)}")
  }

  if not emails.is_empty() {
    Log.line("look for each unconfirmed email in the relay's log, and then use the settle command")
  }
}

pub fn passed_over_unchanged(connection: Str, event: Event) {
  Log.line(
    "passed over the {event_name(connection, event)}: one with the same figures was withdrawn"
  )
}

pub fn passed_over_emailed(connection: Str, event: Event) {
  Log.line(
    "passed over the {event_name(connection, event)}: it was emailed before it was withdrawn"
  )
}

// Names each connection that's unknown, held back or missing, once.
pub fn unchecked_connections(found: Findings, listed: Connections) {
  for id in found.unknown_connections {
    if found.held_back.has(id) { continue }
    Log.line("connection {id} isn't listed, so its intervals weren't checked")
  }

  for id, reason in found.held_back {
    state: LogLine = if listed.has(id) { "is held back" } else { "isn't listed, and is held back" }
    Log.line("connection {id} {state}: {hold_text(reason)}. Mend it and rerun the week")
  }

  for id in found.missing_connections.keys().sorted() {
    Log.line("connection {id} has no intervals in these files, so it wasn't checked")
  }
}

fn hold_text(reason: HoldReason) -> LogLine {
  match reason {
    :bad_export(problem) => problem
    :disagreement(start) => disagreement_text(start)
    :both(problem, start) => "{problem}, and {disagreement_text(start)}"
  }
}

fn disagreement_text(start: Moment) -> LogLine {
  system.unquoted_line("two exports disagree for the interval from {timestamp(start)}")
}

pub fn withdrawal(connection: Str, withdrawn: WithdrawalResult) {
  for given in withdrawn.lost_grounds {
    name = event_name(connection, given.event)
    Log.line("the disconnection notice to {given.to} about the {name} is now without grounds")
  }

  print("withdrew {connection}: {figures(withdrawn.event)}")
}

pub fn torn_line(file: Str) {
  Log.line("{file}: leaving out a last line that was never finished")
}

// Prints a row for each event. One has several notices if late data joined it to another.
pub fn history_table(past: History) {
  var rows: List<List<Text>> = [["CONNECTION", "START", "END", "PEAK", "CAP", "NOTICE"]]
  for connection, record in past.records {
    groundless = Set.of(record.groundless())
    for event in events.merge(record.breaches) {
      rows.push([
        connection,
        timestamp(event.start),
        timestamp(event.end),
        kilowatts_text(event.peak),
        kilowatts_text(event.cap),
        status_text(record, event, groundless),
      ])
    }
  }

  io.write_stdout(unicode.format_table(rows, []))
}

fn status_text(record: Record, event: Event, groundless: Set<DisconnectionNotice>) -> Text {
  match record.status_of(event) {
    :owed => "owed"
    :emailed_before_withdrawal => "emailed before it was withdrawn"
    :notified => {
      var given = List<Text>()
      for email in record.emails {
        for notice in email.notices_for(event) {
          given.push(notice_text(notice, email, groundless))
        }
      }

      given.join("; ")
    }
  }
}

fn notice_text(notice: Notice, email: Email, groundless: Set<DisconnectionNotice>) -> Text {
  is_groundless = groundless.has(DisconnectionNotice { event: notice.event, to: email.to })
  "{notice.level.title} to {email.to}, {email.delivery.name} {to_the_minute(email.at)}"
    + if is_groundless { ", now without grounds" } else { "" }
}

fn email_name(connection: Str, dues: Notices) -> LogLine {
  start = timestamp(dues[0].event.start)
  system.unquoted_line(
    "{email_level(dues).title} for {connection} {start} ({events_text(dues.size)})"
  )
}

fn event_name(connection: Str, event: Event) -> LogLine {
  system.unquoted_line("event for {connection} {timestamp(event.start)}")
}

fn figures(event: Event) -> Text {
  "{timestamp(event.start)} to {timestamp(event.end)}, peak {kilowatts_text(event.peak)}"
}

fn events_text(count: Int) -> Text { count.with_noun("event") }

fn timestamp(moment: Moment) -> Text { "{time.Timestamp.of(moment)}" }

fn to_the_minute(moment: Moment) -> Text { zone.format("%Y-%m-%d %H:%M UTC", moment) }

// This isn't buffered, so a closed pipe stops the run between two emails and not during one.
fn print(line: Str) { io.write_stdout("{printf.replace_control_chars(line)}\n") }
