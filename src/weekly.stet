// The weekly run: records the new events, sends what's owed, and reports what's left.
import io
import printf
import ./history { History, Journal }
import ./inputs { Connections, Findings }
import ./letters { Letterhead }
import ./report
import ./sending { Letter, Mailer }

pub data Week { connections: Connections, findings: Findings, letterhead: Letterhead }

// Returns true if nothing is left for the officer to look into.
pub fn run(edit past: History, week: Week) -> Bool {
  past.save_breaches(week.findings.breaches)
  sent_count = send_all(edit past, owed_letters(past, week))
  owed_count = past.owed_count()
  print_summary(week, "{sent_count.with_noun("notice", "notices")} sent, {owed_count} still owed")
  has_loose_ends = report_loose_ends(past, week)
  owed_count == 0 and not has_loose_ends
}

// Lists the notices that `run` would send, and returns what it would if they were all accepted.
pub fn preview(take past: History, week: Week) -> Bool {
  claim never uses Mailer
  claim never uses Journal

  for entry in past.news_in(week.findings.breaches) { past.apply(entry) }
  owed = owed_letters(past, week)
  for letter in owed { print("would send {report.letter_line(letter)}") }
  print_summary(week, "{owed.size.with_noun("notice", "notices")} to send")
  has_loose_ends = report_loose_ends(past, week)
  past.owed_count() == owed.size and not has_loose_ends
}

// Reports the notices that can't be addressed. They stay owed until the connections file is mended.
fn owed_letters(past: History, week: Week) -> List<Letter> {
  var owed = List<Letter>()
  for id, record in past.records {
    for due in record.due() {
      connection = week.connections.get(id) else {
        Log.line("can't send the {report.due_line(id, due)}: the connection isn't listed")
        continue
      }

      mail = week.letterhead.write(connection, due) else {
        Log.line("can't send the {report.due_line(id, due)}: bad address {connection.email}")
        continue
      }

      owed.push(Letter { connection: id, due, to: connection.email, mail })
    }
  }

  owed
}

// Returns how many were sent. It stops if the relay itself is in trouble, so that one fault can't
// leave every notice unconfirmed.
fn send_all(edit past: History, owed: [Letter]) -> Int {
  var sent_count = 0
  for letter in owed {
    match sending.send(edit past, letter) {
      :accepted => {
        sent_count += 1
        print("sent {report.letter_line(letter)}")
      }
      :refused(why) => {
        Log.line("the relay refused the {report.due_line(letter.connection, letter.due)}: {why}")
      }
      :unavailable(why) | :unknown(why) => {
        Log.line("stopped sending, because of trouble with the mail relay: {why}")
        break
      }
    }
  }

  sent_count
}

// Returns true if there were any.
fn report_loose_ends(past: History, week: Week) -> Bool {
  for id in week.findings.unknown_connections {
    Log.line("connection {id} isn't listed, so its intervals weren't checked")
  }

  unconfirmed = past.unconfirmed()
  for (id, notice) in unconfirmed { Log.line(report.unconfirmed_line(id, notice)) }
  if not unconfirmed.is_empty() {
    Log.line("look for each unconfirmed notice in the relay's log, and then use the settle command")
  }

  unconfirmed.size > 0 or week.findings.unknown_connections.size > 0
}

fn print_summary(week: Week, outcome: Str) {
  print("{week.findings.interval_count.with_noun("interval", "intervals")} read, {outcome}")
}

// This isn't buffered, so a closed pipe stops the run between two notices and not during one.
fn print(line: Str) { io.write_stdout("{printf.replace_control_chars(line)}\n") }
