// The weekly run: records the new events, sends what's owed, and reports what's left.
import io
import printf
import ./history { History, Journal }
import ./inputs { Connections, Findings }
import ./letters { Letterhead }
import ./report
import ./sending { Letter, Mailer }

pub data Week { connections: Connections, findings: Findings, letterhead: Letterhead }

// Returns true if nothing is left for the officer to look into.
pub fn run(edit past: History, week: Week) -> Bool {
  // The week's breaches are saved first, and every letter is for a notice that's then owed.
  claim before sending.send(_, letter) {
    any History.save_breaches(saved, found) returned _ {
      identical(found, week.findings.breaches) and is_owed(letter, saved, week)
    }
  }

  // It tries every owed notice that has an address, unless the relay itself is in trouble.
  claim if succeeds {
    is_relay_in_trouble() or any owed_letters(_, _) returned owed { has_tried(owed) }
  }

  claim before owed_letters(known, given) {
    any History.save_breaches(saved, found) returned _ {
      identical(found, week.findings.breaches)
        and identical(known, saved)
        and identical(given, week)
    }
  }

  past.save_breaches(week.findings.breaches)
  sent_count = send_all(edit past, owed_letters(past, week))
  owed_count = past.owed_count()
  print_summary(week, "{sent_count.with_noun("notice", "notices")} sent, {owed_count} still owed")
  has_loose_ends = report_loose_ends(past, week)
  owed_count == 0 and not has_loose_ends
}

// Returns true if the letter is the email for one of its connection's owed notices, to its owner.
spec fn is_owed(letter: Letter, past: History, week: Week) -> Bool {
  past.records.get(letter.connection) is some(record)
    and record.due().has(letter.due)
    and week.connections.get(letter.connection) is some(connection)
    and letter.to == connection.email
    and week.letterhead.write(connection, letter.due) == letter.mail
}

spec fn is_relay_in_trouble() -> Bool { last sending.send returned :unavailable(_) | :unknown(_) }

spec fn has_tried(owed: [Letter]) -> Bool {
  every letter in owed {
    any sending.send(_, tried) returned _ { tried == letter }
  }
}

// Lists the notices that `run` would send, and returns what it would if they were all accepted.
pub fn preview(take past: History, week: Week) -> Bool {
  claim never uses Mailer
  claim never uses Journal

  for entry in past.news_in(week.findings.breaches) { past.apply(entry) }
  owed = owed_letters(past, week)
  for letter in owed { print("would send {report.letter_line(letter)}") }
  print_summary(week, "{owed.size.with_noun("notice", "notices")} to send")
  has_loose_ends = report_loose_ends(past, week)
  past.owed_count() == owed.size and not has_loose_ends
}

// Reports the notices that can't be addressed. They stay owed until the connections file is mended.
fn owed_letters(past: History, week: Week) -> List<Letter> {
  claim every letter in result { is_owed(letter, past, week) }

  // Only a notice that has no address is left out.
  claim every id, record in past.records {
    every due in record.due() {
      if week.connections.get(id) is some(connection)
          and week.letterhead.write(connection, due) is not none {
        any letter in result { letter.connection == id and letter.due == due }
      }
    }
  }

  var owed = List<Letter>()
  for id, record in past.records {
    for due in record.due() {
      connection = week.connections.get(id) else {
        Log.line("can't send the {report.due_line(id, due)}: the connection isn't listed")
        continue
      }

      mail = week.letterhead.write(connection, due) else {
        Log.line("can't send the {report.due_line(id, due)}: bad address {connection.email}")
        continue
      }

      owed.push(Letter { connection: id, due, to: connection.email, mail })
    }
  }

  owed
}

// Returns how many were sent. It stops if the relay itself is in trouble, so that one fault can't
// leave every notice unconfirmed.
fn send_all(edit past: History, owed: [Letter]) -> Int {
  claim if succeeds { is_relay_in_trouble() or has_tried(owed) }

  var sent_count = 0
  for at, letter in owed {
    invariant has_tried(owed[..at])

    match sending.send(edit past, letter) {
      :accepted => {
        sent_count += 1
        print("sent {report.letter_line(letter)}")
      }
      :refused(why) => {
        Log.line("the relay refused the {report.due_line(letter.connection, letter.due)}: {why}")
      }
      :unavailable(why) | :unknown(why) => {
        Log.line("stopped sending, because of trouble with the mail relay: {why}")
        break
      }
    }
  }

  sent_count
}

// Returns true if there were any.
fn report_loose_ends(past: History, week: Week) -> Bool {
  for id in week.findings.unknown_connections {
    Log.line("connection {id} isn't listed, so its intervals weren't checked")
  }

  unconfirmed = past.unconfirmed()
  for (id, notice) in unconfirmed { Log.line(report.unconfirmed_line(id, notice)) }
  if not unconfirmed.is_empty() {
    Log.line("look for each unconfirmed notice in the relay's log, and then use the settle command")
  }

  unconfirmed.size > 0 or week.findings.unknown_connections.size > 0
}

fn print_summary(week: Week, outcome: Str) {
  print("{week.findings.interval_count.with_noun("interval", "intervals")} read, {outcome}")
}

// This isn't buffered, so a closed pipe stops the run between two notices and not during one.
fn print(line: Str) { io.write_stdout("{printf.replace_control_chars(line)}\n") }
