// The weekly run: records the new events, sends what's owed, and reports what's left.
import io
import printf
import smtp
import ./events
import ./findings { Findings }
import ./history { History, Journal }
import ./inputs { Connections }
import ./letters { Letterhead }
import ./notices { Notice, Notices }
import ./report
import ./sending { Letter, Mailer }

pub data Week { connections: Connections, findings: Findings, letterhead: Letterhead }

// The address is blank if the connection isn't listed.
fn Week.address_of(self, connection: Str) -> Str {
  if @connections.get(connection) is some(listed) { listed.email } else { "" }
}

// Returns true if nothing is left for the officer to look into.
pub fn run(edit past: History, week: Week) -> Bool {
  // The week's breaches are saved first, and every letter has all that its connection is then owed.
  claim before sending.send(_, letter) {
    any History.save_breaches(saved, found) returned _ {
      identical(found, week.findings.breaches) and is_owed(letter, saved, week)
    }
  }

  // Nobody gets a disconnection notice unless they were warned themselves before this run.
  claim before sending.send(_, letter) {
    every due in letter.dues {
      if due.level is :disconnection { was_warned(letter, due.event.start, old past) }
    }
  }

  // It tries every owed email that has an address, unless the relay itself is in trouble.
  claim if succeeds {
    is_relay_in_trouble() or any owed_letters(_, _) returned owed { has_tried(owed) }
  }

  claim before owed_letters(known, given) {
    any History.save_breaches(saved, found) returned _ {
      identical(found, week.findings.breaches)
        and identical(known, saved)
        and identical(given, week)
    }
  }

  // Together, these say that an event is notified once however often this runs. A run sends nothing
  // about an event that had a notice, even a withdrawn one, or twice to any connection, and it
  // keeps every notice, old or new.
  claim before sending.send(_, letter) { is_apart_from_all_notices(letter, old past) }
  claim before sending.send(_, letter) {
    every sending.send(_, earlier) returned _ { earlier.connection != letter.connection }
  }

  claim past.keeps_notices_of(old past)
  claim has_every_attempt(past)

  // No breach is left out of the history, and none is made up.
  claim if succeeds { past.has_gained(old past, week.findings.breaches) }

  // All is clear exactly if all could be checked, and every event's notice is known to be sent.
  claim if succeeds {
    result
      == (week.findings.is_complete()
        and is_all_confirmed(past)
        and every _, record in past.records { record.owed_events().is_empty() })
  }

  past.save_breaches(week.findings.breaches)
  report_passed_over(past, week)
  in_turn =
    owed_letters(past, week).sorted_by(letter => past.sending_order.turn_of(letter.connection))
  (email_count, event_count) = send_all(edit past, in_turn)
  owed_count = past.owed_count()
  sent = "{email_count.with_noun("email")} sent for {report.events_text(event_count)}"
  print_summary(week, "{sent}, {report.events_text(owed_count)} still owed")
  has_loose_ends = report_loose_ends(past, week)
  owed_count == 0 and not has_loose_ends
}

// Returns true if the letter is the email for all of its connection's owed notices, to its owner.
spec fn is_owed(letter: Letter, past: History, week: Week) -> Bool {
  past.records.get(letter.connection) is some(record)
    and record.due(week.address_of(letter.connection)) == letter.dues
    and is_to_owner(letter, week)
    and every due in letter.dues {
      (due.level is :disconnection) == record.calls_for_disconnection(due.event, letter.to)
    }
}

// Returns true if none of the letter's events has had a notice, standing or withdrawn.
spec fn is_apart_from_all_notices(letter: Letter, past: History) -> Bool {
  every due in letter.dues {
    past.record_of(letter.connection).is_apart_from_all_notices(due.event)
  }
}

// Returns true if the letter's own address had been sent a warning by `start`.
spec fn was_warned(letter: Letter, start: Moment, past: History) -> Bool {
  any email in past.record_of(letter.connection).emails {
    email.delivery is :sent
      and email.to.bytes.equals_no_case_ascii(letter.to)
      and email.at <= start
      and any notice in email.notices { notice.level is :warning }
  }
}

spec fn is_to_owner(letter: Letter, week: Week) -> Bool {
  week.connections.get(letter.connection) is some(connection)
    and letter.to == connection.email
    and week.letterhead.write(connection, letter.dues) == letter.mail
}

spec fn has_address(id: Str, week: Week) -> Bool {
  week.connections.get(id) is some(connection)
    and smtp.Address.parse_international(connection.email) is not none
}

// Returns true if there's a letter with a connection's notices, unless it has none or no address.
spec fn has_letter(owed: [Letter], id: Str, dues: [Notice], week: Week) -> Bool {
  if not dues.is_empty() and has_address(id, week) {
    any letter in owed { letter.connection == id and letter.dues == dues }
  }
}

spec fn has_one_per_connection(owed: [Letter]) -> Bool {
  every later in 0..owed.size {
    every earlier in 0..later { owed[earlier].connection != owed[later].connection }
  }
}

// Returns true if the history has a notice for each event of the letters that may have gone out.
spec fn has_every_attempt(past: History) -> Bool {
  every sending.send(_, letter) returned reply {
    reply is :refused(_) | :unavailable(_) or every due in letter.dues {
      not past.record_of(letter.connection).is_apart_from_standing_notices(due.event)
    }
  }
}

spec fn is_all_confirmed(past: History) -> Bool {
  every _, record in past.records {
    every email in record.emails { email.delivery is :sent }
  }
}

spec fn is_relay_in_trouble() -> Bool { last sending.send returned :unavailable(_) | :unknown(_) }

spec fn has_tried(owed: [Letter]) -> Bool {
  every letter in owed {
    any sending.send(_, tried) returned _ { tried == letter }
  }
}

// Lists the emails that `run` would send, and returns what it would if they were all accepted.
pub fn preview(take past: History, week: Week) -> Bool {
  claim never uses Mailer
  claim never uses Journal

  for entry in past.news_in(week.findings.breaches) { past.apply(entry) }
  report_passed_over(past, week)
  owed = owed_letters(past, week)
  for letter in owed { print_letter("would send", letter) }
  event_count = owed.sum(letter => letter.dues.size)
  print_summary(
    week,
    "{owed.size.with_noun("email")} to send for {report.events_text(event_count)}",
  )
  has_loose_ends = report_loose_ends(past, week)
  past.owed_count() == event_count and not has_loose_ends
}

fn owed_letters(past: History, week: Week) -> List<Letter> {
  claim every letter in result { is_owed(letter, past, week) }
  claim every letter in result { is_apart_from_all_notices(letter, past) }
  claim has_one_per_connection(result)

  // Only an email that has no address is left out.
  claim every id, record in past.records {
    has_letter(result, id, record.due(week.address_of(id)), week)
  }

  var owed = List<Letter>()
  for id, record in past.records {
    invariant has_one_per_connection(owed)
    invariant every letter in owed { not _rest.has(letter.connection) }
    invariant every letter in owed { is_owed(letter, past, week) }
    invariant every letter in owed { is_apart_from_all_notices(letter, past) }
    invariant every done, listed in past.records {
      _rest.has(done) or has_letter(owed, done, listed.due(week.address_of(done)), week)
    }

    dues = record.due(week.address_of(id))
    if not dues.is_empty() and letter_to(id, dues, week) is some(letter) { owed.push(letter) }
  }

  owed
}

// Reports an email that can't be addressed. Its events stay owed until the connections file is
// mended.
fn letter_to(id: Str, dues: Notices, week: Week) -> Letter? {
  claim (result is not none) == has_address(id, week)
  claim if result is some(letter) {
    letter.connection == id and letter.dues == dues and is_to_owner(letter, week)
  }

  connection = week.connections.get(id) else {
    Log.line("can't send the {report.email_name(id, dues)}: the connection isn't listed")
    return none
  }

  mail = week.letterhead.write(connection, dues) else {
    Log.line("can't send the {report.email_name(id, dues)}: bad address {connection.email}")
    return none
  }

  Letter { connection: id, dues, to: connection.email, mail }
}

// Returns how many emails were sent, and for how many events. It stops if the relay itself is in
// trouble, so that one fault can't leave every email unconfirmed.
fn send_all(edit past: History, owed: [Letter]) -> (Int, Int) {
  claim if succeeds { is_relay_in_trouble() or has_tried(owed) }
  claim past.keeps_notices_of(old past) and past.has_breaches_of(old past)
  claim has_every_attempt(past)

  var email_count = 0, event_count = 0
  for at, letter in owed {
    invariant has_tried(owed[..at])
    invariant past.keeps_notices_of(old past) and past.has_breaches_of(old past)
    invariant has_every_attempt(past)
    invariant every sending.send(_, tried) returned _ { owed[..at].has(tried) }

    match sending.send(edit past, letter) {
      :accepted => {
        email_count += 1
        event_count += letter.dues.size
        print_letter("sent", letter)
      }
      :refused(why) => {
        Log.line("the relay refused the {report.email_name(letter.connection, letter.dues)}: {why}")
      }
      :unavailable(why) => {
        name = report.email_name(letter.connection, letter.dues)
        Log.line("{stopped_line(why)}. The {name} is still owed")
        break
      }
      :unknown(why) => {
        Log.line(stopped_line(why))  // The email is named later, as unconfirmed.
        break
      }
    }
  }

  (email_count, event_count)
}

fn stopped_line(why: Str) -> LogLine {
  "stopped sending, because of trouble with the mail relay: {why}"
}

// Names each of the week's events that gets no notice because of a withdrawal.
fn report_passed_over(past: History, week: Week) {
  for id, found in week.findings.breaches {
    record = past.records.get(id) else continue
    if record.withdrawn.is_empty() { continue }

    // The week may have just a part of one of these, away from the time that was emailed about.
    emailed = record.events_emailed_before_withdrawal()
    for event in events.merge(found) {
      name = report.event_name(id, event)
      if record.withdrawn.has(event) {
        Log.line("passed over the {name}: one with the same figures was withdrawn")
      } else if emailed.any(whole => whole.touches(event)) {
        Log.line("passed over the {name}: it was emailed before it was withdrawn")
      }
    }
  }
}

// Returns true if there were any.
fn report_loose_ends(past: History, week: Week) -> Bool {
  claim result == not (week.findings.is_complete() and is_all_confirmed(past))

  for id in week.findings.unknown_connections {
    if week.findings.held_back.has(id) { continue }  // It's named once, below.
    Log.line("connection {id} isn't listed, so its intervals weren't checked")
  }

  for id, reason in week.findings.held_back {
    state: LogLine = if week.connections.has(id) {
      "is held back"
    } else {
      "isn't listed, and is held back"
    }

    Log.line("connection {id} {state}: {report.hold_text(reason)}. Mend it and rerun the week")
  }

  for id in week.findings.missing_connections.keys().sorted() {
    Log.line("connection {id} has no intervals in these files, so it wasn't checked")
  }

  unconfirmed = past.unconfirmed()
  for (id, email) in unconfirmed { Log.line(report.unconfirmed_line(id, email)) }
  if not unconfirmed.is_empty() {
    Log.line("look for each unconfirmed email in the relay's log, and then use the settle command")
  }

  unconfirmed.size > 0 or not week.findings.is_complete()
}

fn print_letter(verb: Str, letter: Letter) {
  print("{verb} {report.letter_line(letter)}")
  for due in letter.dues { print("  {report.notice_line(due)}") }
}

fn print_summary(week: Week, outcome: Str) {
  print("{week.findings.interval_count.with_noun("interval", "intervals")} read, {outcome}")
}

// This isn't buffered, so a closed pipe stops the run between two emails and not during one.
fn print(line: Str) { io.write_stdout("{printf.replace_control_chars(line)}\n") }
