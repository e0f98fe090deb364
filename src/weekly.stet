// The weekly run: records the new events, sends what's owed, and reports what's left.
import io
import printf
import smtp
import ./history { History, Journal }
import ./inputs { Connections, Findings }
import ./letters { Letterhead }
import ./notices { Notice, is_in_order }
import ./report
import ./sending { Letter, Mailer }

pub data Week { connections: Connections, findings: Findings, letterhead: Letterhead }

// The address is blank if the connection isn't listed.
fn Week.address_of(self, connection: Str) -> Str {
  if @connections.get(connection) is some(listed) { listed.email } else { "" }
}

// Returns true if nothing is left for the officer to look into.
pub fn run(edit past: History, week: Week) -> Bool {
  // The week's breaches are saved first, and every letter is for a notice that's then owed.
  claim before sending.send(_, letter) {
    any History.save_breaches(saved, found) returned _ {
      identical(found, week.findings.breaches) and is_owed(letter, saved, week)
    }
  }

  // Nobody is threatened with disconnection unless they were warned themselves before this run.
  claim before sending.send(_, letter) {
    if letter.due.level is :disconnection { was_warned(letter, old past) }
  }

  // It tries every owed notice that has an address, unless the relay itself is in trouble.
  claim if succeeds {
    is_relay_in_trouble() or any owed_letters(_, _) returned owed { has_tried(owed) }
  }

  claim before owed_letters(known, given) {
    any History.save_breaches(saved, found) returned _ {
      identical(found, week.findings.breaches)
        and identical(known, saved)
        and identical(given, week)
    }
  }

  // Together, these say that an event is notified once however often this runs. A run sends nothing
  // about an event that had a notice, or twice about any, and it keeps every notice, old or new.
  claim before sending.send(_, letter) { (old past).is_untold(letter.connection, letter.due.event) }
  claim before sending.send(_, letter) {
    every sending.send(_, earlier) returned _ { are_unrelated(earlier, letter) }
  }

  claim past.keeps_notices_of(old past)
  claim has_every_attempt(past)

  // No breach is left out of the history, and none is made up.
  claim if succeeds { past.has_gained(old past, week.findings.breaches) }

  // All is clear exactly if all could be checked, and every event's notice is known to be sent.
  claim if succeeds {
    result
      == (week.findings.is_complete()
        and is_all_confirmed(past)
        and every _, record in past.records { record.owed_events().is_empty() })
  }

  past.save_breaches(week.findings.breaches)
  sent_count = send_all(edit past, owed_letters(past, week))
  owed_count = past.owed_count()
  print_summary(week, "{sent_count.with_noun("notice", "notices")} sent, {owed_count} still owed")
  has_loose_ends = report_loose_ends(past, week)
  owed_count == 0 and not has_loose_ends
}

// Returns true if the letter is the email for one of its connection's owed notices, to its owner.
spec fn is_owed(letter: Letter, past: History, week: Week) -> Bool {
  past.records.get(letter.connection) is some(record)
    and record.due(week.address_of(letter.connection)).has(letter.due)
    and is_to_owner(letter, week)
    and (letter.due.level is :disconnection)
      == record.calls_for_disconnection(letter.due.event, letter.to)
}

// Returns true if the letter's own address had been sent a warning by the time its event began.
spec fn was_warned(letter: Letter, past: History) -> Bool {
  any email in past.record_of(letter.connection).emails {
    email.delivery is :sent
      and email.to.bytes.equals_no_case_ascii(letter.to)
      and email.at <= letter.due.event.start
      and any notice in email.notices { notice.level is :warning }
  }
}

spec fn is_to_owner(letter: Letter, week: Week) -> Bool {
  week.connections.get(letter.connection) is some(connection)
    and letter.to == connection.email
    and week.letterhead.write(connection, [letter.due]) == letter.mail
}

// Returns true if there's a letter for each of a connection's notices, unless it has no address.
spec fn has_letters(owed: [Letter], id: Str, dues: [Notice], week: Week) -> Bool {
  if week.connections.get(id) is some(connection)
      and smtp.Address.parse_international(connection.email) is not none {
    every due in dues {
      any letter in owed { letter.connection == id and letter.due == due }
    }
  }
}

spec fn are_all_unrelated(owed: [Letter]) -> Bool {
  every later in 0..owed.size {
    every earlier in 0..later { are_unrelated(owed[earlier], owed[later]) }
  }
}

spec fn are_unrelated(one: Letter, other: Letter) -> Bool {
  one.connection != other.connection or one.due.event.end < other.due.event.start
}

// Returns true if the history has a notice for each letter so far that may have gone out.
spec fn has_every_attempt(past: History) -> Bool {
  every sending.send(_, letter) returned reply {
    reply is :refused(_) | :unavailable(_)
      or not past.is_untold(letter.connection, letter.due.event)
  }
}

spec fn is_all_confirmed(past: History) -> Bool {
  every _, record in past.records {
    every email in record.emails { email.delivery is :sent }
  }
}

spec fn is_relay_in_trouble() -> Bool { last sending.send returned :unavailable(_) | :unknown(_) }

spec fn has_tried(owed: [Letter]) -> Bool {
  every letter in owed {
    any sending.send(_, tried) returned _ { tried == letter }
  }
}

// Lists the notices that `run` would send, and returns what it would if they were all accepted.
pub fn preview(take past: History, week: Week) -> Bool {
  claim never uses Mailer
  claim never uses Journal

  for entry in past.news_in(week.findings.breaches) { past.apply(entry) }
  owed = owed_letters(past, week)
  for letter in owed { print("would send {report.letter_line(letter)}") }
  print_summary(week, "{owed.size.with_noun("notice", "notices")} to send")
  has_loose_ends = report_loose_ends(past, week)
  past.owed_count() == owed.size and not has_loose_ends
}

fn owed_letters(past: History, week: Week) -> List<Letter> {
  claim every letter in result { is_owed(letter, past, week) }
  claim every letter in result { past.is_untold(letter.connection, letter.due.event) }
  claim are_all_unrelated(result)

  // Only a notice that has no address is left out.
  claim every id, record in past.records {
    has_letters(result, id, record.due(week.address_of(id)), week)
  }

  var owed = List<Letter>()
  for id, record in past.records {
    invariant are_all_unrelated(owed)
    invariant every letter in owed { not _rest.has(letter.connection) }
    invariant every letter in owed { is_owed(letter, past, week) }
    invariant every letter in owed { past.is_untold(letter.connection, letter.due.event) }
    invariant every done, listed in past.records {
      _rest.has(done) or has_letters(owed, done, listed.due(week.address_of(done)), week)
    }

    owed.append(letters_to(id, record.due(week.address_of(id)), week))
  }

  owed
}

// Reports the notices that can't be addressed. They stay owed until the connections file is mended.
fn letters_to(id: Str, dues: [Notice], week: Week) -> List<Letter> {
  claim every letter in result {
    letter.connection == id and dues.has(letter.due) and is_to_owner(letter, week)
  }

  claim has_letters(result, id, dues, week)
  claim if is_in_order(dues) { are_all_unrelated(result) }

  var written = List<Letter>()
  for at, due in dues {
    invariant every letter in written {
      letter.connection == id and dues[..at].has(letter.due) and is_to_owner(letter, week)
    }

    connection = week.connections.get(id) else {
      Log.line("can't send the {report.due_line(id, due)}: the connection isn't listed")
      continue
    }

    mail = week.letterhead.write(connection, [due]) else {
      Log.line("can't send the {report.due_line(id, due)}: bad address {connection.email}")
      continue
    }

    written.push(Letter { connection: id, due, to: connection.email, mail })
  }

  written
}

// Returns how many were sent. It stops if the relay itself is in trouble, so that one fault can't
// leave every notice unconfirmed.
fn send_all(edit past: History, owed: [Letter]) -> Int {
  claim if succeeds { is_relay_in_trouble() or has_tried(owed) }
  claim past.keeps_notices_of(old past) and past.has_breaches_of(old past)
  claim has_every_attempt(past)

  var sent_count = 0
  for at, letter in owed {
    invariant has_tried(owed[..at])
    invariant past.keeps_notices_of(old past) and past.has_breaches_of(old past)
    invariant has_every_attempt(past)
    invariant every sending.send(_, tried) returned _ { owed[..at].has(tried) }

    match sending.send(edit past, letter) {
      :accepted => {
        sent_count += 1
        print("sent {report.letter_line(letter)}")
      }
      :refused(why) => {
        Log.line("the relay refused the {report.due_line(letter.connection, letter.due)}: {why}")
      }
      :unavailable(why) | :unknown(why) => {
        Log.line("stopped sending, because of trouble with the mail relay: {why}")
        break
      }
    }
  }

  sent_count
}

// Returns true if there were any.
fn report_loose_ends(past: History, week: Week) -> Bool {
  claim result == not (week.findings.is_complete() and is_all_confirmed(past))

  for id in week.findings.unknown_connections {
    if week.findings.held_back.has(id) { continue }  // It's named once, below.
    Log.line("connection {id} isn't listed, so its intervals weren't checked")
  }

  for id, problem in week.findings.held_back {
    state: LogLine = if week.connections.has(id) {
      "is held back"
    } else {
      "isn't listed, and is held back"
    }

    Log.line("connection {id} {state}: {problem}. Mend it and rerun the week")
  }

  for id in week.findings.missing_connections.keys().sorted() {
    Log.line("connection {id} has no intervals in these files, so it wasn't checked")
  }

  unconfirmed = past.unconfirmed()
  for (id, email) in unconfirmed { Log.line(report.unconfirmed_line(id, email)) }
  if not unconfirmed.is_empty() {
    Log.line("look for each unconfirmed notice in the relay's log, and then use the settle command")
  }

  unconfirmed.size > 0 or not week.findings.is_complete()
}

fn print_summary(week: Week, outcome: Str) {
  print("{week.findings.interval_count.with_noun("interval", "intervals")} read, {outcome}")
}

// This isn't buffered, so a closed pipe stops the run between two notices and not during one.
fn print(line: Str) { io.write_stdout("{printf.replace_control_chars(line)}\n") }
