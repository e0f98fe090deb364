// The weekly run: records the new events, sends what's owed, and reports what's left.
import smtp
import ./events
import ./findings { Findings }
import ./history { History, Journal }
import ./inputs { Connections }
import ./letters { Letterhead }
import ./notices { Notice, Notices }
import ./report
import ./sending { Letter, Mailer }

pub data Week { connections: Connections, findings: Findings, letterhead: Letterhead }

// The address is blank if the connection isn't listed.
fn Week.address_of(self, connection: Str) -> Str {
  if @connections.get(connection) is some(listed) { listed.email } else { "" }
}

// Returns true if nothing is left for the officer to look into.
pub fn run(edit past: History, week: Week) -> Bool {
  // The week's breaches are saved first, and every letter has all that its connection is then owed.
  claim before sending.send(_, letter) {
    any History.save_breaches(saved, found) returned _ {
      identical(found, week.findings.breaches) and is_owed(letter, saved, week)
    }
  }

  // Nobody gets a disconnection notice unless they were warned themselves before this run.
  claim before sending.send(_, letter) {
    every due in letter.dues {
      if due.level is :disconnection { was_warned(letter, due.event.start, old past) }
    }
  }

  // It tries every owed email that has an address, unless the relay itself is in trouble.
  claim if succeeds {
    is_relay_in_trouble() or any owed_emails(_, _) returned owed { has_tried(owed.letters) }
  }

  claim before owed_emails(known, given) {
    any History.save_breaches(saved, found) returned _ {
      identical(found, week.findings.breaches)
        and identical(known, saved)
        and identical(given, week)
    }
  }

  // Together, these say that an event is notified once however often this runs. A run sends nothing
  // about an event that had a notice, even a withdrawn one, or twice to any connection, and it
  // keeps every notice, old or new.
  claim before sending.send(_, letter) { is_apart_from_all_notices(letter, old past) }
  claim before sending.send(_, letter) {
    every sending.send(_, earlier) returned _ { earlier.connection != letter.connection }
  }

  claim past.keeps_notices_of(old past)
  claim has_every_attempt(past)

  // No breach is left out of the history, and none is made up.
  claim if succeeds { past.has_gained(old past, week.findings.breaches) }

  // All is clear exactly if all could be checked, and every event's notice is known to be sent.
  claim if succeeds {
    result
      == (week.findings.is_complete()
        and is_all_confirmed(past)
        and every _, record in past.records { record.owed_events().is_empty() })
  }

  past.save_breaches(week.findings.breaches)
  report_passed_over(past, week)
  OwedEmails { letters, unaddressed } = owed_emails(past, week)
  report.unaddressed(unaddressed, week.connections)
  in_turn = letters.sorted_by(letter => past.sending_order.turn_of(letter.connection))
  (email_count, event_count) = send_all(edit past, in_turn)
  owed_count = past.owed_count()
  report.run_summary(week.findings.interval_count, email_count, event_count, owed_count)
  has_loose_ends = report_loose_ends(past, week)
  owed_count == 0 and not has_loose_ends
}

// Lists the emails that `run` would send, and returns what it would if they were all accepted.
pub fn preview(take past: History, week: Week) -> Bool {
  claim never uses Mailer
  claim never uses Journal

  for entry in past.news_in(week.findings.breaches) { past.apply(entry) }
  report_passed_over(past, week)
  OwedEmails { letters, unaddressed } = owed_emails(past, week)
  report.unaddressed(unaddressed, week.connections)
  for letter in letters { report.would_send(letter) }
  event_count = letters.sum(letter => letter.dues.size)
  report.dry_run_summary(week.findings.interval_count, letters.size, event_count)
  has_loose_ends = report_loose_ends(past, week)
  past.owed_count() == event_count and not has_loose_ends
}

// `unaddressed` has the notices of each connection that isn't listed, or has a bad address. Those
// stay owed until the connections file is mended.
data OwedEmails { letters: List<Letter>, unaddressed: List<(Text, Notices)> }

fn owed_emails(past: History, week: Week) -> OwedEmails {
  claim every letter in result.letters { is_owed(letter, past, week) }
  claim every letter in result.letters { is_apart_from_all_notices(letter, past) }
  claim has_one_per_connection(result.letters)

  // Only an email that has no address gets no letter.
  claim every id, record in past.records {
    has_letter(result.letters, id, record.due(week.address_of(id)), week)
  }

  var letters = List<Letter>(), unaddressed = List<(Text, Notices)>()
  for id, record in past.records {
    invariant has_one_per_connection(letters)
    invariant every letter in letters { not _rest.has(letter.connection) }
    invariant every letter in letters { is_owed(letter, past, week) }
    invariant every letter in letters { is_apart_from_all_notices(letter, past) }
    invariant every done, listed in past.records {
      _rest.has(done) or has_letter(letters, done, listed.due(week.address_of(done)), week)
    }

    dues = record.due(week.address_of(id))
    if dues.is_empty() { continue }
    match letter_to(id, dues, week) {
      some(letter) => letters.push(letter)
      none => unaddressed.push((id, dues))
    }
  }

  OwedEmails { letters, unaddressed }
}

fn letter_to(id: Str, dues: Notices, week: Week) -> Letter? {
  claim (result is not none) == has_address(id, week)
  claim if result is some(letter) {
    letter.connection == id and letter.dues == dues and is_to_owner(letter, week)
  }

  connection = try week.connections.get(id)
  mail = try week.letterhead.write(connection, dues)
  Letter { connection: id, dues, to: connection.email, mail }
}

// Returns how many emails were sent, and for how many events. It stops if the relay itself is in
// trouble, so that one fault can't leave every email unconfirmed.
fn send_all(edit past: History, owed: [Letter]) -> (Int, Int) {
  claim if succeeds { is_relay_in_trouble() or has_tried(owed) }
  claim past.keeps_notices_of(old past) and past.has_breaches_of(old past)
  claim has_every_attempt(past)

  var email_count = 0, event_count = 0
  for at, letter in owed {
    invariant has_tried(owed[..at])
    invariant past.keeps_notices_of(old past) and past.has_breaches_of(old past)
    invariant has_every_attempt(past)
    invariant every sending.send(_, tried) returned _ { owed[..at].has(tried) }

    match sending.send(edit past, letter) {
      :accepted => {
        email_count += 1
        event_count += letter.dues.size
        report.sent(letter)
      }
      :refused(why) => report.refused(letter, why)
      :unavailable(why) => {
        report.stopped_unsent(letter, why)
        break
      }
      :unknown(why) => {
        report.stopped_unconfirmed(why)
        break
      }
    }
  }

  (email_count, event_count)
}

// Names each of the week's events that gets no notice because of a withdrawal.
fn report_passed_over(past: History, week: Week) {
  for id, found in week.findings.breaches {
    record = past.records.get(id) else continue
    if record.withdrawn.is_empty() { continue }

    // The week may have just a part of one of these, away from the time that was emailed about.
    emailed = record.events_emailed_before_withdrawal()
    for event in events.merge(found) {
      if record.withdrawn.has(event) {
        report.passed_over_unchanged(id, event)
      } else if emailed.any(whole => whole.touches(event)) {
        report.passed_over_emailed(id, event)
      }
    }
  }
}

// Returns true if there were any.
fn report_loose_ends(past: History, week: Week) -> Bool {
  claim result == not (week.findings.is_complete() and is_all_confirmed(past))

  report.unchecked_connections(week.findings, week.connections)
  unconfirmed = past.unconfirmed()
  report.unconfirmed(unconfirmed)
  unconfirmed.size > 0 or not week.findings.is_complete()
}

// The rest of this file is only for claims and proofs.

// Returns true if the letter is the email for all of its connection's owed notices, to its owner.
spec fn is_owed(letter: Letter, past: History, week: Week) -> Bool {
  past.records.get(letter.connection) is some(record)
    and record.due(week.address_of(letter.connection)) == letter.dues
    and is_to_owner(letter, week)
    and every due in letter.dues {
      (due.level is :disconnection) == record.calls_for_disconnection(due.event, letter.to)
    }
}

spec fn is_to_owner(letter: Letter, week: Week) -> Bool {
  week.connections.get(letter.connection) is some(connection)
    and letter.to == connection.email
    and week.letterhead.write(connection, letter.dues) == letter.mail
}

// Returns true if none of the letter's events has had a notice, standing or withdrawn.
spec fn is_apart_from_all_notices(letter: Letter, past: History) -> Bool {
  every due in letter.dues {
    past.record_of(letter.connection).is_apart_from_all_notices(due.event)
  }
}

// Returns true if the letter's own address had been sent a warning by `start`.
spec fn was_warned(letter: Letter, start: Moment, past: History) -> Bool {
  any email in past.record_of(letter.connection).emails {
    email.delivery is :sent
      and email.to.bytes.equals_no_case_ascii(letter.to)
      and email.at <= start
      and any notice in email.notices { notice.level is :warning }
  }
}

spec fn has_address(id: Str, week: Week) -> Bool {
  week.connections.get(id) is some(connection)
    and smtp.Address.parse_international(connection.email) is not none
}

// Returns true if there's a letter with a connection's notices, unless it has none or no address.
spec fn has_letter(owed: [Letter], id: Str, dues: [Notice], week: Week) -> Bool {
  if not dues.is_empty() and has_address(id, week) {
    any letter in owed { letter.connection == id and letter.dues == dues }
  }
}

spec fn has_one_per_connection(owed: [Letter]) -> Bool {
  every later in 0..owed.size {
    every earlier in 0..later { owed[earlier].connection != owed[later].connection }
  }
}

// Returns true if the history has a notice for each event of the letters that may have gone out.
spec fn has_every_attempt(past: History) -> Bool {
  every sending.send(_, letter) returned reply {
    reply is :refused(_) | :unavailable(_) or every due in letter.dues {
      not past.record_of(letter.connection).is_apart_from_standing_notices(due.event)
    }
  }
}

spec fn is_all_confirmed(past: History) -> Bool {
  every _, record in past.records {
    every email in record.emails { email.delivery is :sent }
  }
}

spec fn is_relay_in_trouble() -> Bool { last sending.send returned :unavailable(_) | :unknown(_) }

spec fn has_tried(owed: [Letter]) -> Bool {
  every letter in owed {
    any sending.send(_, tried) returned _ { tried == letter }
  }
}
