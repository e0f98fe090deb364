// Sends one email, at most once, whatever fails.
import printf
import smtp
import ./history { Attempt, DraftItem, History, Journal, Outcome }
import ./notices { Notice, Notices }

// `refused` is about this email alone, and `unavailable` is about the relay. Neither sent it.
pub type Reply = accepted | refused(Text) | unavailable(Text) | unknown(Text)

pub port Mailer {
  send(mail: smtp.Mail) within forever -> Reply
}

pub data Letter { connection: Text, dues: Notices, to: Text, mail: smtp.Mail }

// The attempt is saved first. If the run dies after that, the email stays unconfirmed for a person
// to look into, and isn't sent again.
pub fn send(edit past: History, letter: Letter) -> Reply {
  claim before Mailer.send(mail) {
    mail == letter.mail
      and last Journal.append(entry) returned :saved
      and entry is :sending_draft(attempt)
      and attempt.connection == letter.connection
      and attempt.count == letter.dues.size
      and attempt.to == letter.to
      and every position in 0..letter.dues.size { was_drafted(letter, position) }
  }

  claim Mailer.send.calls.size <= 1
  claim if succeeds { Mailer.send called }

  // An email is recorded as sent, or as owed again, only on the relay's word.
  claim before Journal.append(entry) {
    match entry {
      :draft(_) | :sending_draft(_) => true
      :sent(_) => last Mailer.send returned :ok(:accepted)
      :not_sent(_) => last Mailer.send returned :ok(:refused(_) | :unavailable(_))
      :breach(_) | :sending(_) | :withdrawn(_) => false
    }
  }

  // Nothing is sent about an event whose notice stands, and afterward each of these has one that
  // does, unless the relay said that it sent nothing.
  claim before Mailer.send(_) {
    every due in letter.dues {
      (old past).record_of(letter.connection).is_apart_from_standing_notices(due.event)
    }
  }

  claim if succeeds {
    every due in letter.dues {
      past.record_of(letter.connection).is_apart_from_standing_notices(due.event)
        == (result is :refused(_) | :unavailable(_))
    }
  }

  // Wherever this fails, the history has gained the whole email or none of it.
  claim has_all_or_none(past, old past, letter)

  claim if succeeds and result is :refused(_) | :unavailable(_) {
    last Mailer.send returned :ok(:refused(_) | :unavailable(_))
  }

  // An email that the relay took is recorded as sent, and so counts toward escalation.
  claim if succeeds and last Mailer.send returned :ok(:accepted) {
    result is :accepted
      and past.record_of(letter.connection).emails.last() is some(email)
      and email.notices == letter.dues
      and email.delivery is :sent
  }

  claim past.keeps_notices_of(old past) and past.has_breaches_of(old past)

  Letter { connection, dues, to, mail } = letter
  save_draft(edit past, letter)
  past.save(:sending_draft(Attempt { connection, count: dues.size, to, at: Clock.now() }))

  reply: Reply = match Mailer.send(mail) {
    :ok(answer) => answer
    :timed_out | :canceled | :malformed => :unknown("the attempt was interrupted")
  }

  outcome = Outcome { connection, start: dues[0].event.start, at: Clock.now() }
  match reply {
    :accepted => past.save(:sent(outcome))
    :refused(why) | :unavailable(why) =>
      past.save(:not_sent(Outcome { ..outcome, note: short_note(why) }))
    :unknown(_) => {}
  }

  reply
}

// A power cut is only known to have torn a line of at most 1 KiB, and JSON can double this.
fn short_note(why: Str) -> Text { printf.replace_control_chars(why).first_bytes(400) }

fn save_draft(edit past: History, letter: Letter) {
  claim is_same_but_for_drafts(past, old past)
  claim if succeeds {
    past.record_of(letter.connection).draft == letter.dues
      and every position in 0..letter.dues.size { was_drafted(letter, position) }
  }

  connection = letter.connection
  for position, due in letter.dues {
    invariant position == 0 or past.record_of(connection).draft == letter.dues[..position]

    past.save(:draft(DraftItem { connection, position, event: due.event, level: due.level }))
  }
}

spec fn is_same_but_for_drafts(now: History, was: History) -> Bool {
  now.has_breaches_of(was) and every connection: Text {
    now.record_of(connection).emails == was.record_of(connection).emails
  }
}

spec fn was_drafted(letter: Letter, position: Int) -> Bool {
  any Journal.append(entry) returned reply {
    reply is :saved
      and entry is :draft(item)
      and item.connection == letter.connection
      and item.position == position
      and letter.dues.get(position) == Notice { event: item.event, level: item.level }
  }
}

spec fn has_all_or_none(now: History, was: History, letter: Letter) -> Bool {
  (emails, earlier) =
    (now.record_of(letter.connection).emails, was.record_of(letter.connection).emails)
  emails == earlier
    or (emails.last() is some(email)
      and email.notices == letter.dues
      and emails == earlier + [email])
}
