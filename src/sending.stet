// Sends one notice, at most once, whatever fails.
import smtp
import ./history { History, Journal, Outcome, SingleAttempt }
import ./notices { Notice }

// `refused` is about this email alone, and `unavailable` is about the relay. Neither sent it.
pub type Reply = accepted | refused(Text) | unavailable(Text) | unknown(Text)

pub port Mailer {
  send(mail: smtp.Mail) within forever -> Reply
}

pub data Letter { connection: Text, due: Notice, to: Text, mail: smtp.Mail }

// The attempt is saved first. If the run dies after that, the notice stays unconfirmed for a person
// to look into, and isn't sent again.
pub fn send(edit past: History, letter: Letter) -> Reply {
  claim before Mailer.send(mail) {
    mail == letter.mail
      and last Journal.append(entry) returned :saved
      and entry is :sending(attempt)
      and attempt.connection == letter.connection
      and attempt.event == letter.due.event
      and attempt.level == letter.due.level
      and attempt.to == letter.to
  }

  claim Mailer.send.calls.size <= 1
  claim if succeeds { Mailer.send called }

  // A notice is recorded as sent, or as owed again, only on the relay's word.
  claim before Journal.append(entry) {
    match entry {
      :sending(_) => true
      :sent(_) => last Mailer.send returned :ok(:accepted)
      :not_sent(_) => last Mailer.send returned :ok(:refused(_) | :unavailable(_))
      :breach(_) | :draft(_) | :sending_draft(_) => false
    }
  }

  // Nothing is sent about an event that has a notice, and afterward this one has, unless the relay
  // said that it sent nothing.
  claim before Mailer.send(_) { (old past).is_untold(letter.connection, letter.due.event) }
  claim if succeeds {
    past.is_untold(letter.connection, letter.due.event) == (result is :refused(_) | :unavailable(_))
  }

  claim if succeeds and result is :refused(_) | :unavailable(_) {
    last Mailer.send returned :ok(:refused(_) | :unavailable(_))
  }

  // An email that the relay took is recorded as sent, and so counts toward escalation.
  claim if succeeds and last Mailer.send returned :ok(:accepted) {
    result is :accepted
      and past.record_of(letter.connection).emails.last() is some(email)
      and email.notices == [letter.due]
      and email.delivery is :sent
  }

  claim past.keeps_notices_of(old past) and past.has_breaches_of(old past)

  Letter { connection, due: Notice { event, level }, to, mail } = letter
  past.save(:sending(SingleAttempt { connection, event, level, to, at: Clock.now() }))

  reply: Reply = match Mailer.send(mail) {
    :ok(answer) => answer
    :timed_out | :canceled | :malformed => :unknown("the attempt was interrupted")
  }

  outcome = Outcome { connection, start: event.start, at: Clock.now() }
  match reply {
    :accepted => past.save(:sent(outcome))
    :refused(why) | :unavailable(why) => past.save(:not_sent(Outcome { ..outcome, note: why }))
    :unknown(_) => {}
  }

  reply
}
