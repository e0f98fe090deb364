import io
import ./events { Event }
import ./history { Breach, Entry }

type WorkingJournal {}

WorkingJournal is Journal {
  fn append(self, _entry: Entry) -> Journal.append { :saved }
}

type WorkingMailer {}

WorkingMailer is Mailer {
  fn send(self, _mail: smtp.Mail) -> Mailer.send { :ok(:accepted) }
}

with Journal = WorkingJournal {}, Mailer = WorkingMailer {}

fn event() -> Event {
  Event { start: Moment.epoch(), end: Moment.epoch() + 1h, peak: 6, cap: 5 }
}

fn letter() -> Letter {
  address = smtp.Address.parse("ann@home.test") else panic("it's an address")
  mail = smtp.Mail { sender: smtp.Mailbox { name: "", address }, subject: "A", text: "" }
  Letter { connection: "A", due: Notice { event: event(), level: :warning }, to: "ann", mail }
}

fn history_with_breach() -> History {
  var past = History.new()
  past.apply(:breach(Breach { connection: "A", event: event() }))
  past
}

fn deliveries(past: History) -> List<notices.Delivery> {
  past.records.values().flat_map(record => record.emails.map(email => email.delivery))
}

test "an accepted notice is recorded, and can't be sent again" {
  var past = history_with_breach()
  expect send(edit past, letter()) == :accepted
  expect deliveries(past) == [:sent]
  expect send(edit past, letter()) fails history.Conflict.already_notified
  expect Mailer.send.calls.size == 1
}

test "a notice that the relay didn't take is owed again" {
  var past = history_with_breach()
  Mailer.send.answer_next(:ok(each(:refused("550"), :unavailable("down"))))
  _ = send(edit past, letter())
  expect deliveries(past).is_empty()
}

test "a notice that may have been sent stays unconfirmed" {
  var past = history_with_breach()
  Mailer.send.answer_next(each(:ok(:unknown("no reply")), :timed_out, :canceled, :malformed))
  expect send(edit past, letter()) is :unknown(_)
  expect deliveries(past) == [:unconfirmed]
}

test "nothing is sent if the attempt can't be saved" {
  var past = history_with_breach()
  Journal.append.answer_next(each(:failed(io.error("history", :full)), :timed_out, :malformed))
  expect send(edit past, letter()) fails _
  expect Mailer.send never called
}
