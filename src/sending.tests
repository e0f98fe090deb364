import io
import json
import ./events { Event }
import ./fakes { WorkingJournal, WorkingMailer }
import ./history { Breach, Entry }

with Journal = WorkingJournal {}, Mailer = WorkingMailer {}

fn event(day: Int) -> Event {
  start = Moment.epoch() + 24h * day
  Event { start, end: start + 1h, peak: 6, cap: 5 }
}

fn letter() -> Letter {
  address = smtp.Address.parse("ann@home.test") else panic("it's an address")
  mail = smtp.Mail { sender: smtp.Mailbox { name: "", address }, subject: "A", text: "" }
  dues = [0, 1].map(day => Notice { event: event(day), level: :warning })
  Letter { connection: "A", dues, to: "ann", mail }
}

fn history_with_breaches() -> History {
  var past = History.new()
  for day in 0..2 {
    past.apply(:breach(Breach { connection: "A", event: event(day) }))
  }

  past
}

fn deliveries(past: History) -> List<notices.Delivery> {
  past.records.values().flat_map(record => record.emails.map(email => email.delivery))
}

test "an accepted email is recorded, and can't be sent again" {
  var past = history_with_breaches()
  expect send(edit past, letter()) == :accepted
  expect deliveries(past) == [:sent]
  expect send(edit past, letter()) fails history.Conflict.already_notified
  expect Mailer.send.calls.size == 1
}

test "an email that the relay didn't take is owed again" {
  var past = history_with_breaches()
  Mailer.send.answer_next(:ok(each(:refused("550"), :unavailable("down"))))
  _ = send(edit past, letter())
  expect deliveries(past).is_empty()
}

// A power cut could leave zeros in a longer line, which would then have to be mended by hand.
test "however much the relay says, its refusal fits in a KiB of the history" {
  var past = history_with_breaches()
  why = each("x", "\"", "\u{1}", "\n", "é", "\u{2028}").repeat(2000)
  Mailer.send.answer_next(:ok(:refused(why)))
  expect send(edit past, letter()) == :refused(why)
  expect Journal.append.calls.all(call => json.encode(call.args.entry).size < 1024)
}

test "an email that may have been sent stays unconfirmed" {
  var past = history_with_breaches()
  Mailer.send.answer_next(each(:ok(:unknown("no reply")), :timed_out, :canceled, :malformed))
  expect send(edit past, letter()) is :unknown(_)
  expect deliveries(past) == [:unconfirmed]
}

test "nothing is sent if any part of the attempt can't be saved" {
  var past = history_with_breaches()
  for _ in 0..each(0..3) { Journal.append.answer_next(:saved) }
  Journal.append.answer_next(each(:failed(io.error("history", :full)), :timed_out, :malformed))
  expect send(edit past, letter()) fails _
  expect Mailer.send never called
}
