import io
import smtp
import system { FakeStdout }
import zone
import ./events { Event }
import ./fakes { WorkingJournal, WorkingMailer }
import ./history { Entry }
import ./inputs { Connection }

with Journal = WorkingJournal {}, Mailer = WorkingMailer {}, Stdout = FakeStdout.new()

// A week in which connections A, B and C each had one event. An owner's name is its connection's.
fn week() -> Week { week_of(["A", "B", "C"], 0) }

fn week_of(ids: [Text], number: Int) -> Week {
  start = Moment.epoch() + 168h * number
  event = Event { start, end: start + 1h, peak: 6, cap: 5 }
  var connections = Connections(), findings = Findings {}
  for id in ids {
    connections[id] = Connection { id, cap: 5, owner: id, email: "{id}@home.test" }
    findings.breaches[id] = [event]
  }

  sender = smtp.Address.parse("compliance@grid.test") else panic("it's an address")
  Week { connections, findings, letterhead: Letterhead { sender, zone: zone.Zone.new_utc() } }
}

fn attempts() -> List<Text> { Mailer.send.calls.map(call => call.args.mail.to[0].name) }

fn has_saved(is_wanted: fn(Entry) -> Bool) -> Bool {
  Journal.append.calls.any(call => call.result == :saved and is_wanted(call.args.entry))
}

test "the history records an event and its notice before the notice is sent" {
  var past = History.new()
  expect run(edit past, week())
  expect attempts() == ["A", "B", "C"]
  expect before Mailer.send(mail) {
    has_saved(entry => entry is :breach(breach) and breach.connection == mail.to[0].name)
      and has_saved(entry => entry is :draft(item) and item.connection == mail.to[0].name)
      and has_saved(
        entry => entry is :sending_draft(attempt) and attempt.connection == mail.to[0].name
      )
  }
}

test "nothing is sent if the events can't be saved" {
  var past = History.new()
  Journal.append.answer_next(:failed(io.error("history", :full)))
  expect run(edit past, week()) fails _
  expect Mailer.send never called
}

test "a refused notice holds up no other, and is sent by a later run without its meter data" {
  var past = History.new()
  Mailer.send.answer_next(:ok(:refused("550")))
  expect not run(edit past, week())
  expect run(edit past, Week { ..week(), findings: Findings {} })
  expect attempts() == ["A", "B", "C", "A"]
}

test "a relay that's down stops the sending until the next run, which tries the others first" {
  var past = History.new()
  Mailer.send.answer_next(:ok(:unavailable("down")))
  expect not run(edit past, week())
  expect run(edit past, week())
  expect attempts() == ["A", "B", "C", "A"]
}

test "an unconfirmed notice isn't sent again, and every run reports it" {
  var past = History.new()
  Mailer.send.answer_next(:ok(:unknown("no reply")))
  expect not run(edit past, week())
  expect attempts() == ["A"]
  expect not run(edit past, week())
  expect not preview(past, week())
  expect attempts() == ["A", "B", "C"]
}

test "a notice with nowhere to go waits for the connections file to be mended" {
  var past = History.new(), broken = week()
  if each(true, false) {
    broken.connections["B"] = Connection { id: "B", cap: 5, owner: "B", email: "" }
  } else {
    _ = broken.connections.swap_remove("B")
  }

  expect not preview(past, broken)
  expect not run(edit past, broken)
  expect run(edit past, week())
  expect attempts() == ["A", "C", "B"]
}

// What the relay does with every email to one owner.
type Treatment = accepts | refuses | stops_the_run | never_confirms
type Treatments = List<Treatment> where 1 <= it.size <= 6
type WeeksDown = Int where 0 <= it <= 3

// An owner's name is their index here.
type PickyMailer { treatments: Treatments, is_down: Bool }

PickyMailer is Mailer {
  fn send(self, mail: smtp.Mail) -> Mailer.send {
    if @is_down { return :ok(:unavailable("down")) }
    :ok(match @treatments[mail.to[0].name.to_int() else panic("it's an index")] {
      :accepts => :accepted
      :refuses => :refused("550")
      :stops_the_run => :unavailable("530")
      :never_confirms => :unknown("no reply")
    })
  }
}

// Everyone has a new event every week, and the officer never reruns one.
test "whatever trouble other addresses give, an owner waits at most a run for each of them" (
  treatments: Treatments,
  weeks_down: WeeksDown,
  is_settled_as_sent: Bool?,
) {
  ids = List.filled_by(treatments.size, index => "{index}")
  max_wait = treatments.count(treatment => treatment is :stops_the_run | :never_confirms)
  var past = History.new(), waits = List.filled(ids.size, 0)
  for number in 0..weeks_down + 3 * ids.size {
    is_down = number < weeks_down
    _ = with Mailer = PickyMailer { treatments, is_down } { run(edit past, week_of(ids, number)) }
    if is_settled_as_sent is some(was_sent) {
      for (id, email) in past.unconfirmed() {
        past.settle(id, email.notices[0].event.start, was_sent, email.at)
      }
    }

    for index, id in ids {
      if is_down or treatments[index] is not :accepts { continue }
      waits[index] = if past.records[id].owed_events().is_empty() { 0 } else { waits[index] + 1 }
      expect waits[index] <= max_wait
    }
  }
}
