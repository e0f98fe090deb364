import ./events { Event }
import ./history { Outcome }

fn attempt(connection: Str) -> Entry {
  :sending_draft(Attempt { connection, count: 1, to: "ann@home.test", at: Moment.epoch() })
}

fn outcome(connection: Str, note: Text? = none) -> Outcome {
  Outcome { connection, start: Moment.epoch(), at: Moment.epoch(), note }
}

fn order_after(entries: [Entry]) -> List<Str> {
  var order = SendingOrder()
  for entry in entries { order.note(entry) }
  ["A", "B", "C"].sorted_by(connection => order.turn_of(connection))
}

test "unaccepted emails go last, in the order of their latest attempts" {
  expect order_after([attempt("B"), attempt("A")]) == ["C", "B", "A"]
  expect order_after([attempt("A"), attempt("B"), attempt("A")]) == ["C", "B", "A"]
}

test "an attempt in the old form counts too" {
  event = Event { start: Moment.epoch(), end: Moment.epoch() + 1h, peak: 6, cap: 5 }
  single = SingleAttempt { connection: "A", event, level: :warning, to: "ann", at: event.end }
  expect order_after([:sending(single)]) == ["B", "C", "A"]
}

test "only the relay's own acceptance gives a connection its place back" {
  expect order_after([attempt("A"), :sent(outcome("A"))]) == ["A", "B", "C"]

  other: Entry = each(:sent(outcome("A", "settled by hand")), :not_sent(outcome("A", "550")))
  expect order_after([attempt("A"), other]) == ["B", "C", "A"]
}
