fn hour(number: Int) -> Moment { Moment.epoch() + 1h * number }

fn over(start: Int, end: Int, peak: events.Kilowatts = 6) -> Event {
  Event { start: hour(start), end: hour(end), peak, cap: 5 }
}

fn breach(event: Event) -> Entry { :breach(Breach { connection: "A", event }) }

fn sending(event: Event) -> Entry {
  :sending(Attempt { connection: "A", event, level: :warning, to: "ann@home.test", at: hour(50) })
}

fn outcome(start: Int) -> Outcome {
  Outcome { connection: "A", start: hour(start), at: hour(51) }
}

fn replay(entries: [Entry]) -> History {
  var history = History.new()
  for entry in entries { history.apply(entry) }
  history
}

fn History.record(self) -> Record { @records.get("A") else panic("A has a record") }

test "only what adds to the history is news" {
  history = replay([breach(over(1, 3)), breach(over(3, 5))])
  expect history.news_in(Map.of_pairs([("A", [over(2, 4)])])).is_empty()
  expect history.news_in(Map.of_pairs([("A", [over(5, 6), over(4, 5)])])) == [breach(over(4, 6))]
  expect history.news_in(Map.of_pairs([("A", [over(2, 3, 7)])])) == [breach(over(2, 3, 7))]
  expect history.news_in(Map.of_pairs([("B", [over(2, 4)])])).size == 1
}

test "a notice counts from when the relay took it" {
  record = replay([breach(over(1, 2)), sending(over(1, 2)), :sent(outcome(1))]).record()
  expect record.emails.map(email => (email.delivery, email.at)) == [(:sent, hour(51))]
  expect record.due("ann@home.test").is_empty()
}

test "a notice that wasn't sent is owed again" {
  record = replay([breach(over(1, 2)), sending(over(1, 2)), :not_sent(outcome(1))]).record()
  expect record.due("ann@home.test") == [Notice { event: over(1, 2), level: :warning }]
}

test "an event can't get a second notice, and a sent one can't be taken back" {
  var history = replay([breach(over(1, 2)), sending(over(1, 2))])
  expect history.apply(sending(over(1, 3))) fails :already_notified
  expect history.apply(:sent(outcome(2))) fails :nothing_unconfirmed

  history.apply(:sent(outcome(1)))
  expect history.apply(sending(over(1, 2))) fails :already_notified
  expect history.apply(:not_sent(outcome(1))) fails :nothing_unconfirmed
}

test "an entry reads back as it was written" {
  event = Event { ..over(1, 2, 5.000001), end: hour(2) + 1us }
  entry = each(breach(event), sending(event), Entry.sent(outcome(1)), Entry.not_sent(outcome(1)))
  expect json.decode_saved<Entry>(json.encode(entry)) == entry
}
