fn hour(number: Int) -> Moment { Moment.epoch() + 1h * number }

fn over(start: Int, end: Int, peak: events.Kilowatts = 6) -> Event {
  Event { start: hour(start), end: hour(end), peak, cap: 5 }
}

fn breach(event: Event) -> Entry { :breach(Breach { connection: "A", event }) }

fn sending(event: Event) -> Entry {
  :sending(SingleAttempt {
    connection: "A",
    event,
    level: :warning,
    to: "ann@home.test",
    at: hour(50),
  })
}

fn draft(position: Size, event: Event) -> Entry {
  :draft(DraftItem { connection: "A", position, event, level: :warning })
}

fn sending_draft(count: Size) -> Entry {
  :sending_draft(Attempt { connection: "A", count, to: "ann@home.test", at: hour(50) })
}

fn outcome(start: Int) -> Outcome {
  Outcome { connection: "A", start: hour(start), at: hour(51) }
}

fn replay(entries: [Entry]) -> History {
  var history = History.new()
  for entry in entries { history.apply(entry) }
  history
}

fn History.record(self) -> Record { @records.get("A") else panic("A has a record") }

test "only what adds to the history is news" {
  history = replay([breach(over(1, 3)), breach(over(3, 5))])
  expect history.news_in(Map.of_pairs([("A", [over(2, 4)])])).is_empty()
  expect history.news_in(Map.of_pairs([("A", [over(5, 6), over(4, 5)])])) == [breach(over(4, 6))]
  expect history.news_in(Map.of_pairs([("A", [over(2, 3, 7)])])) == [breach(over(2, 3, 7))]
  expect history.news_in(Map.of_pairs([("B", [over(2, 4)])])).size == 1
}

test "a notice counts from when the relay took it" {
  record = replay([breach(over(1, 2)), sending(over(1, 2)), :sent(outcome(1))]).record()
  expect record.emails.map(email => (email.delivery, email.at)) == [(:sent, hour(51))]
  expect record.due("ann@home.test").is_empty()
}

test "a notice that wasn't sent is owed again" {
  record = replay([breach(over(1, 2)), sending(over(1, 2)), :not_sent(outcome(1))]).record()
  expect record.due("ann@home.test") == [Notice { event: over(1, 2), level: :warning }]
}

test "an event can't get a second notice, and a sent one can't be taken back" {
  var history = replay([breach(over(1, 2)), sending(over(1, 2))])
  expect history.apply(sending(over(1, 3))) fails :already_notified
  expect history.apply(:sent(outcome(2))) fails :nothing_unconfirmed

  history.apply(:sent(outcome(1)))
  expect history.apply(sending(over(1, 2))) fails :already_notified
  expect history.apply(:not_sent(outcome(1))) fails :nothing_unconfirmed
}

fn with_three_events(entries: [Entry]) -> History {
  replay([breach(over(1, 2)), breach(over(3, 4)), breach(over(5, 6))] + entries)
}

fn email_of_two() -> List<Entry> {
  [draft(0, over(1, 2)), draft(1, over(3, 4)), sending_draft(2)]
}

fn History.emailed_events(self) -> List<List<Event>> {
  @record().emails.map(email => email.notices.map(notice => notice.event))
}

test "an email's events are all owed until its last entry, and then all unconfirmed" {
  expect with_three_events(email_of_two()[..each(0..3)]).owed_count() == 3
  history = with_three_events(email_of_two())
  expect history.record().owed_events() == [over(5, 6)] and history.unconfirmed().size == 1
}

test "a draft that was cut off is no part of the next email" {
  history =
    with_three_events(email_of_two()[..each(1, 2)] + [draft(0, over(5, 6)), sending_draft(1)])
  expect history.emailed_events() == [[over(5, 6)]]
}

test "the start of any of its events settles a whole email, and no other" {
  var history = with_three_events(email_of_two() + [draft(0, over(5, 6)), sending_draft(1)])
  if each(true, false) {
    history.apply(:sent(outcome(each(1, 3))))
    expect history.record().emails.map(email => email.delivery) == [:sent, :unconfirmed]
  } else {
    history.apply(:not_sent(outcome(each(1, 3))))
    expect history.emailed_events() == [[over(5, 6)]] and history.owed_count() == 2
  }
}

test "an email is refused if an entry is missing, or its events are out of order" {
  first = draft(0, over(3, 4))
  entries: List<Entry> = each(
    [sending_draft(each(0, 1))],
    [draft(1, over(3, 4))],
    [first, draft(2, over(5, 6))],
    [first, draft(1, each(over(1, 2), over(3, 4), over(4, 5)))],
    [first, sending_draft(2)],
    [first, draft(1, over(5, 6)), sending_draft(1)],
    [first, sending_draft(1), sending_draft(1)],
  )

  expect with_three_events(entries) fails :broken_draft
}

test "an email is refused if any one of its events has a notice" {
  earlier = sending(each(over(1, 2), over(3, 4)))
  expect with_three_events([earlier] + email_of_two()) fails :already_notified
}

fn withdrawn(event: Event) -> Entry {
  :withdrawn(Withdrawal { connection: "A", event, at: hour(52) })
}

fn warnings(given: [Event]) -> List<Notice> {
  given.map(event => Notice { event, level: :warning })
}

test "a withdrawal takes off every part of its event, and leaves the nearest others" {
  before = Event { ..over(0, 1), end: hour(1) - 1us }
  after = Event { ..over(4, 5), start: hour(4) + 1us }
  parts = [over(3, 4), after, over(1, 2), before, over(1, 3, 9)].map(part => breach(part))
  expect replay(parts + [withdrawn(over(1, 4, 9))]).record().breaches == [after, before]
}

test "a withdrawal takes its notice out of an email, and an email that's left empty goes" {
  var history = with_three_events(email_of_two() + [:sent(outcome(1)), withdrawn(over(1, 2))])
  expect history.emailed_events() == [[over(3, 4)]]
  expect history.record().owed_events() == [over(5, 6)]

  history.apply(withdrawn(over(3, 4)))
  expect history.record() == Record {
    breaches: [over(5, 6)],
    withdrawn: [over(1, 2), over(3, 4)],
    withdrawn_notices: warnings([over(1, 2), over(3, 4)]),
  }
}

test "an event that late data joined loses the notices for all of its parts" {
  joined =
    email_of_two() + [:sent(outcome(1)), sending(over(5, 6)), :sent(outcome(5)), breach(over(2, 5))]
  expect with_three_events(joined + [withdrawn(over(1, 6))]).record() == Record {
    withdrawn: [over(1, 6)],
    withdrawn_notices: warnings([over(1, 2), over(3, 4), over(5, 6)]),
  }
}

test "only a whole event can be withdrawn, with its own figures, and only once" {
  entries: List<Entry> = each(
    [withdrawn(each(over(1, 4), over(1, 2, 7), over(7, 8)))],
    [breach(over(2, 3)), withdrawn(each(over(1, 2), over(3, 4)))],
    [withdrawn(over(1, 2)), withdrawn(over(1, 2))],
  )

  expect with_three_events(entries) fails :no_such_event
  expect replay([withdrawn(over(1, 2))]) fails :no_such_event
}

test "an unconfirmed email stops the withdrawal of its own events, and of no other" {
  var history = with_three_events(email_of_two())
  expect history.apply(withdrawn(each(over(1, 2), over(3, 4)))) fails :unsettled

  history.apply(withdrawn(over(5, 6)))
  expect history.emailed_events() == [[over(1, 2), over(3, 4)]] and history.owed_count() == 0
}

test "one unconfirmed email is enough to stop the withdrawal of an event that has two" {
  joined = email_of_two() + [:sent(outcome(1)), sending(over(5, 6)), breach(over(2, 5))]
  expect with_three_events(joined + [withdrawn(over(1, 6))]) fails :unsettled
}

test "a draft that was cut off can't become an email after a withdrawal" {
  entries = email_of_two()[..2] + [withdrawn(over(1, 2))]
  expect with_three_events(entries).owed_count() == 2
  expect with_three_events(entries + [sending_draft(each(1, 2))]) fails :broken_draft
}

test "a withdrawn event is news if a figure differs, and is then owed unless it was emailed" {
  was_sent = each(false, true)
  var history = replay([breach(over(1, 3, 9)), sending(over(1, 3, 9))])
  history.apply(if was_sent { :sent(outcome(1)) } else { :not_sent(outcome(1)) })
  history.apply(withdrawn(over(1, 3, 9)))
  expect history.news_in(Map.of_pairs([("A", [over(2, 3), over(1, 2, 9)])])).is_empty()

  found =
    each(over(1, 2), over(2, 3, 9), over(1, 4, 9), over(1, 3), Event { ..over(1, 3, 9), cap: 4 })
  expect history.news_in(Map.of_pairs([("A", [found])])) == [breach(found)]

  history.apply(breach(found))
  expect history.record().owed_events() == if was_sent { [] } else { [found] }
}

// These are crowded, so that most events have several parts. `is_run` follows it with an email.
data Part {
  start: Int where 0 <= it < 16,
  length: Int where 1 <= it <= 3,
  is_high: Bool,
  is_run: Bool,
}

type Parts = List<Part> where it.size <= 12

fn History.send_owed(edit self) {
  owed = @record().owed_events()
  first = owed.first() else return
  for position, event in owed { @apply(draft(position, event)) }
  @apply(sending_draft(owed.size))
  @apply(:sent(Outcome { ..outcome(0), start: first.start }))
}

test "a withdrawal leaves the other events with their figures, and owed only if they were" (
  parts: Parts,
) {
  var history = History.new()
  for part in parts {
    history.apply(
      breach(over(part.start, part.start + part.length, if part.is_high { 7 } else { 6 }))
    )
    if part.is_run { history.send_owed() }
  }

  if parts.is_empty() { return }
  was = history.record()
  for event in events.merge(was.breaches) {
    var after = copy history
    after.apply(withdrawn(event))
    now = after.record()
    expect events.merge(now.breaches) == events.merge(was.breaches).filter(other => other != event)
    expect now.owed_events() == was.owed_events().filter(other => other != event)
    expect not now.has_standing_notice_for(event)
  }
}

type Step = add(Part) | withdraw(u8)
type Steps = List<Step> where it.size <= 16

test "whatever is found and withdrawn, an event is owed exactly if no email ever touched it" (
  steps: Steps,
) {
  var history = replay([breach(over(30, 31))]), ever_emailed = List<Event>()
  for step in steps {
    known = events.merge(history.record().breaches)
    match step {
      :withdraw(index) => if not known.is_empty() {
        history.apply(withdrawn(known[Int(index) % known.size]))
      }
      :add(part) => history.apply(breach(over(part.start, part.start + part.length)))
    }

    owed = history.record().owed_events()
    expect owed == events.merge(history.record().breaches).filter(event => {
      ever_emailed.all(told => told.end < event.start or event.end < told.start)
    })

    if step is :add(part) and part.is_run {
      ever_emailed.extend(owed)
      history.send_owed()
    }
  }
}

test "an entry reads back as it was written" {
  event = Event { ..over(1, 2, 5.000001), end: hour(2) + 1us }
  entry = each(
    breach(event),
    draft(1, event),
    sending_draft(2),
    sending(event),
    Entry.sent(outcome(1)),
    Entry.not_sent(outcome(1)),
    withdrawn(event),
  )
  expect json.decode_saved<Entry>(json.encode(entry)) == entry
}
