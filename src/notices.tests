const ann = "ann@home.test"

fn day(number: Int) -> Moment { Moment.epoch() + 24h * number }

fn hour_from(start: Moment) -> Event { Event { start, end: start + 1h, peak: 6, cap: 5 } }

// Adds a breach that ended at `ended`, and a notice about it.
fn Record.notified(
  take self,
  ended: Moment,
  at: Moment,
  level: Level = :warning,
  delivery: Delivery = :sent,
  to: Str = ann,
) -> Record {
  event = hour_from(ended - 1h)
  @breaches.push(event)
  @emails.push(Email { notices: [Notice { event, level }], to, at, delivery })
  self
}

// Returns what's owed after more breaches, which begin at `starts`.
fn Record.levels_after(take self, starts: [Moment], address: Str = ann) -> List<Level> {
  for start in starts { @breaches.push(hour_from(start)) }
  @due(address).map(owed => owed.level)
}

test "breaches before any warning was sent all get warnings" {
  expect Record {}.levels_after([day(1), day(2), day(3)]) == [:warning, :warning, :warning]
  expect Record {}.notified(day(1), day(7)).levels_after([day(7) - 1us]) == [:warning]
}

test "a breach after a warning escalates, for exactly thirty days" {
  warned = Record {}.notified(day(1), day(1))
  expect warned.levels_after([day(2), day(31)]) == [:disconnection, :disconnection]
  expect warned.levels_after([day(31) + 1us]) == [:warning]
}

test "the notice and the other breach both have to be recent" {
  warned = Record {}.notified(day(1), day(7))
  expect warned.levels_after([day(35)]) == [:warning]
  expect warned.levels_after([day(20), day(37)]) == [:disconnection, :disconnection]
  expect warned.levels_after([day(20), day(37) + 1us]) == [:disconnection, :warning]
}

test "a warning that's sent just as a breach begins counts" {
  expect Record {}.notified(day(1), day(7)).levels_after([day(7)]) == [:disconnection]
}

test "a warning of any age counts, while a notice of either level is recent" {
  repeated = Record {}.notified(day(1), day(7)).notified(day(3000), day(3005), :disconnection)
  expect repeated.levels_after([day(3006), day(3035)]) == [:disconnection, :disconnection]
  expect repeated.levels_after([day(3006), day(3035) + 1us]) == [:disconnection, :warning]
}

test "a disconnection notice doesn't stand in for a warning" {
  expect Record {}.notified(day(30), day(35), :disconnection).levels_after([day(36)]) == [:warning]
}

test "only the notices to the listed address count, whatever the case of its ASCII letters" {
  warned = Record {}.notified(day(1), day(7), to: "zoë@home.test")
  expect warned.levels_after([day(8)], "ZOë@Home.Test") == [:disconnection]
  expect warned.levels_after([day(8)], each("zoË@home.test", "zoë@home.tes", ann, "")) == [:warning]

  // Ann's old warning counts, but the recent notice was someone else's.
  returned = Record {}.notified(day(1), day(7)).notified(day(50), day(56), to: "cy@home.test")
  expect returned.levels_after([day(57)]) == [:warning]
}

test "an unconfirmed warning isn't repeated, and doesn't count" {
  unsure = Record {}.notified(day(1), day(7), delivery: :unconfirmed)
  expect unsure.due(ann).is_empty()
  expect unsure.levels_after([day(8)]) == [:warning]
}

test "an event that grows at either end, or joins another, isn't notified again" {
  warned = Record {}.notified(day(1), day(7)).notified(day(1) + 2h, day(7))
  expect warned.levels_after([day(1) - 2h, day(1), day(1) + 2h]).is_empty()
  expect warned.levels_after([day(1) + 2h + 1s]) == [:warning]
}

test "each notice in an email counts, at its own level, from when the email was sent" {
  (first, second) = (hour_from(day(1)), hour_from(day(3)))
  given: Notices = [
    Notice { event: first, level: :disconnection },
    Notice { event: second, level: :warning },
  ]

  email = Email { notices: given, to: ann, at: day(7), delivery: :sent }
  record = Record { breaches: [first, second], emails: [email] }
  expect record.levels_after([day(5), day(7)]) == [:warning, :disconnection]

  unsure = Record { ..record, emails: [Email { ..email, delivery: :unconfirmed }] }
  expect unsure.levels_after([day(7)]) == [:warning]
}

test "an email is a disconnection notice if any of its events calls for one" (levels: List<Level>) {
  given = levels.map(level => Notice { event: hour_from(day(1)), level })
  expect (email_level(given) is :disconnection) == levels.has(:disconnection)
}

// Removes the event that ended at `ended`.
fn Record.without(take self, ended: Moment) -> Record {
  @remove(hour_from(ended - 1h))
  self
}

test "a withdrawn event isn't the warning, the recent notice or the recent breach" {
  // In each of these, only the event that ended on day 50 gives one or more of the three.
  record = each(
    Record {}.notified(day(50), day(51)).notified(day(52), day(53), :disconnection),
    Record {}.notified(day(1), day(2)).notified(day(50), day(51), :disconnection),
    Record {}.notified(day(1), day(49)).notified(day(50), day(51)),
  )

  expect record.levels_after([day(55)]) == [:disconnection]
  expect record.without(day(50)).levels_after([day(55)]) == [:warning]
}

test "the other notices in a withdrawn event's email count, at the levels that they had" {
  (first, second) = (hour_from(day(1)), hour_from(day(3)))
  level = each(Level.all)
  given: Notices = [Notice { event: first, level: :warning }, Notice { event: second, level }]
  email = Email { notices: given, to: ann, at: day(7), delivery: :sent }
  record = Record { breaches: [first, second], emails: [email] }.without(first.end)
  expect record.emails == [Email { ..email, notices: [given[1]] }]
  expect record.levels_after([day(8)])
    == [if level is :warning { :disconnection } else { :warning }]
}

fn Record.with_breaches(take self, starts: [Moment]) -> Record {
  for start in starts { @breaches.push(hour_from(start)) }
  self
}

test "a notice has no grounds once any of its conditions is withdrawn, sent or unconfirmed" {
  record = each(
    Record {}.notified(day(50), day(51)).notified(day(52), day(53), :disconnection, to: "cy"),
    Record {}.notified(day(1), day(2)).notified(day(50), day(51), :disconnection),
    Record {}.notified(day(1), day(49)).notified(day(50), day(51)),
  ).notified(day(55), day(56), :disconnection, each(Delivery.all))

  given = DisconnectionNotice { event: hour_from(day(55) - 1h), to: ann }
  expect not record.groundless().has(given)
  expect record.without(day(50)).groundless().has(given)
}

test "grounds go by the start that the email gave, and an event is never its own other breach" {
  record = Record {}.notified(day(1), day(7)).notified(day(7) + 1h, day(14), :disconnection)
  given = DisconnectionNotice { event: hour_from(day(7)), to: ann }

  // Late data moves the start to before the warning was sent.
  moved = record.with_breaches([day(7) - 2h, day(7) - 1h])
  expect moved.groundless().is_empty()

  // More of it joins the event to the one that was warned about.
  joined = moved.with_breaches(List.filled_by(6 * 24, hour => day(1) + 1h * hour))
  expect joined.groundless() == [given]
  expect joined.with_breaches([day(0)]).groundless().is_empty()
}

test "an email's notices for an event are just those that overlap or touch it" {
  given: Notices = [1, 3, 5].map(hour => {
    Notice { event: hour_from(day(0) + 1h * hour), level: :warning }
  })

  email = Email { notices: given, to: ann, at: day(7), delivery: :sent }
  for from in 0..14 {
    for to in from + 1..=14 {
      event = Event { start: day(0) + 30m * from, end: day(0) + 30m * to, peak: 6, cap: 5 }
      expect email.notices_for(event) == given.filter(notice => notice.event.touches(event))
    }
  }
}
