fn day(number: Int) -> Moment { Moment.epoch() + 24h * number }

fn hour_from(start: Moment) -> Event { Event { start, end: start + 1h, peak: 6, cap: 5 } }

// Adds a breach that ended at `ended`, and a notice about it.
fn Record.notified(
  take self,
  ended: Moment,
  at: Moment,
  level: Level = :warning,
  delivery: Delivery = :sent,
) -> Record {
  event = hour_from(ended - 1h)
  @breaches.push(event)
  @notices.push(Notice { event, level, to: "ann@home.test", at, delivery })
  self
}

// Returns what's owed after more breaches, which begin at `starts`.
fn Record.levels_after(take self, starts: [Moment]) -> List<Level> {
  for start in starts { @breaches.push(hour_from(start)) }
  @due().map(owed => owed.level)
}

test "breaches before any warning was sent all get warnings" {
  expect Record {}.levels_after([day(1), day(2), day(3)]) == [:warning, :warning, :warning]
  expect Record {}.notified(day(1), day(7)).levels_after([day(7) - 1us]) == [:warning]
}

test "a breach after a warning escalates, for exactly thirty days" {
  warned = Record {}.notified(day(1), day(1))
  expect warned.levels_after([day(2), day(31)]) == [:disconnection, :disconnection]
  expect warned.levels_after([day(31) + 1us]) == [:warning]
}

test "the warning and the other breach both have to be recent" {
  warned = Record {}.notified(day(1), day(7))
  expect warned.levels_after([day(35)]) == [:warning]
  expect warned.levels_after([day(20), day(37)]) == [:disconnection, :disconnection]
  expect warned.levels_after([day(20), day(37) + 1us]) == [:disconnection, :warning]
}

test "a disconnection notice doesn't stand in for a warning" {
  repeated = Record {}.notified(day(1), day(7)).notified(day(30), day(35), :disconnection)
  expect repeated.levels_after([day(36), day(45)]) == [:disconnection, :warning]
}

test "an unconfirmed warning isn't repeated, and doesn't count" {
  unsure = Record {}.notified(day(1), day(7), delivery: :unconfirmed)
  expect unsure.due().is_empty()
  expect unsure.levels_after([day(8)]) == [:warning]
}

test "an event that grows at either end, or joins another, isn't notified again" {
  warned = Record {}.notified(day(1), day(7)).notified(day(1) + 2h, day(7))
  expect warned.levels_after([day(1) - 2h, day(1), day(1) + 2h]).is_empty()
  expect warned.levels_after([day(1) + 2h + 1s]) == [:warning]
}
