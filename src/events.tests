fn minute(number: Int) -> Moment { Moment.epoch() + 1m * number }

fn over(start: Int, end: Int, peak: Kilowatts = 6) -> Event {
  Event { start: minute(start), end: minute(end), peak, cap: 5 }
}

test "exactly the cap isn't a breach, and anything more is" {
  expect breach(minute(0), minute(30), 5, 5) is none
  expect breach(minute(0), minute(30), 0, 0) is none
  expect breach(minute(0), minute(30), 5.000001, 5) == over(0, 30, 5.000001)
}

test "neighbors merge in any order, and keep the highest peak" {
  expect merge([over(60, 90), over(0, 30), over(30, 60, 7.5)]) == [over(0, 90, 7.5)]
}

test "the smallest gap splits an event" {
  next = Event { ..over(30, 60), start: minute(30) + 1us }
  expect merge([over(0, 30), next]) == [over(0, 30), next]
}

test "repeated and nested intervals add nothing" {
  expect merge([over(0, 60), over(0, 60), over(5, 10), over(60, 65)]) == [over(0, 65)]
  expect merge([]).is_empty()
}

data Sample {
  start: Int where 0 <= it < 40,
  length: Int where 1 <= it <= 4,
  peak: Int where 6 <= it <= 9,
}

fn kilowatts(whole: Int) -> Kilowatts { Kilowatts.units(whole * 1_000_000) }

test "merging matches a walk through every minute" (samples: List<Sample>) {
  var expected = List<Event>(), began = 0, peak = 0
  for now in 0..50 {
    running = samples.filter(sample => sample.start <= now < sample.start + sample.length)
    for sample in running { peak = max(peak, sample.peak) }
    if running.is_empty() {
      if peak > 0 { expected.push(over(began, now, kilowatts(peak))) }
      (began, peak) = (now + 1, 0)
    }
  }

  breaches = samples.map(each => over(each.start, each.start + each.length, kilowatts(each.peak)))
  expect merge(breaches) == expected
}
