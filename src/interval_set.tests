// These reach over several blocks, on both sides of 1970.
data Span { start: Int where -200 <= it <= 200, length: Int where 1 <= it <= 3 }

fn Span.times(self) -> (Moment, Moment) {
  (Moment.epoch() + 1us * @start, Moment.epoch() + 1us * (@start + @length))
}

test "a set has just the intervals that were added" (added: List<Span>) {
  var set = IntervalSet()
  for span in added { set.add(span.times().0, span.times().1) }
  for start in -200..=200 {
    for length in 1..=3 {
      span = Span { start, length }
      expect set.has(span.times().0, span.times().1) == added.has(span)
    }
  }
}

test "a week of half hours takes a few words, even backward" {
  var set = IntervalSet()
  for slot in reverse 0..7 * 48 {
    start = Moment.epoch() + 500_000h + 15m + 30m * slot
    set.add(start, start + 30m)
  }

  expect set.blocks.size <= 7
}
