// Finds the intervals that export over a cap, and merges neighboring ones into events.
import json { Json }

// Exact, so that an export that equals the cap is never rounded over it.
pub type Kilowatts = Decimal(6) where it >= 0

pub fn kilowatts_text(power: Kilowatts) -> Text { "{power.text().without_trailing_zeros()} kW" }

// A time during which a connection exported over its cap without a break. It runs from `start` up
// to `end`. `cap` is the one that applied at the peak.
pub data Event { start: Moment, end: Moment, peak: Kilowatts, cap: Kilowatts }
  where start < end, peak > cap

pub Event is Json {
  peak as "peak_kw"
  cap as "cap_kw"
}

// Returns a meter interval as an event of its own, or none if it's within the cap.
pub fn breach(start: Moment, end: Moment, export: Kilowatts, cap: Kilowatts) -> Event? {
  require start < end
  claim (result is none) == (export <= cap)
  claim if result is some(event) {
    event.start == start and event.end == end and event.peak == export and event.cap == cap
  }

  if export > cap { Event { start, end, peak: export, cap } } else { none }
}

// Returns true if there's no gap between the two.
pub fn Event.touches(self, other: Event) -> Bool { @start <= other.end and other.start <= @end }

// Returns true if `part` is inside this event, and peaks no higher.
pub fn Event.includes(self, part: Event) -> Bool {
  // Both the code and other claims call this, so a slip here would otherwise be in both.
  claim result == not (part.start < @start or part.end > @end or part.peak > @peak)

  @start <= part.start and part.end <= @end and part.peak <= @peak
}

spec fn Event.peaks_in(self, part: Event) -> Bool {
  @start <= part.start and part.end <= @end and part.peak == @peak and part.cap == @cap
}

pub spec fn is_during(events: [Event], moment: Moment) -> Bool {
  any event in events { event.start <= moment < event.end }
}

// Merges one connection's breaches, which may be in any order and may overlap or repeat.
pub fn merge(breaches: [Event]) -> List<Event> {
  // The events are in order with gaps between them, so breaches that touch are never split up.
  claim every later in 0..result.size {
    every earlier in 0..later { result[earlier].end < result[later].start }
  }

  // No breach is left out, and no peak is understated.
  claim every part in breaches {
    any event in result { event.includes(part) }
  }

  // No event bridges a gap, or accuses an owner of a moment that wasn't a breach.
  claim every moment: Moment {
    if is_during(result, moment) { is_during(breaches, moment) }
  }

  // Each peak was really measured during its event.
  claim every event in result {
    any part in breaches { event.peaks_in(part) }
  }

  sorted = breaches.sorted_by(each => each.start)
  var events = List<Event>()
  for at, part in sorted {
    // No breach to come starts before an event so far, so it can only extend the latest one.
    invariant every event in events {
      every next in sorted[at..] { event.start <= next.start }
    }

    if events.last() is some(latest) and part.start <= latest.end {
      events[events.size - 1] = latest.extended_by(part)
    } else {
      events.push(part)
    }
  }

  events
}

fn Event.extended_by(self, next: Event) -> Event {
  highest = if next.peak > @peak { next } else { self }
  Event { start: @start, end: max(@end, next.end), peak: highest.peak, cap: highest.cap }
}
