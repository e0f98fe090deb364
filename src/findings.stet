// Judges each meter interval by its connection's cap, and decides which connections to hold back.
import ./events { Event, Kilowatts }
import ./inputs { BadRow, Connections, Interval }
import ./interval_set { IntervalSet }

// A day has 25 hours when the clocks go back. An interval that's any longer has a mistyped time.
const max_interval_hours = 25

// What the meter data showed. Only the breaches are kept whole, so the files can be larger than
// memory.
pub data Findings {
  interval_count: Int = 0,
  breaches: Map<Text, List<Event>> = Map(),  // by connection, and not yet merged
  unknown_connections: Set<Text> = Set(),
  missing_connections: Set<Text> = Set(),    // listed, but with no row
  held_back: Map<Text, HoldReason> = Map(),  // These have no breaches here.
}

// A connection's first bad export, or the start of an interval that its rows disagree about.
pub type HoldReason = bad_export(LogLine) | disagreement(Moment) | both(LogLine, Moment)

// Returns true if every connection and every row could be checked.
pub fn Findings.is_complete(self) -> Bool {
  claim result
    == (@unknown_connections.size == 0 and @missing_connections.size == 0 and @held_back.size == 0)

  @unknown_connections.is_empty() and @missing_connections.is_empty() and @held_back.is_empty()
}

// Skipping a row could split one event in two, each with its own notice. So a bad or disputed
// export holds back all of its connection's breaches, and this fails at a row that has anything
// else wrong.
pub fn find_breaches(paths: [Path], connections: Connections, now: Moment) -> Findings {
  // A connection that's held back has no breaches, and nothing else is left out.
  claim if succeeds {
    last judge_rows(_, connections, now) returned all
      and result.interval_count == all.interval_count
      and identical(result.unknown_connections, all.unknown_connections)
      and identical(result.missing_connections, all.missing_connections)
      and every id: Text {
        result.breaches.get(id)
          == if result.held_back.has(id) { none } else { all.breaches.get(id) }
      }
  }

  // It's held back exactly if it had a bad export, or two rows that disagree about a breach.
  claim if succeeds {
    every id: Text {
      result.held_back.has(id) == (has_bad_export(id) or has_dispute(id, connections))
    }
  }

  var tally = judge_rows(paths, connections, now)
  held_back = tally.hold_reasons()
  tally.breaches.retain((id, _) => not held_back.has(id))
  Tally { interval_count, breaches, unknown_connections, missing_connections, .. } = take tally
  Findings { interval_count, breaches, unknown_connections, missing_connections, held_back }
}

// What the rows have shown one at a time, before any are compared or any connection is held back.
data Tally {
  interval_count: Int = 0,
  breaches: Map<Text, List<Event>> = Map(),
  within_cap: Map<Text, IntervalSet> = Map(),  // the times of each connection's other readings
  unknown_connections: Set<Text> = Set(),
  missing_connections: Set<Text>,
  bad_exports: Map<Text, LogLine> = Map(),  // each connection's first
}

fn judge_rows(paths: [Path], connections: Connections, now: Moment) -> Tally {
  // Every breach is over its own connection's cap, and has ended.
  claim if succeeds {
    every id, found in result.breaches {
      every event in found {
        connections.get(id) is some(connection) and event.cap == connection.cap and event.end <= now
      }
    }
  }

  // No single row reaches back further than the longest day.
  claim if succeeds {
    every _, found in result.breaches {
      every event in found { event.end - event.start <= 25h }
    }
  }

  // A connection is missing exactly if it's listed, and no file had a row for it.
  claim if succeeds {
    every id: Text {
      result.missing_connections.has(id) == (connections.has(id) and not has_row(id))
    }
  }

  // A bad export is noted for it exactly if one of its rows had one.
  claim if succeeds {
    every id: Text { result.bad_exports.has(id) == has_bad_export(id) }
  }

  // Each row's breach is kept, or else its time if it was within the cap, and nothing else is.
  claim if succeeds {
    every id: Text {
      every breach: Event {
        result.breaches_of(id).has(breach) == has_breach_row(id, breach, connections)
      }
    }
  }

  claim if succeeds {
    every id: Text {
      every start: Moment {
        every end: Moment {
          result.was_within_cap(id, start, end) == has_row_within_cap(id, start, end, connections)
        }
      }
    }
  }

  // No interval that was refused is passed over.
  claim if succeeds { Tally.add never failed }

  var tally = Tally { missing_connections: Set.of(connections.keys()) }
  for path in paths {
    inputs.for_each_interval(path, interval => tally.add(interval, connections, now))
  }

  tally
}

fn Tally.add(edit self, interval: Interval, connections: Connections, now: Moment) {
  claim succeeds == (0s < interval.end - interval.start <= 25h and interval.end <= now)

  // An interval is a breach exactly if it's over its own connection's cap.
  claim if succeeds {
    @breaches_of(interval.connection)
      == (old self).breaches_of(interval.connection) + as_breaches(interval, connections)
  }

  claim every other: Text {
    other == interval.connection or @breaches.get(other) == (old @breaches).get(other)
  }

  // The time of any other reading is noted.
  claim if succeeds {
    every id: Text {
      every start: Moment {
        every end: Moment {
          @was_within_cap(id, start, end)
            == ((old self).was_within_cap(id, start, end)
              or ((id, start, end) == (interval.connection, interval.start, interval.end)
                and is_within_cap(interval, connections)))
        }
      }
    }
  }

  // One that has no cap to be judged by is reported.
  claim if succeeds {
    every id: Text {
      @unknown_connections.has(id)
        == ((old @unknown_connections).has(id)
          or (id == interval.connection and not connections.has(id)))
    }
  }

  if interval.end <= interval.start { fail BadRow { problem: "the end isn't after the start" } }
  if interval.end > now { fail BadRow { problem: "the interval ends in the future" } }
  if interval.end - interval.start > 1h * max_interval_hours {
    fail BadRow { problem: "the interval is longer than {max_interval_hours} hours" }
  }

  @interval_count += 1

  // The set is usually empty after the first few rows, and searching it for the rest is slow.
  if not @missing_connections.is_empty() { @missing_connections.swap_remove(interval.connection) }
  if interval.export is :bad(problem) {
    _ = @bad_exports.get_or_insert(interval.connection, problem)
  }

  connection = connections.get(interval.connection) else {
    @unknown_connections.add(interval.connection)
    return
  }

  :measured(export) = interval.export else return
  if events.breach(interval.start, interval.end, export, connection.cap) is some(breach) {
    @breaches.get_or_insert(interval.connection, []).push(breach)
  } else {
    @within_cap.get_or_insert(interval.connection, IntervalSet()).add(interval.start, interval.end)
  }
}

// Returns the connections to hold back: first those with a bad export, and then the others.
fn Tally.hold_reasons(self) -> Map<Text, HoldReason> {
  claim every id: Text {
    result.has(id)
      == (@bad_exports.has(id) or any breach in @breaches_of(id) { @disputes(id, breach) })
  }

  var reasons = Map<Text, HoldReason>()
  for id, problem in @bad_exports {
    invariant every done: Text {
      reasons.has(done) == (@bad_exports.has(done) and not _rest.has(done))
    }

    reasons[id] = :bad_export(problem)
  }

  for id in @breaches.keys() {
    start = @disputed_start(id) else continue
    reasons[id] = if @bad_exports.get(id) is some(problem) {
      :both(problem, start)
    } else {
      :disagreement(start)
    }
  }

  reasons
}

// Returns the start of one of a connection's breaches, if another row gave it a different export.
fn Tally.disputed_start(self, id: Str) -> Moment? {
  claim match result {
    some(start) => any breach in @breaches_of(id) {
      breach.start == start and @disputes(id, breach)
    }
    none => every breach in @breaches_of(id) { not @disputes(id, breach) }
  }

  breaches = try @breaches.get(id)
  within_cap = @within_cap.get(id) else IntervalSet()
  var exports = Map<(Moment, Moment), Kilowatts>()
  for at, breach in breaches {
    invariant every done in breaches[..at] {
      exports.get((done.start, done.end)) == done.peak and not within_cap.has(done.start, done.end)
    }

    invariant every times, export in exports {
      any done in breaches[..at] { (done.start, done.end) == times and done.peak == export }
    }

    first_export = exports.get_or_insert((breach.start, breach.end), breach.peak)
    if first_export != breach.peak or within_cap.has(breach.start, breach.end) {
      return breach.start
    }
  }

  none
}

// The rest of this file is only for claims and proofs.

spec fn Tally.breaches_of(self, connection: Str) -> [Event] { @breaches.get(connection) else [] }

spec fn Tally.was_within_cap(self, id: Str, start: Moment, end: Moment) -> Bool {
  start < end and @within_cap.get(id) is some(times) and times.has(start, end)
}

spec fn Tally.disputes(self, id: Str, breach: Event) -> Bool {
  @was_within_cap(id, breach.start, breach.end)
    or any other in @breaches_of(id) { disagree(breach, other) }
}

spec fn disagree(one: Event, other: Event) -> Bool {
  one.start == other.start and one.end == other.end and one.peak != other.peak
}

spec fn as_breaches(row: Interval, connections: Connections) -> [Event] {
  connection = connections.get(row.connection) else return []
  :measured(export) = row.export else return []
  if row.end <= row.start or export <= connection.cap { return [] }
  [Event { start: row.start, end: row.end, peak: export, cap: connection.cap }]
}

spec fn is_within_cap(row: Interval, connections: Connections) -> Bool {
  connections.get(row.connection) is some(connection)
    and row.export is :measured(export)
    and export <= connection.cap
}

spec fn has_row(connection: Str) -> Bool {
  any Tally.add(_, interval, _, _) returned _ { interval.connection == connection }
}

spec fn has_bad_export(connection: Str) -> Bool {
  any Tally.add(_, interval, _, _) returned _ {
    interval.connection == connection and interval.export is :bad(_)
  }
}

spec fn has_breach_row(id: Str, breach: Event, connections: Connections) -> Bool {
  any Tally.add(_, row, _, _) returned _ {
    row.connection == id and as_breaches(row, connections).has(breach)
  }
}

spec fn has_row_within_cap(id: Str, start: Moment, end: Moment, connections: Connections) -> Bool {
  any Tally.add(_, row, _, _) returned _ {
    row.connection == id
      and row.start == start
      and row.end == end
      and is_within_cap(row, connections)
  }
}

// Returns true if a row was a breach, and another for the same time had a different export.
spec fn has_dispute(id: Str, connections: Connections) -> Bool {
  any breach: Event {
    has_breach_row(id, breach, connections)
      and (has_row_within_cap(id, breach.start, breach.end, connections) or any other: Event {
        has_breach_row(id, other, connections) and disagree(breach, other)
      })
  }
}
