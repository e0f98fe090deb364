// Compares nine weekly runs for one owner with a short model that works a day at a time.
import server/scenarios { CommandResult, checkpoint, move_clock, run_command }
import ../main { with_tool }
import ./commands { weekly_run }
import ./fixtures { midnight, write_intervals }
import ./model
import ./outputs { event_parts, expect_event }

// An interval of A's that lasts a whole day. Its cap is 5 kW.
data DayReading { day: Int where 0 <= it < 63, export: Int where 4 <= it <= 7 }

// Works out A's notices a day at a time from the rules in NOTES.md. Each is a kind, a first day,
// the day after the last, and a peak. The tool runs on the morning of every seventh day.
fn expected_notices(readings: [DayReading]) -> List<(Text, Int, Int, Int)> {
  var highest = List.filled(63, 0)
  for reading in readings {
    highest[reading.day] = max(highest[reading.day], reading.export)
  }

  var found = List<(Text, Int, Int, Int)>(), notice_days = List<Int>()
  for start in 0..63 {
    if highest[start] <= 5 or (start > 0 and highest[start - 1] > 5) { continue }
    run_day = start / 7 * 7 + 7
    var end = start
    while end < run_day and highest[end] > 5 { end += 1 }

    // A has one owner, and the first notice is always a warning.
    had_notice = notice_days.any(day => start - 30 <= day < start)
    had_breach = highest[max(start - 31, 0)..start].any(export => export > 5)
    kind = if had_notice and had_breach { "disconnection notice" } else { "warning" }
    notice_days.push(run_day)
    found.push((kind, start, end, highest[start..end].max() else panic("it has a day")))
  }

  found
}

fn run_days(readings: [DayReading], week: Int) -> CommandResult {
  rows = readings.map(
    reading => "A,{midnight(reading.day)},{midnight(reading.day + 1)},{reading.export}"
  )
  quiet = ["A", "B"].map(id => "{id},{midnight(week * 7)},{midnight(week * 7) + 1h},0")
  write_intervals("week.csv", rows + quiet)
  run_command("{weekly_run} week.csv")
}

test "nine weekly runs send what a simple model does" (
  readings: List<DayReading>,
  repeats_old_data: Bool,
) with scenarios {
  with_tool(() => {
    since = checkpoint()
    for week in 0..9 {
      move_clock(24h * 7)
      given = readings.filter(
        reading => reading.day / 7 == week or (repeats_old_data and reading.day / 7 < week)
      )

      // If A is held back, the officer keeps each day's highest reading, and reruns the week.
      mended = given.filter(reading => {
        given.all(other => other.day != reading.day or other.export <= max(reading.export, 5))
      })

      if mended != given { expect run_days(given, week).exit_code == 1 }
      expect run_days(mended, week).exit_code == 0
    }

    mails = since.outgoing_calls("MAIL")
    expected = expected_notices(readings)
    weeks = List
      .filled_by(9, week => expected.filter(notice => notice.1 / 7 == week))
      .filter(week => not week.is_empty())
    expect mails.size == weeks.size
    for index, week in weeks {
      kind = model.email_kind(week.map(notice => notice.0))
      expect mails[index].header("subject") == "Export cap {kind} for connection A"
      parts = event_parts(mails[index])
      expect parts.size == week.size
      for at, (event_kind, start, end, peak) in week {
        expect_event(parts[at], kind, event_kind, midnight(start), midnight(end), peak)
      }
    }
  })
}
