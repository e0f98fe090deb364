// Generates bad and disputed exports, and compares a mended rerun with a week that was never bad.
import server/scenarios { CommandResult, checkpoint, run_command, set_peer, write_file }
import ../main { with_tool }
import ./commands { weekly_run }
import ./fixtures { midnight, write_connections, write_intervals }
import ./outputs { listed_history, saved_history, subjects }

table BadExport | cell: Str {
  blank         | ""
  negative      | "-0.000001"
  word          | "NaN"
  too_precise   | "6.0000001"
}

type Meter = a | b | c

// An hour's reading, in one of two files. `typo` is written in place of its export.
data HourRow {
  meter: Meter,
  file: Int where 0 <= it <= 1,
  hour: Int where 0 <= it < 6,
  export: Int where 5 <= it <= 7,
  typo: BadExport?,
}

type HourRows = List<HourRow> where it.size <= 8

fn HourRow.has_hour_of(self, other: HourRow) -> Bool {
  @meter == other.meter and @hour == other.hour
}

// No export is under the cap, so one of any two that differ is over it.
fn HourRow.is_disputed(self, rows: [HourRow]) -> Bool {
  @typo is none
    and rows.any(
      other => other.typo is none and other.has_hour_of(self) and other.export != @export
    )
}

// Mending gives all of a meter's rows for an hour the export of the first.
fn run_hours(rows: [HourRow], is_mended: Bool = true) -> CommandResult {
  for file in 0..2 {
    lines = rows.filter(row => row.file == file).map(row => {
      start = midnight(-1) + 1h * row.hour
      export = if is_mended {
        "{rows.first_where(other => other.has_hour_of(row))?.export else panic("it's one of them")}"
      } else if row.typo is some(typo) {
        copy typo.cell
      } else {
        "{row.export}"
      }

      "{row.meter.name},{start},{start + 1h},{export}"
    })

    write_intervals("{file}.csv", lines)
  }

  run_command("{weekly_run} 0.csv 1.csv")
}

fn listed_events() -> List<Text> {
  listed_history().map(row => row.words().list().first_items(7).join(" ")).sorted()
}

// Returns each event's line in a run's output, with its connection.
fn sent_events(stdout: Str) -> List<(Text, Text)> {
  var connection = "", found = List<(Text, Text)>()
  for line in stdout.lines() {
    if line.cut_text(" for ").1 is some(rest) { connection = rest.cut(':').0 }
    if line.starts_with("  ") { found.push((connection, line)) }
  }

  found
}

fn expect_problems_named(stderr: Str, rows: [HourRow]) {
  var named = List<Meter>()
  for file in 0..2 {
    for index, row in rows.filter(each => each.file == file) {
      if row.typo is none or named.has(row.meter) { continue }
      named.push(row.meter)
      expect stderr.count("connection {row.meter.name} ") == 1
      expect stderr.contains("{row.meter.name} is held back: \"{file}.csv\": line {index + 2}: ")
    }
  }

  disputed =
    Meter.all.filter(meter => rows.any(row => row.meter == meter and row.is_disputed(rows)))
  for meter in disputed {
    expect stderr.lines().filter(line => line.starts_with("connection {meter.name} ")) is [line]
      and line.contains("disagree")
    named.push_unique(meter)
  }

  expect stderr.count("held back") == named.size and stderr.count("disagree") == disputed.size
}

test "bad or disputed exports change nothing for others, and a mended rerun catches up" (
  earlier: HourRows,
  are_earlier_notices_owed: Bool,
  rows: HourRows,
) with scenarios {
  with_tool(() => {
    write_connections(["a,5,,a@x.test", "b,5,,b@x.test", "c,5,,c@x.test"])
    set_peer("relay", if are_earlier_notices_owed { :down } else { :ok }, optional: true)
    _ = run_hours(earlier)
    set_peer("relay", :ok, optional: true)
    before = saved_history()

    // These two are what happens if nothing is bad, and if the bad connections have no rows at all.
    never_bad = run_hours(rows)
    all_events = listed_events()
    write_file("history", before)
    bad = rows.filter(row => row.typo is not none or row.is_disputed(rows))
    others = rows.filter(row => bad.all(other => other.meter != row.meter))
    sent_to_others = run_hours(others).stdout.cut_text("{others.size} interval").0
    others_history = listed_history()
    write_file("history", before)

    since = checkpoint()
    result = run_hours(rows, is_mended: false)
    expect result.exit_code == if others.size < rows.size { 1 } else { never_bad.exit_code }
    expect result.stdout.starts_with("{sent_to_others}{rows.size} interval")
    expect listed_history() == others_history
    expect_problems_named(result.stderr, rows)

    // The history refuses two notices that touch, so none is repeated if it has every email.
    rerun = run_hours(rows)
    expect rerun.exit_code == never_bad.exit_code
      and rerun.stdout.ends_with(" 0 events still owed\n")
    expect listed_events() == all_events
    expect subjects(since).size == saved_history().count(`"sent"`) - before.count(`"sent"`)
    for event in sent_events(rerun.stdout) { expect not sent_events(result.stdout).has(event) }
  })
}
