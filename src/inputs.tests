import system { FakeDisk }
import time

with Fs, Disk, FileInfo, FileControl = FakeDisk.new()

const connections_header = "connection,cap_kw,owner,email\n"
const intervals_header = "connection,start,end,export_kw\n"
const half_hour = "2027-01-04T10:00:00Z,2027-01-04T10:30:00Z"

fn moment(text: Str) -> Moment { time.parse(text) else panic("it's a timestamp") }

fn findings_in(intervals: Str, connections: Str = "A,5,Ann,ann@x.test\nB,0,,") -> Findings {
  io.save("connections", connections_header + connections)
  io.save("intervals", intervals)
  find_breaches(["intervals"], read_connections("connections"), moment("2027-01-05T00:00:00Z"))
}

fn refusal(intervals: Str, connections: Str = "A,5,Ann,ann@x.test") -> Text {
  _ = findings_in(intervals, connections) catch e { return "{e}" }
  "accepted"
}

test "each interval is judged by its own connection's cap" {
  findings = findings_in("{intervals_header}A,{half_hour},5.000\nB,{half_hour},5\nC,{half_hour},9")
  expect findings.interval_count == 3
  expect findings.breaches.keys() == ["B"]
  expect findings.unknown_connections.keys() == ["C"]
}

test "a connection is missing only if none of the files has a row for it" {
  io.save("connections", connections_header + "A,5,,\nB,5,,\nC,5,,")
  io.save("first", "{intervals_header}C,{half_hour},0")
  io.save("second", "{intervals_header}A,{half_hour},0")
  io.save("third", intervals_header)
  findings = find_breaches(
    ["first", "second", "third"],
    read_connections("connections"),
    moment("2027-01-05T00:00:00Z"),
  )
  expect findings.missing_connections.keys() == ["B"]
}

test "a spreadsheet's file is read, whatever its offsets and the order of its columns" {
  header = "\u{feff}export_kw, note, end, start, connection\r\n"
  row = "6.5,\"a, b\", 2027-01-04T20:30:00+10:00, 2027-01-04T10:00:00Z, A\r\n"
  (start, end) = (moment("2027-01-04T10:00:00Z"), moment("2027-01-04T10:30:00Z"))
  expect findings_in(header + row).breaches.values() == [[Event { start, end, peak: 6.5, cap: 5 }]]
}

test "other columns are ignored, even if two of them have the same name" {
  header = "connection,start,quality,end,quality,export_kw\n"
  row = "A,2027-01-04T10:00:00Z,good,2027-01-04T10:30:00Z,good,6"
  expect findings_in(header + row).breaches.has("A")
}

type OtherColumn = quality | note | unnamed

test "other columns never change what's found" (first: List<OtherColumn>, last: List<OtherColumn>) {
  (names_before, names_after) = (first.map(column_name), last.map(column_name))
  header = (names_before + ["connection,start,end,export_kw"] + names_after).join(",")
  row = "{"9,".repeat(first.size)}A,{half_hour},6{",9".repeat(last.size)}"
  expect findings_in("{header}\n{row}") == findings_in("{intervals_header}A,{half_hour},6")
}

fn column_name(column: OtherColumn) -> Text {
  if column is :unnamed { "" } else { column.name }
}

table Note   | cell: Str    | is_one_line: Bool {
  plain      | "ok"         | true
  quoted     | `"a, ""b"""` | true
  lone_quote | `"`          | false
  with_lf    | "\"a\nb\""   | false
  with_cr_lf | "\"a\r\nb\"" | false
  with_cr    | "\"a\rb\""   | false
}

type Notes = List<Note> where 1 <= it.size <= 5

// The first note is the name of its column.
test "every line of an intervals file is judged, or the first that can't be is named" (
  notes: Notes,
) {
  var intervals = "connection,start,end,export_kw,{notes[0].cell}\n"
  for note in notes[1..] { intervals.add("A,{half_hour},6,{note.cell}\n") }
  if notes.find_where(note => not note.is_one_line) is some(index) {
    expect refusal(intervals).starts_with("\"intervals\": line {index + 1}: a quote isn't closed")
  } else {
    expect (findings_in(intervals).breaches.get("A")?.size else 0) == notes.size - 1
  }
}

test "every line of a connections file is read, or the first that can't be is named" (
  notes: Notes,
) {
  var listed = "connection,cap_kw,{notes[0].cell},owner,email\n"
  for index, note in notes[1..] { listed.add("N{index},5,{note.cell},,\n") }
  io.save("connections", listed)
  if notes.find_where(note => not note.is_one_line) is some(index) {
    expect read_connections("connections") fails error.Error(e)
      and "{e}".starts_with("\"connections\": line {index + 1}: a quote isn't closed")
  } else {
    expect read_connections("connections").size == notes.size - 1
  }
}

test "a column that's used can't appear twice" {
  header = "connection,start,end,export_kw,{each("export_kw", " export_kw")}\n"
  expect refusal(header + "A,{half_hour},1,9") != "accepted"
}

test "a bad interval is refused with its line" {
  (row, problem) = each(
    (",{half_hour},6", "connection can't be blank"),
    ("A,2027-01-04T10:00:00,2027-01-04T10:30:00Z,6", "start must be a date and time"),
    ("A,2027-01-04T10:00:00Z,2027-01-04T10:00:00Z,6", "the end isn't after the start"),
    ("A,2027-01-04T10:00:00Z,9999-01-04T10:30:00Z,6", "the interval ends in the future"),
    ("A,2027-01-03T09:00:00Z,2027-01-04T10:00:00.001Z,1", "the interval is longer than 25 hours"),
    ("C,2026-01-04T10:00:00Z,2027-01-04T10:30:00Z,6", "the interval is longer than 25 hours"),
    ("A,{half_hour}", "a row has a different number of cells than the header"),
    ("\"A,{half_hour},6", "a quote isn't closed"),
  )

  expect refusal("{intervals_header}A,{half_hour},1\n{row}\n")
    .starts_with("\"intervals\": line 3: {problem}")
}

test "a bad export holds back its connection's breaches, before and after it" {
  (export, problem) = each(
    ("-6", "must be at least 0"),
    ("", "is empty"),
    (" ", "is empty"),
    ("5.0000001", "must be a number with at most 6 decimal places"),
    ("n/a", "must be a number"),
    ("1e3", "must be a number"),
    ("99999999999999999999", "must be a number"),
  )

  rows = [
    "A,{half_hour},6",
    "A,{half_hour},{export}",
    "B,{half_hour},6",
    "A,{half_hour},x",
    "A,{half_hour},6",
  ]
  findings = findings_in(intervals_header + rows.join("\n"))
  expect findings.interval_count == 5 and findings.breaches.keys() == ["B"]
  expect findings.held_back.keys() == ["A"] and findings.missing_connections.is_empty()
  expect "{findings.held_back["A"]}".starts_with("\"intervals\": line 3: export_kw {problem}")
}

// The starts are crowded, so that most rows overlap, in clusters that may be far apart.
data Row {
  is_a: Bool,
  cluster: Int where 0 <= it < 4,
  start: Int where 0 <= it < 3,
  length: Int where 1 <= it <= 2,
  export: Int where 4 <= it <= 7,
}

type Rows = List<Row> where it.size <= 30

table Step  | length: Duration {
  tiny      | 1us
  odd       | 7s
  half_hour | 30m
  longest   | 750m
}

fn Row.times(self, step: Step) -> (Moment, Moment) {
  start = Moment.epoch() + step.length * ([-65, -1, 31, 63][@cluster] + @start)
  (start, start + step.length * @length)
}

test "a connection is held back exactly if two rows for one interval disagree about a breach" (
  rows: Rows,
  step: Step,
) {
  lines = rows.map(row => {
    (start, end) = row.times(step)
    "{if row.is_a { "A" } else { "B" }},{start},{end},{row.export}\n"
  })

  findings = findings_in(intervals_header + lines.join(""), "A,5,,\nB,6,,")
  for (id, cap) in [("A", 5), ("B", 6)] {
    own = rows.filter(row => row.is_a == (id == "A"))
    over = own.filter(row => row.export > cap)
    disputed = over.filter(row => {
      own.any(other => other.times(step) == row.times(step) and other.export != row.export)
    })

    expect findings.held_back.has(id) == not disputed.is_empty()
    expect (findings.breaches.get(id)?.size else 0)
      == if disputed.is_empty() { over.size } else { 0 }
    if findings.held_back.get(id) is some(problem) {
      expect disputed.any(row => "{problem}".ends_with(" {time.Timestamp.of(row.times(step).0)}"))
    }
  }
}

test "a bad export doesn't excuse anything else, in its row or a later one" {
  (cells, problem) = each(
    (",{half_hour}", "connection can't be blank"),
    ("A,soon,2027-01-04T10:30:00Z", "start must be a date and time"),
    ("A,2027-01-04T10:00:00Z,", "end is empty"),
    ("A,2027-01-04T10:00:00Z,2027-01-04T10:00:00Z", "the end isn't after the start"),
    ("A,2027-01-05T10:00:00Z,2027-01-05T10:30:00Z", "the interval ends in the future"),
    ("A,2026-01-04T10:00:00Z,2027-01-04T10:30:00Z", "the interval is longer than 25 hours"),
  )

  expect refusal("export_kw,connection,start,end\n,A,{half_hour}\n{each("", "x", "6")},{cells}")
    .starts_with("\"intervals\": line 3: {problem}")
}

test "a bad cap still stops the run" {
  expect refusal(intervals_header, "A,{each("", "-1", "x")},,")
    .starts_with(`"connections": line 2: cap_kw`)
}

test "an interval can last the whole day on which the clocks go back" {
  row = "A,2026-04-05T00:00:00+11:00,2026-04-06T00:00:00+10:00,6"
  expect findings_in(intervals_header + row).breaches.has("A")
}

test "a file without the right columns doesn't pass for a clean week" {
  expect refusal("") == `"intervals": there's no column connection`
  expect refusal("connection,start,end,export_kwh\n") == `"intervals": there's no column export_kw`
  expect refusal("connection,start,end,export_kwh\nA,{half_hour},6").contains("export_kw")
  expect refusal(intervals_header) == "accepted"
}

test "a connection can't have two caps" {
  expect refusal(intervals_header, "A,5,,\nA,6,,")
    == `"connections": line 3: connection A is listed twice`
}

test "damaged input is read or refused, and never panics" (position: u16, new_byte: u8) {
  var intervals = copy "{intervals_header}\"A\",{half_hour},6.25\r\n".bytes
  intervals[Int(position) % intervals.size] = new_byte
  _ = refusal(intervals.utf8_lossy())
}
