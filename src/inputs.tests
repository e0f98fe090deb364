import system { FakeDisk }
import time
import ./events { Event }
import ./findings { Findings, find_breaches }

with Fs, Disk, FileInfo, FileControl = FakeDisk.new()

pub const connections_header = "connection,cap_kw,owner,email\n"
pub const intervals_header = "connection,start,end,export_kw\n"
pub const half_hour = "2027-01-04T10:00:00Z,2027-01-04T10:30:00Z"

pub fn moment(text: Str) -> Moment { time.parse(text) else panic("it's a timestamp") }

pub fn findings_in(intervals: Str, connections: Str = "A,5,Ann,ann@x.test\nB,0,,") -> Findings {
  io.save("connections", connections_header + connections)
  io.save("intervals", intervals)
  find_breaches(["intervals"], read_connections("connections"), moment("2027-01-05T00:00:00Z"))
}

fn refusal(intervals: Str, connections: Str = "A,5,Ann,ann@x.test") -> Text {
  _ = findings_in(intervals, connections) catch e { return "{e}" }
  "accepted"
}

test "a spreadsheet's file is read, whatever its offsets and the order of its columns" {
  header = "\u{feff}export_kw, note, end, start, connection\r\n"
  row = "6.5,\"a, b\", 2027-01-04T20:30:00+10:00, 2027-01-04T10:00:00Z, A\r\n"
  (start, end) = (moment("2027-01-04T10:00:00Z"), moment("2027-01-04T10:30:00Z"))
  expect findings_in(header + row).breaches.values() == [[Event { start, end, peak: 6.5, cap: 5 }]]
}

test "other columns are ignored, even if two of them have the same name" {
  header = "connection,start,quality,end,quality,export_kw\n"
  row = "A,2027-01-04T10:00:00Z,good,2027-01-04T10:30:00Z,good,6"
  expect findings_in(header + row).breaches.has("A")
}

type OtherColumn = quality | note | unnamed

test "other columns never change what's found" (first: List<OtherColumn>, last: List<OtherColumn>) {
  (names_before, names_after) = (first.map(column_name), last.map(column_name))
  header = (names_before + ["connection,start,end,export_kw"] + names_after).join(",")
  row = "{"9,".repeat(first.size)}A,{half_hour},6{",9".repeat(last.size)}"
  expect findings_in("{header}\n{row}") == findings_in("{intervals_header}A,{half_hour},6")
}

fn column_name(column: OtherColumn) -> Text {
  if column is :unnamed { "" } else { column.name }
}

table Note   | cell: Str    | is_one_line: Bool {
  plain      | "ok"         | true
  quoted     | `"a, ""b"""` | true
  lone_quote | `"`          | false
  with_lf    | "\"a\nb\""   | false
  with_cr_lf | "\"a\r\nb\"" | false
  with_cr    | "\"a\rb\""   | false
}

type Notes = List<Note> where 1 <= it.size <= 5

// The first note is the name of its column.
test "every line of an intervals file is judged, or the first that can't be is named" (
  notes: Notes,
) {
  var intervals = "connection,start,end,export_kw,{notes[0].cell}\n"
  for note in notes[1..] { intervals.add("A,{half_hour},6,{note.cell}\n") }
  if notes.find_where(note => not note.is_one_line) is some(index) {
    expect refusal(intervals).starts_with("\"intervals\": line {index + 1}: a quote isn't closed")
  } else {
    expect (findings_in(intervals).breaches.get("A")?.size else 0) == notes.size - 1
  }
}

test "every line of a connections file is read, or the first that can't be is named" (
  notes: Notes,
) {
  var listed = "connection,cap_kw,{notes[0].cell},owner,email\n"
  for index, note in notes[1..] { listed.add("N{index},5,{note.cell},,\n") }
  io.save("connections", listed)
  if notes.find_where(note => not note.is_one_line) is some(index) {
    expect read_connections("connections") fails error.Error(e)
      and "{e}".starts_with("\"connections\": line {index + 1}: a quote isn't closed")
  } else {
    expect read_connections("connections").size == notes.size - 1
  }
}

test "a column that's used can't appear twice" {
  header = "connection,start,end,export_kw,{each("export_kw", " export_kw")}\n"
  expect refusal(header + "A,{half_hour},1,9") != "accepted"
}

test "a bad interval is refused with its line" {
  (row, problem) = each(
    (",{half_hour},6", "connection can't be blank"),
    ("A,2027-01-04T10:00:00,2027-01-04T10:30:00Z,6", "start must be a date and time"),
    ("A,2027-01-04T10:00:00Z,2027-01-04T10:00:00Z,6", "the end isn't after the start"),
    ("A,2027-01-04T10:00:00Z,9999-01-04T10:30:00Z,6", "the interval ends in the future"),
    ("A,2027-01-03T09:00:00Z,2027-01-04T10:00:00.001Z,1", "the interval is longer than 25 hours"),
    ("C,2026-01-04T10:00:00Z,2027-01-04T10:30:00Z,6", "the interval is longer than 25 hours"),
    ("A,{half_hour}", "a row has a different number of cells than the header"),
    ("\"A,{half_hour},6", "a quote isn't closed"),
  )

  expect refusal("{intervals_header}A,{half_hour},1\n{row}\n")
    .starts_with("\"intervals\": line 3: {problem}")
}

test "a bad export doesn't excuse anything else, in its row or a later one" {
  (cells, problem) = each(
    (",{half_hour}", "connection can't be blank"),
    ("A,soon,2027-01-04T10:30:00Z", "start must be a date and time"),
    ("A,2027-01-04T10:00:00Z,", "end is empty"),
    ("A,2027-01-04T10:00:00Z,2027-01-04T10:00:00Z", "the end isn't after the start"),
    ("A,2027-01-05T10:00:00Z,2027-01-05T10:30:00Z", "the interval ends in the future"),
    ("A,2026-01-04T10:00:00Z,2027-01-04T10:30:00Z", "the interval is longer than 25 hours"),
  )

  expect refusal("export_kw,connection,start,end\n,A,{half_hour}\n{each("", "x", "6")},{cells}")
    .starts_with("\"intervals\": line 3: {problem}")
}

test "a bad cap still stops the run" {
  expect refusal(intervals_header, "A,{each("", "-1", "x")},,")
    .starts_with(`"connections": line 2: cap_kw`)
}

test "a file without the right columns doesn't pass for a clean week" {
  expect refusal("") == `"intervals": there's no column connection`
  expect refusal("connection,start,end,export_kwh\n") == `"intervals": there's no column export_kw`
  expect refusal("connection,start,end,export_kwh\nA,{half_hour},6").contains("export_kw")
  expect refusal(intervals_header) == "accepted"
}

test "a connection can't have two caps" {
  expect refusal(intervals_header, "A,5,,\nA,6,,")
    == `"connections": line 3: connection A is listed twice`
}

test "damaged input is read or refused, and never panics" (position: u16, new_byte: u8) {
  var intervals = copy "{intervals_header}\"A\",{half_hour},6.25\r\n".bytes
  intervals[Int(position) % intervals.size] = new_byte
  _ = refusal(intervals.utf8_lossy())
}
