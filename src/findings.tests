import io
import system { FakeDisk }
import ./inputs {
  connections_header, findings_in, half_hour, intervals_header, moment, read_connections,
}

with Fs, Disk, FileInfo, FileControl = FakeDisk.new()

test "each interval is judged by its own connection's cap" {
  findings = findings_in("{intervals_header}A,{half_hour},5.000\nB,{half_hour},5\nC,{half_hour},9")
  expect findings.interval_count == 3
  expect findings.breaches.keys() == ["B"]
  expect findings.unknown_connections.keys() == ["C"]
}

test "a connection is missing only if none of the files has a row for it" {
  io.save("connections", connections_header + "A,5,,\nB,5,,\nC,5,,")
  io.save("first", "{intervals_header}C,{half_hour},0")
  io.save("second", "{intervals_header}A,{half_hour},0")
  io.save("third", intervals_header)
  findings = find_breaches(
    ["first", "second", "third"],
    read_connections("connections"),
    moment("2027-01-05T00:00:00Z"),
  )
  expect findings.missing_connections.keys() == ["B"]
}

test "an interval can last the whole day on which the clocks go back" {
  row = "A,2026-04-05T00:00:00+11:00,2026-04-06T00:00:00+10:00,6"
  expect findings_in(intervals_header + row).breaches.has("A")
}

test "a bad export holds back its connection's breaches, before and after it" {
  (export, problem) = each(
    ("-6", "must be at least 0"),
    ("", "is empty"),
    (" ", "is empty"),
    ("5.0000001", "must be a number with at most 6 decimal places"),
    ("n/a", "must be a number"),
    ("1e3", "must be a number"),
    ("99999999999999999999", "must be a number"),
  )

  rows = [
    "A,{half_hour},6",
    "A,{half_hour},{export}",
    "B,{half_hour},6",
    "A,{half_hour},x",
    "A,{half_hour},6",
  ]
  findings = findings_in(intervals_header + rows.join("\n"))
  expect findings.interval_count == 5 and findings.breaches.keys() == ["B"]
  expect findings.held_back.keys() == ["A"] and findings.missing_connections.is_empty()
  expect findings.held_back["A"] is :bad_export(found)
    and "{found}".starts_with("\"intervals\": line 3: export_kw {problem}")
}

// The starts are crowded, so that most rows overlap, in clusters that may be far apart.
data Row {
  is_a: Bool,
  cluster: Int where 0 <= it < 4,
  start: Int where 0 <= it < 3,
  length: Int where 1 <= it <= 2,
  export: Int where 4 <= it <= 7,
}

type Rows = List<Row> where it.size <= 30

table Step  | length: Duration {
  tiny      | 1us
  odd       | 7s
  half_hour | 30m
  longest   | 750m
}

fn Row.times(self, step: Step) -> (Moment, Moment) {
  start = Moment.epoch() + step.length * ([-65, -1, 31, 63][@cluster] + @start)
  (start, start + step.length * @length)
}

test "a connection is held back exactly if two rows for one interval disagree about a breach" (
  rows: Rows,
  step: Step,
) {
  lines = rows.map(row => {
    (start, end) = row.times(step)
    "{if row.is_a { "A" } else { "B" }},{start},{end},{row.export}\n"
  })

  findings = findings_in(intervals_header + lines.join(""), "A,5,,\nB,6,,")
  for (id, cap) in [("A", 5), ("B", 6)] {
    own = rows.filter(row => row.is_a == (id == "A"))
    over = own.filter(row => row.export > cap)
    disputed = over.filter(row => {
      own.any(other => other.times(step) == row.times(step) and other.export != row.export)
    })

    expect findings.held_back.has(id) == not disputed.is_empty()
    expect (findings.breaches.get(id)?.size else 0)
      == if disputed.is_empty() { over.size } else { 0 }
    if findings.held_back.get(id) is some(reason) {
      expect disputed.any(row => reason == :disagreement(row.times(step).0))
    }
  }
}
