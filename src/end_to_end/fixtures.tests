// The input files that the end-to-end tests give the tool.
import time
import server/scenarios { write_file }

pub const two_connections = """
  connection,cap_kw,owner,email
  A,5,Ann Lee,ann@home.test
  B,1.5,Bo Chan,bo@home.test
  """

pub const week_one = """
  connection,start,end,export_kw
  A,2027-02-25T11:00:00Z,2027-02-25T11:30:00Z,5
  A,2027-02-25T11:30:00Z,2027-02-25T12:00:00Z,5.2
  B,2027-02-25T11:30:00Z,2027-02-25T12:00:00Z,2
  A,2027-02-25T12:00:00Z,2027-02-25T12:30:00Z,6.25
  A,2027-02-25T12:30:00Z,2027-02-25T13:00:00Z,4
  """

pub const listed_ann = "N1001,5,Ann,ann@home.example"
pub const listed_bo = "N1002,5,Bo,bo@home.example"
pub const listed_cy = "N1003,5,Cy,cy@home.example"
pub const listed_di = "N1004,5,Di,di@home.example"

pub fn write_connections(rows: [Text]) {
  write_file("connections.csv", "connection,cap_kw,owner,email\n" + rows.join("\n"))
}

pub fn write_intervals(name: Str, rows: [Text]) {
  write_file(name, "connection,start,end,export_kw\n" + rows.map(row => "{row}\n").join(""))
}

// Writes a file in which A is over its cap from `start` to `end`, and B isn't.
pub fn write_breach(name: Str, start: Str, end: Str) {
  write_intervals(name, ["A,{start}:00Z,{end}:00Z,7", "B,{start}:00Z,{end}:00Z,0"])
}

// Day 0 is the one on which the machine starts.
pub fn midnight(day: Int) -> Moment {
  (time.parse("2027-03-01T00:00:00Z") else panic("it's a timestamp")) + 24h * day
}

// These days are counted from sixty days earlier, so that they have passed.
pub fn noon(day: Int) -> Moment { midnight(day) - 24h * 60 + 12h }

// Writes days.csv, in which A has an event at noon on each of `count` days, and B has none.
pub fn write_days(count: Size) {
  rows = List.filled_by(count, day => "A,{noon(day)},{noon(day) + 1h},7")
  write_intervals("days.csv", rows + ["B,{noon(0)},{noon(1)},0"])
}
