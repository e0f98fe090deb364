// Reads the two kinds of CSV file: the connections, and their meters' intervals. It's
// findings.stet that judges the intervals.
import csv
import error
import io
import ./events { Kilowatts }

pub type ConnectionId = Text where not it.is_empty(), "can't be blank"

// `email` is checked only when a notice is due, so that one bad address doesn't stop a whole run.
pub data Connection { id: ConnectionId, cap: Kilowatts, owner: Text, email: Text }
Connection is csv.Csv { id as "connection", cap as "cap_kw" }

pub type Connections = Map<Text, Connection>

data IntervalRow<T> { connection: ConnectionId, start: Moment, end: Moment, export: T }
IntervalRow<T: csv.Csv> is csv.Csv { export as "export_kw" }

// A bad export says where it is, and what's wrong with it.
pub type Export = measured(Kilowatts) | bad(LogLine)
pub data Interval { connection: ConnectionId, start: Moment, end: Moment, export: Export }

// Stops the reading at a row. The reader adds the file's name and the line.
pub data BadRow { problem: LogLine }

pub fn read_connections(path: Path) -> Connections {
  // Each connection is filed under its own name.
  claim if succeeds {
    every id, connection in result { connection.id == id }
  }

  var connections = Connections()
  for_each_row<Connection>(path, (_, cells) => {
    connection = cells.decode<Connection>(trimmed)
    if connections.has(connection.id) {
      fail BadRow { problem: "connection {connection.id} is listed twice" }
    }

    connections[connection.id] = connection
  })

  connections
}

pub fn for_each_interval(path: Path, handle: fn(Interval) fails BadRow) {
  for_each_row<IntervalRow<Text>>(path, (file, cells) => handle(read_interval(file, cells)))
}

fn read_interval(file: Str, cells: csv.LineReader) -> Interval {
  row = cells.decode<IntervalRow<Kilowatts>>(trimmed) catch e {
    // If the row can be read with any text as its export, then only the export was wrong.
    return cells.decode<IntervalRow<Text>>(trimmed).with_export(:bad(describe(file, e)))
  }

  export = row.export
  row.with_export(:measured(export))
}

fn IntervalRow.with_export(take self, take export: Export) -> Interval {
  Interval { connection: take @connection, start: @start, end: @end, export }
}

const trimmed = csv.RecordOptions { trim_cells: true }

fn describe(file: Str, e: csv.RecordError) -> LogLine {
  "{file}: line {e.line}: {e.column} {e.message}"
}

// `handle` gets the file's name and each row. The file has to have the columns of `T`.
fn for_each_row<T: csv.Csv>(
  path: Path,
  handle: fn(Str, csv.LineReader) fails BadRow | csv.RecordError,
) {
  file = io.reader(path)
  name = file.name

  // Only the columns that are used need names of their own, which is checked below.
  header_rules = csv.HeaderRules { duplicate_names: :first }
  var rows = csv.named_line_reader_with(csv.Options { header_rules })
  file.each_line(line => match rows.add_line(line) {
    // If a cell could have line breaks, two stray quotes would make one of all the rows between
    // them.
    :row | :need_input if rows.is_mid_row() or line.has('\r') => {
      fail error.other("{name}: line {rows.line}: a quote isn't closed before the end of the line")
    }
    :row => handle(name, rows) catch e {
      fail match e {
        BadRow(bad) => error.other("{name}: line {rows.line}: {bad.problem}")
        csv.RecordError(misfit) => error.other("{describe(name, misfit)}")
      }
    }
    :need_input => {}
    :invalid(kind) => fail error.other("{name}: line {rows.error_line()}: {kind.message()}")
  })

  if rows.end() is :invalid(kind) {
    fail error.other("{name}: line {rows.error_line()}: {kind.message()}")
  }

  // A file with no rows gets this far whatever its header is, and mustn't pass for a clean week.
  for column in csv.column_names<T>() {
    count = rows.names.count(header => header.trim() == column)
    if count == 0 { fail error.other("{name}: there's no column {column}") }
    if count > 1 { fail error.other("{name}: two columns are named {column}") }
  }
}
