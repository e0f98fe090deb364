// Writes history lines by hand, so that the tests hold the file's format to what's already saved.
// Times are in 2026 and in UTC, as in "03-02T10:00". An owner such as "ann" is at home.example.

pub type Kilowatts = Decimal(6)

pub data SavedEvent {
  connection: Text,
  start: Text,
  end: Text,
  peak: Kilowatts = 6,
  cap: Kilowatts = 5,
  level: Text = "warning",  // that of its notice, if it gets one
}

// Returns an event from 10:00 to 10:30 on a day such as "03-02".
pub fn half_hour(
  connection: Str,
  day: Str,
  peak: Kilowatts = 6,
  level: Str = "warning",
) -> SavedEvent {
  SavedEvent { connection, start: "{day}T10:00", end: "{day}T10:30", peak, level }
}

pub fn recorded(event: SavedEvent) -> Text { line("breach", event.connection, [event.figures()]) }

pub fn withdrawn(event: SavedEvent, at: Str = "03-10T09:00") -> Text {
  line("withdrawn", event.connection, [event.figures(), time("at", at)])
}

// Records the events, and one email about them.
pub fn emailed(given: [SavedEvent], to: Str, at: Str, is_confirmed: Bool = true) -> Text {
  given.map(event => recorded(event)).join("")
    + drafted(given)
    + attempted(given[0].connection, given.size, to, at)
    + if is_confirmed { sent(given[0], at) } else { "" }
}

// Does the same for one event, with the `sending` line that earlier versions saved.
pub fn emailed_in_old_form(event: SavedEvent, to: Str, at: Str, is_confirmed: Bool = true) -> Text {
  members = [event.figures(), text("level", event.level), address(to), time("at", at)]
  recorded(event)
    + line("sending", event.connection, members)
    + if is_confirmed { sent(event, at) } else { "" }
}

pub fn warned_on_3_march(connection: Str, to: Str) -> Text {
  emailed_in_old_form(half_hour(connection, "03-02"), to, "03-03T09:00")
}

pub fn drafted(given: [SavedEvent]) -> Text {
  List
    .filled_by(given.size, position => {
      event = given[position]
      members = ["\"position\":{position}", event.figures(), text("level", event.level)]
      line("draft", event.connection, members)
    })
    .join("")
}

pub fn attempted(connection: Str, count: Int, to: Str, at: Str) -> Text {
  line("sending_draft", connection, ["\"count\":{count}", address(to), time("at", at)])
}

fn sent(event: SavedEvent, at: Str) -> Text {
  line("sent", event.connection, [time("start", event.start), time("at", at)])
}

pub fn not_sent(event: SavedEvent, at: Str, note: Str) -> Text {
  line("not_sent", event.connection, [
    time("start", event.start),
    time("at", at),
    text("note", note),
  ])
}

fn SavedEvent.figures(self) -> Text {
  times = "{time("start", @start)},{time("end", @end)}"
  "\"event\":\{{times},\"peak_kw\":{@peak},\"cap_kw\":{@cap}\}"
}

fn line(kind: Str, connection: Str, members: [Text]) -> Text {
  "\{{text("type", kind)},{text("connection", connection)},{members.join(",")}\}\n"
}

fn address(owner: Str) -> Text { text("to", "{owner}@home.example") }

// The seconds may be left out.
fn time(name: Str, value: Str) -> Text {
  text(name, if value.count(":") == 1 { "2026-{value}:00.000Z" } else { "2026-{value}Z" })
}

fn text(name: Str, value: Str) -> Text { "\"{name}\":\"{value}\"" }
