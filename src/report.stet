// Words events and notices for the compliance officer. Times are in UTC, as in the history file.
import system
import time
import unicode
import zone
import ./events { kilowatts_text }
import ./history { History }
import ./notices { Due, Notice }
import ./sending { Letter }

fn timestamp(moment: Moment) -> Text { "{time.Timestamp.of(moment)}" }

fn to_the_minute(moment: Moment) -> Text { zone.format("%Y-%m-%d %H:%M UTC", moment) }

pub fn letter_line(letter: Letter) -> Text {
  event = letter.due.event
  "{letter.due.level.title} to {letter.to} for {letter.connection}: "
    + "{timestamp(event.start)} to {timestamp(event.end)}, peak {kilowatts_text(event.peak)}"
}

pub fn due_line(connection: Str, due: Due) -> LogLine {
  system.unquoted_line("{due.level.title} for {connection} {timestamp(due.event.start)}")
}

pub fn unconfirmed_line(connection: Str, notice: Notice) -> LogLine {
  name = due_line(connection, Due { event: notice.event, level: notice.level })
  "unconfirmed: the {name} may have gone to {notice.to} at {to_the_minute(notice.at)}"
}

// Returns a row for each event. One has several notices if late data joined it to another.
pub fn history_table(past: History) -> Text {
  var rows: List<List<Text>> = [["CONNECTION", "START", "END", "PEAK", "CAP", "NOTICE"]]
  for connection, record in past.records {
    for event in events.merge(record.breaches) {
      statuses = record.notices.filter(notice => notice.event.touches(event)).map(status)
      rows.push([
        connection,
        timestamp(event.start),
        timestamp(event.end),
        kilowatts_text(event.peak),
        kilowatts_text(event.cap),
        if statuses.is_empty() { "owed" } else { statuses.join("; ") },
      ])
    }
  }

  unicode.format_table(rows, [])
}

fn status(notice: Notice) -> Text {
  "{notice.level.title} to {notice.to}, {notice.delivery.name} {to_the_minute(notice.at)}"
}
