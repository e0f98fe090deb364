// Words the history for the compliance officer. Times are in UTC, as they are in the history file.
import time
import unicode
import ./events { kilowatts_text }
import ./history { History }
import ./notices { Notice }

pub fn timestamp(moment: Moment) -> Text { "{time.Timestamp.of(moment)}" }

// Returns a row for each event. One has several notices if late data joined it to another.
pub fn history_table(past: History) -> Text {
  var rows: List<List<Text>> = [["CONNECTION", "START", "END", "PEAK", "CAP", "NOTICE"]]
  for connection, record in past.records {
    for event in events.merge(record.breaches) {
      statuses = record.notices.filter(notice => notice.event.touches(event)).map(status)
      rows.push([
        connection,
        timestamp(event.start),
        timestamp(event.end),
        kilowatts_text(event.peak),
        kilowatts_text(event.cap),
        if statuses.is_empty() { "owed" } else { statuses.join("; ") },
      ])
    }
  }

  unicode.format_table(rows, [])
}

fn status(notice: Notice) -> Text {
  "{notice.level.title} to {notice.to}, {notice.delivery.name} {timestamp(notice.at)}"
}
