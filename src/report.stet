// Words events and notices for the compliance officer. Times are in UTC, as in the history file.
import printf
import system
import time
import unicode
import zone
import ./events { Event, kilowatts_text }
import ./findings { HoldReason }
import ./history { History }
import ./notices { DisconnectionNotice, Email, Notice, Notices, Record, email_level }
import ./sending { Letter }

fn timestamp(moment: Moment) -> Text { "{time.Timestamp.of(moment)}" }

fn to_the_minute(moment: Moment) -> Text { zone.format("%Y-%m-%d %H:%M UTC", moment) }

pub fn events_text(count: Int) -> Text { count.with_noun("event") }

pub fn letter_line(letter: Letter) -> Text {
  "{email_level(letter.dues).title} to {letter.to} for {letter.connection}: "
    + events_text(letter.dues.size)
}

pub fn notice_line(notice: Notice) -> Text { "{notice.level.title}: {figures(notice.event)}" }

pub fn withdrawal_line(connection: Str, event: Event) -> Text {
  "withdrew {printf.replace_control_chars(connection)}: {figures(event)}"
}

fn figures(event: Event) -> Text {
  "{timestamp(event.start)} to {timestamp(event.end)}, peak {kilowatts_text(event.peak)}"
}

pub fn event_name(connection: Str, event: Event) -> LogLine {
  system.unquoted_line("event for {connection} {timestamp(event.start)}")
}

pub fn email_name(connection: Str, dues: Notices) -> LogLine {
  start = timestamp(dues[0].event.start)
  system.unquoted_line(
    "{email_level(dues).title} for {connection} {start} ({events_text(dues.size)})"
  )
}

pub fn unconfirmed_line(connection: Str, email: Email) -> LogLine {
  name = email_name(connection, email.notices)
  "unconfirmed: the {name} may have gone to {email.to} at {to_the_minute(email.at)}"
}

pub fn groundless_line(connection: Str, given: DisconnectionNotice) -> LogLine {
  name = event_name(connection, given.event)
  "the disconnection notice to {given.to} about the {name} is now without grounds"
}

pub fn hold_text(reason: HoldReason) -> LogLine {
  match reason {
    :bad_export(problem) => problem
    :disagreement(start) => disagreement_text(start)
    :both(problem, start) => "{problem}, and {disagreement_text(start)}"
  }
}

fn disagreement_text(start: Moment) -> LogLine {
  system.unquoted_line("two exports disagree for the interval from {timestamp(start)}")
}

// Returns a row for each event. One has several notices if late data joined it to another.
pub fn history_table(past: History) -> Text {
  var rows: List<List<Text>> = [["CONNECTION", "START", "END", "PEAK", "CAP", "NOTICE"]]
  for connection, record in past.records {
    groundless = Set.of(record.groundless())
    for event in events.merge(record.breaches) {
      rows.push([
        connection,
        timestamp(event.start),
        timestamp(event.end),
        kilowatts_text(event.peak),
        kilowatts_text(event.cap),
        status_text(record, event, groundless),
      ])
    }
  }

  unicode.format_table(rows, [])
}

fn status_text(record: Record, event: Event, groundless: Set<DisconnectionNotice>) -> Text {
  match record.status_of(event) {
    :owed => "owed"
    :emailed_before_withdrawal => "emailed before it was withdrawn"
    :notified => {
      var given = List<Text>()
      for email in record.emails {
        for notice in email.notices_for(event) {
          given.push(notice_text(notice, email, groundless))
        }
      }

      given.join("; ")
    }
  }
}

fn notice_text(notice: Notice, email: Email, groundless: Set<DisconnectionNotice>) -> Text {
  is_groundless = groundless.has(DisconnectionNotice { event: notice.event, to: email.to })
  "{notice.level.title} to {email.to}, {email.delivery.name} {to_the_minute(email.at)}"
    + if is_groundless { ", now without grounds" } else { "" }
}
