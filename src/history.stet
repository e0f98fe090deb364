// The history is a list of entries that only grows. Replaying them gives each connection's record.
import error
import io
import json { Json }
import ./events { Event }
import ./notices { Level, Notice, Record }

// Each `sending` is followed by a `sent` or a `not_sent`, unless the outcome was never learned.
pub type Entry = breach(Breach) | sending(Attempt) | sent(Outcome) | not_sent(Outcome)

pub Entry is Json {
  tag = :member("type")
  is_saved = true
}

pub data Breach { connection: Text, event: Event }
pub data Attempt { connection: Text, event: Event, level: Level, to: Text, at: Moment }

// `start` is that of the attempt's event.
pub data Outcome { connection: Text, start: Moment, at: Moment, note: Text? = none }

pub table Conflict    | message: LogLine {
  already_notified    | "the event already has a notice"
  nothing_unconfirmed | "there's no such unconfirmed notice"
}

pub Conflict is Shown {
  fn text(self) -> LogLine { @message }
}

pub port Journal {
  // The entry survives a power cut once this has returned `:saved`.
  append(entry: Entry) keeps within forever -> saved | failed(io.Error)
}

pub type History { pub readonly records: Map<Text, Record> = Map() }

pub fn History.new() -> History { History {} }

pub fn History.owed_count(self) -> Int {
  var count = 0
  for _, record in @records { count += record.due().size }
  count
}

// Returns each unconfirmed notice with its connection.
pub fn History.unconfirmed(self) -> List<(Text, Notice)> {
  var found = List<(Text, Notice)>()
  for connection, record in @records {
    for notice in record.notices {
      if notice.delivery is :unconfirmed { found.push((connection, notice)) }
    }
  }

  found
}

// Returns the entries that would record these breaches, leaving out what's already recorded.
pub fn History.news_in(self, breaches: Map<Text, List<Event>>) -> List<Entry> {
  var entries = List<Entry>()
  for connection, found in breaches {
    known = if @records.get(connection) is some(record) {
      events.merge(record.breaches)
    } else {
      []
    }

    for event in events.merge(found) {
      if not known.any(past => past.includes(event)) {
        entries.push(:breach(Breach { connection, event }))
      }
    }
  }

  entries
}

// Adds the entry here and in the journal. The run has to stop if this fails.
pub fn History.save(edit self, entry: Entry) {
  claim if succeeds { last Journal.append(entry) returned :saved }

  @apply(entry)
  match Journal.append(entry) {
    :saved => {}
    :failed(reason) => fail reason
    :timed_out | :canceled | :malformed => fail error.other("the history wasn't saved")
  }
}

// Records what a person found out about an unconfirmed notice.
pub fn History.settle(edit self, connection: Str, start: Moment, was_sent: Bool, now: Moment) {
  record = @records.get(connection) else fail Conflict.nothing_unconfirmed
  attempted_at = record.notices[unconfirmed_index(record, start)].at
  outcome = Outcome { connection, start, at: now, note: "settled by hand at {now}" }

  // The thirty days run from when the owner got the notice, and not from when it was settled.
  @save(if was_sent { :sent(Outcome { ..outcome, at: attempted_at }) } else { :not_sent(outcome) })
}

pub fn History.apply(edit self, entry: Entry) {
  match entry {
    :breach(breach) => {
      @records.get_or_insert(breach.connection, Record {}).breaches.push(breach.event)
    }
    :sending(attempt) => {
      Attempt { connection, event, level, to, at } = attempt
      edit record = @records.get_or_insert(connection, Record {})
      if record.has_notice_for(event) { fail Conflict.already_notified }
      record.notices.push(Notice { event, level, to, at, delivery: :unconfirmed })
    }
    :sent(outcome) => {
      edit record = @records.get(outcome.connection) else fail Conflict.nothing_unconfirmed
      edit notice = record.notices[unconfirmed_index(record, outcome.start)]
      (notice.delivery, notice.at) = (:sent, outcome.at)
    }
    :not_sent(outcome) => {
      edit record = @records.get(outcome.connection) else fail Conflict.nothing_unconfirmed
      _ = record.notices.remove(unconfirmed_index(record, outcome.start))
    }
  }
}

fn unconfirmed_index(record: Record, start: Moment) -> Int {
  record.notices.find_last_where(notice => {
    notice.delivery is :unconfirmed and notice.event.start == start
  }) else fail Conflict.nothing_unconfirmed
}
