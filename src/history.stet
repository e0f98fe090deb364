// The history is a list of entries that only grows. Replaying them gives each connection's record.
import error
import io
import json { Json }
import ./events { Event, is_during }
import ./notices {
  DisconnectionNotice, Email, Level, Notice, Notices, Record, has_no_repeats, is_in_order,
}
import ./sending_order { SendingOrder }

// An email is saved as a `draft` for each notice, and then one `sending_draft`. So no entry grows
// with the email, and until that last one is saved, all of its events are still owed. A `sent` or a
// `not_sent` follows, unless the outcome was never learned.
pub type Entry =
  | breach(Breach)
  | draft(DraftItem)
  | sending_draft(Attempt)
  | sending(SingleAttempt)  // a whole email of one notice, as earlier versions saved it
  | sent(Outcome)
  | not_sent(Outcome)
  | withdrawn(Withdrawal)

pub Entry is Json {
  tag = :member("type")
  is_saved = true
}

pub data Breach { connection: Text, event: Event }

// Position 0 starts a new draft, in place of any that a run left when it was cut off.
pub data DraftItem { connection: Text, position: Size, event: Event, level: Level }

// `count` is the size of the draft, so that a line that's gone missing is noticed.
pub data Attempt { connection: Text, count: Size, to: Text, at: Moment }
pub data SingleAttempt { connection: Text, event: Event, level: Level, to: Text, at: Moment }

// `start` is that of any one of the email's events. `note` has the relay's reason for not sending
// it, or says that a person settled it.
pub data Outcome { connection: Text, start: Moment, at: Moment, note: Text? = none }

// This is for a `sent`. One that has no note is the relay's own word that it accepted the email.
pub fn Outcome.was_settled_by_hand(self) -> Bool { @note is not none }

// `event` is the whole event, as its breaches merged at the time.
pub data Withdrawal { connection: Text, event: Event, at: Moment }

pub table Conflict    | message: LogLine {
  already_notified    | "the event already has a notice"
  nothing_unconfirmed | "there's no such unconfirmed notice"
  broken_draft        | "the email's events are missing or out of order"
  no_such_event       | "there's no such event for that connection"
  unsettled           | "an email about the event is unconfirmed, so settle that first"
}

pub Conflict is Shown {
  fn text(self) -> LogLine { @message }
}

pub port Journal {
  // The entry survives a power cut once this has returned `:saved`.
  append(entry: Entry) keeps within forever -> saved | failed(io.Error)
}

pub type History {
  pub readonly records: Map<Text, Record> = Map(),
  pub readonly sending_order: SendingOrder = SendingOrder(),
}
  // No two of a connection's standing notices are about the same moment, or breaches that touch.
  claim every _, record in @records { has_no_repeats(record.emails) and is_in_order(record.draft) }
  // Only a withdrawal forgets a breach, or an email that was sent, and nothing else changes what
  // was withdrawn. `apply` and `save` claim this of every other entry.
  claim every method except [apply, save, withdraw] { @remembers(old self) }

spec fn History.remembers(self, was: History) -> Bool {
  every connection: Text { remembers(@record_of(connection), was.record_of(connection)) }
}

spec fn remembers(now: Record, was: Record) -> Bool {
  was.breaches.is_prefix_of(now.breaches)
    and now.has_withdrawals_of(was)
    and every email in was.emails { email.delivery is :unconfirmed or now.emails.has(email) }
}

pub fn History.new() -> History { History {} }

// A connection that the history doesn't mention has an empty record.
pub spec fn History.record_of(self, connection: Str) -> Record {
  @records.get(connection) else Record {}
}

// Returns true if each email in `was` is still here, unchanged, and so is each withdrawal.
pub spec fn History.keeps_notices_of(self, was: History) -> Bool {
  every connection: Text {
    was.record_of(connection).emails.is_prefix_of(@record_of(connection).emails)
      and @record_of(connection).has_withdrawals_of(was.record_of(connection))
  }
}

pub spec fn History.has_breaches_of(self, was: History) -> Bool {
  every connection: Text {
    @record_of(connection).breaches == was.record_of(connection).breaches
  }
}

spec fn Entry.connection(self) -> Text {
  match self {
    :breach(breach) => breach.connection
    :draft(item) => item.connection
    :sending_draft(attempt) => attempt.connection
    :sending(attempt) => attempt.connection
    :sent(outcome) | :not_sent(outcome) => outcome.connection
    :withdrawn(withdrawal) => withdrawal.connection
  }
}

// Returns true if the email is unconfirmed, and gave `start` for one of its events.
spec fn is_unconfirmed(email: Email, start: Moment) -> Bool {
  email.delivery is :unconfirmed and any notice in email.notices { notice.event.start == start }
}

// Returns true if the entry may be added to its connection's record.
spec fn Entry.fits(self, record: Record) -> Bool {
  match self {
    :breach(_) => true
    :draft(item) => item.position == 0
      or (item.position == record.draft.size
        and record.draft[item.position - 1].event.end < item.event.start)
    :sending_draft(attempt) => 0 < attempt.count == record.draft.size
      and every notice in record.draft { record.is_apart_from_standing_notices(notice.event) }
    :sending(attempt) => record.is_apart_from_standing_notices(attempt.event)
    :sent(outcome) | :not_sent(outcome) => {
      any email in record.emails { is_unconfirmed(email, outcome.start) }
    }
    :withdrawn(Withdrawal { event, .. }) =>
      events.merge(record.breaches).has(event) and record.is_settled(event)
  }
}

// Returns true if the entry takes its connection's breaches, emails and draft from `was` to `now`.
spec fn Entry.leads(self, was: Record, now: Record) -> Bool {
  match self {
    :breach(breach) => {
      now.breaches == was.breaches + [breach.event]
        and now.emails == was.emails
        and now.draft == was.draft
    }
    :draft(DraftItem { position, event, level, .. }) => {
      now.breaches == was.breaches
        and now.emails == was.emails
        and now.draft == was.draft.first_items(position) + [Notice { event, level }]
    }
    :sending_draft(Attempt { to, at, .. }) =>
      adds_email(now, was, was.draft, to, at) and now.draft.is_empty()
    :sending(SingleAttempt { event, level, to, at, .. }) => {
      adds_email(now, was, [Notice { event, level }], to, at) and now.draft == was.draft
    }
    :sent(outcome) => now.breaches == was.breaches
      and now.draft == was.draft
      and any index, email in was.emails {
        is_unconfirmed(email, outcome.start)
          and now.emails
            == was.emails.with_item_at(index, Email { ..email, delivery: :sent, at: outcome.at })
      }
    :not_sent(outcome) => now.breaches == was.breaches
      and now.draft == was.draft
      and any index, email in was.emails {
        is_unconfirmed(email, outcome.start) and now.emails == was.emails.without(index)
      }
    :withdrawn(withdrawal) => now.is_rest_of(was, withdrawal.event)
  }
}

// Returns true if `now` has the breaches and emails of `was`, and then this one as unconfirmed.
spec fn adds_email(now: Record, was: Record, given: [Notice], to: Str, at: Moment) -> Bool {
  now.breaches == was.breaches
    and now.emails.last() is some(email)
    and now.emails == was.emails + [email]
    and email.notices == given
    and email.to == to
    and email.at == at
    and email.delivery is :unconfirmed
}

// Returns true if the records are those of `was` with the entry added, and no other change. It says
// nothing of the sending order, which is only tested.
pub spec fn History.follows(self, was: History, entry: Entry) -> Bool {
  connection = entry.connection()
  (before, now) = (was.record_of(connection), @record_of(connection))
  entry.leads(before, now)
    and (entry is :withdrawn(_) or now.has_withdrawals_of(before))
    and every other: Text {
      other == connection or @records.get(other) == was.records.get(other)
    }
}

pub fn History.owed_count(self) -> Int {
  claim (result == 0) == every _, record in @records { record.owed_events().is_empty() }

  var count = 0
  for _, record in @records { count += record.owed_events().size }
  count
}

// Returns each unconfirmed email with its connection.
pub fn History.unconfirmed(self) -> List<(Text, Email)> {
  claim every connection, record in @records {
    every email in record.emails { email.delivery is :sent or result.has((connection, email)) }
  }

  claim every (connection, email) in result {
    email.delivery is :unconfirmed and @record_of(connection).emails.has(email)
  }

  var found = List<(Text, Email)>()
  for connection, record in @records {
    for email in record.emails {
      if email.delivery is :unconfirmed { found.push((connection, email)) }
    }
  }

  found
}

// Returns the entries that would record these breaches, leaving out what's already recorded, and
// any event that has the very figures of a withdrawn one.
pub fn History.news_in(self, breaches: Map<Text, List<Event>>) -> List<Entry> {
  // Each event is either news, or was withdrawn, or is inside one that's recorded with as high a
  // peak.
  claim every connection, found in breaches {
    every event in events.merge(found) {
      result.has(:breach(Breach { connection, event }))
        or @record_of(connection).withdrawn.has(event)
        or any past in events.merge(@record_of(connection).breaches) { past.includes(event) }
    }
  }

  // Nothing else is news, so a rerun adds nothing, and no withdrawn event comes back.
  claim every entry in result {
    entry is :breach(breach)
      and breaches.get(breach.connection) is some(found)
      and events.merge(found).has(breach.event)
      and not @record_of(breach.connection).withdrawn.has(breach.event)
      and every past in events.merge(@record_of(breach.connection).breaches) {
        not past.includes(breach.event)
      }
  }

  var entries = List<Entry>()
  for connection, found in breaches {
    record = @records.get(connection) else Record {}
    known = events.merge(record.breaches)
    for event in events.merge(found) {
      if not record.withdrawn.has(event) and not known.any(past => past.includes(event)) {
        entries.push(:breach(Breach { connection, event }))
      }
    }
  }

  entries
}

// Returns true if each connection is in breach at just the moments that it is in `was`, or in
// an event of `found` that wasn't withdrawn.
pub spec fn History.has_gained(self, was: History, found: Map<Text, List<Event>>) -> Bool {
  every connection: Text {
    every moment: Moment {
      is_during(@record_of(connection).breaches, moment)
        == (is_during(was.record_of(connection).breaches, moment)
          or is_found(was.record_of(connection), found.get(connection) else [], moment))
    }
  }
}

spec fn is_found(record: Record, found: [Event], moment: Moment) -> Bool {
  any event in events.merge(found) {
    event.start <= moment < event.end and not record.withdrawn.has(event)
  }
}

// Saves whatever the history lacks of these breaches, which are by connection.
pub fn History.save_breaches(edit self, breaches: Map<Text, List<Event>>) {
  claim if succeeds { @has_gained(old self, breaches) }

  // No peak is lost either.
  claim if succeeds {
    every connection, found in breaches {
      every event in events.merge(found) {
        @record_of(connection).breaches.has(event)
          or (old self).record_of(connection).withdrawn.has(event)
          or any past in events.merge((old self).record_of(connection).breaches) {
            past.includes(event)
          }
      }
    }
  }

  claim every connection: Text {
    @record_of(connection).emails == (old self).record_of(connection).emails
  }

  // Only news is saved.
  claim before History.save(_, entry) {
    any History.news_in(known, _) returned entries {
      identical(known, old self) and entries.has(entry)
    }
  }

  spec was = self
  news = @news_in(breaches)

  // Each moment that was found is either in the news, or already recorded.
  prove every connection, found in breaches {
    every moment: Moment {
      if is_found(was.record_of(connection), found, moment) {
        reports(news, connection, moment) or is_during(was.record_of(connection).breaches, moment)
      }
    }
  }

  for at, entry in news {
    invariant every connection: Text {
      @record_of(connection).emails == was.record_of(connection).emails
    }

    invariant every connection: Text {
      every moment: Moment {
        is_during(@record_of(connection).breaches, moment)
          == (is_during(was.record_of(connection).breaches, moment)
            or reports(news[..at], connection, moment))
      }
    }

    invariant every saved in news[..at] {
      if saved is :breach(breach) { @record_of(breach.connection).breaches.has(breach.event) }
    }

    @save(entry)
  }
}

// Returns true if one of the entries says that the connection was in breach at that moment.
spec fn reports(entries: [Entry], connection: Text, moment: Moment) -> Bool {
  any entry in entries {
    entry is :breach(breach)
      and breach.connection == connection
      and breach.event.start <= moment < breach.event.end
  }
}

// Adds the entry here and in the journal. The run has to stop if this fails.
pub fn History.save(edit self, entry: Entry) {
  claim if succeeds {
    last Journal.append(entry) returned :saved and @follows(old self, entry)
  }

  claim if fails { identical(self, old self) or @follows(old self, entry) }
  claim entry is :withdrawn(_) or @remembers(old self)

  // The journal gets only this entry, once, and only if replaying it will work.
  claim Journal.append.calls.size <= 1
  claim before Journal.append(saved) {
    saved == entry and entry.fits((old self).record_of(entry.connection()))
  }

  @apply(entry)
  match Journal.append(entry) {
    :saved => {}
    :failed(reason) => fail reason
    :timed_out | :canceled | :malformed => fail error.other("the history wasn't saved")
  }
}

// Records what a person found out about an unconfirmed email.
pub fn History.settle(edit self, connection: Str, start: Moment, was_sent: Bool, now: Moment) {
  // It changes only that email. One that's settled as sent keeps the time of its attempt.
  spec was = (old self).record_of(connection)
  claim if succeeds {
    any index, email in was.emails {
      is_unconfirmed(email, start)
        and @record_of(connection).emails
          == if was_sent {
            was.emails.with_item_at(index, Email { ..email, delivery: :sent })
          } else {
            was.emails.without(index)
          }
    }
  }

  claim if succeeds {
    last Journal.append(entry) returned :saved and @follows(old self, entry)
  }

  // Any unconfirmed email can be settled, and nothing else can.
  claim (Journal.append called) == any email in was.emails { is_unconfirmed(email, start) }

  record = @records.get(connection) else fail Conflict.nothing_unconfirmed
  attempted_at = record.emails[unconfirmed_index(record, start)].at
  outcome = Outcome { connection, start, at: now, note: "settled by hand at {now}" }

  // The thirty days run from when the owner got the email, and not from when it was settled.
  @save(if was_sent { :sent(Outcome { ..outcome, at: attempted_at }) } else { :not_sent(outcome) })
}

// `lost_grounds` has the disconnection notices that had grounds until the event was withdrawn.
pub data WithdrawalResult { event: Event, lost_grounds: List<DisconnectionNotice> }

// Takes the event that starts at `start` off the record, with its notices.
pub fn History.withdraw(
  edit self,
  connection: Str,
  start: Moment,
  now: Moment,
) -> WithdrawalResult {
  spec was = (old self).record_of(connection)
  claim if succeeds {
    events.merge(was.breaches).has(result.event) and result.event.start == start
  }

  // It's saved as one entry, with the event's figures and the time, and changes no other record.
  claim Journal.append.calls.size <= 1
  claim if succeeds {
    last Journal.append(entry) returned :saved
      and entry == :withdrawn(Withdrawal { connection, event: result.event, at: now })
      and @follows(old self, entry)
  }

  // Any event can be withdrawn unless it has an unconfirmed email, and a refusal changes nothing.
  claim (Journal.append called)
    == any event in events.merge(was.breaches) { event.start == start and was.is_settled(event) }
  claim if Journal.append never called { fails and identical(self, old self) }

  // The event is never again a reason for a disconnection notice.
  claim if succeeds {
    every later: Event {
      every address: Text {
        @record_of(connection).calls_for_disconnection(later, address)
          == was.calls_for_disconnection_without(result.event, later, address)
      }
    }
  }

  // No moment of the event is left, and no moment of another is lost.
  claim if succeeds {
    every moment: Moment {
      is_during(@record_of(connection).breaches, moment)
        == (is_during(was.breaches, moment)
          and not (result.event.start <= moment < result.event.end))
    }
  }

  // Every other event keeps all of its parts, and so its peak.
  claim if succeeds {
    every other in events.merge(was.breaches) {
      every part in was.breaches {
        if other != result.event and other.includes(part) {
          @record_of(connection).breaches.has(part)
        }
      }
    }
  }

  // No time that was emailed about is ever owed again, and no other time stops being owed.
  claim if succeeds {
    every other: Event {
      @record_of(connection).is_apart_from_all_notices(other)
        == was.is_apart_from_all_notices(other)
    }
  }

  record = @records.get(connection) else fail Conflict.no_such_event
  known = events.merge(record.breaches)
  event = known.first_where(each => each.start == start) else fail Conflict.no_such_event
  were_groundless = Set.of(record.groundless())
  @save(:withdrawn(Withdrawal { connection, event, at: now }))
  proof notices.rest_ignores_event(@record_of(connection), was, event)
  proof notices.rest_keeps_notices(@record_of(connection), was, event)
  lost_grounds = @records[connection].groundless().filter(given => not were_groundless.has(given))
  WithdrawalResult { event, lost_grounds }
}

// Adds the entry in memory alone. It refuses a notice that repeats one that stands, but accepts one
// that repeats a withdrawn notice: earlier versions sent those, and their histories still have to
// open. It's `Record.owed_events` that keeps a run from sending another.
pub fn History.apply(edit self, entry: Entry) {
  claim succeeds == entry.fits((old self).record_of(entry.connection()))
  claim if succeeds { @follows(old self, entry) }
  claim if fails { identical(self, old self) }
  claim entry is :withdrawn(_) or @remembers(old self)

  match entry {
    :breach(breach) => {
      @records.get_or_insert(breach.connection, Record {}).breaches.push(breach.event)
    }
    :draft(DraftItem { connection, position: 0, event, level }) => {
      @records.get_or_insert(connection, Record {}).draft = [Notice { event, level }]
    }
    :draft(DraftItem { connection, position, event, level }) => {
      edit record = @records.get(connection) else fail Conflict.broken_draft
      is_next = position == record.draft.size and record.draft[position - 1].event.end < event.start
      if not is_next { fail Conflict.broken_draft }
      record.draft.push(Notice { event, level })
    }
    :sending_draft(Attempt { connection, count, to, at }) => {
      edit record = @records.get(connection) else fail Conflict.broken_draft
      if count == 0 or count != record.draft.size { fail Conflict.broken_draft }
      add_attempt(edit record, copy record.draft, to, at)  // A refusal has to leave the draft.
      record.draft = []
    }
    :sending(SingleAttempt { connection, event, level, to, at }) => {
      edit record = @records.get_or_insert(connection, Record {})
      add_attempt(edit record, [Notice { event, level }], to, at)
    }
    :sent(outcome) => {
      edit record = @records.get(outcome.connection) else fail Conflict.nothing_unconfirmed
      edit email = record.emails[unconfirmed_index(record, outcome.start)]
      (email.delivery, email.at) = (:sent, outcome.at)
    }
    :not_sent(outcome) => {
      edit record = @records.get(outcome.connection) else fail Conflict.nothing_unconfirmed
      _ = record.emails.remove(unconfirmed_index(record, outcome.start))
    }
    :withdrawn(Withdrawal { connection, event, .. }) => {
      edit record = @records.get(connection) else fail Conflict.no_such_event
      if not events.merge(record.breaches).has(event) { fail Conflict.no_such_event }
      if record.has_unconfirmed_notice_for(event) { fail Conflict.unsettled }
      record.remove(event)
    }
  }

  @sending_order.note(entry)
}

fn add_attempt(edit record: Record, take given: Notices, to: Str, at: Moment) {
  if given.any(notice => record.has_standing_notice_for(notice.event)) {
    fail Conflict.already_notified
  }

  record.emails.push(Email { notices: given, to, at, delivery: :unconfirmed })
}

fn unconfirmed_index(record: Record, start: Moment) -> Int {
  record.emails.find_last_where(email => {
    email.delivery is :unconfirmed and email.notices.any(notice => notice.event.start == start)
  }) else fail Conflict.nothing_unconfirmed
}
