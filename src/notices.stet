// Decides which of a connection's events are owed a notice, and how serious each one is.
import ./events { Event }

pub const escalation_days = 30

pub table Level | title: Str {
  warning       | "warning"
  disconnection | "disconnection notice"
}

// What an email says about one event. `event` is as it was described, since later data may extend
// it.
pub data Notice { event: Event, level: Level }

// The notices of one email, oldest first.
pub type Notices = List<Notice> where it.size > 0

// An email is unconfirmed from just before it's sent until the mail relay is known to have taken
// it. The owner may or may not have it, so it's neither sent again nor counted toward escalation.
pub type Delivery = unconfirmed | sent

// Its notices have no delivery of their own, so they always share its fate.
pub data Email { notices: Notices, to: Text, at: Moment, delivery: Delivery }

// All that's known about one connection. `breaches` aren't merged. The notices in `emails` are the
// ones that *stand*: they were or may have been sent, and haven't been withdrawn. `draft` has the
// notices for an email that hasn't been tried, so their events are still owed.
pub data Record {
  breaches: List<Event> = [],
  emails: List<Email> = [],
  draft: List<Notice> = [],
  withdrawn: List<Event> = [],           // each whole event, with the figures that it had then
  withdrawn_notices: List<Notice> = [],  // They count for nothing, but their owner has had them.
}

pub fn email_level(given: [Notice]) -> Level {
  claim (result is :warning) == every notice in given { notice.level is :warning }

  if given.any(notice => notice.level is :disconnection) { :disconnection } else { :warning }
}

// An event is `notified` if a notice about any part of it stands. If only a withdrawn one is about
// it, its owner has still had that, so it isn't owed another.
pub type Status = owed | notified | emailed_before_withdrawal

pub fn Record.status_of(self, event: Event) -> Status {
  claim (result is :owed) == @is_apart_from_all_notices(event)
  claim (result is :notified) == not @is_apart_from_standing_notices(event)

  if @has_standing_notice_for(event) { return :notified }
  if @has_withdrawn_notice_for(event) { :emailed_before_withdrawal } else { :owed }
}

// Returns the events that are owed a notice, oldest first.
pub fn Record.owed_events(self) -> List<Event> {
  // An event is owed a notice exactly if nobody has been told about any part of it.
  claim result == events.merge(@breaches).filter(event => @is_apart_from_all_notices(event))

  events.merge(@breaches).filter(event => @status_of(event) is :owed)
}

pub fn Record.events_emailed_before_withdrawal(self) -> List<Event> {
  // Few notices are withdrawn, so looking at those first saves a search of all the others.
  events.merge(@breaches).filter(event => {
    @has_withdrawn_notice_for(event) and @status_of(event) is :emailed_before_withdrawal
  })
}

// Returns the notices that are owed, oldest first. `address` is the one that's now listed.
pub fn Record.due(self, address: Str) -> List<Notice> {
  claim result.map(owed => owed.event) == @owed_events()

  // Nobody is owed two notices about the same moment.
  claim is_in_order(result)

  claim every owed in result {
    (owed.level is :disconnection) == @calls_for_disconnection(owed.event, address)
  }

  // Nobody is threatened with disconnection over a breach that began before they'd been warned.
  claim every owed in result {
    if owed.level is :disconnection {
      any email in @emails { email.delivery is :sent and email.at <= owed.event.start }
    }
  }

  @owed_events().map(event => Notice { event, level: @level_for(event, address, @breaches) })
}

// A disconnection notice, with the event and the address that its email had.
pub data Threat { event: Event, to: Text }

// Returns the disconnection notices that wouldn't be given now, in the order that they were tried.
pub fn Record.groundless(self) -> List<Threat> {
  // Nobody is left threatened, unnoticed, by a notice whose three conditions don't hold.
  claim every threat: Threat {
    result.has(threat)
      == (was_given(threat, @emails) and not @has_grounds(threat, events.merge(@breaches)))
  }

  // Late data may have moved an event's start, and an earlier part of it isn't another breach.
  known = events.merge(@breaches)
  var found = List<Threat>()
  for at, email in @emails {
    // So far, it has found just those of the emails before this one.
    invariant every threat: Threat {
      found.has(threat) == (was_given(threat, @emails[..at]) and not @has_grounds(threat, known))
    }

    found.append(@groundless_in(email, known))
  }

  found
}

// `known` is the record's events.
fn Record.groundless_in(self, email: Email, known: [Event]) -> List<Threat> {
  proved require have_gaps(known)
  claim every threat: Threat {
    result.has(threat) == (email.gave(threat) and not @has_grounds(threat, known))
  }

  var found = List<Threat>()
  for at, notice in email.notices {
    invariant every threat: Threat {
      found.has(threat)
        == (threat.to == email.to
          and email.notices[..at].has(threat.notice())
          and not @has_grounds(threat, known))
    }

    if notice.level is :warning { continue }
    if @level_for(notice.event, email.to, last_before(known, notice.event.start)) is :warning {
      found.push(Threat { event: notice.event, to: email.to })
    }
  }

  found
}

// Returns the last of these merged events to end before `moment`, if one does. If that isn't
// recent, none is.
fn last_before(known: [Event], moment: Moment) -> [Event] {
  proved require have_gaps(known)
  claim every event in result { known.has(event) }
  claim every event in known {
    if event.end < moment {
      any latest in result { event.end <= latest.end < moment }
    }
  }

  known[..known.partition_point(event => event.end < moment)].last_items(1)
}

spec fn have_gaps(known: [Event]) -> Bool {
  every later in 0..known.size {
    every earlier in 0..later { known[earlier].end < known[later].start }
  }
}

spec fn Threat.notice(self) -> Notice { Notice { event: @event, level: :disconnection } }

spec fn Email.gave(self, threat: Threat) -> Bool {
  @to == threat.to and @notices.has(threat.notice())
}

spec fn was_given(threat: Threat, given: [Email]) -> Bool {
  any email in given { email.gave(threat) }
}

spec fn Record.has_grounds(self, threat: Threat, known: [Event]) -> Bool {
  Record { ..self, breaches: known }.calls_for_disconnection(threat.event, threat.to)
}

// Returns true if the events are oldest first, with gaps between them.
pub spec fn is_in_order(given: [Notice]) -> Bool {
  every later in 0..given.size {
    every earlier in 0..later { given[earlier].event.end < given[later].event.start }
  }
}

pub spec fn has_no_repeats(given: [Email]) -> Bool {
  every later, email in given {
    is_in_order(email.notices) and every earlier in 0..later {
      every notice in email.notices { given[earlier].is_apart_from(notice.event) }
    }
  }
}

pub spec fn Email.is_apart_from(self, event: Event) -> Bool {
  every notice in @notices {
    notice.event.end < event.start or event.end < notice.event.start
  }
}

// Returns true if no notice that stands overlaps or touches the event. A withdrawn one may.
pub spec fn Record.is_apart_from_standing_notices(self, event: Event) -> Bool {
  every email in @emails { email.is_apart_from(event) }
}

// Returns true if no notice overlaps or touches the event, whether it stands or was withdrawn.
pub spec fn Record.is_apart_from_all_notices(self, event: Event) -> Bool {
  @is_apart_from_standing_notices(event)
    and every notice in @withdrawn_notices { is_apart(notice.event, event) }
}

pub spec fn Record.has_withdrawals_of(self, was: Record) -> Bool {
  @withdrawn == was.withdrawn and @withdrawn_notices == was.withdrawn_notices
}

// Returns true if no unconfirmed email is about any part of the event.
pub spec fn Record.is_settled(self, event: Event) -> Bool {
  every email in @emails { email.delivery is :sent or email.is_apart_from(event) }
}

// Returns true if this has all of `was` that's apart from the event, and the rest as withdrawn.
pub spec fn Record.is_rest_of(self, was: Record, event: Event) -> Bool {
  @breaches == was.breaches.filter(part => is_apart(part, event))
    and are_rest_of(@emails, was.emails, event)
    and @draft.is_empty()
    and @withdrawn == was.withdrawn + [event]
    and every notice: Notice {
      @withdrawn_notices.has(notice)
        == (was.withdrawn_notices.has(notice) or is_about(notice, was.emails, event))
    }
}

// Returns true if the notice is in one of the emails, and overlaps or touches the event.
spec fn is_about(notice: Notice, given: [Email], event: Event) -> Bool {
  not is_apart(notice.event, event) and any email in given { email.notices.has(notice) }
}

spec fn are_rest_of(now: [Email], was: [Email], event: Event) -> Bool {
  has_no_more = every email in now {
    any original in was { email.is_rest_of(original, event) }
  }

  has_no_less = every original in was {
    (every notice in original.notices { not is_apart(notice.event, event) })
      or any email in now { email.is_rest_of(original, event) }
  }

  has_no_more and has_no_less
}

spec fn Email.is_rest_of(self, was: Email, event: Event) -> Bool {
  @notices == was.notices.filter(notice => is_apart(notice.event, event))
    and @to == was.to
    and @at == was.at
    and @delivery == was.delivery
}

spec fn is_apart(one: Event, other: Event) -> Bool {
  one.end < other.start or other.end < one.start
}

// The rule for a disconnection notice to `address`, with its own copy of the thirty days.
pub spec fn Record.calls_for_disconnection(self, event: Event, address: Str) -> Bool {
  was_warned = any email in @emails {
    email.had_reached(address, event.start)
      and any notice in email.notices { notice.level is :warning }
  }

  had_notice = any email in @emails {
    email.had_reached(address, event.start) and event.start - email.at <= 720h
  }

  had_breach = any earlier in @breaches { 0s < event.start - earlier.end <= 720h }
  was_warned and had_notice and had_breach
}

// The same rule, where no part of `ignored` counts, and no notice about it.
pub spec fn Record.calls_for_disconnection_without(
  self,
  ignored: Event,
  event: Event,
  address: Str,
) -> Bool {
  was_warned = any email in @emails {
    email.had_reached(address, event.start) and any notice in email.notices {
      notice.level is :warning and is_apart(notice.event, ignored)
    }
  }

  had_notice = any email in @emails {
    email.had_reached(address, event.start)
      and event.start - email.at <= 720h
      and any notice in email.notices { is_apart(notice.event, ignored) }
  }

  had_breach = any earlier in @breaches {
    0s < event.start - earlier.end <= 720h and is_apart(earlier, ignored)
  }

  was_warned and had_notice and had_breach
}

spec fn Email.had_reached(self, address: Str, moment: Moment) -> Bool {
  @delivery is :sent and @at <= moment and @to.bytes.equals_no_case_ascii(address)
}

pub fn Record.has_standing_notice_for(self, event: Event) -> Bool {
  @emails.any(email => email.is_about(event))
}

fn Record.has_withdrawn_notice_for(self, event: Event) -> Bool {
  @withdrawn_notices.any(notice => notice.event.touches(event))
}

pub fn Record.has_unconfirmed_notice_for(self, event: Event) -> Bool {
  @emails.any(email => email.delivery is :unconfirmed and email.is_about(event))
}

// Returns the notices that overlap or touch the event. An email's are in order, so those are
// together.
pub fn Email.notices_for(self, event: Event) -> [Notice] {
  (first, last) = (@notices[0].event, @notices[@notices.size - 1].event)
  if event.end < first.start or last.end < event.start { return [] }

  rest = @notices[@notices.partition_point(notice => notice.event.end < event.start)..]
  rest[..rest.partition_point(notice => notice.event.start <= event.end)]
}

fn Email.is_about(self, event: Event) -> Bool {
  @notices.any(notice => notice.event.touches(event))
}

pub proof fn rest_ignores_event(now: Record, was: Record, event: Event) {
  require now.is_rest_of(was, event)
  claim every later: Event {
    every address: Text {
      now.calls_for_disconnection(later, address)
        == was.calls_for_disconnection_without(event, later, address)
    }
  }
}

pub proof fn rest_keeps_notices(now: Record, was: Record, event: Event) {
  require now.is_rest_of(was, event)
  claim every other: Event {
    now.is_apart_from_all_notices(other) == was.is_apart_from_all_notices(other)
  }
}

// Takes off the breaches that were merged into the event, and its notices, and notes that they were
// withdrawn. Any draft goes too, since its levels may rest on them.
pub fn Record.remove(edit self, event: Event) {
  claim @is_rest_of(old self, event)
  claim if has_no_repeats(old @emails) { has_no_repeats(@emails) }

  @withdrawn.push(event)
  @withdrawn_notices.append(notices_about(@emails, event))
  @breaches.retain(part => not part.touches(event))
  @emails = emails_without(@emails, event)
  @draft.clear()
}

fn notices_about(given: [Email], event: Event) -> List<Notice> {
  claim every notice: Notice { result.has(notice) == is_about(notice, given, event) }

  given.flat_map(email => email.notices.filter(notice => notice.event.touches(event)))
}

fn emails_without(given: [Email], event: Event) -> List<Email> {
  claim are_rest_of(result, given, event)
  claim if has_no_repeats(given) { has_no_repeats(result) }

  var kept = List<Email>()
  for at, email in given {
    invariant are_rest_of(kept, given[..at], event)
    invariant if has_no_repeats(given) { has_no_repeats(kept) }

    if email.without(event) is some(rest) { kept.push(rest) }
  }

  kept
}

// Returns none if the email was about nothing else.
fn Email.without(self, event: Event) -> Email? {
  claim (result is none) == every notice in @notices { not is_apart(notice.event, event) }
  claim if result is some(rest) { rest.is_rest_of(self, event) }
  claim if is_in_order(@notices) and result is some(rest) { is_in_order(rest.notices) }

  others = @notices.filter(notice => not notice.event.touches(event))
  if others.is_empty() { none } else { Email { ..self, notices: others } }
}

fn Record.level_for(self, event: Event, address: Str, breaches: [Event]) -> Level {
  was_warned = @emails.any(email => email.counts_for(event, address) and email.has_warning())
  had_notice =
    @emails.any(email => is_recent(email.at, event.start) and email.counts_for(event, address))
  had_breach = breaches.any(other => other.end < event.start and is_recent(other.end, event.start))
  if was_warned and had_notice and had_breach { :disconnection } else { :warning }
}

fn Email.has_warning(self) -> Bool { @notices.any(notice => notice.level is :warning) }

fn Email.counts_for(self, event: Event, address: Str) -> Bool {
  @delivery is :sent and @at <= event.start and @to.bytes.equals_no_case_ascii(address)
}

fn is_recent(earlier: Moment, now: Moment) -> Bool {
  earlier <= now and now - earlier <= 24h * escalation_days
}
