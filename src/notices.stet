// Decides whether an event gets a warning or a disconnection notice. Its parts say which events are
// owed a notice, what a withdrawal takes off, and which notices have since lost their grounds.
part notices/record, notices/withdrawal, notices/lost_grounds

import ./events { Event }

pub const escalation_days = 30

pub table Level | title: Str {
  warning       | "warning"
  disconnection | "disconnection notice"
}

fn Record.level_for(self, event: Event, address: Str) -> Level {
  if has_grounds(event, address, @emails, @breaches) { :disconnection } else { :warning }
}

// Returns true if the event calls for a disconnection notice to `address`. It takes the breaches
// apart from their record because a notice that was already given is judged by merged events.
fn has_grounds(event: Event, address: Str, emails: [Email], breaches: [Event]) -> Bool {
  was_warned = emails.any(email => email.counts_for(event, address) and email.has_warning())
  had_notice =
    emails.any(email => is_recent(email.at, event.start) and email.counts_for(event, address))
  had_breach = breaches.any(other => other.end < event.start and is_recent(other.end, event.start))
  was_warned and had_notice and had_breach
}

fn Email.counts_for(self, event: Event, address: Str) -> Bool {
  @delivery is :sent and @at <= event.start and @to.bytes.equals_no_case_ascii(address)
}

fn Email.has_warning(self) -> Bool { @notices.any(notice => notice.level is :warning) }

fn is_recent(earlier: Moment, now: Moment) -> Bool {
  earlier <= now and now - earlier <= 24h * escalation_days
}

// Returns the notices that are owed, oldest first. `address` is the one that's now listed.
pub fn Record.due(self, address: Str) -> List<Notice> {
  claim result.map(owed => owed.event) == @owed_events()

  // Nobody is owed two notices about the same moment.
  claim is_in_order(result)

  claim every owed in result {
    (owed.level is :disconnection) == @calls_for_disconnection(owed.event, address)
  }

  @owed_events().map(event => Notice { event, level: @level_for(event, address) })
}

pub fn email_level(given: [Notice]) -> Level {
  claim (result is :warning) == every notice in given { notice.level is :warning }

  if given.any(notice => notice.level is :disconnection) { :disconnection } else { :warning }
}

// The rest of this file is only for claims and proofs.

// The rule for a disconnection notice to `address`, with its own copy of the thirty days.
pub spec fn Record.calls_for_disconnection(self, event: Event, address: Str) -> Bool {
  was_warned = any email in @emails {
    email.had_reached(address, event.start)
      and any notice in email.notices { notice.level is :warning }
  }

  had_notice = any email in @emails {
    email.had_reached(address, event.start) and event.start - email.at <= 720h
  }

  had_breach = any earlier in @breaches { 0s < event.start - earlier.end <= 720h }
  was_warned and had_notice and had_breach
}

spec fn Email.had_reached(self, address: Str, moment: Moment) -> Bool {
  @delivery is :sent and @at <= moment and @to.bytes.equals_no_case_ascii(address)
}
