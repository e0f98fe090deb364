// What's known about one connection, and which of its events are still owed a notice.
part of notices

// What an email says about one event. `event` is as it was described, since later data may extend
// it.
pub data Notice { event: Event, level: Level }

// The notices of one email, oldest first.
pub type Notices = List<Notice> where it.size > 0

// An email is unconfirmed from just before it's sent until the mail relay is known to have taken
// it. The owner may or may not have it, so it's neither sent again nor counted toward escalation.
pub type Delivery = unconfirmed | sent

// Its notices have no delivery of their own, so they always share its fate.
pub data Email { notices: Notices, to: Text, at: Moment, delivery: Delivery }

// All that's known about one connection. `breaches` aren't merged. The notices in `emails` are the
// ones that *stand*: they were or may have been sent, and haven't been withdrawn. `draft` has the
// notices for an email that hasn't been tried, so their events are still owed.
pub data Record {
  breaches: List<Event> = [],
  emails: List<Email> = [],
  draft: List<Notice> = [],
  withdrawn: List<Event> = [],           // each whole event, with the figures that it had then
  withdrawn_notices: List<Notice> = [],  // They count for nothing, but their owner has had them.
}

// An event is `notified` if a notice about any part of it stands. If only a withdrawn one is about
// it, its owner has still had that, so it isn't owed another.
pub type Status = owed | notified | emailed_before_withdrawal

pub fn Record.status_of(self, event: Event) -> Status {
  claim (result is :owed) == @is_apart_from_all_notices(event)
  claim (result is :notified) == not @is_apart_from_standing_notices(event)

  if @has_standing_notice_for(event) { return :notified }
  if @has_withdrawn_notice_for(event) { :emailed_before_withdrawal } else { :owed }
}

// Returns the events that are owed a notice, oldest first.
pub fn Record.owed_events(self) -> List<Event> {
  // An event is owed a notice exactly if nobody has been told about any part of it.
  claim result == events.merge(@breaches).filter(event => @is_apart_from_all_notices(event))

  events.merge(@breaches).filter(event => @status_of(event) is :owed)
}

pub fn Record.events_emailed_before_withdrawal(self) -> List<Event> {
  // Few notices are withdrawn, so looking at those first saves a search of all the others.
  events.merge(@breaches).filter(event => {
    @has_withdrawn_notice_for(event) and @status_of(event) is :emailed_before_withdrawal
  })
}

pub fn Record.has_standing_notice_for(self, event: Event) -> Bool {
  @emails.any(email => email.is_about(event))
}

fn Record.has_withdrawn_notice_for(self, event: Event) -> Bool {
  @withdrawn_notices.any(notice => notice.event.touches(event))
}

pub fn Record.has_unconfirmed_notice_for(self, event: Event) -> Bool {
  @emails.any(email => email.delivery is :unconfirmed and email.is_about(event))
}

fn Email.is_about(self, event: Event) -> Bool {
  // This way around, one comparison rules out each earlier notice, and most are earlier.
  @notices.any(notice => event.touches(notice.event))
}

// Returns the notices that overlap or touch the event. An email's are in order, so those are
// together.
pub fn Email.notices_for(self, event: Event) -> [Notice] {
  (first, last) = (@notices[0].event, @notices[@notices.size - 1].event)
  if event.end < first.start or last.end < event.start { return [] }

  rest = @notices[@notices.partition_point(notice => notice.event.end < event.start)..]
  rest[..rest.partition_point(notice => notice.event.start <= event.end)]
}

// The rest of this file is only for claims and proofs.

spec fn is_apart(one: Event, other: Event) -> Bool {
  one.end < other.start or other.end < one.start
}

pub spec fn Email.is_apart_from(self, event: Event) -> Bool {
  every notice in @notices {
    notice.event.end < event.start or event.end < notice.event.start
  }
}

// Returns true if no notice that stands overlaps or touches the event. A withdrawn one may.
pub spec fn Record.is_apart_from_standing_notices(self, event: Event) -> Bool {
  every email in @emails { email.is_apart_from(event) }
}

// Returns true if no notice overlaps or touches the event, whether it stands or was withdrawn.
pub spec fn Record.is_apart_from_all_notices(self, event: Event) -> Bool {
  @is_apart_from_standing_notices(event)
    and every notice in @withdrawn_notices { is_apart(notice.event, event) }
}

// Returns true if no unconfirmed email is about any part of the event.
pub spec fn Record.is_settled(self, event: Event) -> Bool {
  every email in @emails { email.delivery is :sent or email.is_apart_from(event) }
}

// Returns true if the events are oldest first, with gaps between them.
pub spec fn is_in_order(given: [Notice]) -> Bool {
  every later in 0..given.size {
    every earlier in 0..later { given[earlier].event.end < given[later].event.start }
  }
}

pub spec fn has_no_repeats(given: [Email]) -> Bool {
  every later, email in given {
    is_in_order(email.notices) and every earlier in 0..later {
      every notice in email.notices { given[earlier].is_apart_from(notice.event) }
    }
  }
}
