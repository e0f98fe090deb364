// Finds the disconnection notices whose grounds a withdrawal or late data has taken away.
part of notices

// It has the event and the address that its email had.
pub data DisconnectionNotice { event: Event, to: Text }

// Returns the disconnection notices that wouldn't be given now, in the order that they were tried.
pub fn Record.groundless(self) -> List<DisconnectionNotice> {
  // No disconnection notice whose three conditions don't hold goes unnoticed.
  claim every given: DisconnectionNotice {
    result.has(given)
      == (given.is_in(@emails) and not @still_calls_for(given, events.merge(@breaches)))
  }

  // Late data may have moved an event's start, and an earlier part of it isn't another breach.
  known = events.merge(@breaches)
  var found = List<DisconnectionNotice>()
  for at, email in @emails {
    // So far, it has found just those of the emails before this one.
    invariant every given: DisconnectionNotice {
      found.has(given) == (given.is_in(@emails[..at]) and not @still_calls_for(given, known))
    }

    found.append(@groundless_in(email, known))
  }

  found
}

// `known` is the record's events.
fn Record.groundless_in(self, email: Email, known: [Event]) -> List<DisconnectionNotice> {
  proved require have_gaps(known)
  claim every given: DisconnectionNotice {
    result.has(given) == (email.gave(given) and not @still_calls_for(given, known))
  }

  var found = List<DisconnectionNotice>()
  for at, notice in email.notices {
    invariant every given: DisconnectionNotice {
      found.has(given)
        == (given.to == email.to
          and email.notices[..at].has(given.notice())
          and not @still_calls_for(given, known))
    }

    Notice { event, level } = notice
    if level is :disconnection
        and not has_grounds(event, email.to, @emails, last_before(known, event.start)) {
      found.push(DisconnectionNotice { event, to: email.to })
    }
  }

  found
}

// Returns the last of these merged events to end before `moment`, if one does. If that isn't
// recent, none is.
fn last_before(known: [Event], moment: Moment) -> [Event] {
  proved require have_gaps(known)
  claim every event in result { known.has(event) }
  claim every event in known {
    if event.end < moment {
      any latest in result { event.end <= latest.end < moment }
    }
  }

  known[..known.partition_point(event => event.end < moment)].last_items(1)
}

// The rest of this file is only for claims and proofs.

spec fn have_gaps(known: [Event]) -> Bool {
  every later in 0..known.size {
    every earlier in 0..later { known[earlier].end < known[later].start }
  }
}

spec fn DisconnectionNotice.notice(self) -> Notice {
  Notice { event: @event, level: :disconnection }
}

spec fn Email.gave(self, given: DisconnectionNotice) -> Bool {
  @to == given.to and @notices.has(given.notice())
}

spec fn DisconnectionNotice.is_in(self, emails: [Email]) -> Bool {
  any email in emails { email.gave(self) }
}

spec fn Record.still_calls_for(self, given: DisconnectionNotice, known: [Event]) -> Bool {
  Record { ..self, breaches: known }.calls_for_disconnection(given.event, given.to)
}
