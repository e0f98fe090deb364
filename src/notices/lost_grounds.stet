// Finds the disconnection notices whose grounds a withdrawal or late data has taken away.
part of notices

// A disconnection notice, with the event and the address that its email had.
pub data Threat { event: Event, to: Text }

// Returns the disconnection notices that wouldn't be given now, in the order that they were tried.
pub fn Record.groundless(self) -> List<Threat> {
  // Nobody is left threatened, unnoticed, by a notice whose three conditions don't hold.
  claim every threat: Threat {
    result.has(threat)
      == (was_given(threat, @emails) and not @has_grounds(threat, events.merge(@breaches)))
  }

  // Late data may have moved an event's start, and an earlier part of it isn't another breach.
  known = events.merge(@breaches)
  var found = List<Threat>()
  for at, email in @emails {
    // So far, it has found just those of the emails before this one.
    invariant every threat: Threat {
      found.has(threat) == (was_given(threat, @emails[..at]) and not @has_grounds(threat, known))
    }

    found.append(@groundless_in(email, known))
  }

  found
}

// `known` is the record's events.
fn Record.groundless_in(self, email: Email, known: [Event]) -> List<Threat> {
  proved require have_gaps(known)
  claim every threat: Threat {
    result.has(threat) == (email.gave(threat) and not @has_grounds(threat, known))
  }

  var found = List<Threat>()
  for at, notice in email.notices {
    invariant every threat: Threat {
      found.has(threat)
        == (threat.to == email.to
          and email.notices[..at].has(threat.notice())
          and not @has_grounds(threat, known))
    }

    if notice.level is :warning { continue }
    if @level_for(notice.event, email.to, last_before(known, notice.event.start)) is :warning {
      found.push(Threat { event: notice.event, to: email.to })
    }
  }

  found
}

// Returns the last of these merged events to end before `moment`, if one does. If that isn't
// recent, none is.
fn last_before(known: [Event], moment: Moment) -> [Event] {
  proved require have_gaps(known)
  claim every event in result { known.has(event) }
  claim every event in known {
    if event.end < moment {
      any latest in result { event.end <= latest.end < moment }
    }
  }

  known[..known.partition_point(event => event.end < moment)].last_items(1)
}

// The rest of this file is only for claims and proofs.

spec fn have_gaps(known: [Event]) -> Bool {
  every later in 0..known.size {
    every earlier in 0..later { known[earlier].end < known[later].start }
  }
}

spec fn Threat.notice(self) -> Notice { Notice { event: @event, level: :disconnection } }

spec fn Email.gave(self, threat: Threat) -> Bool {
  @to == threat.to and @notices.has(threat.notice())
}

spec fn was_given(threat: Threat, given: [Email]) -> Bool {
  any email in given { email.gave(threat) }
}

spec fn Record.has_grounds(self, threat: Threat, known: [Event]) -> Bool {
  Record { ..self, breaches: known }.calls_for_disconnection(threat.event, threat.to)
}
