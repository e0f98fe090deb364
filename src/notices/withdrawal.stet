// Takes a withdrawn event, and its notices, off a connection's record.
part of notices

// Takes off the breaches that were merged into the event, and its notices, and notes that they were
// withdrawn. Any draft goes too, since its levels may rest on them.
pub fn Record.remove(edit self, event: Event) {
  claim @is_rest_of(old self, event)
  claim if has_no_repeats(old @emails) { has_no_repeats(@emails) }

  @withdrawn.push(event)
  @withdrawn_notices.append(notices_about(@emails, event))
  @breaches.retain(part => not part.touches(event))
  @emails = emails_without(@emails, event)
  @draft.clear()
}

fn notices_about(given: [Email], event: Event) -> List<Notice> {
  claim every notice: Notice {
    result.has(notice) == is_withdrawn_with(notice, given, event)
  }

  given.flat_map(email => email.notices.filter(notice => notice.event.touches(event)))
}

fn emails_without(given: [Email], event: Event) -> List<Email> {
  claim are_rest_of(result, given, event)
  claim if has_no_repeats(given) { has_no_repeats(result) }

  var kept = List<Email>()
  for at, email in given {
    invariant are_rest_of(kept, given[..at], event)
    invariant if has_no_repeats(given) { has_no_repeats(kept) }

    if email.without(event) is some(rest) { kept.push(rest) }
  }

  kept
}

// Returns none if the email was about nothing else.
fn Email.without(self, event: Event) -> Email? {
  claim (result is none) == every notice in @notices { not is_apart(notice.event, event) }
  claim if result is some(rest) { rest.is_rest_of(self, event) }
  claim if is_in_order(@notices) and result is some(rest) { is_in_order(rest.notices) }

  others = @notices.filter(notice => not notice.event.touches(event))
  if others.is_empty() { none } else { Email { ..self, notices: others } }
}

// The rest of this file is only for claims and proofs.

// Returns true if this has all of `was` that's apart from the event, and the rest as withdrawn.
pub spec fn Record.is_rest_of(self, was: Record, event: Event) -> Bool {
  @breaches == was.breaches.filter(part => is_apart(part, event))
    and are_rest_of(@emails, was.emails, event)
    and @draft.is_empty()
    and @withdrawn == was.withdrawn + [event]
    and every notice: Notice {
      @withdrawn_notices.has(notice)
        == (was.withdrawn_notices.has(notice) or is_withdrawn_with(notice, was.emails, event))
    }
}

// Returns true if the notice is in one of the emails, and overlaps or touches the event.
spec fn is_withdrawn_with(notice: Notice, given: [Email], event: Event) -> Bool {
  not is_apart(notice.event, event) and any email in given { email.notices.has(notice) }
}

spec fn are_rest_of(now: [Email], was: [Email], event: Event) -> Bool {
  has_no_more = every email in now {
    any original in was { email.is_rest_of(original, event) }
  }

  has_no_less = every original in was {
    (every notice in original.notices { not is_apart(notice.event, event) })
      or any email in now { email.is_rest_of(original, event) }
  }

  has_no_more and has_no_less
}

spec fn Email.is_rest_of(self, was: Email, event: Event) -> Bool {
  @notices == was.notices.filter(notice => is_apart(notice.event, event))
    and @to == was.to
    and @at == was.at
    and @delivery == was.delivery
}

pub spec fn Record.has_withdrawals_of(self, was: Record) -> Bool {
  @withdrawn == was.withdrawn and @withdrawn_notices == was.withdrawn_notices
}

// The rule of `calls_for_disconnection`, where no part of `ignored` counts, and no notice about it.
pub spec fn Record.calls_for_disconnection_without(
  self,
  ignored: Event,
  event: Event,
  address: Str,
) -> Bool {
  was_warned = any email in @emails {
    email.had_reached(address, event.start) and any notice in email.notices {
      notice.level is :warning and is_apart(notice.event, ignored)
    }
  }

  had_notice = any email in @emails {
    email.had_reached(address, event.start)
      and event.start - email.at <= 720h
      and any notice in email.notices { is_apart(notice.event, ignored) }
  }

  had_breach = any earlier in @breaches {
    0s < event.start - earlier.end <= 720h and is_apart(earlier, ignored)
  }

  was_warned and had_notice and had_breach
}

pub proof fn rest_ignores_event(now: Record, was: Record, event: Event) {
  require now.is_rest_of(was, event)
  claim every later: Event {
    every address: Text {
      now.calls_for_disconnection(later, address)
        == was.calls_for_disconnection_without(event, later, address)
    }
  }
}

pub proof fn rest_keeps_notices(now: Record, was: Record, event: Event) {
  require now.is_rest_of(was, event)
  claim every other: Event {
    now.is_apart_from_all_notices(other) == was.is_apart_from_all_notices(other)
  }
}
