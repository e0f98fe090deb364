// Follows generated plans in the real tool and in model.tests, and compares all that each one does.
import time
import zone
import server/scenarios {
  CommandResult, OutgoingCall, checkpoint, move_clock, run_command, set_peer,
}
import ../main { with_tool }
import ./commands { expect_no_withdrawal, expect_withdrawal, weekly_run }
import ./fixtures { midnight, write_connections, write_intervals }
import ./model { Email, Model, Reading, Site, Span, slots_per_week }
import ./outputs {
  already_emailed, disagreement, event_parts, expect_event, found_unchanged, has_no_rows,
  listed_history, lost_grounds, unsettled,
}

// A reading that reaches the officer `weeks_late`, and ends `slots_early` before its week does.
data Arrival {
  site: Site,
  weeks_late: Int where 0 <= it <= 5,
  slots_early: Int where 0 <= it < 28,
  length: Int where 1 <= it <= 4,
  export: Int where 4 <= it <= 8,
}

type Arrivals = List<Arrival> where it.size <= 5
type Cap = Int where 3 <= it <= 6
type Change = cap(Site, Cap) | owner(Site) | first_owner_in_capitals(Site) | no_address(Site)
type Settlement = sent | unsent
type RelayMood = accepts | refuses | is_down | hangs_up

data WeekPlan {
  arrivals: Arrivals,
  lacks_quiet_row: Site?,  // Each other site has a row that exports nothing.
  repeats_old_data: Bool,
  change: Change?,
  settlement: Settlement?,  // of the oldest unconfirmed email, before the run
  settled_event: u8,        // which of its events is named
  withdrawn_event: u8?,     // which of the listed events, after that
  relay: RelayMood,
}

fn slot_start(slot: Int) -> Moment { midnight(0) + 6h * slot }

fn slot_text(slot: Int) -> Text { "{time.Timestamp.of(slot_start(slot))}" }

fn Model.change(edit self, change: Change, week: Int) {
  match change {
    :cap(site, cap) => @caps[Int(site)] = cap
    :owner(site) => @owners[Int(site)] = "{site.name}{week}@home.test"
    :first_owner_in_capitals(site) => @owners[Int(site)] = Model {}.owners[Int(site)].upper_ascii()
    :no_address(site) => @owners[Int(site)] = ""
  }
}

fn write_inputs(expected: Model, readings: [Reading]) {
  sites = Site.all.map(site => {
    "{site.name},{expected.caps[Int(site)]},,{expected.owners[Int(site)]}"
  })

  rows = readings.map(reading => {
    "{reading.site.name},{slot_text(reading.start)},{slot_text(reading.end)},{reading.export}"
  })

  write_connections(sites)
  write_intervals("week.csv", rows)
}

fn settle_oldest(edit expected: Model, settlement: Settlement, event: Int) {
  index = expected.emails.find_where(email => not email.is_confirmed) else return
  given = expected.emails[index].notices
  Span { site, start, .. } = given[event % given.size].span
  expect run_command(
    "settle --history history {site.name} {slot_text(start)} --as {settlement.name}"
  ) == CommandResult {}
  match settlement {
    :sent => expected.emails[index].is_confirmed = true
    :unsent => _ = expected.emails.remove(index)
  }
}

fn withdraw_listed(edit expected: Model, event: Int, now: Int) {
  spans = expected.events(now)
  if spans.is_empty() { return }
  span = spans[event % spans.size]
  (site, start) = (span.site.name, slot_text(span.start))

  // The model doesn't say which cap an event has, if its peak was judged by several.
  cap = listed_history()[1 + event % spans.size].words().list()[5].to_int() else panic("it's a cap")
  expect expected.caps_at_peak(span).has(cap)
  were_groundless = expected.groundless(now)
  if expected.withdraw(span, cap) {
    stderr = expected.groundless(now)
      .filter(notice => not were_groundless.has(notice))
      .map(((told, to)) => lost_grounds(site, slot_text(told.start), to))
      .join("")
    expect_withdrawal(site, start, "{start} to {slot_text(span.end)}, peak {span.peak} kW", stderr)
  } else {
    expect_no_withdrawal("{site} {start}", unsettled)
  }

  expect_listing(expected, now)
}

fn expect_mail(mail: OutgoingCall, email: Email, expected: Model) {
  expect mail.text.starts_with("MAIL {email.to} from co@grid.test\r\n")
  expect mail.header("subject") == "Export cap {email.kind()} for connection {email.site.name}"
  expect mail.body.contains("This is a {email.kind()}.")

  spans = email.notices.map(notice => notice.span)
  highest = spans.map(span => span.peak).max() else panic("it has an event")
  expect mail.body.contains("about {spans.size.with_noun("event")} in")
  expect mail.body.contains("Total length: {spans.sum(span => span.end - span.start) * 6} hours")
  expect mail.body.contains("Highest peak: {highest} kW")

  parts = event_parts(mail)
  expect parts.size == spans.size
  for index, notice in email.notices {
    Span { start, end, peak, .. } = notice.span
    expect_event(parts[index], email.kind(), notice.kind, slot_start(start), slot_start(end), peak)
    expect expected.caps_at_peak(notice.span).any(cap => parts[index].contains("Cap:   {cap} kW"))
  }
}

fn event_count(emails: [Email]) -> Int { emails.sum(email => email.notices.size) }

fn expect_output(stdout: Str, verb: Str, emails: [Email], total_verb: Str, ending: Str = "") {
  var listed = ""
  for email in emails {
    listed.add("{verb} {email.kind()} to {email.to} for {email.site.name}: ")
    listed.add("{email.notices.size.with_noun("event")}\n")
    for notice in email.notices {
      Span { start, end, peak, .. } = notice.span
      listed.add("  {notice.kind}: {slot_text(start)} to {slot_text(end)}, peak {peak} kW\n")
    }
  }

  totals =
    "{emails.size.with_noun("email")} {total_verb} for {event_count(emails).with_noun("event")}"
  expect stdout.strip_prefix(listed) is some(summary)
    and summary.count("\n") == 1
    and summary.ends_with(" read, {totals}{ending}\n")
}

// Standard error has a line with these words for each of the emails, and for no other.
fn expect_named(stderr: Str, words: Str, emails: [Email]) {
  expect stderr.count(words) == emails.size
  for email in emails {
    (start, count) = (slot_text(email.notices[0].span.start), email.notices.size.with_noun("event"))
    expect stderr.contains("{words} {email.kind()} for {email.site.name} {start} ({count})")
  }
}

// A run and a dry run both name each event in their files that they pass over, and no other.
fn expect_passed_over(stderr: Str, expected: Model) {
  lines = expected.unchanged.map(span => found_unchanged(span.site.name, slot_text(span.start)))
    + expected.not_emailed_again.map(span => already_emailed(span.site.name, slot_text(span.start)))
  expect stderr.count("passed over") == lines.size and lines.all(line => stderr.contains(line))
}

// They also name each site that's held back once, by one of its disputed readings.
fn expect_held_back(stderr: Str, expected: Model) {
  for site in Site.all {
    disputed = expected.disputed.filter(reading => reading.site == site)
    expect stderr.count("connection {site.name} is held back") == min(disputed.size, 1)
    expect disputed.is_empty()
      or disputed.any(reading => stderr.contains(disagreement(site.name, slot_text(reading.start))))
  }
}

fn expect_dry_run(expected: Model, sendable: [Email], would_be_clear: Bool) {
  result = run_command("{weekly_run} --dry-run week.csv")
  expect_passed_over(result.stderr, expected)
  expect_held_back(result.stderr, expected)
  expect result.exit_code == if would_be_clear { 0 } else { 1 }
  expect_output(result.stdout, "would send", sendable, "to send")
}

fn expect_run(edit expected: Model, relay: RelayMood, now: Int) {
  sendable = expected.owed(now).filter(email => not email.to.is_empty())
  unaddressed = expected.owed(now).filter(email => email.to.is_empty())
  expect_dry_run(
    expected,
    sendable,
    unaddressed.is_empty()
      and expected.emails.all(email => email.is_confirmed)
      and expected.missing.is_empty()
      and expected.disputed.is_empty(),
  )

  in_turn = expected.in_turn(sendable)
  tried = in_turn.first_items(if relay is :is_down | :hangs_up { 1 } else { in_turn.size })
  for email in tried { expected.attempt(email.site, relay is :accepts) }
  (response, taken): (scenarios.PeerResponse, List<Email>) = match relay {
    :accepts => (:ok, in_turn)
    :refuses => (:status(550), [])
    :is_down => (:down, [])
    :hangs_up => (:drop, tried.map(email => Email { ..email, is_confirmed: false }))
  }

  set_peer("relay", response, optional: true)
  since = checkpoint()
  result = run_command("{weekly_run} week.csv")
  mails = since.outgoing_calls("MAIL")
  expect mails.size == taken.size
  for index, email in taken { expect_mail(mails[index], email, expected) }

  expected.emails.extend(taken)
  owed_count = event_count(expected.owed(now))
  unconfirmed = expected.emails.filter(email => not email.is_confirmed)
  sent = taken.filter(email => email.is_confirmed)
  expect_output(result.stdout, "sent", sent, "sent", ", {owed_count.with_noun("event")} still owed")
  expect_named(
    result.stderr,
    "the relay refused the",
    if relay is :refuses { sendable } else { [] },
  )
  expect_named(result.stderr, "can't send the", unaddressed)
  expect result.stderr.count("bad address") == unaddressed.size
  expect_named(result.stderr, "unconfirmed: the", unconfirmed)
  expect_passed_over(result.stderr, expected)
  expect_held_back(result.stderr, expected)
  for site in Site.all {
    expect result.stderr.count(has_no_rows(site.name))
      == if expected.missing.has(site) { 1 } else { 0 }
  }

  loose_ends = owed_count + unconfirmed.size + expected.missing.size + expected.disputed.size
  expect result.exit_code == if loose_ends == 0 { 0 } else { 1 }
}

fn expect_listing(expected: Model, now: Int) {
  (rows, spans) = (listed_history(), expected.events(now))
  groundless = expected.groundless(now)
  expect rows.size == 1 + spans.size
  for index, span in spans {
    row = rows[1 + index]
    expect row.starts_with(
      "{span.site.name} {slot_text(span.start)} {slot_text(span.end)} {span.peak} kW"
    )

    told = expected.notices_about(span)
    was_emailed = expected.was_emailed_before_withdrawal(span)
    expect row.ends_with(" kW emailed before it was withdrawn") == was_emailed
    expect row.ends_with(" owed") == (told.is_empty() and not was_emailed)
    expect row.count(" UTC") == told.size
    expect row.count(" UTC, now without grounds")
      == told.count(((email, notice)) => groundless.has((notice.span, email.to)))
    for (email, notice) in told {
      delivery = if email.is_confirmed { "sent" } else { "unconfirmed" }
      day = zone.format("%Y-%m-%d", slot_start(email.at))
      expect row.contains("{notice.kind} to {email.to}, {delivery} {day}")
    }
  }
}

// Follows the plans in the tool and in the model, and compares them after each week.
fn follow(plans: [WeekPlan]) {
  with_tool(() => {
    var expected = Model {}, all_readings = List<Reading>()
    for week, plan in plans {
      move_clock(24h * 7)
      week_end = (week + 1) * slots_per_week
      now = week_end + 1  // 09:00 is in the day's second slot.
      readings = plan.arrivals.map(arrival => {
        end = max(
          week_end - arrival.weeks_late * slots_per_week - arrival.slots_early,
          arrival.length,
        )
        Reading { site: arrival.site, start: end - arrival.length, end, export: arrival.export }
      })

      all_readings.extend(readings)
      quiet = Site.all
        .filter(site => site != plan.lacks_quiet_row)
        .map(site => Reading { site, start: week_end - 1, end: week_end, export: 0 })
      given = quiet + if plan.repeats_old_data { all_readings } else { readings }
      if plan.change is some(change) { expected.change(change, week) }
      if plan.settlement is some(settlement) {
        settle_oldest(edit expected, settlement, plan.settled_event)
      }

      if plan.withdrawn_event is some(event) { withdraw_listed(edit expected, event, now) }

      write_inputs(expected, given)
      expected.judge(given, now)
      expect_run(edit expected, plan.relay, now)
      expect_listing(expected, now)
    }
  })
}

test "nine weeks of late data, changes, withdrawals and relay trouble go as the model says" (
  plans: [WeekPlan; 9],
) with scenarios {
  follow(plans)
}
