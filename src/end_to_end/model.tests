// A slow, plain model of the tool, written from SPEC.md and NOTES.md. It shares no code with it.
// Time is counted in slots of six hours, and the tool runs partway through a slot.
pub const slots_per_week = 28
const thirty_days = 120

pub type Site = a | b

// It runs from the start of slot `start` to the start of slot `end`.
pub data Reading { site: Site, start: Int, end: Int, export: Int }

pub data Span { site: Site, start: Int, end: Int, peak: Int }

pub data Notice { span: Span, kind: Text }

// `at` is the slot in which it was tried.
pub data Email { site: Site, notices: List<Notice>, to: Text, at: Int, is_confirmed: Bool = true }

pub fn email_kind(kinds: [Text]) -> Text {
  if kinds.all(kind => kind == "warning") { "warning" } else { "disconnection notice" }
}

pub fn Email.kind(self) -> Text { email_kind(@notices.map(notice => notice.kind)) }

pub data Model {
  caps: [Int; 2] = [5, 4],
  owners: [Text; 2] = ["ann@home.test", "bo@home.test"],  // blank if there's no address
  sites: List<Site> = [],                                 // in the order of their first breaches
  breaches: List<(Reading, Int)> = [],                    // each with the cap that it was judged by
  emails: List<Email> = [],                               // those that were or may have been sent
  missing: List<Site> = [],                               // those with no reading in the latest run
  disputed: List<Reading> = [],                           // those that held a site back in it
  set_back: List<Site> = [],                              // in the order of their failed attempts
  withdrawn: List<(Span, Int)> = [],                      // each with its cap
  unchanged: List<Span> = [],                             // those that the latest run found again
  taken_back: List<Span> = [],                            // as their withdrawn notices gave them
  not_emailed_again: List<Span> = [],                     // those in the latest run's files
}

fn Span.meets(self, other: Span) -> Bool {
  other.site == @site and max(@start, other.start) <= min(@end, other.end)
}

fn Span.has(self, reading: Reading) -> Bool {
  reading.site == @site and @start <= reading.start < @end
}

pub fn Model.judge(edit self, readings: [Reading], now: Int) {
  @missing = Site.all.filter(site => readings.all(reading => reading.site != site))

  @disputed = readings.filter(reading => {
    reading.export > @caps[Int(reading.site)]
      and readings.any(
        other => other != reading and Reading { ..other, export: reading.export } == reading
      )
  })

  usable = readings.filter(reading => @disputed.all(bad => bad.site != reading.site))
  var alone = Model { caps: @caps }
  alone.record(usable)
  @unchanged = alone.events(now).filter(span => @withdrawn.has((span, @caps[Int(span.site)])))
  @record(usable.filter(reading => not @unchanged.any(span => span.has(reading))))

  silenced = @events(now).filter(span => @was_emailed_before_withdrawal(span))
  @not_emailed_again = alone.events(now).filter(span => {
    not @unchanged.has(span) and silenced.any(whole => whole.meets(span))
  })
}

fn Model.record(edit self, readings: [Reading]) {
  for reading in readings {
    cap = @caps[Int(reading.site)]
    if reading.export > cap {
      @sites.push_unique(reading.site)
      @breaches.push((reading, cap))
    }
  }
}

// Returns the highest export over the cap in that slot, or 0.
fn Model.excess(self, site: Site, slot: Int) -> Int {
  var highest = 0
  for (reading, _) in @breaches {
    if reading.site == site and reading.start <= slot < reading.end {
      highest = max(highest, reading.export)
    }
  }

  highest
}

// The sites come in the order of their first breaches, and each one's events from oldest to newest.
pub fn Model.events(self, now: Int) -> List<Span> {
  var spans = List<Span>()
  for site in @sites {
    var start = 0, peak = 0
    for slot in 0..=now {
      excess = @excess(site, slot)
      if excess == 0 and peak > 0 { spans.push(Span { site, start, end: slot, peak }) }
      if excess == 0 { (start, peak) = (slot + 1, 0) } else { peak = max(peak, excess) }
    }
  }

  spans
}

// There are several if the same peak was judged by different caps.
pub fn Model.caps_at_peak(self, span: Span) -> List<Int> {
  @breaches
    .filter(((reading, _)) => {
      reading.site == span.site
        and span.start <= reading.start < span.end
        and reading.export == span.peak
    })
    .map(((_, cap)) => cap)
}

pub fn Model.notices_about(self, span: Span) -> List<(Email, Notice)> {
  @emails
    .flat_map(email => email.notices.map(notice => (email, notice)))
    .filter(
      ((email, notice)) => email.site == span.site and span.start <= notice.span.start < span.end
    )
}

pub fn Model.was_emailed_before_withdrawal(self, span: Span) -> Bool {
  @notices_about(span).is_empty() and @taken_back.any(told => told.meets(span))
}

// Returns false if it's refused.
pub fn Model.withdraw(edit self, span: Span, cap: Int) -> Bool {
  about = @notices_about(span)
  if about.any(((email, _)) => not email.is_confirmed) { return false }

  @withdrawn.push((span, cap))
  @taken_back.extend(about.map(((_, notice)) => notice.span))
  @breaches.retain(((reading, _)) => not span.has(reading))

  for edit email in @emails {
    email.notices.retain(notice => about.all(((_, gone)) => gone != notice))
  }

  @emails.retain(email => not email.notices.is_empty())
  true
}

pub fn Model.owed(self, now: Int) -> List<Email> {
  var owed = List<Email>()
  for span in @events(now) {
    if not @notices_about(span).is_empty() or @was_emailed_before_withdrawal(span) { continue }

    to = @owners[Int(span.site)]
    kind = if @has_grounds(span, to, now) { "disconnection notice" } else { "warning" }
    if owed.all(email => email.site != span.site) {
      owed.push(Email { site: span.site, notices: [], to, at: now })
    }

    owed[owed.size - 1].notices.push(Notice { span, kind })
  }

  owed
}

fn Model.has_grounds(self, span: Span, to: Str, now: Int) -> Bool {
  counted = @emails.filter(email => {
    email.site == span.site
      and email.is_confirmed
      and email.at < span.start
      and email.to.lower_ascii() == to.lower_ascii()
  })

  was_warned = counted.any(email => email.notices.any(notice => notice.kind == "warning"))
  had_notice = counted.any(email => span.start - thirty_days <= email.at)
  had_breach = @events(now).any(other => {
    other.site == span.site and span.start - thirty_days <= other.end < span.start
  })

  was_warned and had_notice and had_breach
}

// Returns the disconnection notices that have no grounds now, each with its email's address.
pub fn Model.groundless(self, now: Int) -> List<(Span, Text)> {
  @emails.flat_map(email => {
    email.notices
      .filter(notice => notice.kind != "warning" and not @has_grounds(notice.span, email.to, now))
      .map(notice => (notice.span, email.to))
  })
}

// Returns the emails in the order in which a run tries them.
pub fn Model.in_turn(self, owed: [Email]) -> List<Email> {
  owed.filter(email => not @set_back.has(email.site))
    + @set_back.flat_map(site => owed.filter(email => email.site == site))
}

pub fn Model.attempt(edit self, site: Site, was_accepted: Bool) {
  @set_back.retain(other => other != site)
  if not was_accepted { @set_back.push(site) }
}
