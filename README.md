# Export breach notices

This command is for a distribution utility's compliance officer. A home with solar panels may
export power only up to a cap, and each week the officer runs the command on the meter data. It
finds the intervals that went over the cap, merges neighboring ones into events, and emails each
owner a notice of each event, once. A history file remembers the events and the notices.

An event gets a disconnection notice if these three conditions all hold, and otherwise a warning:

- The owner has had a warning, however long ago.
- The owner was sent a notice of either level in the thirty days before the event began.
- Another breach of the connection ended in those thirty days.

A notice counts only if it's known to have been sent, no later than the event's start, to the
address that's now listed, ignoring the case of ASCII letters. An email is a disconnection notice if
any of its events gets one. [NOTES.md](NOTES.md) has the finer rules.

## Running it

Build the tool, start a history, and see what the example week would send. A dry run sends and saves
nothing.

    $ stet build
    $ tmp/main init --history tmp/history.jsonl
    $ tmp/main run --history tmp/history.jsonl --connections examples/connections.csv \
        --from compliance@grid.example --dry-run examples/week.csv
    would send warning to ann@home.example for N1001: 1 event
      warning: 2026-12-28T01:30:00Z to 2026-12-28T02:30:00Z, peak 6.25 kW
    6 intervals read, 1 email to send for 1 event

A real run needs a mail relay. This one assumes that there's one on this machine, without TLS.

    $ SMTP=127.0.0.1:25 tmp/main run --history tmp/history.jsonl --no-tls \
        --connections examples/connections.csv --from compliance@grid.example examples/week.csv
    sent warning to ann@home.example for N1001: 1 event
      warning: 2026-12-28T01:30:00Z to 2026-12-28T02:30:00Z, peak 6.25 kW
    6 intervals read, 1 email sent for 1 event, 0 events still owed

`tmp/main history --history tmp/history.jsonl` then lists every event with its notice.

A run takes a connections file and one or more interval files. They're CSV, with these columns in
any order, and other columns are ignored.

| File | Columns |
|-|-|
| Connections | `connection`, `cap_kw`, `owner`, `email` |
| Intervals | `connection`, `start` and `end` (RFC 3339, with an offset), `export_kw` (the interval's average power, not kWh) |

| Variable | Value |
|-|-|
| `SMTP` | The relay's `HOST:PORT`. TLS is required, unless the relay is on this machine and you pass `--no-tls` |
| `SMTP_LOGIN` | `user:password@HOST`, if the relay needs a login |
| `TZ` | The time zone for the emails, if not this machine's. The terminal and the history use UTC |

To install the tool, run `stet release -o out/breach-notices` and copy all of out/. Keep the history
somewhere safe, since it's what stops an owner from being emailed twice.

## When a run needs attention

`run` exits with 0 if all is done, with 1 if it reports one of the problems below, and with 2 if an
error stopped it, such as a bad row or a full disk. It's safe to run it again, with that week's
caps.

- **Events are still owed** if their address is bad or the relay didn't take their email. Every run
  tries them again, even without that week's data. If the account is closed, withdraw them.
- **The run stops sending** if the relay is down or silent, and the rest stay owed. The next run
  tries the other emails first, so it takes at most one more run for each address that stops it.
- **A connection is unlisted, or has no intervals.** Mend the list or get the data, and rerun the
  week.
- **A connection is held back** if an export is blank, negative, not a number or finer than six
  decimal places, or if two rows for one interval differ and either is over the cap. None of its
  rows in that run are recorded. Only its first bad row and one disagreement are named, so look for
  more, mend them, and rerun the week.
- **An email is unconfirmed** if the run was cut off while sending it, or the relay never replied.
  The tool won't risk a second copy, so look in the relay's log, and settle the whole email
  `--as sent` or `--as unsent`. Give the connection, and the start of any one of the email's events.

The examples include a history with an unconfirmed email:

    $ cp examples/unconfirmed.jsonl tmp/
    $ tmp/main settle --history tmp/unconfirmed.jsonl N1001 2026-12-28T01:30:00Z --as unsent

## Correcting a wrong event

If a faulty meter or a mistyped cap recorded a breach that never happened, withdraw the event by its
connection and its start, with any offset. This takes off the one from the real run above:

    $ tmp/main withdraw --history tmp/history.jsonl N1001 2026-12-28T01:30:00Z
    withdrew N1001: 2026-12-28T01:30:00Z to 2026-12-28T02:30:00Z, peak 6.25 kW

The event and its notice no longer count. `withdraw` exits with 2 if no event starts at that time,
or if an email about it has yet to be settled.

Then correct the readings or the cap, and rerun the week. An event with the same start, end, peak
and cap as a withdrawn one is passed over. Any other is recorded and counts, but gets no notice if
it overlaps or touches a time that was emailed about. The run names both kinds, without changing its
exit code, and `history` lists the second as `emailed before it was withdrawn`.

**Tell the owner yourself,** because `withdraw` emails nobody, and the notices that were sent keep
their levels. It names each disconnection notice that it leaves without one of its three conditions,
and `history` marks all such notices as `now without grounds`.

## Limits

**Input files**

- The files must be UTF-8, no cell can have a line break, and an interval can last up to 25 hours. A
  row that breaks one of these rules stops the run before anything is saved or sent.
- An interval that ends at 10:29:59 isn't merged with one that starts at 10:30:00.
- The tool doesn't notice gaps, a wrong time that leaves a valid interval, or a file that was cut
  off. A connections file that's cut off in its last cell passes, and so does an export of 12.5
  that's cut to 1.
- Readings are only checked against each other within a run, and if they have the same start and
  end. That takes about a bit of memory for each row on a regular clock, and 80 bytes for any other.
- A held-back or missing connection is reported only by that run.
- An old week is judged by the caps that you pass now, so rerun it with its own caps and today's
  addresses.

**Owners and escalation**

- An owner is known only by their address. One who changes it is warned afresh, and a buyer who's
  listed with the seller's address inherits the seller's warning.
- A buyer gets the seller's owed notice, unless it's withdrawn first, and it then counts as their
  warning.
- A warning counts from the moment that it's sent, with no time to act. Breaches that began before
  then are only warned about, however many there are.
- An event that runs on into next week is notified with this week's end and peak, and never again.
  So a breach that never pauses never escalates.
- Late data can join two events that have each had a notice, and only `history` shows if that leaves
  one without grounds. A held-back connection's owed notices still go, so if a dry run shows one,
  mend its rows first.

**Mistakes**

- A rerun alone doesn't correct a recorded event, so use `--dry-run` first.
- A wrong `settle --as sent` can't be undone, and nor can a withdrawal.
- Wrong readings that give other figures than a withdrawn event's pass for corrected ones. That
  happens if a run has only some of its rows, a new cap, or a breach that touches them.

**Email and the history**

- The tool never sees a bounce, or sends again what the relay took, so forward such a notice by
  hand.
- An email is never split, and takes some 130 bytes for each event. If the relay finds it too large,
  its events stay owed.
- A damaged line of the history stops the tool until you mend it by hand. A power cut can leave one
  if a connection's name has hundreds of bytes.
- If lines are lost, notices can be repeated and withdrawn events come back. That happens if you
  delete a line or restore an older copy, or a failing disk zeroes up to the last KiB. Compare a dry
  run with the relay's log before you go on.
- A history from an earlier version opens as it is, but that version may then refuse it.

## What's proved

`stet prove` checks these for every input. They start from the rows as they were parsed, and from
the history as a command holds it in memory.

**Events**

- An interval is accepted exactly if it has ended, and ends after its start by at most 25 hours.
  It's a breach exactly if it's over its own connection's cap.
- A listed connection is missing exactly if it has no row. One is held back exactly if it has a bad
  export or two rows that disagree about a breach, and only those connections lose their breaches.
- Merging leaves out no breach, never splits breaches that touch, never bridges a gap, and keeps the
  highest peak.
- A run that ends without an error has added just the events that it found, with their peaks, apart
  from those with a withdrawn event's figures. It doesn't save one that's already recorded.

**Notices**

- An event is owed a notice exactly if no notice, even a withdrawn one, overlaps or touches it.
- It gets a disconnection notice exactly if the three conditions hold, and its email is one exactly
  if any of its events gets one. A past disconnection notice is found to be without grounds exactly
  if the conditions no longer hold for its start and address.
- A run sends each connection at most one email, to its owner alone, written from exactly the
  notices that it's owed. It tries each one that has a valid address, unless the relay's trouble or
  an error stops it.
- An email goes to the relay only after its events, its notices and the attempt have been written
  and synced. It's then recorded as sent, or as owed again, only if the mail library said so. So a
  rerun on that history repeats no notice, unless the officer has settled it as unsent.
- A run finds that all is clear exactly if nothing is owed or unconfirmed, and no connection is
  unlisted, missing or held back.
- A dry run sends no email, and never opens the history to change it.

**The history**

- The events of an email are all sent, all unconfirmed or all owed, wherever saving fails.
- Only an unconfirmed email can be settled. That settles all of it, and changes no other.
- An event can be withdrawn exactly if it starts at the given time and has no unconfirmed email.
  That's saved as one entry, and takes off just that event and its notices. The three conditions
  then give what they would if those were ignored. Nothing else removes a breach or a sent notice,
  and nothing removes a withdrawal.
- No two of a connection's notices overlap or touch, unless one was withdrawn. That's checked as
  each entry is added.
- Each entry is one line that reads back the same. Only a last line that lacks its newline or has
  zeros in it can be taken for one that a crash tore. Any other that's read stops the command if it
  isn't an entry that fits those before it.

## What's only tested

`stet test --scripts` tests the rest, with examples, generated weeks that are compared with two
simple models, and simulated faults.

- The next run reads back the history that the last one saved. Through kills, power cuts, disk and
  relay failures, and commands that run at the same time, no notice is repeated or silently lost,
  and no email or withdrawal is saved in part.
- A torn line is told from a damaged one, and a failed sync is recovered from. A wrong byte that
  leaves a valid entry, as in a date, isn't noticed.
- The CSV files are read correctly, every row is judged, and every unlisted connection is reported.
  Mending a bad export and rerunning gives the events that a good one would have.
- The time that's recorded for a notice is when it was sent.
- The relay's replies are understood, the right ones stop the sending, and reruns reach every other
  owner.
- The emails, the messages and the dry run's list have the right words, times and figures. That
  includes which events are named as passed over, and which notices as without grounds.
- The command line's options reach the proved code, and the exit code reports its answer.
- Signing in works, and TLS comes first. The tests' TLS is simulated, so a real handshake was only
  tried by hand.
- A week of 10,000 connections works, and so does an email of 5,000 events. By hand, a dry run of
  100,000 connections (2 GB) took under 20 s and 75 MB, and an email of 100,000 events worked too.

## Finding your way in the code

src/weekly.stet is the weekly run. It takes the breaches from findings.stet, the levels from
notices.stet and the past from history.stet, and report.stet tells the officer what happened. Each
module's tests are beside it, and those of the whole tool are in src/main.tests and src/end_to_end/.
