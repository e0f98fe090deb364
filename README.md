# Export breach notices

Finds where connections exported more than their cap, merges neighboring meter intervals into
events, and tells each owner of each event once. A run sends a connection at most one email, with a
notice for each of its events that's owed one. [NOTES.md](NOTES.md) has the finer rules.

An event gets a disconnection notice if all three of these hold, and otherwise a warning:

- A warning counts, however long ago it was sent.
- A notice of either level counts, and was sent in the thirty days before the event began.
- Another breach of the connection ended in those thirty days.

A notice counts only if it's known to have been sent, no later than the event's start, to the
address that's now listed for the connection, ignoring the case of ASCII letters. An email is a
disconnection notice if any of its events gets one, and otherwise a warning. A withdrawn event and
its notice never count.

## Running it

Build it, start a history, and see what the example would send:

    stet build
    tmp/main init --history tmp/history.jsonl
    tmp/main run --history tmp/history.jsonl --connections examples/connections.csv \
      --from compliance@grid.example --dry-run examples/week.csv

That prints:

    would send warning to ann@home.example for N1001: 1 event
      warning: 2026-12-28T01:30:00Z to 2026-12-28T02:30:00Z, peak 6.25 kW
    6 intervals read, 1 email to send for 1 event

To install it, build with `stet release -o out/breach-notices` and copy all of out/. For real use,
keep the history somewhere safe, since it's what stops an owner from being emailed twice. A
history from an earlier version opens as it is, but once this one has tried an email or withdrawn an
event, that version may refuse it.

Each week, run it without `--dry-run`, on one or more interval files, and with these set:

| Variable | Value |
|-|-|
| `SMTP` | The mail relay's `HOST:PORT`. TLS is required, unless the relay is on this machine and you pass `--no-tls` |
| `SMTP_LOGIN` | `user:password@HOST`, if the relay needs a login |
| `TZ` | The time zone for the emails, if not this machine's. The terminal and the history use UTC |

The inputs are CSV, with columns in any order. Other columns are ignored.

| File | Columns |
|-|-|
| Connections | `connection`, `cap_kw`, `owner`, `email` |
| Intervals | `connection`, `start` and `end` (RFC 3339, with an offset), `export_kw` (the interval's average power, not kWh) |

An interval can last up to 25 hours, and no cell of either file can have a line break. A row
that breaks either rule stops the run, before anything is saved or sent.

To list every event and its notice:

    tmp/main history --history tmp/history.jsonl

## Correcting a wrong event

If a faulty meter or a mistyped cap recorded a breach that never happened:

1. Withdraw the event, by its connection and its start as `history` lists it, with any offset:

       tmp/main withdraw --history tmp/history.jsonl N1001 2026-12-28T01:30:00Z

   That prints:

       withdrew N1001: 2026-12-28T01:30:00Z to 2026-12-28T02:30:00Z, peak 6.25 kW

2. Correct the readings or the cap, and then rerun each week that the event was in, with `--dry-run`
   first. An event in a run's files that has the same start, end, peak and cap as a withdrawn one is
   neither recorded nor notified. The run names it on standard error, which doesn't change the exit
   code. Any other event is recorded, and counts as a breach. But if it overlaps or touches a time
   that was emailed about, it's never owed a notice, even though that one was withdrawn. The run
   names it too, and `history` lists it as `emailed before it was withdrawn`.
3. **Tell the owner yourself.** `withdraw` emails nobody. Notices that were already sent keep their
   levels, but it names on standard error each disconnection notice that it leaves without grounds.
   `history` adds `, now without grounds` after each one whose three conditions no longer hold, for
   the start and the address that its email had.

The whole event goes, whether its notice was owed or sent. The notices for other events in the same
email still count. The history file keeps its old lines, and gains a `withdrawn` line with the
event's figures and the time.

`withdraw` exits with 2 and withdraws nothing if none of the connection's events starts at exactly
that time, or if an email about the event is unconfirmed. Settle that email first, as shown below.

## When something goes wrong

`run` exits with 0 if all is done, 1 if something below needs attention, and 2 if an error stopped
it, such as a bad row or a full disk. It's safe to run it again, with that week's caps.

- **Events are still owed,** because their email's address is bad or the relay didn't take it. Every
  run tries them again, along with any new ones, even without that week's meter data. If the account
  is closed, withdraw its events.
- **The run stopped sending,** because the relay was down or gave no reply. Each email that it tried
  is named. The next run tries the others first, so if the trouble is with some addresses, rerun
  until the rest have gone. That takes at most one more run for each such address.
- **A connection isn't in the connections file.** Add it, and rerun that week.
- **A connection is held back,** because one of its exports is blank, negative, not a number or has
  over six decimal places. Or two of the run's rows have the same start and end but different
  exports, and either is over the cap. None of its intervals in that run are recorded or notified,
  though the notices that it was already owed still go. Mend or remove the wrong row, and rerun that
  week. Only its first bad row and one disagreement are named, so look for more.
- **A listed connection has no intervals** in any of the run's files. Get its data and rerun that
  week, or take it off the list if it's closed.
- **An email is unconfirmed,** because the run was cut off while sending it or the relay never
  replied. The tool won't risk a second copy of any of its events. Look in the relay's log, and then
  settle the whole email with `--as sent` or `--as unsent`. Give the connection, and the start that
  `run` reported or that the email gave for any other of its events:

      tmp/main settle --history tmp/history.jsonl N1001 2026-12-28T01:30:00Z --as unsent

- **A line of the history is damaged.** Mend it by hand. If you delete it or restore an older copy,
  the notices that are lost can be sent again, so compare a `--dry-run` with the relay's log first.
  If a withdrawal is lost, its event comes back.

## Limits that you must know

- **An old week is judged by the caps that you pass now.** If one has been lowered since, rerun the
  week with its own caps and today's addresses, or an owner who kept within them is accused.
- **A rerun alone doesn't correct an event.** Once it's recorded, it's owed its notice until it's
  withdrawn, even if the cap or the reading is corrected, so use `--dry-run` first.
- **A rerun can't undo a mistaken withdrawal.** The same readings and cap give the same event, which
  is passed over. No command undoes one either, so check before you withdraw.
- **Wrong readings that give other figures pass for corrected ones.** Only an event with the very
  same start, end, peak and cap stays withdrawn. If a run has just some of its wrong rows, or a new
  cap, or a breach that touches them, the event is recorded and counts.
- **A bounced notice must be forwarded by hand.** Once the relay takes an email, the tool never
  sends it again, even if you correct the address, or withdraw the event and rerun its week.
- **An event that came back under an earlier version stays,** with its notices, and counts. Withdraw
  it again.
- **Some bad data still passes, with exit 0.** One row is enough for a connection not to be missing.
  So the tool doesn't notice gaps, or a file that was cut off, even in its last number, so that 12.5
  is read as 1. Nor does it notice a wrong time that leaves an interval of 25 hours or less.
- **A held-back or missing connection is reported only by that run.** Next week's won't remind you.
- **A held-back connection's owed events still go.** Its held-back rows may later join one of them
  to an earlier event. Then what's really one event has been in two emails, and the second may have
  given it as grounds for disconnection. Any late data can do the same, and only `history` shows
  that the notice is now without grounds. If `--dry-run` shows an email to a held-back connection,
  mend its rows first.
- **Readings are only compared within a run,** and only if they have the same start and end. That
  takes about a bit of memory for each row that follows a regular clock, and some 80 bytes for any
  other.
- **An email is never split.** It takes some 130 bytes for each event. If that's more than the relay
  allows, its events stay owed until the relay's limit is raised.
- **A notice doesn't wait for its event to end.** One that runs on into next week's file is notified
  with this week's end and peak, and never corrected. So a breach that never pauses never escalates.
- **Breaches that began before the first warning was sent don't escalate.** Five in a connection's
  first week are all only warned about. There's no step between a warning and a disconnection
  notice.
- **An owner is known only by their address.** One who changes it is warned afresh, and a buyer
  who's listed with the seller's address inherits the seller's warning.
- **A history that has lost its end can repeat notices,** and the tool asks nobody first. That
  happens if an older copy is restored, or a failing disk zeroes up to its last KiB.
- **A connection's name of hundreds of bytes** can make a line of the history longer than a KiB. If
  a power cut leaves zeros in that line, it's reported as damaged.

## What's proved

**Finding events,** from the rows as they were parsed:

- An interval is accepted exactly if it has ended, and ends after its start by at most 25 hours.
  Any other stops the reading.
- An interval is judged a breach exactly if its export is over its own connection's cap. If that
  connection isn't listed, it's noted as unknown.
- A listed connection is noted as missing exactly if it has no row.
- Every breach that's found in a row is still there after the last file.
- A connection is held back exactly if it has a bad export, or two rows with the same start and end
  whose exports differ, of which one is over the cap. Then none of its breaches is kept, and no
  other connection loses any.
- Merging leaves out no breach, never splits breaches that touch, and never bridges a gap. An
  event's peak is the highest of its breaches.

**The history,** as a command holds it in memory. An entry is one saved step, such as a breach, an
attempt to send or a withdrawal.

- After a run that ends without an error, a connection is recorded as in breach at just the moments
  that it was before, or that the run found in an event whose figures weren't withdrawn. No such
  event's peak is lost. An event that's already recorded, or that has a withdrawn one's figures,
  isn't saved.
- Only a withdrawal removes a breach or a sent notice, and nothing removes a withdrawal. No entry
  changes another connection's breaches or notices.
- No two of a connection's notices are about times that overlap or touch, unless one was withdrawn.
  That's checked as each entry is added, and one that would break it is refused.
- The events of an email are all sent, all unconfirmed or all owed, after each entry and wherever
  saving one fails.
- Only an unconfirmed email can be settled, by the start of any one of its events. That settles all
  of it, and changes no other. One that's settled as sent keeps the time of its attempt.
- An event can be withdrawn exactly if it starts at the given time and none of its emails is
  unconfirmed. That's saved as one entry, with its figures and the time. A refusal saves nothing.
- A withdrawal takes off all of its event, and every notice about a time that overlaps or touches
  it. Every other breach and notice stays as it was, and every time that was emailed about is still
  known to have been.
- After a withdrawal, the three conditions at the top of this page give just what they would if that
  event and its notices were ignored.
- A disconnection notice is found to be without grounds exactly if those conditions don't all hold
  now, for the start and the address that its email had.

**Notices,** given the history that a run opened, and the week's breaches and connections:

- An event is owed a notice exactly if no notice so far, even a withdrawn one, is about a time that
  overlaps or touches it.
- An event gets a disconnection notice exactly if the three conditions at the top of this page hold.
  So it never gets one unless the history shows a warning to that address by the time that it began.
- A run saves the week's breaches first. It then sends each connection at most one email, to its
  owner and nobody else, written from exactly the notices that it's owed. It tries all that have a
  valid address, unless the relay's trouble or an error stops it.
- An email is a disconnection notice exactly if one of its events gets one.
- A run sends nothing about an event that has had a notice, even a withdrawn one, and tries no
  email twice.
- A run keeps every earlier notice, and records each new one unless the mail library said that
  nothing was sent. So a rerun on that history notifies no event again, unless the officer has
  settled its email as unsent.
- An email goes to the relay only after its attempt and each of its notices were written and synced.
  A run then records it as sent only if the mail library said that the relay accepted it.
- A run finds that all is clear exactly if nothing is owed or unconfirmed, and no connection was
  unknown, missing or held back.
- A dry run sends no email, and never opens the history to change it.

**The history file,** a piece at a time:

- An entry is written as one line of JSON, which decodes to the same entry.
- A command that opens the file to change it syncs what it keeps, before it goes on.
- Only the last line can be taken for one that a crash tore, and only if it has no newline or has
  zeros in it.
- Any other line that's read stops the command if it isn't an entry, or doesn't fit those before it.

## What's only tested

- **That the next run reads back the history that the last one saved.** The proofs cover the pieces
  above. They don't show that every line is read, or that no more than a torn line is cut from the
  file, and they leave out the lock and the disk. So these rules are also tested with simulated
  kills, power cuts, disk and relay failures, and with several commands at the same time:
  - No notice is sent twice or lost silently.
  - An email's events share its fate.
  - A withdrawal is saved whole or not at all.
- Telling a line that a crash tore from a damaged one, and recovering from a failed sync. A wrong
  byte that leaves a valid entry, as in a date, isn't noticed.
- That the time recorded for a notice, from which its thirty days run, is when it was sent.
- Which of the relay's failures stop the sending, and which only hold up one notice.
- That reruns reach every other owner, whatever trouble the relay has with some addresses.
- Reading the CSV files. That includes refusing line breaks, and telling a bad export from a row
  with something else wrong.
- That every row of every file gets judged, and that the unknown connections found in one row or
  file are still there after the last.
- That mending a bad export and rerunning the week gives the events that a good one would have.
- That the command line's files and options reach the proved code, and the exit code reports it.
- An email's words: that its subject and body name the right level, and that it lists every event
  with the right times and figures, marks the right ones as grounds and has the right totals.
- What's printed, and what a dry run lists. That includes which events are named as passed over,
  and which notices `history` marks and `withdraw` names as without grounds.
- That the mail library reads the relay's replies correctly.
- Signing in, against a simulated relay that checks the password and that STARTTLS came first.
- The whole tool against two simple models, for nine generated weeks. One has two connections,
  late, missing, repeated and disagreeing data, changed caps and owners, withdrawals, and emails
  that are refused, unconfirmed or settled.
- Size: a week of half hours for 10,000 connections, and one email of 5,000 events. By hand,
  checking 100,000 connections (2 GB) took 7 s and 79 MB, before any sending. Sending an email of
  100,000 events, rerunning, settling it and listing it twice took 92 s in all. Withdrawing
  one of 100,000 events took under a second, or 2.5 s if nearly all had disconnection notices.

The tests' TLS is simulated, so a real handshake with a relay was only tried by hand.
