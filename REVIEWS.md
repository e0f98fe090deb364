# Reviews

## 2027-01-07, at f239044

**No bug found.**

### What was tried

All of it used the built program, and a scripted relay without TLS. Real TLS, logins and power cuts
weren't tried.

- 250 random histories of 25 runs, settlements and withdrawals, with late data, changed addresses,
  relay failures and the edge of the thirty days. Events, levels and dry runs matched a model that
  was written for this review.
- Odd numbers, times, names, addresses, time zones, CSV layouts and arguments. The same file twice,
  piped input, and the history given as meter data.
- Eleven kinds of relay reply at each of four SMTP steps, and relays that limit a session's emails.
- A history that was cut at every byte, reached through a link, unable to grow, or replaced, emptied
  or deleted during a run. Sixty runs that were killed at random, and then five at once.
- A week for 10,000 connections that all breach (7 s), and a run on two years of daily events for
  1,000 connections (4 s).

### For the owner to decide

README.md or NOTES.md allows each of these. Each was seen, and could hurt someone.

1. **A buyer can be threatened over the seller's breach.** The seller's notice was still owed,
   because of a bad address. Once the buyer was listed, at a new address, it went to them as a
   warning. Their own first breach, a week later, got a disconnection notice. A buyer who's listed
   with the seller's address gets the same.
2. **A withdrawn event comes back if its uncorrected week is run again.** The owner was emailed a
   second time, and their next breach got a disconnection notice on the strength of it. Nothing says
   that an event with the very same figures had been withdrawn.
3. **An owner who kept within their cap can be accused.** A week at 4 kW was clean under a cap of 5,
   and got a warning when it was rerun after the cap became 3. An owed notice for 6 kW also still
   went after a mistyped cap of 5 was corrected to 10.
4. **A disconnection notice can outlive its grounds, and nothing points it out.** `withdraw` took
   off the only warning, and didn't mention the disconnection notice that rested on it. Late data
   that joined a warned event to one with a disconnection notice wasn't reported either.
5. **Two addresses can hold up other owners on every run.** The relay hung up whenever it was given
   A's or C's address, and took B's and D's. Once B's email had gone, each run tried A and C and
   stopped, so D's next warning never went. The runs exit with 1, but blame the relay and name only A.
6. **A breach that never pauses never escalates.** After one warning at 6 kW, 27 more days at 50 kW
   sent nothing, with exit 0.
7. **A breach can be missed with exit 0.** A file that was cut off inside `12.5` was read as 1 kW.
   One reading of -0.1 held back a 9 kW breach, and the next week's run had no reminder of it.
8. **Bad times pass.** A row with 2016 for 2026 was emailed as it stood. Rows that end at 10:29:59
   and start at 10:30:00 are two events, so a feed in that style would never have any merged.
9. **Zeros at the end of the history can repeat or revive a notice.** With its last two lines
   zeroed, a run sent the same warning again. One zero byte in a final `withdrawn` line brought the
   event back, and it was emailed. Both runs said that a line was left out, and exited with 0.

### Smaller things, not counted as bugs

- Time grows with the square of one connection's events. With 35,000 for each of 20 connections
  (20 a day for five years), a run took 54 s and `history` 60 s. As many events over 1,000
  connections took 4 s and 3 s.
- `withdraw` exits with 2 if it can't print its line, though the event has been withdrawn.
- `withdraw` refuses ` A` for `A`, though NOTES.md says that spaces around a name are ignored.
- An event that starts at `0000-01-01T00:00:00+10:00` is listed as starting at
  `0000-01-01T00:00:00Z`, and can't be withdrawn by that start.

## 2027-01-07, second review, at 9c2fac0

**No bug found.**

### What was tried

This review looked where the first didn't. It used a release, installed as README.md says. To try
escalation, the times of sending were moved back in the history. Power cuts still weren't tried.

- Real TLS, by STARTTLS and on port 465, with good, untrusted and misnamed certificates. PLAIN and
  LOGIN sign-ins with odd and wrong passwords. Relays that pipeline, hang up between emails or give
  odd replies, and ones that stay silent for the full five or ten minutes.
- 1,070 runs with an error or a kill injected at a system call. After settling and rerunning, each
  owner had exactly one email. 720 withdrawals and settlements under such faults were each saved
  whole or not at all. Also Ctrl-C and other signals, and closed or full output streams.
- 75 histories that three earlier versions wrote, with late data and unconfirmed emails. Each was
  listed as before, and none of 2,368 withdrawals from them changed another event's row.
- The emails as a mail parser reads them, with odd names and international addresses. Their start
  times matched Python's in 598 time zones, on days when clocks change.
- Columns with look-alike names, other encodings and line endings, 3,000 files in one run, 200,000
  lines of complaints to a slow reader, and a history of 2.6 GB.

### For the owner to decide

These are in addition to the nine above. README.md or NOTES.md allows each, and each was seen.

1. **A notice that went to a mistyped address can't be sent again.** The relay took a warning and
   then a disconnection notice for `ann@hmoe.test`. With the address corrected, a rerun of both
   weeks sent nothing and exited with 0, and `settle --as unsent` was refused. So Ann never hears of
   the notice. README.md doesn't say what to do about a bounce.
2. **A wrong `settle --as sent` can't be undone.** It prints nothing, and `--as unsent` is then
   refused. The warning had never left, so the owner's first email was a disconnection notice which
   said that they'd been warned. For this and for 1, the only command that helps is `withdraw`,
   which is meant for a breach that never happened.
3. **An owner gets no time to act on a warning.** One was sent at 09:59. Five minutes at 5.001 kW
   on a cap of 5, from 10:00 that day, got a disconnection notice.
4. **Correcting a false reading can repeat true notices.** Two real events had been warned about,
   when a late 99 kW reading for the half hour between them joined them. `withdraw` took off all
   three parts and both warnings, and the corrected week emailed the owner about both again.
5. **A corrected reading loses to the faulty one.** Given a file with 40 kW and another with 4 kW
   for the same half hour, a run accused the owner of 40 kW. It didn't say that the two disagreed.
6. **A connections file that's cut off in its last cell passes.** With `email` last, a notice went
   to what was left of the address, `ann@home.com`. With `cap_kw` last, a cap of 1, as `10` would be
   cut, got the owner warned for 6 kW. Both runs exited with 0.
7. **One wrong digit in the history can cause a disconnection notice.** With a `sent` line's date
   changed from 7 to 3 December, a breach on the 5th got one in place of a warning, with exit 0.

### Smaller things, not counted as bugs

- Each `withdraw` takes one event, and reads the whole history. With two years of three events a
  week for 20,000 connections, that took 27 s, and a run took 55 s and 3.3 GB. So undoing a week of
  wrong caps for 1,000 of those connections would take most of a day.
- A run syncs the history twice for each event and twice for each email: 30,002 times for 14,000
  events. That was a second here, but would be five minutes on a disk that takes 10 ms to sync.
- In 8 of the 720 trials, `withdraw` or `settle` exited with 2 though its change had been saved.
- One Latin-1 letter in an owner's name, or in an ignored column, stops the run and names the line.
  README.md doesn't say that the files have to be UTF-8.
