# Reviews

## 2027-01-07, at f239044

**No bug found.**

### What was tried

All of it used the built program, and a scripted relay without TLS. Real TLS, logins and power cuts
weren't tried.

- 250 random histories of 25 runs, settlements and withdrawals, with late data, changed addresses,
  relay failures and the edge of the thirty days. Events, levels and dry runs matched a model that
  was written for this review.
- Odd numbers, times, names, addresses, time zones, CSV layouts and arguments. The same file twice,
  piped input, and the history given as meter data.
- Eleven kinds of relay reply at each of four SMTP steps, and relays that limit a session's emails.
- A history that was cut at every byte, reached through a link, unable to grow, or replaced, emptied
  or deleted during a run. Sixty runs that were killed at random, and then five at once.
- A week for 10,000 connections that all breach (7 s), and a run on two years of daily events for
  1,000 connections (4 s).

### For the owner to decide

README.md or NOTES.md allows each of these. Each was seen, and could hurt someone.

1. **A buyer can be threatened over the seller's breach.** The seller's notice was still owed,
   because of a bad address. Once the buyer was listed, at a new address, it went to them as a
   warning. Their own first breach, a week later, got a disconnection notice. A buyer who's listed
   with the seller's address gets the same.
2. **A withdrawn event comes back if its uncorrected week is run again.** The owner was emailed a
   second time, and their next breach got a disconnection notice on the strength of it. Nothing says
   that an event with the very same figures had been withdrawn.
3. **An owner who kept within their cap can be accused.** A week at 4 kW was clean under a cap of 5,
   and got a warning when it was rerun after the cap became 3. An owed notice for 6 kW also still
   went after a mistyped cap of 5 was corrected to 10.
4. **A disconnection notice can outlive its grounds, and nothing points it out.** `withdraw` took
   off the only warning, and didn't mention the disconnection notice that rested on it. Late data
   that joined a warned event to one with a disconnection notice wasn't reported either.
5. **Two addresses can hold up other owners on every run.** The relay hung up whenever it was given
   A's or C's address, and took B's and D's. Once B's email had gone, each run tried A and C and
   stopped, so D's next warning never went. The runs exit with 1, but blame the relay and name only A.
6. **A breach that never pauses never escalates.** After one warning at 6 kW, 27 more days at 50 kW
   sent nothing, with exit 0.
7. **A breach can be missed with exit 0.** A file that was cut off inside `12.5` was read as 1 kW.
   One reading of -0.1 held back a 9 kW breach, and the next week's run had no reminder of it.
8. **Bad times pass.** A row with 2016 for 2026 was emailed as it stood. Rows that end at 10:29:59
   and start at 10:30:00 are two events, so a feed in that style would never have any merged.
9. **Zeros at the end of the history can repeat or revive a notice.** With its last two lines
   zeroed, a run sent the same warning again. One zero byte in a final `withdrawn` line brought the
   event back, and it was emailed. Both runs said that a line was left out, and exited with 0.

### Smaller things, not counted as bugs

- Time grows with the square of one connection's events. With 35,000 for each of 20 connections
  (20 a day for five years), a run took 54 s and `history` 60 s. As many events over 1,000
  connections took 4 s and 3 s.
- `withdraw` exits with 2 if it can't print its line, though the event has been withdrawn.
- `withdraw` refuses ` A` for `A`, though NOTES.md says that spaces around a name are ignored.
- An event that starts at `0000-01-01T00:00:00+10:00` is listed as starting at
  `0000-01-01T00:00:00Z`, and can't be withdrawn by that start.
