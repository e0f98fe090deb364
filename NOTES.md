# Notes

## Rules that must always hold

1. Nobody is accused of a breach for exporting the cap or less, and no export over it is missed:
   it's recorded, or the run says why not.
2. Breaching intervals with no gap between them are one event, even if they come in different
   weeks' files. Intervals with a gap between them never are.
3. No event is given as grounds for disconnection unless that address was warned before it began,
   and the connection had another breach in the thirty days before it. A withdrawn event, or its
   notice, is never such a reason, even if a later run finds the event again unchanged.
4. Nobody is emailed twice about one event, however often the tool is rerun and wherever it stops,
   even after a withdrawal, or after later data extends the event or joins it to another.
5. No event is left out silently. Every run reports those whose email isn't known to have been sent.
6. A run sends each connection at most one email, for all of its events that are owed a notice.
7. An email's events and their notices are in the history before it leaves. They're all sent, all
   unconfirmed or all owed, wherever a run or a settlement is cut off.
8. Once a bad reading is mended and the week rerun, the history has the same events as if it had
   never been bad.
9. A withdrawal removes no other event, and is saved whole or not at all, wherever it's cut off.
10. Trouble with some addresses never keeps another owner's email back for good.

## Other rules

### Reading the files

- Connection names are compared exactly, apart from the spaces around them in a CSV cell. Times and
  exports are compared by value, so offsets and trailing zeros make no difference.
- Intervals may be unsorted, repeated or overlapping, and a missing one is a gap. If two readings
  only overlap, or come in different runs, the higher one counts.
- An export with an exponent, or one that's too large to hold (over 9 trillion kW), counts as not a
  number.
- A row with anything wrong but its export stops the run, even if its connection is held back. That
  includes an interval that ends in the future, a bad cap, a connection that's listed twice, a row
  of over 1 MiB, and a lone CR or other line break in any cell, even the header's.
- A held-back connection's intervals count as read, and it isn't reported as having none. One line
  names it, even if it's also unlisted, or has both a bad export and two that disagree. Its owed
  notices are worded from the history alone.

### Levels

- Thirty days are 720 hours, inclusive. They're counted back from the breach's start, to when the
  notice was sent and to when the other breach ended. How late the tool is run doesn't matter.
- A notice that's still owed goes to the address that's listed when it's sent, and its level is
  decided for that address.
- An email that's settled as sent counts from the time of its attempt.
- A disconnection notice's grounds are judged by the history as it is now, even if its email is
  unconfirmed. So it regains them if a corrected breach meets the condition again. While it's
  without grounds, it still counts as a notice in the next thirty days.

### Sending and settling

- An email opens with its number of events, their exact total length and their highest peak. It says
  what its level means, and then lists every event, oldest first, with its start, end, peak and cap.
  A disconnection notice marks each one as its grounds, or as only warned about.
- Standard error has one line for an email that can't be addressed, is refused, gets no reply or is
  unconfirmed, with its connection, its first event's start and its number of events.
- A run stops sending when the relay is down, leaves an email unconfirmed, or gives no reply about
  two different addresses in a row. Each wait for a reply can take five minutes, or ten once the
  email has been handed over.
- If the relay didn't say that it took a connection's latest email, that connection is tried after
  all the others, and such connections are tried in the order of those attempts. Settling doesn't
  change that. A dry run lists emails in the history's order, which may not be the order of sending.
- A login is never sent without TLS, or to a host other than the one that it names. `SMTP_LOGIN`
  with `--no-tls` stops the run.
- An unconfirmed email doesn't hold up the connection's other events, or their withdrawal.
- `settle` takes an event's start as the email had it, even if later data has moved that start.

### Withdrawing

- `withdraw` takes an event's start as `history` lists it now, to the nanosecond. It takes off all
  that was merged into that event, and every notice about any part of it. The history keeps its old
  lines, and gains a `withdrawn` line with the event's figures and the time.
- The other notices in a withdrawn event's email still count, each at the level that it was sent
  with. So that email only counts as a warning if one of them is a warning.
- A run's event is compared with the withdrawn ones before it's joined to anything in the history.
  So a withdrawn event whose parts come back in separate runs is recorded again.
- The time that was emailed about is the one that the email gave. If late data had extended the
  event before it was withdrawn, a breach that's found only in the added time is owed a notice.
- Every run that has a passed-over event in its files names it, by the start that those files give.
  One that also has a notice that stands isn't named, and `history` shows just that notice.

### The history file

- Only `init` starts a history, and it never replaces a file. Commands on one history take turns.
- A history's last line is left out, with a message, only if a crash could have left it so: it's cut
  short, or it has zeros in it and is at most 1 KiB. A whole entry that lacks its newline is kept.
  Any other line that can't be read stops the tool. No line grows with the size of an email, and
  only the first 400 bytes of a relay's refusal are saved.
- If the disk fails to sync the history as it's opened, the tool replaces it with a copy, and stops.
  If the copy fails too, it asks the officer to make one before the next run.
- In a history from before emails were combined, each notice is an email of its own, and is settled
  alone, even if two have the same time and address.
- A withdrawn event that an earlier version recorded again is an exception to rule 3. It counts, and
  gets any notice that it's still owed, until it's withdrawn again.
