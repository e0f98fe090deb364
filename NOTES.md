# Notes

## Open questions about the spec

2. **Does a breach escalate if it began before the warning was sent?** Not here, since the owner
   had no chance to act. Five breaches in a connection's first week get five warnings.
3. **Is there a step between a warning and a disconnection notice?** The spec names none, so there
   is none.
5. **Should an old week be judged by the caps that applied then?** The connections file has no
   dates, so a run uses today's. Rerun a 4 kW week after the cap was lowered from 5 to 3, and the
   owner is accused of a breach. The alternative is a start date for each cap.
6. **Should the officer be able to withdraw an event?** Not here. If a cap is mistyped as 0.5 while
   the relay is down, the notice still goes out after it's corrected. And a notice that's owed to a
   closed account makes every run exit with 1. The alternative is a `withdraw` command.
7. **Should a notice wait until its event is known to have ended?** Not here. An event that runs on
   into next week's file is notified with this week's end and peak, and never corrected. So a breach
   that never pauses gets one warning, and never escalates. Waiting would delay such notices.
8. **Should the tool check that a week's data is complete and plausible?** It doesn't, and each of
   these can hide a breach while the run exits with 0:
   - the file was cut off, even in its last number, so that 12.5 is read as 1
10. **Should a history that may have lost its end need a person's approval?** It doesn't, so the
    notices that it has forgotten are sent again if their week is rerun or their event is still
    there. That happens if an older copy is restored, or a failing disk zeroes up to its last KiB,
    which looks like a power cut. Refusing all zeros would mean repair by hand after some power
    cuts, and only a second record, such as the relay's log, could reveal an older copy.

## Rules that must always hold

1. Nobody is accused of a breach for exporting the cap or less, and no export over it is missed.
2. Breaching intervals with no gap between them are one event, even if they come in different
   weeks' files. Intervals with a gap between them never are.
3. Nobody gets a disconnection notice unless their own address was warned before the breach began,
   and the connection had another breach in the thirty days before it.
4. Nobody is emailed twice about one event, however often the tool is rerun and wherever it stops.
5. No notice is lost silently. One that isn't known to have been sent is reported by every run.
6. An event and its notice are in the history before the email leaves.
7. Once a bad reading is mended and the week rerun, the history has the same events as if it had
   never been bad, and the rerun has repeated no notice.

## Other rules

- Thirty days are 720 hours, inclusive. They're counted back from the breach's start, to when the
  notice was sent and to when the other breach ended. How late the tool is run doesn't matter.
- A notice that's sent at the very moment that a breach begins counts as before it.
- An owner is known by their address alone. One who changes it is warned afresh, and a buyer who's
  listed with the seller's address isn't. A notice that's still owed goes to the address that's
  listed when it's sent, and its level is decided for that address.
- A notice is sent once the relay accepts it. A later bounce isn't seen.
- An unconfirmed notice doesn't count toward a disconnection notice. If it's settled as sent, it
  counts from the time of the attempt.
- An event that later data extends, or joins to another, gets no further notice.
- A missing interval is a gap. Intervals may last up to 25 hours, and may be unsorted, repeated or
  overlapping. If two readings for the same time disagree, the higher one counts.
- A run judges all of its intervals by the caps in its connections file.
- A recorded event stays, and is still owed its notice, even if its readings or cap are corrected
  later. Use `--dry-run` to catch such mistakes first.
- An export with an exponent, or one that's too large to hold (over 9 trillion kW), counts as not a
  number. Zeros after the sixth decimal place do no harm.
- A held-back connection's intervals count as read, and it isn't reported as having none. If it
  isn't listed either, one line says both. Its owed notices are worded from the history alone.
- A row with anything else wrong stops the run before anything is saved or sent, even if its export
  is bad too or its connection is held back. That includes an interval that ends in the future, a
  bad cap, and a connection that's listed twice. A row can be up to 1 MiB.
- No cell of an intervals file can have a line break, even in the header, and a lone CR is one. A
  cell of the connections file can.
- Connection names are compared exactly, apart from the spaces around them.
- A run stops sending when the relay is down, leaves a notice unconfirmed, or gives no reply about
  two different addresses in a row. The rest stay owed. Each wait for a reply can take five minutes,
  or ten once the email has been handed over.
- A login is never sent without TLS, or to a host other than the one that it names. `SMTP_LOGIN`
  with `--no-tls` stops the run.
- Only `init` starts a history, and it never replaces a file. Commands on one history take turns.
- A history's last line is left out, with a message, only if a crash could have left it so: it's cut
  short, or it has zeros in it and is at most 1 KiB. A whole entry that lacks its newline is kept.
  Any other line that can't be read stops the tool.
- If the disk fails to sync the history as it's opened, the tool replaces it with a copy, and stops.
  If the copy fails too, it asks the officer to make one before the next run.
