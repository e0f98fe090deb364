# Notes

## Open questions about the spec

1. **Should an owed notice wait while its connection is held back?** It goes, as the owner asked,
   and the held-back rows are treated like data that hasn't arrived. But they may turn out to join
   its event to an earlier one. Then one event has had two emails, and the second may have been a
   disconnection notice. Any late data can do that, but here waiting could prevent it.
2. **Should the connections file refuse line breaks in a cell too?** It allows them, since only the
   intervals files were to change. So a lone `"` on two rows joins the start of one to the end of
   the other, and a notice can go to the wrong owner. The connections that this hides are reported
   as unlisted, which `--dry-run` shows before anything is sent.

## Rules that must always hold

1. Nobody is accused of a breach for exporting the cap or less, and no export over it is missed.
2. Breaching intervals with no gap between them are one event, even if they come in different
   weeks' files. Intervals with a gap between them never are.
3. Nobody gets a disconnection notice unless their own address was warned before the breach began,
   and the connection had another breach in the thirty days before it.
4. Nobody is emailed twice about one event, however often the tool is rerun and wherever it stops.
5. No notice is lost silently. One that isn't known to have been sent is reported by every run.
6. An event and its notice are in the history before the email leaves.
7. Once a bad reading is mended and the week rerun, the history has the same events as if it had
   never been bad, and the rerun has repeated no notice.

## Other rules

- Thirty days are 720 hours, inclusive. They're counted back from the breach's start, to when the
  notice was sent and to when the other breach ended. How late the tool is run doesn't matter.
- A notice that's sent at the very moment that a breach begins counts as before it.
- A notice that's still owed goes to the address that's listed when it's sent, and its level is
  decided for that address.
- A notice is sent once the relay accepts it. A later bounce isn't seen.
- An unconfirmed notice doesn't count toward a disconnection notice. If it's settled as sent, it
  counts from the time of the attempt.
- An event that later data extends, or joins to another, gets no further notice.
- A missing interval is a gap. Intervals may be unsorted, repeated or overlapping. If two readings
  for the same time disagree, the higher one counts.
- An export with an exponent, or one that's too large to hold (over 9 trillion kW), counts as not a
  number. Zeros after the sixth decimal place do no harm.
- A held-back connection's intervals count as read, and it isn't reported as having none. If it
  isn't listed either, one line says both. Its owed notices are worded from the history alone.
- A row with anything else wrong stops the run before anything is saved or sent, even if its export
  is bad too or its connection is held back. That includes an interval that ends in the future, a
  bad cap, and a connection that's listed twice. A row can be up to 1 MiB.
- No cell of an intervals file can have a line break, even in the header, and a lone CR is one. A
  cell of the connections file can.
- Connection names are compared exactly, apart from the spaces around them.
- A run stops sending when the relay is down, leaves a notice unconfirmed, or gives no reply about
  two different addresses in a row. The rest stay owed. Each wait for a reply can take five minutes,
  or ten once the email has been handed over.
- A login is never sent without TLS, or to a host other than the one that it names. `SMTP_LOGIN`
  with `--no-tls` stops the run.
- Only `init` starts a history, and it never replaces a file. Commands on one history take turns.
- A history's last line is left out, with a message, only if a crash could have left it so: it's cut
  short, or it has zeros in it and is at most 1 KiB. A whole entry that lacks its newline is kept.
  Any other line that can't be read stops the tool.
- If the disk fails to sync the history as it's opened, the tool replaces it with a copy, and stops.
  If the copy fails too, it asks the officer to make one before the next run.
