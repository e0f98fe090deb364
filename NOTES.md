# Notes

## Open questions about the spec

1. **What if a breach is within thirty days of an earlier notice, but not of both a warning and
   another breach?** The spec says that it escalates, and also that a disconnection notice goes
   *only* after both. The second sentence wins here, since a wrong disconnection notice does more
   harm than an extra warning. So these get a warning:
   - a breach 28 days after a warning whose own breach was 34 days ago
   - a breach 10 days after a disconnection notice, when the last warning was 40 days ago
2. **Does a breach escalate if it began before the warning was sent?** Not here, since the owner
   had no chance to act. Five breaches in a connection's first week get five warnings.
3. **Is there a step between a warning and a disconnection notice?** The spec names none, so there
   is none.
4. **Does a new owner inherit a warning?** The spec speaks of the connection, so yes.

## Rules that must always hold

1. Nobody is accused of a breach for exporting the cap or less, and no export over it is missed.
2. Breaching intervals with no gap between them are one event, even if they come in different
   weeks' files. Intervals with a gap between them never are.
3. Nobody gets a disconnection notice unless, in the thirty days before the breach began, their
   connection was sent a warning and had another breach.
4. Nobody is emailed twice about one event, however often the tool is rerun and wherever it stops.
5. No notice is lost silently. One that isn't known to have been sent is reported by every run.
6. An event and its notice are in the history before the email leaves.
