# Export breach notices

Finds where connections exported more than their cap, merges neighboring meter intervals into
events, and emails each owner once for each event. The notice is a warning, unless the connection
was sent a warning and had another breach in the thirty days before the event began. Then it's a
disconnection notice. [NOTES.md](NOTES.md) has the open questions and the finer rules.

## Running it

Build it, start a history, and see what the example would send:

    stet build
    tmp/main init --history tmp/history.jsonl
    tmp/main run --history tmp/history.jsonl --connections examples/connections.csv \
      --from compliance@grid.example --dry-run examples/week.csv

That prints:

    would send warning to ann@home.example for N1001: 2026-12-28T01:30:00Z to 2026-12-28T02:30:00Z, peak 6.25 kW
    6 intervals read, 1 notice to send

To install it, build with `stet release -o out/breach-notices` and copy all of out/. For real use,
keep the history somewhere safe, since it's what stops an owner from being emailed twice.

Each week, run it without `--dry-run`, on one or more interval files, and with these set:

| Variable | Value |
|-|-|
| `SMTP` | The mail relay's `HOST:PORT`. TLS is required, unless the relay is on this machine and you pass `--no-tls` |
| `SMTP_LOGIN` | `user:password@HOST`, if the relay needs a login |
| `TZ` | The time zone for the emails, if not this machine's. The terminal and the history use UTC |

The inputs are CSV, with columns in any order. Other columns are ignored.

| File | Columns |
|-|-|
| Connections | `connection`, `cap_kw`, `owner`, `email` |
| Intervals | `connection`, `start` and `end` (RFC 3339, with an offset), `export_kw` (the interval's average power, not kWh) |

To list every event and its notice:

    tmp/main history --history tmp/history.jsonl

## When something goes wrong

`run` exits with 0 if all is done, 1 if something below needs attention, and 2 if an error stopped
it, such as a bad row or a full disk. It's always safe to run it again.

- **A notice is still owed,** because its address is bad or the relay didn't take it. Every run
  tries again, even without that week's meter data.
- **A connection isn't in the connections file.** Add it, and rerun that week.
- **A notice is unconfirmed,** because the run was cut off while sending it or the relay never
  replied. The tool won't risk a second copy. Look in the relay's log, and then give the connection
  and the start that `run` reported, with `--as sent` or `--as unsent`:

      tmp/main settle --history tmp/history.jsonl N1001 2026-12-28T01:30:00Z --as unsent

## What's proved

- An interval is a breach exactly if its export is over the cap.
- Merging leaves out no breach, never splits breaches that touch, and never bridges a gap. An
  event's peak is the highest of its breaches.
- Given a connection's record, an event is owed a notice exactly if no notice so far overlaps or
  touches it. That's a disconnection notice exactly if a warning was sent, and another breach ended,
  in the thirty days before the event began.
- An email goes to the relay only after the history has reported that the attempt was saved. A run
  then records it as sent only if the attempt is reported to have succeeded, and as owed again only
  if it's reported to have sent nothing.
- A dry run sends no email, and never opens the history to change it.

## What's only tested

- Reading the CSV files, and matching each interval to its cap.
- Building each connection's record from the history, and writing the right email to its owner.
  Nine generated weeks are compared with a simple model.
- Telling from the relay's replies whether an email was sent.
- That no notice is sent twice or lost silently from one run to the next, with simulated kills,
  power cuts, disk and relay failures, and runs at the same time. Each attempt is also checked at
  run time against the notices in the history.
- Size: a week of half hours for 10,000 connections. By hand, checking 100,000 connections (2 GB)
  took 11 s and 28 MB, before any sending.

Signing in to a relay was only tried by hand.
