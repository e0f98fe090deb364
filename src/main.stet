// The command line of breach-notices.
import cli
import io
import ./events
import ./inputs

// Finds export-cap breaches in meter data, and emails their owners.
type Command =
  | run(intervals: IntervalFiles, Run)  // find the breaches in CSV files of meter intervals

Command is cli.Cli

type IntervalFiles = List<cli.File> where it.size > 0

data Run {
  connections: cli.File,  // the CSV file of caps and owners
}

fn run(intervals: [cli.File], options: Run) {
  connections = inputs.read_connections(options.connections.path())
  findings = inputs.find_breaches(intervals.map(file => file.path()), connections, Clock.now())
  for id, breaches in findings.breaches {
    for event in events.merge(breaches) {
      Console.print("{id} {event.start} {event.end} {event.peak.text().without_trailing_zeros()}")
    }
  }
}

fn main() -> u8 {
  command = cli.read<Command>("breach-notices") catch e { return cli.report(e) }
  :run(intervals, options) = command
  run(intervals, options) catch e { return io.report(2, "breach-notices: {e}") }

  0
}
