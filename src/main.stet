// The command line of breach-notices.
import cli
import io
import ./history { Journal }
import ./history_file
import ./inputs
import ./report

// Finds export-cap breaches in meter data, and emails their owners.
data Options {
  history: cli.File,  // the file that keeps past events and notices
  command: Command,
}

Options is cli.Cli { command as "COMMAND" }

type Command =
  | init                                // start a new history file
  | run(intervals: IntervalFiles, Run)  // find the breaches in CSV files of meter intervals
  | history                             // list every event and its notice

type IntervalFiles = List<cli.File> where it.size > 0

data Run {
  connections: cli.File,  // the CSV file of caps and owners
}

fn run(history_path: Path, intervals: [cli.File], options: Run) {
  connections = inputs.read_connections(options.connections.path())
  findings = inputs.find_breaches(intervals.map(file => file.path()), connections, Clock.now())
  var (past, file) = history_file.open_to_change(history_path)
  with Journal = edit file { past.save(past.news_in(findings.breaches)) }
}

fn execute(options: Options) {
  path = options.history.path()
  match options.command {
    :init => history_file.create(path)
    :run(intervals, run_options) => run(path, intervals, run_options)
    :history => io.write_stdout(report.history_table(history_file.read(path)))
  }
}

fn main() -> u8 {
  options = cli.read<Options>("breach-notices") catch e { return cli.report(e) }
  execute(options) catch e { return io.report(2, "breach-notices: {e}") }

  0
}
