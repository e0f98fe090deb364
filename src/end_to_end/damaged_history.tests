// A history that's missing, torn or damaged, or a file that isn't one.
import server/scenarios { checkpoint, read_file, run_command, write_file }
import ../main { with_tool }
import ./commands { leave_days_unconfirmed, leave_unconfirmed, try_week, weekly_run }
import ./fixtures { listed_ann, week_one, write_intervals }
import ./history_lines { attempted, drafted, half_hour, recorded }
import ./outputs { listed_history, refused, saved_history, subjects, warning_a, warning_b }

test "a history is never started by accident, or started again" with scenarios {
  with_tool(() => {
    expect run_command(
      "run --connections connections.csv --history typo --from co@grid.test week1.csv"
    ) == refused(`"typo": no such history. To start one, use the init command`)
    expect read_file("typo") is none
    expect run_command("init --history history") == refused(`"history": it already exists`)
  })
}

test "a file that isn't a history is left alone" with scenarios {
  with_tool(() => {
    contents = each("", "one line", week_one)
    write_file("history", contents)
    expect run_command("{weekly_run} week1.csv") == refused(`"history": it isn't a history file`)
    expect saved_history() == contents
  })
}

test "a half-written last entry is dropped, but a damaged one is refused" with scenarios {
  with_tool(() => {
    _ = run_command("{weekly_run} week1.csv")
    whole = saved_history()
    write_file("history", whole + each(`{"type":"sen`, "\u{0}\u{0}\u{0}\u{0}\"\}\n"))
    expect listed_history().size == 3
    expect run_command("{weekly_run} week1.csv").exit_code == 0
    expect saved_history() == whole

    write_file("history", whole.replace("6.25", "six"))
    result = run_command("{weekly_run} week1.csv")
    expect result.exit_code == 2 and result.stderr.contains("line 2 is damaged")
  })
}

test "a history that has lost its final newline still remembers its last notice" with scenarios {
  with_tool(() => {
    since = checkpoint()
    write_file("history", leave_unconfirmed("week1.csv").trim_end())
    expect run_command("{weekly_run} week1.csv").stderr
      .starts_with("unconfirmed: the warning for A")
    expect subjects(since) == [warning_a, warning_b]
    expect listed_history().size == 3
  })
}

test "a command that only reads the history says when it leaves a line out" with scenarios {
  with_tool(() => {
    write_file("history", saved_history() + `{"type":"sen`)
    command = each("history --history history", "{weekly_run} --dry-run week1.csv")
    expect run_command(command).stderr.contains("a last line that was never finished")
  })
}

test "damage at the end of the history stops the run, and nobody is emailed again" with scenarios {
  with_tool(() => {
    whole = leave_unconfirmed("week1.csv")
    damaged = each(
      whole.trim_suffix("\}\n") + "\n",
      whole.first_bytes(whole.size - 20) + "\u{0}".repeat(4096),
    )

    write_file("history", damaged)
    since = checkpoint()
    result = run_command("{weekly_run} week1.csv")
    expect subjects(since).is_empty() and saved_history() == damaged
    expect result.exit_code == 2 and result.stderr.contains("line 5 is damaged")
  })
}

test "other damage to a large email's lines stops the run" with scenarios {
  with_tool(() => {
    whole = leave_days_unconfirmed(40)
    lines = whole.lines().map(line => "{line}\n")
    line = lines[lines.size - each(2, 20, 41)]
    damaged = each(
      whole.replace(line, ""),
      whole.replace(line, "\u{0}".repeat(line.size - 1) + "\n"),
      whole.first_bytes(whole.size - 2000) + "\u{0}".repeat(2000),
    )

    write_file("history", damaged)
    since = checkpoint()
    result = run_command("{weekly_run} days.csv")
    expect result.exit_code == 2 and result.stderr.contains("is damaged")
    expect subjects(since).is_empty() and saved_history() == damaged
  })
}

test "an email that has lost one of its drafts stops the run" with scenarios {
  with_tool(() => {
    (first, second) = (half_hour("N1001", "03-02"), half_hour("N1001", "03-03", peak: 7))
    past = [
      recorded(first),
      recorded(second),
      drafted([first]),
      attempted("N1001", 2, "ann", "03-09T09:00"),
    ]
    write_intervals("w.csv", ["N1001,2026-03-10T10:00:00Z,2026-03-10T10:30:00Z,6"])
    expect try_week(past, [listed_ann])
      == refused(`"history": line 5 is damaged: the email's events are missing or out of order`)
  })
}
