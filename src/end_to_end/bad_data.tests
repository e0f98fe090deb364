// Input that can't be trusted: what's only reported, what's held back and what stops the run.
import server/scenarios { CommandResult, checkpoint, run_command, write_file }
import ../main { with_tool }
import ./commands { try_week, weekly_run }
import ./fixtures {
  listed_ann, listed_bo, listed_cy, listed_di, week_one, write_breach, write_intervals,
}
import ./history_lines { half_hour, recorded, warned_on_3_march }
import ./outputs {
  disagreement, has_no_rows, listed_history, refused, saved_history, subjects, warning_a,
}

test "intervals for an unlisted connection are reported, and hold up no notice" with scenarios {
  with_tool(() => {
    since = checkpoint()
    write_file("week1.csv", week_one.replace("\nB,", "\nC,"))
    result = run_command("{weekly_run} week1.csv")
    expect result.exit_code == 1 and subjects(since) == [warning_a]
    expect result.stderr
      == "connection C isn't listed, so its intervals weren't checked\n" + has_no_rows("B")
  })
}

test "a listed connection with no rows is reported, and holds up no notice" with scenarios {
  with_tool(() => {
    write_intervals("w.csv", ["N1001,2026-03-10T00:00:00Z,2026-03-11T01:00:00Z,5.5"])
    expect try_week([], [listed_ann, listed_bo]) == CommandResult {
      exit_code: 1,
      stdout: """
        would send warning to ann@home.example for N1001: 1 event
          warning: 2026-03-10T00:00:00Z to 2026-03-11T01:00:00Z, peak 5.5 kW
        1 interval read, 1 email to send for 1 event

        """,
      stderr: has_no_rows("N1002"),
    }
  })
}

test "a file with only its header doesn't pass for a clean week" with scenarios {
  with_tool(() => {
    write_intervals("w.csv", [])
    expect try_week([], [listed_ann, listed_bo]) == CommandResult {
      exit_code: 1,
      stdout: "0 intervals read, 0 emails to send for 0 events\n",
      stderr: has_no_rows("N1001") + has_no_rows("N1002"),
    }
  })
}

test "a bad export holds back only its connection, whose owed notice still goes" with scenarios {
  with_tool(() => {
    write_intervals("a.csv", [
      "N1001,2026-03-10T10:00:00Z,2026-03-10T10:30:00Z,7",
      "N1002,2026-03-10T10:00:00Z,2026-03-10T10:30:00Z,7",
      "N1003,2026-03-10T10:00:00Z,2026-03-10T10:30:00Z,-1",
    ])

    write_intervals("b.csv", [
      "N1001,2026-03-10T10:30:00Z,2026-03-10T11:00:00Z,",
      "N1001,2026-03-10T11:00:00Z,2026-03-10T11:30:00Z,8",
      "N1002,2026-03-10T10:30:00Z,2026-03-10T11:00:00Z,8.5",
      "N1003,2026-03-11T10:00:00Z,2026-03-11T10:30:00Z,9",
    ])

    past = [recorded(half_hour("N1001", "03-02"))]
    expect try_week(past, [listed_ann, listed_bo, listed_cy], "a.csv b.csv") == CommandResult {
      exit_code: 1,
      stdout: """
        would send warning to ann@home.example for N1001: 1 event
          warning: 2026-03-02T10:00:00Z to 2026-03-02T10:30:00Z, peak 6 kW
        would send warning to bo@home.example for N1002: 1 event
          warning: 2026-03-10T10:00:00Z to 2026-03-10T11:00:00Z, peak 8.5 kW
        7 intervals read, 2 emails to send for 2 events

        """,
      stderr: """
        connection N1003 is held back: "a.csv": line 4: export_kw must be at least 0. Mend it and rerun the week
        connection N1001 is held back: "b.csv": line 2: export_kw is empty, but must be a number with at most 6 decimal places. Mend it and rerun the week

        """,
    }

    expect listed_history().size == 3
  })
}

test "an unlisted connection with a bad export is named once, for both" with scenarios {
  with_tool(() => {
    write_file("week1.csv", week_one + "\nC,2027-02-25T11:00:00Z,2027-02-25T11:30:00Z,-1\n")
    result = run_command("{weekly_run} week1.csv")
    expect result.exit_code == 1
      and result.stdout.ends_with("2 emails sent for 2 events, 0 events still owed\n")
    expect result.stderr
      == "connection C isn't listed, and is held back: "
        + "\"week1.csv\": line 7: export_kw must be at least 0. Mend it and rerun the week\n"
  })
}

test "two readings that disagree hold back their connection, whichever comes first" with scenarios {
  with_tool(() => {
    write_intervals("a.csv", [
      "N1001,2026-03-02T10:00:00Z,2026-03-02T10:30:00Z,40",
      "N1001,2026-03-03T10:00:00Z,2026-03-03T10:30:00Z,6",
      "N1002,2026-03-02T10:00:00Z,2026-03-02T10:30:00Z,5",
      "N1003,2026-03-02T10:00:00Z,2026-03-02T10:30:00Z,6",
      "N1004,2026-03-02T10:00:00Z,2026-03-02T10:30:00Z,6",
    ])

    write_intervals("b.csv", [
      "N1001,2026-03-02T20:00:00+10:00,2026-03-02T20:30:00+10:00,4",
      "N1002,2026-03-02T10:00:00Z,2026-03-02T10:30:00Z,40",
      "N1003,2026-03-02T10:00:00Z,2026-03-02T10:30:00Z,7",
      "N1004,2026-03-02T10:00:00Z,2026-03-02T10:30:00Z,6",
    ])

    listed: [Text] = [listed_ann, listed_bo, listed_cy, listed_di]
    expect try_week([], listed, "a.csv b.csv") == CommandResult {
      exit_code: 1,
      stdout: """
        would send warning to di@home.example for N1004: 1 event
          warning: 2026-03-02T10:00:00Z to 2026-03-02T10:30:00Z, peak 6 kW
        9 intervals read, 1 email to send for 1 event

        """,
      stderr: ["N1001", "N1003", "N1002"]
        .map(id => disagreement(id, "2026-03-02T10:00:00Z"))
        .join(""),
    }

    expect listed_history() is [_, row] and row.starts_with("N1004 ")
  })
}

test "a bad export and a disagreement share a line, and hold up no other connection"
    with scenarios {
  with_tool(() => {
    write_intervals("w.csv", [
      "N1001,2026-03-02T10:00:00Z,2026-03-02T10:30:00Z,40",
      "N1001,2026-03-02T10:00:00Z,2026-03-02T10:30:00Z,4",
      "N1001,2026-03-03T10:00:00Z,2026-03-03T10:30:00Z,n/a",
      "N1009,2026-03-02T10:00:00Z,2026-03-02T10:30:00Z,9",
      "N1002,2026-03-02T10:00:00Z,2026-03-02T10:29:59Z,6",
      "N1002,2026-03-02T10:30:00Z,2026-03-02T10:59:59Z,7",
    ])

    expect try_week([], [listed_ann, listed_bo]) == CommandResult {
      exit_code: 1,
      stdout: """
        would send warning to bo@home.example for N1002: 2 events
          warning: 2026-03-02T10:00:00Z to 2026-03-02T10:29:59Z, peak 6 kW
          warning: 2026-03-02T10:30:00Z to 2026-03-02T10:59:59Z, peak 7 kW
        6 intervals read, 1 email to send for 2 events

        """,
      stderr: """
        connection N1009 isn't listed, so its intervals weren't checked
        connection N1001 is held back: "w.csv": line 4: export_kw must be a number with at most 6 decimal places, and two exports disagree for the interval from 2026-03-02T10:00:00Z. Mend it and rerun the week

        """,
    }
  })
}

test "readings don't disagree if they're within the cap, only overlap or are in different runs"
    with scenarios {
  with_tool(() => {
    write_intervals("w.csv", [
      "N1001,2026-03-02T10:00:00Z,2026-03-02T10:30:00Z,4",
      "N1002,2026-03-02T10:00:00Z,2026-03-02T10:30:00Z,6",
      "N1002,2026-03-02T10:00:00Z,2026-03-02T10:30:00Z,6.00",
      "N1002,2026-03-02T11:00:00Z,2026-03-02T11:30:00Z,3",
      "N1002,2026-03-02T11:00:00Z,2026-03-02T11:30:00Z,5",
      "N1003,2026-03-02T10:00:00Z,2026-03-02T11:00:00Z,4",
      "N1003,2026-03-02T10:00:00Z,2026-03-02T10:30:00Z,7",
    ])

    past = [recorded(half_hour("N1001", "03-02", peak: 40))]
    expect try_week(past, [listed_ann, listed_bo, listed_cy]) == CommandResult {
      stdout: """
        would send warning to ann@home.example for N1001: 1 event
          warning: 2026-03-02T10:00:00Z to 2026-03-02T10:30:00Z, peak 40 kW
        would send warning to bo@home.example for N1002: 1 event
          warning: 2026-03-02T10:00:00Z to 2026-03-02T10:30:00Z, peak 6 kW
        would send warning to cy@home.example for N1003: 1 event
          warning: 2026-03-02T10:00:00Z to 2026-03-02T10:30:00Z, peak 7 kW
        7 intervals read, 3 emails to send for 3 events

        """,
    }
  })
}

// Held-back rows are like data that hasn't arrived yet. README.md gives this case as a limit.
test "an owed notice goes even if the held-back rows join its event to one that had a notice"
    with scenarios {
  with_tool(() => {
    past = [warned_on_3_march("N1001", "ann"), recorded(half_hour("N1001", "03-03"))]
    bridge = "N1001,2026-03-02T10:30:00Z,2026-03-03T10:00:00Z,6"
    write_intervals("w.csv", [bridge, "N1001,2026-03-04T10:00:00Z,2026-03-04T10:30:00Z,"])
    expect try_week(past, [listed_ann]).stdout == """
      would send disconnection notice to ann@home.example for N1001: 1 event
        disconnection notice: 2026-03-03T10:00:00Z to 2026-03-03T10:30:00Z, peak 6 kW
      2 intervals read, 1 email to send for 1 event

      """

    write_intervals("w.csv", [bridge, "N1001,2026-03-04T10:00:00Z,2026-03-04T10:30:00Z,0"])
    expect try_week([], [listed_ann])
      == CommandResult { stdout: "2 intervals read, 0 emails to send for 0 events\n" }
    expect listed_history() is [_, row] and row.count(", sent ") == 2
  })
}

test "a missing input stops the run before anything is recorded" with scenarios {
  with_tool(() => {
    before = saved_history()
    expect run_command("{weekly_run} week1.csv x") == refused(`"x": no such file or folder`)
    expect saved_history() == before
  })
}

test "an interval that hasn't ended yet stops the run before anything is recorded" with scenarios {
  with_tool(() => {
    before = saved_history()
    write_breach("today.csv", "2027-03-01T08:31", "2027-03-01T09:01")
    expect run_command("{weekly_run} week1.csv today.csv")
      == refused(`"today.csv": line 2: the interval ends in the future`)
    expect saved_history() == before
  })
}

test "a mistyped year stops the run, and doesn't pass for an old event" with scenarios {
  with_tool(() => {
    write_intervals("w.csv", ["N1001,2025-03-10T10:00:00Z,2026-03-10T10:30:00Z,7"])
    expect try_week([warned_on_3_march("N1001", "ann")], [listed_ann])
      == refused(`"w.csv": line 2: the interval is longer than 25 hours`)
  })
}

test "two lone quotes stop the run, and don't hide the rows between them" with scenarios {
  with_tool(() => {
    write_file(
      "w.csv",
      """
        connection,start,end,export_kw,note
        N1001,2026-03-10T10:00:00Z,2026-03-10T10:30:00Z,4,"
        N1001,2026-03-10T10:30:00Z,2026-03-10T11:00:00Z,9,
        N1001,2026-03-10T11:00:00Z,2026-03-10T11:30:00Z,4,"

        """,
    )
    expect try_week([], [listed_ann])
      == refused(`"w.csv": line 2: a quote isn't closed before the end of the line`)
  })
}

test "two stray quotes in the connections file don't send a notice to the wrong owner"
    with scenarios {
  with_tool(() => {
    write_file(
      "connections.csv",
      """
        connection,cap_kw,note,owner,email
        N1001,5,",Ann,ann@home.example
        N1002,5,",Bo,bo@home.example

        """,
    )
    write_intervals("w.csv", [
      "N1001,2026-03-02T10:00:00Z,2026-03-02T10:30:00Z,6",
      "N1002,2026-03-02T10:00:00Z,2026-03-02T10:30:00Z,1",
    ])

    before = saved_history()
    since = checkpoint()
    expect run_command("{weekly_run} {each("--dry-run w.csv", "w.csv")}")
      == refused(`"connections.csv": line 2: a quote isn't closed before the end of the line`)
    expect saved_history() == before and subjects(since).is_empty()
  })
}
