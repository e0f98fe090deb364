// These tests run the real main on a simulated machine, whose clock starts on 2027-03-01 at 09:00.
// This file starts it and tries an ordinary week. The other topics are in end_to_end/.
import server/scenarios { CommandResult, checkpoint, mail_relay_address, run_command }
import ./end_to_end/commands { add_to_history, try_week, weekly_run }
import ./end_to_end/fixtures {
  listed_ann, listed_bo, two_connections, week_one, write_breach, write_connections,
  write_intervals,
}
import ./end_to_end/history_lines { SavedEvent, emailed_in_old_form, half_hour, recorded }
import ./end_to_end/outputs {
  listed_history, refused, saved_history, subjects, warning_a, warning_b,
}

// Runs the scene on a machine that has connections.csv, week1.csv and a new history.
pub fn with_tool(scene: fn()) {
  with_tool_beside(() => {}, ["SMTP={mail_relay_address("relay")}"], scene)
}

// Does the same with a relay of the test's own, which `settings` has to name.
pub fn with_tool_beside(serve_relay: concurrent fn(), settings: [Str], scene: fn()) {
  files: [(Str, [u8])] = [("connections.csv", two_connections), ("week1.csv", week_one)]
  scenarios.run(
    main,
    autostart: false,
    settings: settings,
    files: files,
    beside: serve_relay,
    () => {
      expect run_command("init --history history") == CommandResult {}
      scene()
    },
  )
}

test "each owner is warned of their event, and a rerun adds nothing" with scenarios {
  with_tool(() => {
    since = checkpoint()
    expect run_command("{weekly_run} week1.csv") == CommandResult {
      stdout: """
        sent warning to ann@home.test for A: 1 event
          warning: 2027-02-25T11:30:00Z to 2027-02-25T12:30:00Z, peak 6.25 kW
        sent warning to bo@home.test for B: 1 event
          warning: 2027-02-25T11:30:00Z to 2027-02-25T12:00:00Z, peak 2 kW
        5 intervals read, 2 emails sent for 2 events, 0 events still owed

        """,
    }

    expect subjects(since, "ann@home.test") == [warning_a]
    expect subjects(since, "bo@home.test") == [warning_b]
    expect listed_history() == [
      "CONNECTION START END PEAK CAP NOTICE",
      "A 2027-02-25T11:30:00Z 2027-02-25T12:30:00Z 6.25 kW 5 kW "
        + "warning to ann@home.test, sent 2027-03-01 09:00 UTC",
      "B 2027-02-25T11:30:00Z 2027-02-25T12:00:00Z 2 kW 1.5 kW "
        + "warning to bo@home.test, sent 2027-03-01 09:00 UTC",
    ]

    before = saved_history()
    expect run_command("{weekly_run} week1.csv week1.csv") == CommandResult {
      stdout: "10 intervals read, 0 emails sent for 0 events, 0 events still owed\n",
    }

    expect saved_history() == before and subjects(since).size == 2
  })
}

test "each connection gets one email, even if two share an address" with scenarios {
  with_tool(() => {
    write_intervals("a.csv", [
      "N1001,2026-03-04T12:00:00Z,2026-03-04T12:30:00Z,5.5",
      "N1001,2026-03-02T10:00:00Z,2026-03-02T10:30:00Z,6",
      "N1001,2026-03-02T11:00:00Z,2026-03-02T11:30:00Z,5",
      "N1002,2026-03-02T10:00:00Z,2026-03-02T10:30:00Z,3.25",
    ])

    write_intervals("b.csv", [
      "N1001,2026-03-02T10:30:00Z,2026-03-02T11:00:00Z,6.5",
      "N1001,2026-03-02T11:30:00Z,2026-03-02T12:00:00Z,7",
      "N1003,2026-03-02T10:00:00Z,2026-03-02T10:30:00Z,5",
    ])

    listed: [Text] = [listed_ann, "N1002,3,Ann,ann@home.example", "N1003,5,Bo,bo@home.example"]
    expect try_week([], listed, "a.csv b.csv") == CommandResult {
      stdout: """
        would send warning to ann@home.example for N1001: 3 events
          warning: 2026-03-02T10:00:00Z to 2026-03-02T11:00:00Z, peak 6.5 kW
          warning: 2026-03-02T11:30:00Z to 2026-03-02T12:00:00Z, peak 7 kW
          warning: 2026-03-04T12:00:00Z to 2026-03-04T12:30:00Z, peak 5.5 kW
        would send warning to ann@home.example for N1002: 1 event
          warning: 2026-03-02T10:00:00Z to 2026-03-02T10:30:00Z, peak 3.25 kW
        7 intervals read, 2 emails to send for 4 events

        """,
    }
  })
}

test "an email has the events that are owed from earlier runs, and none that was notified"
    with scenarios {
  with_tool(() => {
    owed = recorded(SavedEvent { ..half_hour("N1001", "03-01"), peak: 4, cap: 3 })
    to_midnight = SavedEvent { connection: "N1001", start: "03-08T23:30", end: "03-09T00:00" }
    warned = emailed_in_old_form(to_midnight, "ann", "03-09T09:00")
    write_intervals("w.csv", [
      "N1001,2026-03-09T00:00:00Z,2026-03-09T00:30:00Z,9",
      "N1001,2026-03-10T10:00:00Z,2026-03-10T10:30:00Z,7",
    ])

    expect try_week([owed, warned], [listed_ann]) == CommandResult {
      stdout: """
        would send disconnection notice to ann@home.example for N1001: 2 events
          warning: 2026-03-01T10:00:00Z to 2026-03-01T10:30:00Z, peak 4 kW
          disconnection notice: 2026-03-10T10:00:00Z to 2026-03-10T10:30:00Z, peak 7 kW
        2 intervals read, 1 email to send for 2 events

        """,
    }
  })
}

test "an email that can't be addressed is reported once" with scenarios {
  with_tool(() => {
    write_connections(["N1001,5,Ann,ann at home", listed_bo])
    write_intervals("w.csv", [
      "N1001,2026-03-02T10:00:00Z,2026-03-02T10:30:00Z,6",
      "N1001,2026-03-03T10:00:00Z,2026-03-03T10:30:00Z,7",
      "N1002,2026-03-02T10:00:00Z,2026-03-02T10:30:00Z,8",
    ])

    expect run_command("{weekly_run} --dry-run w.csv") == CommandResult {
      exit_code: 1,
      stdout: """
        would send warning to bo@home.example for N1002: 1 event
          warning: 2026-03-02T10:00:00Z to 2026-03-02T10:30:00Z, peak 8 kW
        3 intervals read, 1 email to send for 1 event

        """,
      stderr: "can't send the warning for N1001 2026-03-02T10:00:00Z (2 events): "
        + "bad address \"ann at home\"\n",
    }

    expect run_command("{weekly_run} w.csv").stdout
      .ends_with("1 email sent for 1 event, 2 events still owed\n")
  })
}

test "an owed email whose connection is no longer listed is reported" with scenarios {
  with_tool(() => {
    add_to_history([recorded(half_hour("N1001", "03-02"))])
    result = run_command("{weekly_run} {each("--dry-run week1.csv", "week1.csv")}")
    expect result.exit_code == 1
    expect result.stderr
      == "can't send the warning for N1001 2026-03-02T10:00:00Z (1 event): "
        + "the connection isn't listed\n"
  })
}

test "a clean week sends no email" with scenarios {
  with_tool(() => {
    write_intervals("w.csv", ["N1001,2026-03-02T10:00:00Z,2026-03-02T10:30:00Z,5"])
    expect try_week([], [listed_ann])
      == CommandResult { stdout: "1 interval read, 0 emails to send for 0 events\n" }
  })
}

test "an event that runs on into the next file is still one event" with scenarios {
  with_tool(() => {
    since = checkpoint()
    write_breach("first.csv", "2027-02-21T23:30", "2027-02-22T00:00")
    write_breach("second.csv", "2027-02-22T00:00", "2027-02-22T00:30")
    expect run_command("{weekly_run} first.csv").exit_code == 0
    expect run_command("{weekly_run} second.csv").exit_code == 0
    expect subjects(since) == [warning_a]
    expect listed_history() is [_, row]
      and row.starts_with("A 2027-02-21T23:30:00Z 2027-02-22T00:30:00Z")
  })
}

test "a dry run sends and saves nothing" with scenarios {
  with_tool(() => {
    since = checkpoint()
    before = saved_history()
    result = run_command("{weekly_run} --dry-run week1.csv")
    expect result.exit_code == 0 and result.stdout.count("would send warning") == 2
    expect saved_history() == before and subjects(since).is_empty()
  })
}

test "a run needs a real relay" with scenarios {
  scenarios.run(main, autostart: false, settings: [each("SMTP=", "SMTP=log")], () => {
    result = run_command("{weekly_run} week1.csv")
    expect result.exit_code == 2 and result.stderr.contains("SMTP")
  })
}

test "email never leaves this machine without TLS" with scenarios {
  scenarios.run(main, autostart: false, settings: ["SMTP=mail.grid.test:25"], () => {
    expect run_command("{weekly_run} --no-tls week1.csv")
      == refused("--no-tls is only for a relay on this machine, and SMTP names another")
  })
}
