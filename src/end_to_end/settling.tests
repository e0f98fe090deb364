// The settle command, for an email that may or may not have been sent.
import server/scenarios {
  CommandResult, check_all_or_nothing, check_concurrent, checkpoint, move_clock, run_command,
  set_peer, start_command, wait,
}
import ../main { with_tool }
import ./commands {
  add_to_history, leave_days_unconfirmed, leave_unconfirmed, try_week, weekly_run,
}
import ./fixtures { listed_ann, noon, write_breach, write_intervals }
import ./history_lines { SavedEvent, emailed, emailed_in_old_form, half_hour }
import ./outputs { listed_notices, refused, saved_history, subjects, warning_a, warning_b }

const settle_a = "settle --history history A 2027-02-25T11:30:00Z --as"

// Leaves A's warning unconfirmed, and B's sent.
fn leave_a_warning_unconfirmed() {
  _ = leave_unconfirmed("week1.csv")
  since = checkpoint()
  rerun = run_command("{weekly_run} week1.csv")
  expect rerun.exit_code == 1 and subjects(since) == [warning_b]
  expect rerun.stderr.starts_with("unconfirmed: the warning for A 2027-02-25T11:30:00Z")
}

test "a notice that's settled as unsent is sent by the next run" with scenarios {
  with_tool(() => {
    leave_a_warning_unconfirmed()
    since = checkpoint()
    expect run_command("{settle_a} unsent") == CommandResult {}
    expect run_command("{weekly_run} week1.csv").exit_code == 0
    expect subjects(since) == [warning_a]
    expect run_command("{settle_a} unsent") == refused("there's no such unconfirmed notice")
  })
}

test "a warning that's settled as sent counts from when it was sent" with scenarios {
  with_tool(() => {
    leave_a_warning_unconfirmed()
    move_clock(24h * 7)
    since = checkpoint()
    expect run_command("{settle_a} sent") == CommandResult {}
    write_breach("week2.csv", "2027-03-03T12:00", "2027-03-03T12:30")
    expect run_command("{weekly_run} week1.csv week2.csv").exit_code == 0
    expect subjects(since) == ["Export cap disconnection notice for connection A"]
  })
}

test "settle takes the start that the email gave, and leaves a later email alone" with scenarios {
  with_tool(() => {
    _ = leave_days_unconfirmed(2)
    _ = leave_days_unconfirmed(4)

    // Late data moves the start of the second event.
    write_intervals("late.csv", ["A,{noon(1) - 1h},{noon(1)},7"])
    expect run_command("{weekly_run} late.csv").stderr.count("(2 events) may have gone") == 2
    expect run_command("settle --history history A {noon(1) - 1h} --as sent")
      == refused("there's no such unconfirmed notice")

    expect run_command("settle --history history A {noon(1)} --as sent") == CommandResult {}
    expect listed_notices().map(fate => fate.contains("unconfirmed")) == [false, false, true, true]
  })
}

test "two old notices with the same time and address are settled one at a time" with scenarios {
  with_tool(() => {
    first = half_hour("N1001", "03-02")
    second = SavedEvent { ..first, start: "03-02T12:00", end: "03-02T12:30", peak: 6.5 }
    add_to_history([first, second].map(event => {
      emailed_in_old_form(event, "ann", "03-03T09:00", is_confirmed: false)
    }))

    expect run_command("settle --history history N1001 2026-03-02T12:00:00Z --as unsent")
      == CommandResult {}

    write_intervals("w.csv", ["N1001,2026-03-10T10:00:00Z,2026-03-10T10:30:00Z,7"])
    expect try_week([], [listed_ann]) == CommandResult {
      exit_code: 1,
      stdout: """
        would send warning to ann@home.example for N1001: 2 events
          warning: 2026-03-02T12:00:00Z to 2026-03-02T12:30:00Z, peak 6.5 kW
          warning: 2026-03-10T10:00:00Z to 2026-03-10T10:30:00Z, peak 7 kW
        1 interval read, 1 email to send for 2 events

        """,
      stderr: """
        unconfirmed: the warning for N1001 2026-03-02T10:00:00Z (1 event) may have gone to "ann@home.example" at "2026-03-03 09:00 UTC"
        look for each unconfirmed email in the relay's log, and then use the settle command

        """,
    }
  })
}

test "settling happens completely or not at all" with scenarios {
  with_tool(() => {
    leave_a_warning_unconfirmed()
    check_all_or_nothing("{settle_a} {each("sent", "unsent")}", reads: [
      "history --history history",
    ])
  })
}

test "an email of several events is settled completely or not at all" with scenarios {
  with_tool(() => {
    _ = leave_days_unconfirmed(3)
    check_all_or_nothing(
      "settle --history history A {noon(1)} --as {each("sent", "unsent")}",
      reads: ["history --history history"],
    )
  })
}

test "of two officers who settle a notice at once, one is refused" with scenarios {
  with_tool(() => {
    leave_a_warning_unconfirmed()
    check_concurrent("{settle_a} sent", "{settle_a} unsent", reads: ["history --history history"])
  })
}

test "of two officers who settle an email by different events, one is refused" with scenarios {
  with_tool(() => {
    _ = leave_days_unconfirmed(3)
    settle = "settle --history history A"
    check_concurrent("{settle} {noon(0)} --as sent", "{settle} {noon(2)} --as unsent", reads: [
      "history --history history",
    ])
  })
}

test "a notice can't be settled, or listed as unconfirmed, while it's being sent" with scenarios {
  with_tool(() => {
    since = checkpoint()
    set_peer("relay", :slow(5s))
    running = start_command("{weekly_run} week1.csv")
    wait(1s)
    expect saved_history().contains(`"sending_draft"`) and not saved_history().contains(`"sent"`)

    listing = start_command("history --history history")
    expect run_command("{settle_a} unsent") == refused("there's no such unconfirmed notice")
    expect running.wait_for_exit(1m) == 0 and listing.wait_for_exit(1m) == 0
    expect listing.stdout().count(", sent ") == 2
    expect subjects(since) == [warning_a, warning_b]
  })
}

test "an email whose outcome a crash tore is unconfirmed, and can be settled" with scenarios {
  with_tool(() => {
    given = [half_hour("N1001", "03-02"), half_hour("N1001", "03-03", peak: 7)]
    attempt = emailed(given, "ann", "03-09T09:00", is_confirmed: false)
    add_to_history([attempt, `{"type":"sent","connection":"N10`])
    expect run_command("settle --history history N1001 2026-03-03T20:00:00+10:00 --as sent")
      == CommandResult { stderr: "\"history\": leaving out a last line that was never finished\n" }

    expect run_command("history --history history") == CommandResult {
      stdout: """
        CONNECTION  START                 END                   PEAK  CAP   NOTICE
        N1001       2026-03-02T10:00:00Z  2026-03-02T10:30:00Z  6 kW  5 kW  warning to ann@home.example, sent 2026-03-09 09:00 UTC
        N1001       2026-03-03T10:00:00Z  2026-03-03T10:30:00Z  7 kW  5 kW  warning to ann@home.example, sent 2026-03-09 09:00 UTC

        """,
    }
  })
}
