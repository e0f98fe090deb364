// The withdraw command: what it takes off the record, and when it's refused.
import server/scenarios {
  CommandResult, check_all_or_nothing, check_concurrent, checkpoint, move_clock, run_command,
  set_peer, start_command, wait, write_file,
}
import ../main { with_tool }
import ./commands {
  add_to_history, expect_no_withdrawal, expect_withdrawal, leave_days_unconfirmed, try_week,
  weekly_run, withdraw_event,
}
import ./fixtures { listed_ann, listed_bo, noon, write_breach, write_days, write_intervals }
import ./history_lines {
  SavedEvent, emailed, emailed_in_old_form, half_hour, recorded, warned_on_3_march, withdrawn,
}
import ./outputs {
  event_parts, listed_history, listed_notices, no_such_event, saved_history, subjects, unsettled,
  warning_a, warning_b,
}

test "a withdrawn event is off the record, and the corrected week finds a new one" with scenarios {
  with_tool(() => {
    past = [
      emailed_in_old_form(half_hour("N1001", "01-20"), "ann", "02-05T09:00"),
      recorded(half_hour("N1001", "01-31", peak: 7)),
      recorded(SavedEvent {
        connection: "N1001",
        start: "01-31T10:30",
        end: "01-31T11:00",
        peak: 9,
      }),
      recorded(SavedEvent { connection: "N1001", start: "03-02T10:45", end: "03-02T11:15" }),
      recorded(half_hour("N1002", "01-31", peak: 8)),
    ]

    add_to_history(past)
    expect_withdrawal(
      "N1001",
      "2026-01-31T20:00:00+10:00",
      "2026-01-31T10:00:00Z to 2026-01-31T11:00:00Z, peak 9 kW",
    )

    expect run_command("history --history history") == CommandResult {
      stdout: """
        CONNECTION  START                 END                   PEAK  CAP   NOTICE
        N1001       2026-01-20T10:00:00Z  2026-01-20T10:30:00Z  6 kW  5 kW  warning to ann@home.example, sent 2026-02-05 09:00 UTC
        N1001       2026-03-02T10:45:00Z  2026-03-02T11:15:00Z  6 kW  5 kW  owed
        N1002       2026-01-31T10:00:00Z  2026-01-31T10:30:00Z  8 kW  5 kW  owed

        """,
    }

    write_intervals("w.csv", [
      "N1001,2026-01-31T10:00:00Z,2026-01-31T10:30:00Z,5.5",
      "N1001,2026-01-31T10:30:00Z,2026-01-31T11:00:00Z,4",
      "N1002,2026-01-31T10:00:00Z,2026-01-31T10:30:00Z,8",
    ])

    expect try_week([], [listed_ann, listed_bo]) == CommandResult {
      stdout: """
        would send warning to ann@home.example for N1001: 2 events
          warning: 2026-01-31T10:00:00Z to 2026-01-31T10:30:00Z, peak 5.5 kW
          warning: 2026-03-02T10:45:00Z to 2026-03-02T11:15:00Z, peak 6 kW
        would send warning to bo@home.example for N1002: 1 event
          warning: 2026-01-31T10:00:00Z to 2026-01-31T10:30:00Z, peak 8 kW
        3 intervals read, 2 emails to send for 3 events

        """,
    }
  })
}

const first_of_two = half_hour("N1001", "03-02")

const second_of_two = SavedEvent {
  connection: "N1001",
  start: "03-03T12:00",
  end: "03-03T13:00",
  peak: 7.25,
}

test "an email counts toward disconnection until all of its events are withdrawn" with scenarios {
  with_tool(() => {
    add_to_history([emailed([first_of_two, second_of_two], "ann", "03-09T09:00")])
    expect_withdrawal(
      "N1001",
      "2026-03-02T10:00:00Z",
      "2026-03-02T10:00:00Z to 2026-03-02T10:30:00Z, peak 6 kW",
    )

    withdraws_both = each(false, true)
    if withdraws_both {
      expect_withdrawal(
        "N1001",
        "2026-03-03T12:00:00Z",
        "2026-03-03T12:00:00Z to 2026-03-03T13:00:00Z, peak 7.25 kW",
      )
    }

    write_intervals("w.csv", [
      "N1001,2026-03-10T10:00:00Z,2026-03-10T10:30:00Z,6",
      "N1001,2026-03-11T10:00:00Z,2026-03-11T10:30:00Z,6.5",
    ])

    level = if withdraws_both { "warning" } else { "disconnection notice" }
    expect try_week([], [listed_ann]) == CommandResult {
      stdout: """
        would send {level} to ann@home.example for N1001: 2 events
          {level}: 2026-03-10T10:00:00Z to 2026-03-10T10:30:00Z, peak 6 kW
          {level}: 2026-03-11T10:00:00Z to 2026-03-11T10:30:00Z, peak 6.5 kW
        2 intervals read, 1 email to send for 2 events

        """,
    }
  })
}

test "an event whose email is unconfirmed has to be settled before it's withdrawn" with scenarios {
  with_tool(() => {
    add_to_history([
      emailed([first_of_two, second_of_two], "ann", "03-09T09:00", is_confirmed: false),
    ])
    expect_no_withdrawal("N1001 2026-03-03T12:00:00Z", unsettled)

    outcome = each("sent", "unsent")
    expect run_command("settle --history history N1001 2026-03-03T12:00:00Z --as {outcome}")
      == CommandResult {}
    expect run_command("{withdraw_event} N1001 2026-03-03T12:00:00Z").exit_code == 0
    expect listed_history() is [_, row] and row.starts_with("N1001 2026-03-02T10:00:00Z")
  })
}

test "withdraw takes only the exact start of one of that connection's events" with scenarios {
  with_tool(() => {
    add_to_history([recorded(half_hour("N1002", "03-04")), warned_on_3_march("N1001", "ann")])

    // Late data moves the start from the 10:00 that the email gave.
    late = SavedEvent { ..half_hour("N1001", "03-02"), start: "03-02T09:30:00.000001" }
    add_to_history([recorded(late)])
    for operands in [
      "N1001 2026-03-02T10:00:00Z",
      "N1001 2026-03-02T09:30:00Z",
      "N1001 2026-03-02T09:30:00.0000011Z",
      "N1001 2026-03-02T09:30:00.000001+01:00",
      "N1001 2026-03-04T10:00:00Z",
      "n1001 2026-03-02T09:30:00.000001Z",
    ] {
      expect_no_withdrawal(operands, no_such_event)
    }

    start = "2026-03-02T09:30:00.000001Z"
    expect listed_history().any(row => row.starts_with("N1001 {start} "))
    expect_withdrawal("N1001", start, "{start} to 2026-03-02T10:30:00Z, peak 6 kW")
    expect_no_withdrawal("N1001 {start}", no_such_event)
  })
}

test "withdrawing a closed account's event clears the runs, and the file shows it" with scenarios {
  with_tool(() => {
    add_to_history([recorded(half_hour("N1001", "03-02"))])
    expect run_command("{weekly_run} week1.csv").exit_code == 1
    expect run_command("{withdraw_event} N1001 2026-03-02T10:00:00Z").exit_code == 0
    expect run_command("{weekly_run} week1.csv").exit_code == 0

    // The line ends with the time of the withdrawal.
    line = withdrawn(half_hour("N1001", "03-02"))
    (untimed, _) = line.cut_text(`,"at":`)
    expect saved_history().contains(untimed + `,"at":"2027-03-01T09:00:`)
  })
}

// Sends A one warning for these days. Late data then adds a part to the second day's event.
fn warn_about_days(count: Size) {
  write_days(count)
  expect run_command("{weekly_run} days.csv").exit_code == 0
  write_intervals("late.csv", ["A,{noon(1) + 1h},{noon(1) + 2h},9", "B,{noon(0)},{noon(1)},0"])
  expect run_command("{weekly_run} late.csv").exit_code == 0
}

// The dry run shows the levels that a new event would get.
const listing_and_dry_run: List<Text> = [
  "history --history history",
  "{weekly_run} --dry-run new.csv",
]

fn write_new_breach() {
  move_clock(24h * 7)
  write_breach("new.csv", "2027-03-03T12:00", "2027-03-03T12:30")
}

test "an event and its notice are withdrawn completely or not at all" with scenarios {
  with_tool(() => {
    warn_about_days(each(2, 3))
    write_new_breach()
    check_all_or_nothing("{withdraw_event} A {noon(1)}", reads: listing_and_dry_run)
  })
}

test "a withdrawal that a crash tore leaves the event as it was" with scenarios {
  with_tool(() => {
    warn_about_days(3)
    (before, listed) = (saved_history(), listed_history())
    expect run_command("{withdraw_event} A {noon(1)}").exit_code == 0
    line = saved_history().trim_prefix(before)
    write_file("history", before + each(line[..line.size - 2], "\u{0}".repeat(30) + line[30..]))
    expect listed_history() == listed

    expect run_command("{withdraw_event} A {noon(1)}").exit_code == 0
    expect listed_history() == [listed[0], listed[1], listed[3]]
  })
}

test "an email that was cut off as it was drafted goes without the withdrawn event" with scenarios {
  with_tool(() => {
    lines = leave_days_unconfirmed(3).lines().map(line => "{line}\n")
    write_file("history", lines[..lines.size - each(1, 2, 3)].join(""))
    expect run_command("{withdraw_event} A {noon(0)}").exit_code == 0

    since = checkpoint()
    write_intervals("quiet.csv", ["A,{noon(0)},{noon(1)},0", "B,{noon(0)},{noon(1)},0"])
    expect run_command("{weekly_run} quiet.csv").exit_code == 0
    expect since.outgoing_calls("MAIL") is [mail] and event_parts(mail).size == 2
    expect listed_notices().count(fate => fate.contains(", sent ")) == 2
  })
}

test "two officers can withdraw from one email at once, but each event only once" with scenarios {
  with_tool(() => {
    warn_about_days(2)
    write_new_breach()
    check_concurrent(
      "{withdraw_event} A {noon(1)}",
      "{withdraw_event} A {noon(each(0, 1))}",
      reads: listing_and_dry_run,
    )
  })
}

test "a withdrawal and a settlement at once take turns" with scenarios {
  with_tool(() => {
    _ = leave_days_unconfirmed(2)
    check_concurrent(
      "{withdraw_event} A {noon(1)}",
      "settle --history history A {noon(0)} --as {each("sent", "unsent")}",
      reads: ["history --history history"],
    )
  })
}

test "a withdrawal waits for the email that's being sent about its event" with scenarios {
  with_tool(() => {
    since = checkpoint()
    set_peer("relay", :slow(5s))
    running = start_command("{weekly_run} week1.csv")
    wait(1s)
    expect saved_history().contains(`"sending_draft"`) and not saved_history().contains(`"sent"`)

    expect run_command("{withdraw_event} A 2027-02-25T11:30:00Z").exit_code == 0
    expect running.wait_for_exit(1m) == 0 and subjects(since) == [warning_a, warning_b]
    expect listed_history() is [_, row] and row.starts_with("B ") and row.contains(", sent ")
  })
}
