// What becomes of a withdrawn event that's found again, and of the notices that rested on it.
import server/scenarios { CommandResult, run_command }
import ../main { with_tool }
import ./commands { add_to_history, expect_withdrawal, try_week }
import ./fixtures { listed_ann, listed_bo, listed_cy, listed_di, write_intervals }
import ./history_lines { SavedEvent, emailed, half_hour, recorded, withdrawn }
import ./outputs { already_emailed, found_unchanged, listed_history, listed_notices, lost_grounds }

fn false_event(connection: Str) -> SavedEvent {
  SavedEvent { connection, start: "03-02T10:00", end: "03-02T11:00", peak: 9 }
}

fn warned_in_february() -> Text { emailed([half_hour("N1001", "01-20")], "ann", "02-25T09:00") }

// The owner is warned of the false event, and then it's withdrawn.
fn emailed_and_withdrawn(connection: Str, to: Str) -> Text {
  emailed([false_event(connection)], to, "03-09T09:00") + withdrawn(false_event(connection))
}

test "a withdrawn event that's found again unchanged stays withdrawn" with scenarios {
  with_tool(() => {
    past = [
      warned_in_february(),
      emailed([false_event("N1001")], "ann", "03-09T09:00") + withdrawn(false_event("N1001")),
      recorded(false_event("N1002")) + withdrawn(false_event("N1002")),
      recorded(false_event("N1003")) + withdrawn(false_event("N1003")),
    ]

    write_intervals("w.csv", [
      "N1001,2026-03-02T10:00:00Z,2026-03-02T10:30:00Z,7",
      "N1001,2026-03-02T10:30:00Z,2026-03-02T11:00:00Z,9",
      "N1001,2026-03-18T10:00:00Z,2026-03-18T10:30:00Z,6",
      "N1002,2026-03-02T10:00:00Z,2026-03-02T11:00:00Z,9",
      "N1003,2026-03-02T10:00:00Z,2026-03-02T11:00:00Z,9",
    ])

    // Cy's cap has changed, so that event hasn't the same figures.
    expect try_week(past, [listed_ann, listed_bo, "N1003,8,Cy,cy@home.example"]) == CommandResult {
      stdout: """
        would send warning to ann@home.example for N1001: 1 event
          warning: 2026-03-18T10:00:00Z to 2026-03-18T10:30:00Z, peak 6 kW
        would send warning to cy@home.example for N1003: 1 event
          warning: 2026-03-02T10:00:00Z to 2026-03-02T11:00:00Z, peak 9 kW
        5 intervals read, 2 emails to send for 2 events

        """,
      stderr: found_unchanged("N1001", "2026-03-02T10:00:00Z")
        + found_unchanged("N1002", "2026-03-02T10:00:00Z"),
    }

    expect listed_history().filter(row => row.contains(" 2026-03-02T")) is [row]
      and row.starts_with("N1003 ")
  })
}

test "nobody is emailed again about a time whose notice was withdrawn" with scenarios {
  with_tool(() => {
    // A false reading joined Di's two true events.
    first = half_hour("N1004", "03-02")
    second = SavedEvent { ..first, start: "03-02T11:00", end: "03-02T11:30", peak: 7 }
    past = [
      emailed_and_withdrawn("N1001", "ann"),
      emailed_and_withdrawn("N1002", "bo"),
      emailed_and_withdrawn("N1003", "cy"),
      emailed([first, second], "di", "03-09T09:00"),
      recorded(SavedEvent { ..first, start: first.end, end: second.start, peak: 99 }),
      withdrawn(SavedEvent { ..first, end: second.end, peak: 99 }),
    ]

    write_intervals("w.csv", [
      "N1001,2026-03-02T10:00:00Z,2026-03-02T10:30:00Z,4",
      "N1001,2026-03-02T10:30:00Z,2026-03-02T11:00:00Z,6",
      "N1002,2026-03-02T11:00:00Z,2026-03-02T11:30:00Z,6",
      "N1003,2026-03-02T11:30:00Z,2026-03-02T12:00:00Z,6",
      "N1004,2026-03-02T10:00:00Z,2026-03-02T10:30:00Z,6",
      "N1004,2026-03-02T10:30:00Z,2026-03-02T11:00:00Z,4",
      "N1004,2026-03-02T11:00:00Z,2026-03-02T11:30:00Z,7",
    ])

    expect try_week(past, [listed_ann, listed_bo, listed_cy, listed_di]) == CommandResult {
      stdout: """
        would send warning to cy@home.example for N1003: 1 event
          warning: 2026-03-02T11:30:00Z to 2026-03-02T12:00:00Z, peak 6 kW
        7 intervals read, 1 email to send for 1 event

        """,
      stderr: already_emailed("N1001", "2026-03-02T10:30:00Z")
        + already_emailed("N1002", "2026-03-02T11:00:00Z")
        + already_emailed("N1004", "2026-03-02T10:00:00Z")
        + already_emailed("N1004", "2026-03-02T11:00:00Z"),
    }

    expect listed_notices().count(fate => fate == "emailed before it was withdrawn") == 4
  })
}

test "a corrected event counts as a breach, and a notice that was repeated is kept" with scenarios {
  with_tool(() => {
    corrected = SavedEvent { connection: "N1001", start: "03-02T10:30", end: "03-02T11:00" }
    past = [
      warned_in_february() + emailed_and_withdrawn("N1001", "ann") + recorded(corrected),
      emailed_and_withdrawn("N1002", "bo")
        + recorded(SavedEvent { ..corrected, connection: "N1002" }),
      emailed_and_withdrawn("N1003", "cy"),
      emailed([SavedEvent { ..corrected, connection: "N1003" }], "cy", "03-11T09:00"),
    ]

    add_to_history(past)
    expect run_command("history --history history") == CommandResult {
      stdout: """
        CONNECTION  START                 END                   PEAK  CAP   NOTICE
        N1001       2026-01-20T10:00:00Z  2026-01-20T10:30:00Z  6 kW  5 kW  warning to ann@home.example, sent 2026-02-25 09:00 UTC
        N1001       2026-03-02T10:30:00Z  2026-03-02T11:00:00Z  6 kW  5 kW  emailed before it was withdrawn
        N1002       2026-03-02T10:30:00Z  2026-03-02T11:00:00Z  6 kW  5 kW  emailed before it was withdrawn
        N1003       2026-03-02T10:30:00Z  2026-03-02T11:00:00Z  6 kW  5 kW  warning to cy@home.example, sent 2026-03-11 09:00 UTC

        """,
    }

    write_intervals("w.csv", [
      "N1001,2026-03-18T10:00:00Z,2026-03-18T10:30:00Z,6",
      "N1002,2026-03-18T10:00:00Z,2026-03-18T10:30:00Z,6",
      "N1003,2026-03-18T10:00:00Z,2026-03-18T10:30:00Z,6",
    ])

    expect try_week([], [listed_ann, listed_bo, listed_cy]) == CommandResult {
      stdout: """
        would send disconnection notice to ann@home.example for N1001: 1 event
          disconnection notice: 2026-03-18T10:00:00Z to 2026-03-18T10:30:00Z, peak 6 kW
        would send warning to bo@home.example for N1002: 1 event
          warning: 2026-03-18T10:00:00Z to 2026-03-18T10:30:00Z, peak 6 kW
        would send disconnection notice to cy@home.example for N1003: 1 event
          disconnection notice: 2026-03-18T10:00:00Z to 2026-03-18T10:30:00Z, peak 6 kW
        3 intervals read, 3 emails to send for 3 events

        """,
    }
  })
}

test "an event is named as passed over if it only joins one that was emailed about" with scenarios {
  with_tool(() => {
    corrected = SavedEvent { connection: "N1001", start: "03-02T10:30", end: "03-02T12:00" }
    write_intervals("w.csv", ["N1001,2026-03-02T12:00:00Z,2026-03-02T12:30:00Z,7"])
    expect try_week([emailed_and_withdrawn("N1001", "ann"), recorded(corrected)], [listed_ann])
      == CommandResult {
        stdout: "1 interval read, 0 emails to send for 0 events\n",
        stderr: already_emailed("N1001", "2026-03-02T12:00:00Z"),
      }
  })
}

test "the disconnection notices that rested on a withdrawn event are pointed out" with scenarios {
  with_tool(() => {
    true_event = half_hour("N1002", "03-03")
    past = [
      emailed([false_event("N1001")], "ann", "03-09T09:00"),
      emailed([half_hour("N1001", "03-10", 6, "disconnection")], "ann", "03-16T09:00"),
      emailed([half_hour("N1001", "03-18", 7, "disconnection")], "ann", "03-23T09:00"),
      emailed([false_event("N1002"), true_event], "bo", "03-09T09:00"),
      emailed([half_hour("N1002", "03-10", 6, "disconnection")], "bo", "03-16T09:00"),
      withdrawn(false_event("N1002")),
    ]

    add_to_history(past)
    expect_withdrawal(
      "N1001",
      "2026-03-02T10:00:00Z",
      "2026-03-02T10:00:00Z to 2026-03-02T11:00:00Z, peak 9 kW",
      lost_grounds("N1001", "2026-03-10T10:00:00Z", "ann@home.example")
        + lost_grounds("N1001", "2026-03-18T10:00:00Z", "ann@home.example"),
    )

    expect run_command("history --history history") == CommandResult {
      stdout: """
        CONNECTION  START                 END                   PEAK  CAP   NOTICE
        N1001       2026-03-10T10:00:00Z  2026-03-10T10:30:00Z  6 kW  5 kW  disconnection notice to ann@home.example, sent 2026-03-16 09:00 UTC, now without grounds
        N1001       2026-03-18T10:00:00Z  2026-03-18T10:30:00Z  7 kW  5 kW  disconnection notice to ann@home.example, sent 2026-03-23 09:00 UTC, now without grounds
        N1002       2026-03-03T10:00:00Z  2026-03-03T10:30:00Z  6 kW  5 kW  warning to bo@home.example, sent 2026-03-09 09:00 UTC
        N1002       2026-03-10T10:00:00Z  2026-03-10T10:30:00Z  6 kW  5 kW  disconnection notice to bo@home.example, sent 2026-03-16 09:00 UTC

        """,
    }

    // The last notice had already lost its grounds, so it isn't named again.
    expect_withdrawal(
      "N1001",
      "2026-03-10T10:00:00Z",
      "2026-03-10T10:00:00Z to 2026-03-10T10:30:00Z, peak 6 kW",
    )
  })
}

test "history shows grounds that late data or a withdrawal took, and a corrected event gave back"
    with scenarios {
  with_tool(() => {
    first = half_hour("N1001", "03-02")
    second = SavedEvent { ..first, start: "03-02T12:00", end: "03-02T12:30", peak: 7 }
    add_to_history([
      emailed([first], "ann", "03-02T11:00"),
      emailed([SavedEvent { ..second, level: "disconnection" }], "ann", "03-09T09:00"),
      recorded(SavedEvent { ..first, start: first.end, end: second.start, peak: 8 }),
      emailed([false_event("N1002")], "bo", "03-09T09:00"),
      emailed(
        [half_hour("N1002", "03-10", 6, "disconnection")],
        "bo",
        "03-16T09:00",
        is_confirmed: false,
      ),
      withdrawn(false_event("N1002"), "03-17T09:00"),
      emailed([half_hour("N1003", "01-20")], "cy", "02-25T09:00"),
      emailed(
        [false_event("N1003"), half_hour("N1003", "03-10", 7, "disconnection")],
        "cy",
        "03-16T09:00",
      ),
      withdrawn(false_event("N1003"), "03-17T09:00"),
      recorded(SavedEvent { connection: "N1003", start: "03-02T10:30", end: "03-02T11:00" }),
    ])

    expect run_command("history --history history") == CommandResult {
      stdout: """
        CONNECTION  START                 END                   PEAK  CAP   NOTICE
        N1001       2026-03-02T10:00:00Z  2026-03-02T12:30:00Z  8 kW  5 kW  warning to ann@home.example, sent 2026-03-02 11:00 UTC; disconnection notice to ann@home.example, sent 2026-03-09 09:00 UTC, now without grounds
        N1002       2026-03-10T10:00:00Z  2026-03-10T10:30:00Z  6 kW  5 kW  disconnection notice to bo@home.example, unconfirmed 2026-03-16 09:00 UTC, now without grounds
        N1003       2026-01-20T10:00:00Z  2026-01-20T10:30:00Z  6 kW  5 kW  warning to cy@home.example, sent 2026-02-25 09:00 UTC
        N1003       2026-03-02T10:30:00Z  2026-03-02T11:00:00Z  6 kW  5 kW  emailed before it was withdrawn
        N1003       2026-03-10T10:00:00Z  2026-03-10T10:30:00Z  7 kW  5 kW  disconnection notice to cy@home.example, sent 2026-03-16 09:00 UTC

        """,
    }
  })
}

test "a breach at a withdrawn time that no email gave is owed a notice" with scenarios {
  with_tool(() => {
    // Late data extended Ann's event after her email, and Bo never had one.
    added = SavedEvent { ..false_event("N1001"), start: "03-02T11:00", end: "03-02T13:00" }
    past = [
      emailed([false_event("N1001")], "ann", "03-09T09:00") + recorded(added),
      withdrawn(SavedEvent { ..added, start: "03-02T10:00" }),
      recorded(false_event("N1002")) + withdrawn(false_event("N1002")),
    ]

    write_intervals("w.csv", [
      "N1001,2026-03-02T12:00:00Z,2026-03-02T12:30:00Z,6",
      "N1002,2026-03-02T10:00:00Z,2026-03-02T10:30:00Z,9",
    ])

    expect try_week(past, [listed_ann, listed_bo]) == CommandResult {
      stdout: """
        would send warning to ann@home.example for N1001: 1 event
          warning: 2026-03-02T12:00:00Z to 2026-03-02T12:30:00Z, peak 6 kW
        would send warning to bo@home.example for N1002: 1 event
          warning: 2026-03-02T10:00:00Z to 2026-03-02T10:30:00Z, peak 9 kW
        2 intervals read, 2 emails to send for 2 events

        """,
    }
  })
}

test "an event that came back under an earlier version is owed, and counts" with scenarios {
  with_tool(() => {
    event = false_event("N1001")
    past = [warned_in_february(), recorded(event), withdrawn(event), recorded(event)]
    write_intervals("w.csv", ["N1001,2026-03-18T10:00:00Z,2026-03-18T10:30:00Z,6"])
    expect try_week(past, [listed_ann]) == CommandResult {
      stdout: """
        would send disconnection notice to ann@home.example for N1001: 2 events
          warning: 2026-03-02T10:00:00Z to 2026-03-02T11:00:00Z, peak 9 kW
          disconnection notice: 2026-03-18T10:00:00Z to 2026-03-18T10:30:00Z, peak 6 kW
        1 interval read, 1 email to send for 2 events

        """,
    }
  })
}
