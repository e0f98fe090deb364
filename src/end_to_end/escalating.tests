// Which events get a warning, and which get a disconnection notice.
import server/scenarios { CommandResult, checkpoint, move_clock, run_command }
import ../main { with_tool }
import ./commands { try_week, weekly_run }
import ./fixtures { listed_ann, listed_bo, listed_cy, write_breach, write_intervals }
import ./history_lines { emailed_in_old_form, half_hour, warned_on_3_march }
import ./outputs { listed_history, subjects, warning_a }

fn escalated_on_31_march(connection: Str, to: Str, is_confirmed: Bool = true) -> Text {
  event = half_hour(connection, "03-30", level: "disconnection")
  emailed_in_old_form(event, to, "03-31T09:00", is_confirmed)
}

test "a repeat breach escalates, and one after a quiet month doesn't" with scenarios {
  with_tool(() => {
    since = checkpoint()
    write_breach("week2.csv", "2027-03-03T12:00", "2027-03-03T12:30")
    write_breach("week7.csv", "2027-04-08T12:00", "2027-04-08T12:30")
    for (file, days_to_next) in [("week1.csv", 7), ("week2.csv", 35), ("week7.csv", 7)] {
      expect run_command("{weekly_run} {file}").exit_code == 0
      move_clock(24h * days_to_next)
    }

    expect subjects(since, "ann@home.test")
      == [warning_a, "Export cap disconnection notice for connection A", warning_a]
  })
}

test "a steady offender doesn't drop back to a warning" with scenarios {
  with_tool(() => {
    past = [warned_on_3_march("N1001", "ann"), escalated_on_31_march("N1001", "ann")]
    write_intervals("w.csv", ["N1001,2026-04-10T10:00:00Z,2026-04-10T10:30:00Z,7"])
    expect try_week(past, [listed_ann]) == CommandResult {
      stdout: """
        would send disconnection notice to ann@home.example for N1001: 1 event
          disconnection notice: 2026-04-10T10:00:00Z to 2026-04-10T10:30:00Z, peak 7 kW
        1 interval read, 1 email to send for 1 event

        """,
    }
  })
}

test "the last notice and the last breach both have to be within thirty days" with scenarios {
  with_tool(() => {
    past = [("N1001", "ann"), ("N1002", "bo"), ("N1003", "cy")].map(
      ((id, to)) => warned_on_3_march(id, to) + escalated_on_31_march(id, to)
    )
    write_intervals("w.csv", [
      "N1001,2026-04-29T08:00:00Z,2026-04-29T08:30:00Z,6",
      "N1001,2026-04-30T09:00:00Z,2026-04-30T09:30:00Z,7",
      "N1002,2026-04-29T11:00:00Z,2026-04-29T11:30:00Z,6",
      "N1002,2026-04-30T09:01:00Z,2026-04-30T09:30:00Z,7",
      "N1003,2026-04-30T09:00:00Z,2026-04-30T09:30:00Z,7",
    ])

    expect try_week(past, [listed_ann, listed_bo, listed_cy]) == CommandResult {
      stdout: """
        would send disconnection notice to ann@home.example for N1001: 2 events
          disconnection notice: 2026-04-29T08:00:00Z to 2026-04-29T08:30:00Z, peak 6 kW
          disconnection notice: 2026-04-30T09:00:00Z to 2026-04-30T09:30:00Z, peak 7 kW
        would send warning to bo@home.example for N1002: 2 events
          warning: 2026-04-29T11:00:00Z to 2026-04-29T11:30:00Z, peak 6 kW
          warning: 2026-04-30T09:01:00Z to 2026-04-30T09:30:00Z, peak 7 kW
        would send warning to cy@home.example for N1003: 1 event
          warning: 2026-04-30T09:00:00Z to 2026-04-30T09:30:00Z, peak 7 kW
        5 intervals read, 3 emails to send for 5 events

        """,
    }
  })
}

test "an unconfirmed disconnection notice doesn't keep an old warning alive" with scenarios {
  with_tool(() => {
    past = [warned_on_3_march("N1001", "ann"), escalated_on_31_march("N1001", "ann", false)]
    write_intervals("w.csv", ["N1001,2026-04-10T10:00:00Z,2026-04-10T10:30:00Z,7"])
    result = try_week(past, [listed_ann])
    expect result.exit_code == 1 and result.stderr.starts_with("unconfirmed")
    expect result.stdout == """
      would send warning to ann@home.example for N1001: 1 event
        warning: 2026-04-10T10:00:00Z to 2026-04-10T10:30:00Z, peak 7 kW
      1 interval read, 1 email to send for 1 event

      """
  })
}

test "a new owner gets no disconnection notice before being warned" with scenarios {
  with_tool(() => {
    past = [
      warned_on_3_march("N1001", "ann"),
      warned_on_3_march("N1002", "bo"),
      warned_on_3_march("N1003", "ed") + escalated_on_31_march("N1003", "di"),
    ]

    write_intervals("w.csv", [
      "N1001,2026-03-10T10:00:00Z,2026-03-10T10:30:00Z,7",
      "N1002,2026-03-10T10:00:00Z,2026-03-10T10:30:00Z,7",
      "N1003,2026-04-01T10:00:00Z,2026-04-01T10:30:00Z,7",
    ])

    listed: [Text] = [
      "N1001,5,Cy,cy@home.example", "N1002,5,Bo,Bo@Home.example", "N1003,5,Di,di@home.example",
    ]
    expect try_week(past, listed) == CommandResult {
      stdout: """
        would send warning to cy@home.example for N1001: 1 event
          warning: 2026-03-10T10:00:00Z to 2026-03-10T10:30:00Z, peak 7 kW
        would send disconnection notice to Bo@Home.example for N1002: 1 event
          disconnection notice: 2026-03-10T10:00:00Z to 2026-03-10T10:30:00Z, peak 7 kW
        would send warning to di@home.example for N1003: 1 event
          warning: 2026-04-01T10:00:00Z to 2026-04-01T10:30:00Z, peak 7 kW
        3 intervals read, 3 emails to send for 3 events

        """,
    }
  })
}

test "each event keeps its own level, in the email and in the history" with scenarios {
  with_tool(() => {
    write_intervals("w.csv", [
      "N1001,2026-03-03T08:00:00Z,2026-03-03T08:30:00Z,6",
      "N1001,2026-03-04T10:00:00Z,2026-03-04T11:00:00Z,7",
      "N1001,2026-04-02T09:30:00Z,2026-04-02T10:00:00Z,8",
    ])

    expect try_week([warned_on_3_march("N1001", "ann")], [listed_ann]) == CommandResult {
      stdout: """
        would send disconnection notice to ann@home.example for N1001: 3 events
          warning: 2026-03-03T08:00:00Z to 2026-03-03T08:30:00Z, peak 6 kW
          disconnection notice: 2026-03-04T10:00:00Z to 2026-03-04T11:00:00Z, peak 7 kW
          warning: 2026-04-02T09:30:00Z to 2026-04-02T10:00:00Z, peak 8 kW
        3 intervals read, 1 email to send for 3 events

        """,
    }

    expect listed_history()[2..].map(row => row.words().list()[7..].join(" "))
      == ["warning", "disconnection notice", "warning"].map(
        level => "{level} to ann@home.example, sent 2027-03-01 09:00 UTC"
      )
  })
}
