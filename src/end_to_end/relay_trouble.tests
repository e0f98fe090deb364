// Signing in to the mail relay, and what a run does when the relay refuses or goes silent.
import server/scenarios {
  CommandResult, checkpoint, run_command, set_peer, start_command, write_file,
}
import ../main { with_tool, with_tool_beside }
import ./commands { add_to_history, weekly_run }
import ./fixtures { write_connections, write_intervals }
import ./history_lines { emailed, half_hour, not_sent }
import ./outputs { listed_history, saved_history, subjects, warning_a, warning_b }
import ./strict_relay { Silence }

test "what the relay doesn't take is sent by the next run" with scenarios {
  with_tool(() => {
    response: scenarios.PeerResponse = each(:down, :status(451), :status(550))
    set_peer("relay", response)
    result = run_command("{weekly_run} week1.csv")
    expect result.exit_code == 1
    expect result.stdout == "5 intervals read, 0 emails sent for 0 events, 2 events still owed\n"
    expect listed_history().count(row => row.ends_with("owed")) == 2

    // A relay that was down was only offered A's email, which then goes last.
    set_peer("relay", :ok)
    since = checkpoint()
    expect run_command("{weekly_run} week1.csv").exit_code == 0
    expect subjects(since)
      == if response is :down { [warning_b, warning_a] } else { [warning_a, warning_b] }
  })
}

test "a relay that takes an email and never replies doesn't get it again" with scenarios {
  with_tool(() => {
    since = checkpoint()
    set_peer("relay", :stall)
    expect start_command("{weekly_run} week1.csv").wait_for_exit(1h) == 1
    set_peer("relay", :ok)
    rerun = run_command("{weekly_run} week1.csv")
    expect rerun.exit_code == 1 and rerun.stderr.starts_with("unconfirmed: the warning for A")
    expect subjects(since) == [warning_a, warning_b]
  })
}

// `login` is SMTP_LOGIN, which is unset if it's empty.
fn with_strict_relay(login: Str, offers_tls: Bool = true, silence: Silence? = none, scene: fn()) {
  settings: [Str] = ["SMTP={strict_relay.address}", "SMTP_LOGIN={login}"]
  with_tool_beside(() => strict_relay.serve(offers_tls, silence), settings, scene)
}

// Runs the first week, and checks that the password is neither printed nor saved.
fn run_with_login(login: Str, options: Str = "", offers_tls: Bool = true) -> CommandResult {
  var result = CommandResult {}
  with_strict_relay(login, offers_tls, () => {
    result = run_command("{weekly_run} {options} week1.csv")
    expect not "{result.stdout}{result.stderr}{saved_history()}".contains("s3cret")
  })

  result
}

const main_steps: [Str] = ["STARTTLS", "AUTH", "DATA"]

test "the tool starts TLS, signs in, and then sends" with scenarios {
  expect run_with_login("officer:s3cret@127.0.0.1").exit_code == 0
  expect strict_relay.heard(main_steps) == ["STARTTLS", "AUTH", "DATA", "DATA"]
}

test "a wrong or missing login is tried once, and leaves every notice owed" with scenarios {
  (login, step, code) = each(("officer:not-s3cret@127.0.0.1", "AUTH", 535), ("", "MAIL", 530))
  result = run_with_login(login)
  expect result.exit_code == 1
  expect result.stdout == "5 intervals read, 0 emails sent for 0 events, 2 events still owed\n"
  expect result.stderr.starts_with("stopped sending") and result.stderr.contains("{code}")
  expect strict_relay.heard(["AUTH", "MAIL", "DATA"]) == [step]
}

test "the password isn't sent without TLS, or to another host" with scenarios {
  (offers_tls, host, options, exit_code) = each(
    (false, "127.0.0.1", "", 1),
    (true, "127.0.0.1", "--no-tls", 2),
    (true, "mail.grid.test", "", 2),
  )

  expect run_with_login("officer:s3cret@{host}", options, offers_tls).exit_code == exit_code
  expect strict_relay.heard(main_steps).is_empty()
}

test "a relay that has no TLS is reported as lacking something" with scenarios {
  expect run_with_login("", offers_tls: false).stderr
    .contains("doesn't offer something that's needed")
}

fn run_with_silence(owners: [Text], silence: Silence) -> CommandResult {
  rerun_with_silence(owners, silence, 1)[0]
}

// Runs a week `count` times, against a relay that goes silent. Each of these owners has one event.
fn rerun_with_silence(
  owners: [Text],
  silence: Silence,
  count: Int,
  max_wait: Duration = 20m,
) -> List<CommandResult> {
  var results = List<CommandResult>()
  with_strict_relay("officer:s3cret@127.0.0.1", silence: silence, () => {
    write_connections(List.filled_by(owners.size, n => "N{n},5,,{owners[n]}@home.test"))
    write_intervals(
      "week.csv",
      List.filled_by(owners.size, n => "N{n},2027-02-25T11:00:00Z,2027-02-25T11:30:00Z,6"),
    )
    for _ in 0..count {
      running = start_command("{weekly_run} week.csv")
      exit_code = running.wait_for_exit(max_wait) else panic("the run is still waiting")
      results.push(CommandResult { exit_code, stdout: running.stdout(), stderr: running.stderr() })
    }
  })

  results
}

test "a relay that greets and then stops answering isn't waited on for every owner" with scenarios {
  result = run_with_silence(List.filled_by(20, n => "owner{n}"), Silence { command: "MAIL" })
  expect result.exit_code == 1 and result.stderr.contains("stopped sending")
  expect result.stdout == "20 intervals read, 0 emails sent for 0 events, 20 events still owed\n"
}

test "wherever the relay goes silent, the run gives up and leaves every notice owed"
    with scenarios {
  command = each("EHLO", "STARTTLS", "AUTH", "MAIL", "RCPT", "DATA")
  silence = Silence { command, hangs_up: each(false, true) }
  result = run_with_silence(List.filled_by(20, n => "owner{n}"), silence)
  expect result.exit_code == 1 and result.stderr.contains("stopped sending")
  expect result.stdout == "20 intervals read, 0 emails sent for 0 events, 20 events still owed\n"
}

test "silence about one address holds up no other owner" with scenarios {
  silence = Silence { command: "RCPT TO:<ann@", hangs_up: each(false, true) }
  owners: List<Text> = each(["ann", "ann", "bo", "cy"], ["ann", "bo", "ann", "cy"])
  expect run_with_silence(owners, silence).stdout
    .ends_with("\n4 intervals read, 2 emails sent for 2 events, 2 events still owed\n")
}

test "a rerun gets past two addresses that get no reply, and both are named" with scenarios {
  silence = Silence { command: "RCPT TO:<bad", hangs_up: each(false, true) }
  runs = rerun_with_silence(["bad_a", "bad_c", "di"], silence, 2)
  expect runs[1].stdout.starts_with("sent warning to di@home.test")
  for result in runs {
    expect result.exit_code == 1
    for id in ["N0", "N1"] {
      expect result.stderr.count("warning for {id} 2027-02-25T11:00:00Z (1 event)") == 1
    }
  }
}

type BadAddresses = List<Bool> where 1 <= it.size <= 8

test "reruns reach every owner whom the relay answers about, however many it doesn't" (
  is_bad: BadAddresses,
  hangs_up: Bool,
) with scenarios {
  owners = List.filled_by(is_bad.size, n => if is_bad[n] { "bad{n}" } else { "good{n}" })
  silence = Silence { command: "RCPT TO:<bad", hangs_up }
  bad_count = is_bad.count(bad => bad)
  runs = rerun_with_silence(owners, silence, bad_count / 2 + 1, max_wait: 5m * bad_count + 1m)
  for n, owner in owners {
    expect runs.count(run => run.stdout.contains(" to {owner}@")) == if is_bad[n] { 0 } else { 1 }
  }

  // Each email that the relay was offered is either sent or named.
  sent_count = is_bad.count(bad => not bad)
  named_count = runs.sum(run => run.stderr.count("warning for N"))
  expect strict_relay.heard(["RCPT"]).size == sent_count + named_count
}

test "a dry run lists a refused email in the history's order, though it will go last"
    with scenarios {
  with_tool(() => {
    event = half_hour("N1001", "03-02")
    add_to_history([
      emailed([event], "ann", "03-09T09:00", is_confirmed: false),
      not_sent(event, "03-09T09:00", "550 no such user"),
    ])

    write_file(
      "connections.csv",
      """
        email,feeder,connection,owner,cap_kw
        bo@home.example,F2,N1002,Bo,5
        ann@home.example,F1,N1001,Ann,5

        """,
    )
    write_file(
      "w.csv",
      """
        export_kw,quality,end,start,connection
        5.000001,good,2026-03-10T20:30:00+10:00,2026-03-10T10:00:00Z, N1002
        7,good,2026-03-10T10:30:00Z,2026-03-10T10:00:00Z,N1001

        """,
    )
    expect run_command("{weekly_run} --dry-run w.csv") == CommandResult {
      stdout: """
        would send warning to ann@home.example for N1001: 2 events
          warning: 2026-03-02T10:00:00Z to 2026-03-02T10:30:00Z, peak 6 kW
          warning: 2026-03-10T10:00:00Z to 2026-03-10T10:30:00Z, peak 7 kW
        would send warning to bo@home.example for N1002: 1 event
          warning: 2026-03-10T10:00:00Z to 2026-03-10T10:30:00Z, peak 5.000001 kW
        2 intervals read, 2 emails to send for 3 events

        """,
    }

    expect run_command("{weekly_run} w.csv").stdout.starts_with("sent warning to bo@home.example")
  })
}
