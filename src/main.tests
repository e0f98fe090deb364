// These tests run the real main on a simulated machine, whose clock starts on 2027-03-01 at 09:00.
import server/scenarios { CommandResult, read_file, run_command, write_file }

const connections = """
  connection,cap_kw,owner,email
  A,5,Ann Lee,ann@home.test
  B,1.5,Bo Chan,bo@home.test
  """

const week_one = """
  connection,start,end,export_kw
  A,2027-02-25T11:00:00Z,2027-02-25T11:30:00Z,5
  A,2027-02-25T11:30:00Z,2027-02-25T12:00:00Z,5.2
  B,2027-02-25T11:30:00Z,2027-02-25T12:00:00Z,2
  A,2027-02-25T12:00:00Z,2027-02-25T12:30:00Z,6.25
  A,2027-02-25T12:30:00Z,2027-02-25T13:00:00Z,4
  """

const weekly_run = "run --connections connections.csv --history history"

fn with_tool(scene: fn()) {
  files: [(Str, [u8])] = [("connections.csv", connections), ("week1.csv", week_one)]
  scenarios.run(main, autostart: false, files: files, () => {
    expect run_command("init --history history") == CommandResult {}
    scene()
  })
}

fn refused(message: Str) -> CommandResult {
  CommandResult { exit_code: 2, stderr: "breach-notices: {message}\n" }
}

fn saved_history() -> Text { read_file("history") else panic("init made it") }

fn listed_history() -> List<Text> {
  run_command("history --history history").stdout.lines().map(line => line.words().list().join(" "))
}

test "a run records the events, and a rerun adds nothing" with scenarios {
  with_tool(() => {
    expect run_command("{weekly_run} week1.csv").exit_code == 0
    expect listed_history() == [
      "CONNECTION START END PEAK CAP NOTICE",
      "A 2027-02-25T11:30:00Z 2027-02-25T12:30:00Z 6.25 kW 5 kW owed",
      "B 2027-02-25T11:30:00Z 2027-02-25T12:00:00Z 2 kW 1.5 kW owed",
    ]

    before = saved_history()
    expect run_command("{weekly_run} week1.csv week1.csv").exit_code == 0
    expect saved_history() == before
  })
}

test "a missing input stops the run before anything is recorded" with scenarios {
  with_tool(() => {
    before = saved_history()
    expect run_command("{weekly_run} week1.csv x") == refused(`"x": no such file or folder`)
    expect saved_history() == before
  })
}

test "a history is never started by accident, or started again" with scenarios {
  with_tool(() => {
    expect run_command("run --connections connections.csv --history typo week1.csv")
      == refused(`"typo": no such history. To start one, use the init command`)
    expect read_file("typo") is none
    expect run_command("init --history history") == refused(`"history": it already exists`)
  })
}

test "a file that isn't a history is left alone" with scenarios {
  with_tool(() => {
    contents = each("", "one line", week_one)
    write_file("history", contents)
    expect run_command("{weekly_run} week1.csv") == refused(`"history": it isn't a history file`)
    expect saved_history() == contents
  })
}

test "a half-written last entry is dropped, but a damaged one is refused" with scenarios {
  with_tool(() => {
    _ = run_command("{weekly_run} week1.csv")
    whole = saved_history()
    write_file("history", whole[..whole.size - 9])
    expect listed_history().size == 2
    expect run_command("{weekly_run} week1.csv").exit_code == 0
    expect saved_history() == whole

    write_file("history", whole.replace("6.25", "six"))
    result = run_command("{weekly_run} week1.csv")
    expect result.exit_code == 2 and result.stderr.contains("line 2 is damaged")
  })
}
