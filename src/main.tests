// These tests run the real main on a simulated machine, whose clock starts on 2027-03-01 at 09:00.
import server/scenarios { CommandResult, run_command }

const connections = """
  connection,cap_kw,owner,email
  A,5,Ann Lee,ann@home.test
  B,1.5,Bo Chan,bo@home.test
  """

const week_one = """
  connection,start,end,export_kw
  A,2027-02-25T11:00:00Z,2027-02-25T11:30:00Z,5
  A,2027-02-25T11:30:00Z,2027-02-25T12:00:00Z,5.2
  B,2027-02-25T11:30:00Z,2027-02-25T12:00:00Z,2
  A,2027-02-25T12:00:00Z,2027-02-25T12:30:00Z,6.25
  A,2027-02-25T12:30:00Z,2027-02-25T13:00:00Z,4
  """

fn with_tool(scene: fn()) {
  files: [(Str, [u8])] = [("connections.csv", connections), ("week1.csv", week_one)]
  scenarios.run(main, autostart: false, files: files, scene)
}

test "a run lists the events" with scenarios {
  with_tool(() => {
    expect run_command("run --connections connections.csv week1.csv").stdout.lines() == [
      "A 2027-02-25T11:30:00.000Z 2027-02-25T12:30:00.000Z 6.25",
      "B 2027-02-25T11:30:00.000Z 2027-02-25T12:00:00.000Z 2",
    ]
  })
}

test "a missing file stops the run" with scenarios {
  with_tool(() => {
    expect run_command("run --connections connections.csv x")
      == CommandResult { exit_code: 2, stderr: "breach-notices: \"x\": no such file or folder\n" }
  })
}
