// Runs that are killed, lose power, meet a failing disk or overlap.
import tasks
import server/scenarios {
  Checkpoint, checkpoint, power_loss, run_command, set_disk_fault, write_file,
}
import ../main { with_tool }
import ./commands { leave_days_unconfirmed, weekly_run }
import ./fixtures { write_days }
import ./outputs { event_parts, listed_notices, subjects, warning_a, warning_b }

// Reruns the week with nothing failing. Each owner then has one email, or is reported as
// unconfirmed, and nobody has two.
fn expect_recovery(since: Checkpoint) {
  result = run_command("{weekly_run} week1.csv")
  expect result.stdout.ends_with(" 0 events still owed\n")
  for owner in ["ann@home.test", "bo@home.test"] {
    received = subjects(since, owner).size
    expect received == 1 or (received == 0 and result.stderr.contains("gone to \"{owner}\""))
  }

  expect result.exit_code == if result.stderr.contains("unconfirmed") { 1 } else { 0 }
}

test "whatever fails, no notice is sent twice or lost silently" with scenarios {
  with_tool(() => {
    since = checkpoint()
    _ = simulate(() => run_command("{weekly_run} week1.csv"))
    expect_recovery(since)
  })
}

test "whatever fails in two runs in a row, no notice is sent twice or lost silently"
    with scenarios {
  with_tool(() => {
    since = checkpoint()
    simulate(() => for _ in 0..2 { _ = run_command("{weekly_run} week1.csv") })
    power_loss()
    expect_recovery(since)
  })
}

test "a power cut after a run doesn't make it forget" with scenarios {
  with_tool(() => {
    since = checkpoint()
    expect run_command("{weekly_run} week1.csv").exit_code == 0
    power_loss()
    expect run_command("{weekly_run} week1.csv").exit_code == 0
    expect subjects(since) == [warning_a, warning_b]
  })
}

test "a disk that fails at any save stops the run" with scenarios {
  with_tool(() => {
    since = checkpoint()
    set_disk_fault(:error_after(each(0..9)))
    expect run_command("{weekly_run} week1.csv").exit_code == 2
    set_disk_fault(:ok)
    expect_recovery(since)
  })
}

test "three officers can run the same week at once" with scenarios {
  with_tool(() => {
    since = checkpoint()
    results = simulate(only: [], () => {
      tasks.map_index(3, _ => run_command("{weekly_run} week1.csv"))
    })

    expect results.all(result => result.exit_code == 0)
    expect subjects(since) == [warning_a, warning_b]
  })
}

// Checks that the first `count` days' events have one fate, and reruns with one more day. Each
// event is then in one email, or in none if it's reported as unconfirmed.
fn expect_one_fate(since: Checkpoint, count: Size) {
  fates = listed_notices()
  expect fates.all(fate => fate == fates[0])
  was_tried = fates.any(fate => fate != "owed")
  is_unconfirmed = fates.any(fate => fate.contains("unconfirmed"))
  if was_tried { expect fates.size == count }

  write_days(count + 1)
  result = run_command("{weekly_run} days.csv")
  events = if was_tried { "1 event" } else { "{count + 1} events" }
  expect result.stdout.ends_with("1 email sent for {events}, 0 events still owed\n")
  expect result.exit_code == if is_unconfirmed { 1 } else { 0 }
  expect result.stderr.contains("({count} events) may have gone") == is_unconfirmed

  sizes = since.outgoing_calls("MAIL").map(mail => event_parts(mail).size)
  expect if was_tried {
    sizes == [count, 1] or (is_unconfirmed and sizes == [1])
  } else {
    sizes == [count + 1]
  }
}

// Eight events take more of the history than the KiB that a torn line can have.
test "whatever fails, the events of an email have one fate, and the next run carries on"
    with scenarios {
  with_tool(() => {
    since = checkpoint()
    write_days(8)
    _ = simulate(() => run_command("{weekly_run} days.csv"))
    power_loss()
    expect_one_fate(since, 8)
  })
}

test "a large email is all owed, whichever of its lines a crash tears" with scenarios {
  with_tool(() => {
    lines = leave_days_unconfirmed(40).lines().map(line => "{line}\n")
    at = lines.size - each(1, 2, 20, 41)
    torn =
      each(lines[at][..30], "\u{0}".repeat(lines[at].size), "\u{0}".repeat(30) + lines[at][30..])
    write_file("history", lines[..at].join("") + torn)
    expect listed_notices() == List.filled(40, "owed")
    expect_one_fate(checkpoint(), 40)
    expect listed_notices().count(fate => fate.contains(", sent ")) == 41
  })
}
