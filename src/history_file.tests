import system { FakeDisk }
import ./events { Event }
import ./history { Breach }

with Fs, Disk, FileInfo, FileControl = FakeDisk.new()

fn breach_at(connection: Str) -> Entry {
  event = Event { start: Moment.epoch(), end: Moment.epoch() + 1h, peak: 6, cap: 5 }
  :breach(Breach { connection, event })
}

fn line_for(connection: Str) -> Text { "{json.encode(breach_at(connection))}\n" }

// Leaves these bytes as a run does that's killed between its write and its sync.
fn add_unsynced(bytes: Str) { io.open_to_write("history").add(bytes) }

fn connections_after_power_cut() -> List<Text> {
  Disk.restart(each(0..10))
  read("history").records.keys()
}

test "what a run has read from the history survives a power cut" {
  create("history")
  add_unsynced(line_for("A"))
  expect open_to_change("history").0.records.keys() == ["A"]
  expect connections_after_power_cut() == ["A"]
}

test "an unfinished line that was dropped doesn't come back after a power cut" {
  io.save("history", header + line_for("A").first_bytes(20))
  _ = open_to_change("history")
  Disk.restart(each(0..10))
  expect io.read_text("history") == header
}

fn save_breach(connection: Str) {
  var (past, file) = open_to_change("history")
  with Journal = edit file { past.save(breach_at(connection)) }
}

test "a power cut during the run after a killed one leaves a history that can be read" {
  create("history")
  add_unsynced(line_for("A"))
  Disk.power_loss_after = each(0..6)
  was_saved = {
    save_breach("B")
    true
  } catch _ {
    false
  }

  connections = connections_after_power_cut()
  expect connections == ["A", "B"] or (not was_saved and connections is [] | ["A"])
}

test "a line that's cut off anywhere is dropped, and the next entry takes its place" {
  torn = line_for("B")
  io.save("history", header + line_for("A") + torn.first_bytes(each(0..torn.size)))
  save_breach("C")
  expect io.read_text("history") == header + line_for("A") + line_for("C")
}
