import system { FakeDisk }
import ./events { Event }
import ./history { Breach }

with Fs, Disk, FileInfo, FileControl = FakeDisk.new()

fn breach_at(connection: Str) -> Entry {
  event = Event { start: Moment.epoch(), end: Moment.epoch() + 1h, peak: 6, cap: 5 }
  :breach(Breach { connection, event })
}

fn line_for(connection: Str) -> Text { "{json.encode(breach_at(connection))}\n" }

// Leaves these bytes as a run does that's killed between its write and its sync.
fn add_unsynced(bytes: Str) { io.open_to_write("history").add(bytes) }

fn connections_after_power_cut() -> List<Text> {
  Disk.restart(each(0..10))
  read("history").records.keys()
}

test "what a run has read from the history survives a power cut" {
  create("history")
  add_unsynced(line_for("A"))
  expect open_to_change("history").0.records.keys() == ["A"]
  expect connections_after_power_cut() == ["A"]
}

test "an unfinished line that was dropped doesn't come back after a power cut" {
  io.save("history", header + line_for("A").first_bytes(20))
  _ = open_to_change("history")
  Disk.restart(each(0..10))
  expect io.read_text("history") == header
}

fn save_breach(connection: Str) {
  var (past, file) = open_to_change("history")
  with Journal = edit file { past.save(breach_at(connection)) }
}

test "a power cut during the run after a killed one leaves a history that can be read" {
  create("history")
  add_unsynced(line_for("A"))
  Disk.power_loss_after = each(0..6)
  was_saved = {
    save_breach("B")
    true
  } catch _ {
    false
  }

  connections = connections_after_power_cut()
  expect connections == ["A", "B"] or (not was_saved and connections is [] | ["A"])
}

test "a line that's cut off anywhere is dropped, and the next entry takes its place" {
  torn = line_for("B")
  io.save("history", header + line_for("A") + torn.first_bytes(each(0..torn.size - 1)))
  save_breach("C")
  expect io.read_text("history") == header + line_for("A") + line_for("C")
}

test "a whole entry that only lacks its newline is kept" {
  io.save("history", header + line_for("B").trim_end())
  save_breach("C")
  expect io.read_text("history") == header + line_for("B") + line_for("C")
}

// Returns how many breaches are read from these bytes, or none if they're refused.
fn breaches_read(contents: [u8]) -> Int? {
  io.save("history", contents)
  past = read("history") catch _ { return none }
  past.records.values().sum(record => record.breaches.size)
}

// Only zeros can come from a power cut, and the next test has those.
type NonZero = u8 where it != 0
type Typo = removed | replaced(NonZero) | inserted(NonZero)

fn expect_typo_to_lose_nothing(connections: [Text], bytes_from_end: Size, typo: Typo) {
  var contents = copy (header + connections.map(id => line_for(id)).join("")).bytes
  at = contents.size - 1 - bytes_from_end % contents.size
  match typo {
    :removed => _ = contents.remove(at)
    :replaced(byte) => contents[at] = byte
    :inserted(byte) => contents.insert(at + 1, byte)
  }

  expect breaches_read(contents) is none or breaches_read(contents) == connections.size
}

test "a wrong byte never makes the history forget an entry" (
  connections: List<Text>,
  bytes_from_end: u16,
  typo: Typo,
) {
  expect_typo_to_lose_nothing(connections, bytes_from_end, typo)
}

test "nor does a wrong byte anywhere in its last line, or the newline before that" {
  byte = each<NonZero>('\n', '"', '}', 'x', 0xc3, 0xff)
  typo: Typo = each(:removed, :replaced(byte), :inserted(byte))
  for at in 0..=line_for("B").size { expect_typo_to_lose_nothing(["A", "B"], at, typo) }
}

test "zeros over more than the last KiB are never taken for one unfinished line" (more: u16) {
  var contents = copy (header + line_for("A").repeat(60)).bytes
  zero_count = 1025 + Int(more) % (contents.size - 1024)
  contents.truncate(contents.size - zero_count)
  contents.grow_by(zero_count, 0)
  expect breaches_read(contents) is none
}

// The other side of the rule: a crash never leaves a history that needs repair by hand.
test "any entry that's cut short is left out" (entry: Entry) {
  line = json.encode(entry)
  for size in 0..line.size {
    expect breaches_read(concat([header, line_for("A"), line.bytes[..size]])) == 1
  }
}

test "a long line that's cut short takes no longer for being full of braces" {
  torn = line_for("\}".repeat(200_000)).first_bytes(200_000)
  expect breaches_read(concat([header, line_for("A"), torn])) == 1
}

// The disk's blocks have 4,096 bytes, and a failed sync loses a new one for good.
test "entries that are saved after a failed sync at opening survive a restart" {
  io.save("history", header + line_for("A").repeat((4096 - header.size) / line_for("A").size))
  add_unsynced(line_for("B"))
  Fs.failing_syncs = 1
  expect open_to_change("history") fails _

  save_breach("C")
  expect connections_after_power_cut() == ["A", "B", "C"]
}

test "wherever a run was killed and the disk then fails once, what's saved afterward lasts" {
  line = line_for("A")
  io.save("history", header + line.repeat(each(1, 25, 26, 27)))
  add_unsynced(line.first_bytes(each(0, 20, line.size - 1, line.size)))
  Fs.failing_changes = [each(0..6)]
  save_breach("B") catch _ {}
  Fs.failing_changes = []

  save_breach("C")
  saved = read("history")
  Disk.restart(each(0..3))
  expect read("history").records == saved.records and saved.records.has("C")
}

test "if the disk fails again while the history is copied, the officer is told what to do" {
  io.save("history", header + line_for("A"))
  Fs.syncs_before_failure = 0
  expect open_to_change("history") fails error.Error(e) and "{e}".contains("replace it with a copy")
  expect io.read_text("history") == header + line_for("A")
}
