// Keeps the history in a file, with a header and then one line of JSON for each entry.
import error
import io
import json
import ./history { Entry, History, Journal }

// This keeps the tool from writing to some other file, or taking an emptied one for a new history.
const header = "\{\"type\":\"export_breach_history\"\}\n"

// Other runs wait until this is dropped, so two of them never decide on the same notice.
pub unique type HistoryFile { log: io.Appender }

pub HistoryFile is Journal {
  fn append(edit self, entry: Entry) -> Journal.append {
    // An entry is only reported as saved once it has been written, and then synced.
    claim if result is :saved {
      @log.added == old @log.added + "{json.encode(entry)}\n".bytes
    }

    claim if result is :saved { @log.synced_size == @log.size }

    {
      @log.add("{json.encode(entry)}\n")
      @log.sync()
    } catch e {
      return :failed(e)
    }

    :saved
  }
}

pub proof fn entry_reads_back(entry: Entry) {
  claim json.decode_saved<Entry>(json.encode(entry)) == entry
  claim not json.encode(entry).has('\n')
}

pub fn create(path: Path) { io.save_new(path, header) }

pub fn read(path: Path) -> History {
  file = open_existing(path)
  file.lock(shared: true)
  replay(file).0
}

// Returns the history, and the journal to save its changes in.
pub fn open_to_change(path: Path) -> (History, HistoryFile) {
  // What is kept of the file is synced, so a run never acts on an entry that a power cut can undo.
  claim if succeeds {
    io.Appender.sync returned _
      and after io.Appender.cut_to(_, _) returned _ { io.Appender.sync returned _ }
  }

  _ = open_existing(path)
  var log = io.open_appender(path)
  (past, end) = replay(log.file)
  if end < log.size {
    Log.line("{log.file.name}: dropping a last line that was never finished")
  }

  log.cut_to(end)
  log.sync()  // A run that was killed may have left an entry that isn't on the disk yet.
  (past, HistoryFile { log })
}

// A mistyped name mustn't start an empty history, since every owner would be emailed again.
fn open_existing(path: Path) -> io.File {
  io.open(path) catch io.Error(missing) {
    if missing.reason is not :missing { fail missing }
    fail error.other("{missing.path}: no such history. To start one, use the init command")
  }
}

// Returns the history, and where its last finished entry ends.
fn replay(file: io.File) -> (History, Size) {
  // A line that can't be read or applied is never passed over.
  claim if succeeds {
    json.decode_saved never failed and History.apply never failed
  }

  contents = file.read_all()
  lines = without_torn_end(contents).strip_prefix(header)
    else fail error.other("{file.name}: it isn't a history file")

  var past = History.new(), line_number = 1
  for line in lines.split('\n') {
    line_number += 1
    if line.is_empty() { continue }
    past.apply(json.decode_saved<Entry>(line)) catch e {
      fail error.other("{file.name}: line {line_number} is damaged: {e}")
    }
  }

  (past, header.size + lines.size)
}

// A crash can cut a line short, and a power cut can leave zeros in it. Each line is synced before
// the next step is taken, so only the last can be torn, and nothing has depended on it.
fn without_torn_end(contents: [u8]) -> [u8] {
  // At most one line is dropped.
  claim result.is_prefix_of(contents)
  claim every at in result.size..contents.size - 1 { contents[at] != '\n' }

  // A line that was written to its end is dropped only if it has zeros in it.
  claim if result.size < contents.size and contents[contents.size - 1] == '\n' {
    contents[result.size..].has(0)
  }

  if not contents.ends_with("\n") { return contents[..last_line_start(contents)] }
  start = last_line_start(contents[..contents.size - 1])
  _ = json.parse(contents[start..]) catch _ { return contents[..start] }
  contents
}

fn last_line_start(contents: [u8]) -> Size {
  if contents.find_last('\n') is some(newline) { newline + 1 } else { 0 }
}
