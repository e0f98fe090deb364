// Keeps the history in a file, with a header and then one line of JSON for each entry.
import error
import io
import json
import ./history { Entry, History, Journal }

// This keeps the tool from writing to some other file, or taking an emptied one for a new history.
const header = "\{\"type\":\"export_breach_history\"\}\n"

// Other runs wait until this is dropped, so two of them never decide on the same notice.
pub unique type HistoryFile { log: io.Appender }

pub HistoryFile is Journal {
  fn append(edit self, entries: [Entry]) -> Journal.append {
    {
      @log.add(entries.map(entry => "{json.encode(entry)}\n").join(""))
      @log.sync()
    } catch e {
      return :failed(e)
    }

    :saved
  }
}

pub fn create(path: Path) { io.save_new(path, header) }

pub fn read(path: Path) -> History {
  file = open_existing(path)
  file.lock(shared: true)
  replay(file).0
}

// Returns the history, and the journal to save its changes in.
pub fn open_to_change(path: Path) -> (History, HistoryFile) {
  _ = open_existing(path)
  var log = io.open_appender(path)
  (past, end) = replay(log.file)
  log.cut_to(end)
  (past, HistoryFile { log })
}

// A mistyped name mustn't start an empty history, since every owner would be emailed again.
fn open_existing(path: Path) -> io.File {
  io.open(path) catch io.Error(missing) {
    if missing.reason is not :missing { fail missing }
    fail error.other("{missing.path}: no such history. To start one, use the init command")
  }
}

// Returns the history, and where its last whole line ends. Anything after that is from a write
// that never finished, so no email depended on it.
fn replay(file: io.File) -> (History, Size) {
  contents = file.read_all()
  entries =
    contents.strip_prefix(header) else fail error.other("{file.name}: it isn't a history file")
  whole_size = if entries.find_last('\n') is some(last) { last + 1 } else { 0 }

  var past = History.new(), line_number = 1
  for line in entries[..whole_size].split('\n') {
    line_number += 1
    if line.is_empty() { continue }
    past.apply(json.decode_saved<Entry>(line)) catch e {
      fail error.other("{file.name}: line {line_number} is damaged: {e}")
    }
  }

  (past, header.size + whole_size)
}
