// Keeps the history in a file, with a header and then one line of JSON for each entry.
import error
import io
import json
import ./history { Entry, History, Journal }
import ./report

// This keeps the tool from writing to some other file, or taking an emptied one for a new history.
const header = "\{\"type\":\"export_breach_history\"\}\n"

// An entry takes some 250 bytes. A damaged end that's much longer may hide several.
const max_torn_bytes = 1024

// Other runs wait until this is dropped, so two of them never decide on the same notice.
pub unique type HistoryFile { log: io.Appender }

pub HistoryFile is Journal {
  fn append(edit self, entry: Entry) -> Journal.append {
    // An entry is only reported as saved once it has been written, and then synced.
    claim if result is :saved {
      @log.added == old @log.added + "{json.encode(entry)}\n".bytes
    }

    claim if result is :saved { @log.synced_size == @log.size }

    {
      @log.add("{json.encode(entry)}\n")
      @log.sync()
    } catch e {
      return :failed(e)
    }

    :saved
  }
}

pub proof fn entry_reads_back(entry: Entry) {
  claim json.decode_saved<Entry>(json.encode(entry)) == entry
  claim not json.encode(entry).has('\n')
}

pub fn create(path: Path) { io.save_new(path, header) }

pub fn read(path: Path) -> History {
  file = open_existing(path)
  file.lock(shared: true)
  replay(file.name, finished_contents(file))
}

// Returns the history, and the journal to save its changes in.
pub fn open_to_change(path: Path) -> (History, HistoryFile) {
  // What is kept of the file is synced, so a run never acts on an entry that a power cut can undo.
  claim if succeeds {
    io.Appender.sync returned _
      and after io.Appender.cut_to(_, _) returned _ { io.Appender.sync returned _ }
  }

  _ = open_existing(path)
  var log = io.open_appender(path)
  contents = finished_contents(log.file)
  past = replay(log.file.name, contents)
  log.cut_to(contents.size)
  if not contents.ends_with("\n") { log.add("\n") }

  // A run that was killed may have left an entry that isn't on the disk yet.
  log.sync() catch e {
    if e.reason is not :changed { replace_with_copy(path, contents) }
    fail e
  }

  (past, HistoryFile { log })
}

// What a failed sync has lost still reads back, but no later sync saves it or what's added after
// it.
fn replace_with_copy(path: Path, contents: [u8]) {
  io.save(path, contents) catch e {
    fail error.other(
      "{e}. The history may not be on the disk, so replace it with a copy before the next run"
    )
  }
}

// A mistyped name mustn't start an empty history, since every owner would be emailed again.
fn open_existing(path: Path) -> io.File {
  io.open(path) catch io.Error(missing) {
    if missing.reason is not :missing { fail missing }
    fail error.other("{missing.path}: no such history. To start one, use the init command")
  }
}

fn replay(name: Str, contents: [u8]) -> History {
  // A line that can't be read or applied is never passed over.
  claim if succeeds {
    json.decode_saved never failed and History.apply never failed
  }

  lines = contents.strip_prefix(header) else fail error.other("{name}: it isn't a history file")

  var past = History.new(), line_number = 1
  for line in lines.split('\n') {
    line_number += 1
    if line.is_empty() { continue }
    past.apply(json.decode_saved<Entry>(line)) catch e {
      fail error.other("{name}: line {line_number} is damaged: {e}")
    }
  }

  past
}

fn finished_contents(file: io.File) -> List<u8> {
  var contents = file.read_all()
  finished_size = without_torn_end(contents).size
  if header.size <= finished_size < contents.size { report.torn_line(file.name) }

  contents.truncate(finished_size)
  contents
}

// Each line is synced before the next step is taken, so only the last can be torn, and nothing has
// depended on it. Any other damage is kept, for `replay` to refuse.
fn without_torn_end(contents: [u8]) -> [u8] {
  // At most one line is dropped.
  claim result.is_prefix_of(contents)
  claim every at in result.size..contents.size - 1 { contents[at] != '\n' }

  // A line that was written to its end is dropped only if it has zeros in it.
  claim if result.size < contents.size and contents[contents.size - 1] == '\n' {
    contents[result.size..].has(0)
  }

  if contents.is_empty() { return contents }
  start = last_line_start(contents[..contents.size - 1])
  if is_torn(contents[start..]) { contents[..start] } else { contents }
}

// A crash can cut a line short, and a power cut can leave zeros in it.
fn is_torn(line: [u8]) -> Bool {
  if line.has(0) { line.size <= max_torn_bytes } else { line.last() != '\n' and is_cut_short(line) }
}

// Returns true if the line begins a JSON value, and never gets to its end.
fn is_cut_short(line: [u8]) -> Bool {
  text = line.trim_partial_char().utf8() else return false
  problem = json.find_error(text, from_request: false) else return false
  before_problem = text.bytes.first_items(problem.offset else 0)
  has_whole_value = json.find_error(before_problem, from_request: false) is none
  not has_whole_value and json.complete_partial(text) is not none
}

fn last_line_start(contents: [u8]) -> Size {
  if contents.find_last('\n') is some(newline) { newline + 1 } else { 0 }
}
