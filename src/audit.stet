// The log, which has one JSON record on each line. Any number of runs may add to it at once.
import io
import json { Json }
import system
import unix { ProcessControl }
import ./periods { Period }

// It ties an ending to its launch. It's 15 hex digits, so that it also fits a file offset.
pub type RunId = Text where it.size == 15 and it.parse_digits(16) is not none

pub type Record = refusal(Refused) | launch(Launch) | ending(Ended)

pub Record is Json {
  tag = :member("event")
  is_saved = true
}

pub data Refused { time: Moment, request: Submission, clause: Text, reason: Text }
pub data Ended { time: Moment, id: RunId, ending: Ending }

pub data Launch {
  time: Moment,
  id: RunId,
  request: Submission,
  command: List<Text>,
  draws: List<Draw> = [],
}

pub Launch is Json { omits_defaults = true }

// One run of the allowance with this id, and the days of a period if that allowance limits days.
pub data Draw { clause: Text, period: Period? = none }

// Who asked for what, as they typed it, and under which policy.
pub data Submission {
  user: Int,
  sudo_user: Int? = none,
  words: List<Text>,
  policy: Text,
  policy_sha256: Text,
}

pub fn Submission.requester(self) -> Int { @sudo_user else @user }

pub type Ending =
  | exited(Int)
  | killed(Int)          // by this signal, which wasn't ours
  | left_processes(Int)  // it exited with this code, and we killed what it left running
  | timed_out
  | interrupted  // the wrapper was told to stop
  | start_failed(Text)
  // It ended by itself, but the wrapper only saw that after the time limit.
  | exited_late(Int)
  | killed_late(Int)

pub fn Ending.description(self) -> Text {
  match self {
    :exited(code) => "exited with {code}"
    :killed(signal) => "was killed by signal {signal}"
    :left_processes(code) => "exited with {code}, and left processes that were killed"
    :timed_out => "timed out"
    :interrupted => "was interrupted"
    :start_failed(reason) => "failed to start ({reason})"
    :exited_late(code) => "may have overrun its time limit, and exited with {code}"
    :killed_late(signal) => "may have overrun its time limit, and was killed by signal {signal}"
  }
}

// If a sync fails and its bytes stay in the file, a block that they began never reaches the disk,
// whatever is added to it and synced later. An older block is saved again by the next write to it.
const block_size = 4096

// Other runs wait until the turn is dropped, so don't print or wait while you have it.
pub fn take_turn(log: Path, take since: io.Bookmark? = none) -> io.Appender {
  claim if succeeds {
    result.file.name == log.display() and result.added.is_empty()
  }

  set_private_umask()
  io.open_appender(log, since)
}

// Ends a turn without adding a record. The bookmark tells the next turn what has changed.
pub fn pass(take turn: io.Appender) -> io.Bookmark? { turn.into_bookmark() }

// Where the lines that were added since the bookmark begin, or none if all have to be read again.
pub fn start_of_new_lines(turn: io.Appender) -> Size? {
  match turn.change {
    :same => turn.size
    // A new log seems to have grown too, if it begins like an old one that had only a torn line.
    :grown(from) => {
      lead = lead_at(turn.file, from)
      if turn.file.read_exact(from, lead.size) == lead.bytes { from } else { none }
    }
    :other => none
  }
}

// The record is on the disk when this returns, and the turn is over. Its newline is only added once
// its text is there, so a log that ends with a newline is safe to add to.
pub fn append(take turn: io.Appender, record: Record) {
  proved require turn.added.is_empty()

  // It adds one line that reads as the record to that file, and syncs it.
  claim if succeeds {
    any io.Appender.sync(synced) returned _ {
      synced.file.name == old turn.file.name and is_line_of(record, synced.added)
    }
  }

  // Nothing that's already in the log is cut off or written over.
  claim never uses files except [files.read, io.Appender.add, io.Appender.sync]

  // A crash or a failing disk may have left part of a line. It stays, for a reviewer to see.
  lead = lead_at(turn.file, turn.size)
  text = lead + json.encode(record)
  turn.add(text + padding_before_newline(turn.size + text.size))
  turn.sync()

  turn.add("\n")
  turn.sync()
}

// What has to come before a record that's added to the log at this size.
fn lead_at(log: io.File, size: Size) -> Text {
  is_torn = size > 0 and log.read_exact(size - 1, 1) is not some(['\n'])
  if is_torn { newline_in_next_block(size) } else { "" }
}

// Ends a torn line, and leaves the block that it's in, which may be lost.
fn newline_in_next_block(offset: Int) -> Text { " ".repeat((-offset).floor_mod(block_size)) + "\n" }

// The newline's own sync may fail too. So it has to share a block with its text, which is saved,
// and with the next record, which would save it again.
fn padding_before_newline(offset: Int) -> Str {
  if offset % block_size == 0 or (offset + 1) % block_size == 0 { "  " } else { "" }
}

// Before the record there may be the end of a torn line, and after it spaces.
spec fn is_line_of(record: Record, added: [u8]) -> Bool {
  any start in 0..added.size {
    any end in start..added.size {
      (start == 0 or is_line_end(added[..start]))
        and json.spells(added[start..end], record)
        and is_line_end(added[end..])
    }
  }
}

spec fn is_line_end(bytes: [u8]) -> Bool {
  bytes.last() == '\n' and every byte in bytes[..bytes.size - 1] { byte == ' ' }
}

// The umask may be the requester's or the tool's, and could shut this user out of a new log.
fn set_private_umask() { _ = ProcessControl.umask(0o077) }

pub fn new_run_id() -> RunId { Random.below(1 << 60).hex(15) }

// A run counts as running for as long as the returned file is open. It locks the byte of the log
// whose offset is its id, and the kernel drops that lock however the run dies.
pub fn mark_running(log: Path, id: RunId) -> io.File {
  set_private_umask()
  file = io.open_to_write(log)
  if not try_lock(file, id, :exclusive) { fail file.error(:busy) }
  file
}

pub fn is_running(log: io.File, id: RunId) -> Bool {
  if not try_lock(log, id, :shared) { return true }
  _ = try_lock(log, id, :unlock)  // Each lock that's kept makes the next one slower.
  false
}

fn try_lock(log: io.File, id: RunId, mode: system.Lock) -> Bool {
  offset = id.parse_digits(16) else panic("a RunId is hex")
  match Disk.lock(log.handle, Int(offset), 1, mode) {
    :done => true
    :failed(:busy) => false
    :failed(reason) => fail log.error(reason)
  }
}

// Passes on every line, and leaves the log locked, so that no run can end before the caller has
// asked `is_running`. Most of it is read before taking the lock, so as not to hold up those runs.
pub fn read_and_lock(log: io.File, handle: fn([u8])) {
  log.lock(shared: true)
  settled = log.size()
  log.unlock()

  var line = List<u8>()
  log.read_with(max_bytes: settled, piece => split_lines(edit line, piece, handle))
  log.lock(shared: true)
  log.read_with(at: settled, piece => split_lines(edit line, piece, handle))
  if not line.is_empty() { handle(line) }
}

// Passes on the lines between two sizes that the log had between turns.
pub fn read_lines(log: io.File, start: Size, end: Size, handle: fn([u8])) {
  var line = List<u8>()
  log.read_with(at: start, max_bytes: end - start, piece => split_lines(edit line, piece, handle))
  if not line.is_empty() { handle(line) }
}

fn split_lines(edit line: List<u8>, piece: [u8], handle: fn([u8])) {
  var rest = piece
  while rest.cut('\n') is (end, some(after)) {
    line.extend(end)
    handle(line)
    line.clear()
    rest = after
  }

  line.extend(rest)
}
