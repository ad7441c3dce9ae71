// What the launches in a log have drawn on allowances.
import file_details
import io
import json
import ./audit { Draw, Record, RunId }

// A launch that drew on allowances. It has no draws left if its tool failed to start.
pub data PastLaunch { time: Moment, requester: Int, draws: List<Draw> }

pub type Ledger {
  pub readonly launches: List<PastLaunch> = [],
  unpaired: Map<RunId, Size> = Map(),  // the position of each one that has no ending yet
  bookmark: io.Bookmark? = none,       // the log as it was when it had these
}

pub fn Ledger.new() -> Ledger { Ledger {} }

// Reads the log without creating or changing it.
pub fn load(path: Path) -> Ledger {
  var ledger = Ledger()
  log = file_details.open_regular_file(path) catch io.Error { reason: :missing, .. } {
    return ledger
  }

  audit.read_and_lock(log, line => ledger.add(line))
  ledger
}

// Reads what the log has now without holding up other runs, to leave less for the next turn.
pub fn read_ahead(path: Path) -> Ledger {
  turn = audit.take_turn(path)
  size = turn.size
  var ledger = Ledger()

  // If the log is rotated from here on, the bookmark tells the next turn to read it again.
  {
    log = file_details.open_regular_file(path)
    ledger.pass(turn)
    audit.read_lines(log, 0, size, line => ledger.add(line))
  } catch io.Error { reason: :missing | :busy, .. } {
    return Ledger()
  }

  ledger
}

// Takes a turn at the log, and catches up with all that's in it.
pub fn Ledger.take_turn(edit self, path: Path) -> io.Appender {
  turn = audit.take_turn(path, @bookmark.take())
  start = audit.start_of_new_lines(turn)
  if start is none { self = Ledger() }
  audit.read_lines(turn.file, start else 0, turn.size, line => @add(line))
  turn
}

// Ends a turn without adding a record, so that the next one only has to read what's new.
pub fn Ledger.pass(edit self, take turn: io.Appender) { @bookmark = audit.pass(turn) }

// Lines are read and paired as in history.stet, so that `log` shows the launches that count.
fn Ledger.add(edit self, line: [u8]) {
  record = json.decode<Record>(line) catch _ { return }
  match take record {
    :launch(launch) if launch.draws.is_empty() => _ = @unpaired.swap_remove(launch.id)
    :launch(launch) => {
      @unpaired[launch.id] = @launches.size
      requester = launch.request.requester()
      @launches.push(PastLaunch { time: launch.time, requester, draws: launch.draws })
    }
    :ending(ended) => {
      position = @unpaired.swap_remove(ended.id) else return
      if ended.ending is :start_failed(_) { @launches[position].draws.clear() }
    }
    :refusal(_) => {}
  }
}
