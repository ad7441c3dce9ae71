// The log, which has one JSON record on each line. Any number of runs may add to it at once.
import io
import json { Json }

// It ties an ending to its launch. It's 15 hex digits, so that it also fits a file offset.
pub type RunId = Text where it.size == 15 and it.parse_digits(16) is not none

pub type Record = refusal(Refused) | launch(Launch) | ending(Ended)

pub Record is Json {
  tag = :member("event")
  is_saved = true
}

pub data Refused { time: Moment, request: Submission, clause: Text, reason: Text }
pub data Launch { time: Moment, id: RunId, request: Submission, command: List<Text> }
pub data Ended { time: Moment, id: RunId, ending: Ending }

// Who asked for what, as they typed it, and under which policy.
pub data Submission {
  user: Int,
  sudo_user: Int? = none,
  words: List<Text>,
  policy: Text,
  policy_sha256: Text,
}

pub type Ending =
  | exited(Int)
  | killed(Int)          // by this signal, which wasn't ours
  | left_processes(Int)  // it exited with this code, and we killed what it left running
  | timed_out
  | interrupted  // the wrapper was told to stop
  | start_failed(Text)

pub fn Ending.description(self) -> Text {
  match self {
    :exited(code) => "exited with {code}"
    :killed(signal) => "was killed by signal {signal}"
    :left_processes(code) => "exited with {code}, and left processes that were killed"
    :timed_out => "timed out"
    :interrupted => "was interrupted"
    :start_failed(reason) => "failed to start ({reason})"
  }
}

// The record is on the disk when this returns.
pub fn append(log: Path, record: Record) {
  claim if succeeds { io.Appender.sync returned _ }

  var turn = io.open_appender(log)

  // A crash may have left part of a line. It stays, for a reviewer to see.
  is_torn = turn.size > 0 and turn.file.read_exact(turn.size - 1, 1) is not some(['\n'])
  turn.add("{if is_torn { "\n" } else { "" }}{json.encode(record)}\n")
  turn.sync()
}

pub fn new_run_id() -> RunId { Random.below(1 << 60).hex(15) }
