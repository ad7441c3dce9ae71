import system { Disks, FakeDisk }
import tasks
import unix { FakeProcess }
import ./audit { Ended, Ending, Launch, Refused, Submission }

type RunNumber = Int where 0 <= it <= 2

type Step =
  | launch(run: RunNumber, has_draws: Bool)
  | ending(run: RunNumber, did_start: Bool)
  | refusal
  | torn

// A launch's requester is its position, which tells it from any other.
fn Step.line(self, position: Int) -> Text {
  time = Moment.epoch()
  request = Submission { user: position, words: [], policy: "", policy_sha256: "" }
  match self {
    :launch(run, has_draws) => {
      draws: List<Draw> = if has_draws { [Draw { clause: "8" }] } else { [] }
      json.encode(Record.launch(Launch { time, id: run.hex(15), request, command: [], draws }))
    }
    :ending(run, did_start) => {
      ending: Ending = if did_start { :exited(127) } else { :start_failed("denied") }
      json.encode(Record.ending(Ended { time, id: run.hex(15), ending }))
    }
    :refusal => json.encode(Record.refusal(Refused { time, request, clause: "8", reason: "" }))
    :torn => Step.launch(0, true).line(position).trim_suffix("}")
  }
}

fn Step.is_about(self, run: RunNumber) -> Bool {
  self is :launch(other, _) | :ending(other, _) and other == run
}

fn Ledger.requesters(self) -> List<Int> {
  @launches.filter(launch => not launch.draws.is_empty()).map(launch => launch.requester)
}

test "a launch keeps its draws unless its own ending says that it didn't start" (
  steps: List<Step>,
) {
  var ledger = Ledger(), expected = List<Int>()
  for at, step in steps {
    ledger.add(step.line(at))
    :launch(run, true) = step else continue
    next = steps[at + 1..].first_where(later => later.is_about(run))
    if next is not some(:ending(_, false)) { expected.push(at) }
  }

  expect ledger.requesters() == expected
}

test "a missing log is empty, and a last launch counts without its newline"
    with Fs, Disk, FileInfo, FileControl = FakeDisk.new() {
  expect load(each<Path>("log", "folder/log")).launches.is_empty() and not io.exists("log")
  io.save("log", "{Step.torn.line(0)}\n{Step.launch(1, true).line(1)}")
  expect load("log").requesters() == [1]
}

test "a later turn has just what the log then holds, whether it grew or was rotated"
    with Fs, Disk, Disks, FileInfo, FileControl = FakeDisk.new(),
      ProcessControl = FakeProcess.new() {
  line = Step.launch(0, true).line(1)
  io.save("log", each("{line}\n", line, line[..9]))
  var ledger = read_ahead("log")
  if each(false, true) { ledger.pass(ledger.take_turn("log")) }

  match each(0..3) {
    0 => io.rename("log", "rotated")
    1 => io.open_to_write("log").resize(0)
    else => {}
  }

  for at, step in [Step.launch(1, true), :ending(0, false), :launch(2, true)][..each(0..=3)] {
    audit.append(audit.take_turn("log"), json.decode<Record>(step.line(at + 2)))
  }

  _ = ledger.take_turn("log")
  expect ledger.launches == load("log").launches
}

test "a log that's emptied while it's read ahead is read again"
    with Fs, Disk, Disks, FileInfo, FileControl = FakeDisk.new(),
      ProcessControl = FakeProcess.new() {
  io.save("log", "{Step.launch(0, true).line(1)}\n".repeat(3))
  _ = simulate(
    only: [],
    () => tasks.all(
      () => {
        var ledger = read_ahead("log")
        turn = ledger.take_turn("log")
        expect ledger.launches.size == if turn.size == 0 { 0 } else { 3 }
      },
      () => {
        var turn = audit.take_turn("log")
        turn.cut_to(0)
      },
    ),
  )
}
