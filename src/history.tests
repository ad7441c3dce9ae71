import io
import system { FakeDisk }
import ./audit { Launch }

type RunNumber = Int where 0 <= it <= 2
type Step = launch(RunNumber) | ending(RunNumber) | torn

// An ending's exit code is its position, which tells it from any other.
fn Step.line(self, position: Int) -> Text {
  time = Moment.epoch()
  request = Submission { user: 7, words: [], policy: "", policy_sha256: "" }
  match self {
    :launch(run) =>
      json.encode(Record.launch(Launch { time, id: run.hex(15), request, command: ["/x", "a\nb"] }))
    :ending(run) =>
      json.encode(Record.ending(Ended { time, id: run.hex(15), ending: :exited(position) }))
    :torn => `{"event":"lau`
  }
}

fn history_of(steps: [Step]) -> History {
  var history = History {}
  for position, step in steps { history.add(step.line(position)) }
  history
}

test "each kind of entry has a line of its own" {
  entries = history_of([:launch(1), :launch(2), :torn, :ending(1), :ending(0)]).entries
  time = Moment.epoch()
  command = `/x "a\u{0a}b"`
  expect entries.map(entry => entry.line()) == [
    "{time} user 7 run 000000000000001 exited with 3 at {time}: {command}",
    "{time} user 7 run 000000000000002 is UNFINISHED: {command}",
    "DAMAGED record on line 3",
    "NO LAUNCH for run 000000000000000, which exited with 4 at {time}",
  ]
  expect entries.map(entry => entry.needs_attention()) == [false, true, true, true]
}

test "an ending is paired once, and with the latest launch that has its id" {
  entries = history_of([:launch(1), :launch(1), :ending(1), :ending(1)]).entries
  expect entries is [
    :launch(Run { state: :unfinished, .. }),
    :launch(Run { state: :ended(Ended { ending: :exited(2), .. }), .. }),
    :stray_ending(Ended { ending: :exited(3), .. }),
  ]
}

test "a log is read whole, with long lines and a last one that lacks its newline"
    with Fs, Disk, FileInfo, FileControl = FakeDisk.new() {
  padding = " ".repeat(each(0, 200_000))
  io.save("log", "{Step.launch(1).line(0)}{padding}\n\n{padding}{Step.ending(1).line(7)}")
  expect load("log").entries
    is [:launch(Run { state: :ended(Ended { ending: :exited(7), .. }), .. }), :damaged(2)]
}

test "every launch is shown with its own ending, or as unfinished" (steps: List<Step>) {
  var expected = List<Int?>()
  for at, step in steps {
    :launch(run) = step else continue
    later = steps[at + 1..]
    next = later.find_where(other => other == step or other == :ending(run))
    expected.push(if next is some(i) and later[i] != step { at + 1 + i } else { none })
  }

  var shown = List<Int?>()
  for entry in history_of(steps).entries {
    :launch(run) = entry else continue
    shown.push(if run.state is :ended(Ended { ending: :exited(code), .. }) { code } else { none })
  }

  expect shown == expected
}

expect Entry.refusal("now", "a\nb", "-x").line() == `now refused by clause "a\u{0a}b": -x`
