import system { Disks, FakeDisk }
import unix { FakeProcess }

with Fs, Disk, Disks, FileInfo, FileControl = FakeDisk.new(), ProcessControl = FakeProcess.new()

fn ending(code: Int = 3) -> Record {
  :ending(Ended { time: Moment.epoch(), id: "00000000000002a", ending: :exited(code) })
}

const line = `{"event":"ending","time":"1970-01-01T00:00:00.000Z","id":"00000000000002a","ending":{"exited":3}}`

test "each record gets a line" {
  append(take_turn("log"), ending())
  append(take_turn("log"), ending())
  expect io.read_text("log") == "{line}\n{line}\n"
}

test "a torn line doesn't spoil the next record" {
  io.save("log", line[..9])
  append(take_turn("log"), ending())
  expect io.read_text("log") == "{line[..9].pad_end(4096)}\n{line}\n"
}

// Makes a log in which the next record's text ends this far past the end of a block of the disk.
fn fill_log(overhang: Int) {
  io.save("log", "x".repeat(4095 - line.size + overhang) + "\n")
}

// Adds the ending with this exit code while the disk fails, and returns whether that succeeded.
fn append_on_failing_disk(code: Int, good_syncs: Int, can_remove: Bool) -> Bool {
  Disk.syncs_before_failure = good_syncs
  if not can_remove { Disk.truncate_and_reopen.answer_next(:failed(:other)) }
  is_saved = {
    append(take_turn("log"), ending(code))
    true
  } catch _ {
    false
  }

  Disk.syncs_before_failure = none
  is_saved
}

fn has_ending(code: Int) -> Bool {
  io.read_text("log").lines().any(text => json.try_decode<Record>(text) == ending(code))
}

test "a saved record survives a power cut, whichever syncs failed before it" {
  fill_log(each(-50, -3, -2, -1, 0, 1, 50, line.size))
  var saved = List<Int>()
  for code in 1..=2 {
    if append_on_failing_disk(code, each(0..4), each(true, false)) { saved.push(code) }
  }

  append(take_turn("log"), ending(3))
  Disk.restart(0)
  expect has_ending(3) and saved.all(code => has_ending(code))
}

test "a saved record survives a power cut, wherever an earlier writer was killed" {
  fill_log(each(-50, -3, -2, -1, 0, 1, 50, line.size))
  Disk.snapshot_at = each(0..6)
  append(take_turn("log"), ending(1))
  with Fs, Disk, Disks, FileInfo, FileControl = Disk.at_snapshot(),
      ProcessControl = FakeProcess.new() {
    expect not append_on_failing_disk(2, good_syncs: 0, can_remove: true)
    append(take_turn("log"), ending(3))
    Disk.restart(0)
    expect has_ending(3)
  }
}

test "a record that can't be kept is a failure" {
  expect take_turn("/dev/null") fails io.Error { .. }
  Fs.free_bytes = 0
  expect append(take_turn("log"), ending()) fails io.Error { reason: :full, .. }
}

test "no run can end between the reading of the log and the question of who is running" {
  append(take_turn("log"), ending())
  log = io.open("log")
  read_and_lock(log, _ => {})
  expect io.open_appender("log", wait: 1s) fails io.Error { reason: :busy, .. }
}

test Ending.description {
  :exited(3)              => "exited with 3"
  :killed(9)              => "was killed by signal 9"
  :left_processes(0)      => "exited with 0, and left processes that were killed"
  :timed_out              => "timed out"
  :interrupted            => "was interrupted"
  :start_failed("denied") => "failed to start (denied)"
  :exited_late(0)         => "may have overrun its time limit, and exited with 0"
  :killed_late(9)         => "may have overrun its time limit, and was killed by signal 9"
}
