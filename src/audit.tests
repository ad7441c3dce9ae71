import system { Disks, FakeDisk }
import unix { FakeProcess }

with Fs, Disk, Disks, FileInfo, FileControl = FakeDisk.new(), ProcessControl = FakeProcess.new()

fn ending() -> Record {
  :ending(Ended { time: Moment.epoch(), id: "00000000000002a", ending: :exited(3) })
}

const line = `{"event":"ending","time":"1970-01-01T00:00:00.000Z","id":"00000000000002a","ending":{"exited":3}}`

test "each record gets a line" {
  append("log", ending())
  append("log", ending())
  expect io.read_text("log") == "{line}\n{line}\n"
}

test "a torn line doesn't spoil the next record" {
  io.save("log", line[..9])
  append("log", ending())
  expect io.read_text("log") == "{line[..9]}\n{line}\n"
}

test "a record that can't be kept is a failure" {
  expect append("/dev/null", ending()) fails io.Error { .. }
  Fs.free_bytes = 0
  expect append("log", ending()) fails io.Error { reason: :full, .. }
}

test "no run can end between the reading of the log and the question of who is running" {
  append("log", ending())
  log = io.open("log")
  read_and_lock(log, _ => {})
  expect io.open_appender("log", wait: 1s) fails io.Error { reason: :busy, .. }
}

test Ending.description {
  :exited(3)              => "exited with 3"
  :killed(9)              => "was killed by signal 9"
  :left_processes(0)      => "exited with 0, and left processes that were killed"
  :timed_out              => "timed out"
  :interrupted            => "was interrupted"
  :start_failed("denied") => "failed to start (denied)"
  :exited_late(0)         => "may have overrun its time limit, and exited with 0"
  :killed_late(9)         => "may have overrun its time limit, and was killed by signal 9"
}
