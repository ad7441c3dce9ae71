import system { FakeDisk }

with Fs, Disk, FileInfo, FileControl = FakeDisk.new()

fn ending() -> Record {
  :ending(Ended { time: Moment.epoch(), id: "00000000000002a", ending: :exited(3) })
}

const line = `{"event":"ending","time":"1970-01-01T00:00:00.000Z","id":"00000000000002a","ending":{"exited":3}}`

test "each record gets a line" {
  append("log", ending())
  append("log", ending())
  expect io.read_text("log") == "{line}\n{line}\n"
}

test "a torn line doesn't spoil the next record" {
  io.save("log", line[..9])
  append("log", ending())
  expect io.read_text("log") == "{line[..9]}\n{line}\n"
}

test "a record that can't be kept is a failure" {
  expect append("/dev/null", ending()) fails io.Error { .. }
  Fs.free_bytes = 0
  expect append("log", ending()) fails io.Error { reason: :full, .. }
}
