import system { FakeDisk }
import unix { FakeProcess }

with Fs, Disk, FileInfo, FileControl = FakeDisk.new(), Process, ProcessControl = FakeProcess.new()

// test/inheritance.py tries the other limits. This one could keep the real program from starting.
test "a limit on address space is lifted, or else named" {
  io.make_folders("/proc/self")
  io.save("/proc/self/status", "\nSigIgn:\t0000000000000000\n")
  hard = each(1 << 30, unlimited)
  Process.limits[:memory] = (1 << 30, hard)
  Process.own_user = each(0, 1001)
  if hard == unlimited or Process.own_user == 0 {
    reset()
    expect Process.limits[:memory] == (unlimited, unlimited)
  } else {
    expect reset() fails NotReset { reason: "the limit on address space can't be raised" }
  }
}
