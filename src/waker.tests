import unix { FakeProcess }

// A simulated machine doesn't resume a process for another, so test/suspension.py tries that.
with Process, ProcessControl = FakeProcess.new()

test "the parent is resumed ten times a second" {
  Process.parent = 77
  Process.live_pids = [77]
  tasks.limit_waits(1050ms, keep_parent_awake)
  expect ProcessControl.signal.calls.size == 10
  expect ProcessControl.signal.calls.all(call => call.args.pid == 77 and call.args.what is :cont)
}

test "a waker with no parent to resume ends" {
  Process.parent = each(0, 1, 77)
  keep_parent_awake()
  expect ProcessControl.signal.calls.size == if Process.parent == 77 { 1 } else { 0 }
}
