import exec { FakeExec, FakeStreams, Script, Scripts }
import json
import sockets
import system { Disks, FakeDisk }
import unix { FakeProcess }
import ./end_to_end/machine { own_program, tiny_policy }

// This isn't in end_to_end/, since a simulated machine has only root.
test "a record names the user who ran the wrapper"
    with Fs, Disk, Disks, FileInfo, FileControl = FakeDisk.new(),
      Process, ProcessControl = FakeProcess.new(),
      Signals = sockets.FakeSignals {},
      Exec, Scripts = FakeExec.new(),
      Net = FakeStreams.new() {
  Exec.register(own_program, Script { steps: [:sleep(1h)] })
  Process.own_user = each(0, 1001)
  io.save("policy", tiny_policy.replace("/log", "/here/log"))
  expect run_request("policy", ["-x"]) == 126
  :refusal(refused) = json.decode<audit.Record>(io.read("log")) else panic("expected a refusal")
  expect refused.request.user == Process.own_user
}
