// Kills what a tool leaves running when it exits. Those processes become this program's children,
// even if they've left the tool's session.
import exec
import tasks

const interval = 5ms
const time_to_die = 10s

// The wrapper may have had children before the tool, as a shell gives it one for `> >(tee file)`.
pub type Leftovers { bystanders: Set<Int> }

// Call this before the tool starts.
pub fn watch() -> Leftovers? {
  claim never uses Exec.spawn

  if Exec.adopt_orphans() is not :done { return none }
  (running, exited) = try orphans()
  Leftovers { bystanders: running.union(exited) }
}

// Returns whether there were any, or none if they weren't all seen to end. Each that's found during
// the grace gets SIGTERM, and the rest of that time to exit.
pub fn Leftovers.kill(self, grace: Duration = 0s) -> Bool? {
  claim never uses Exec.spawn

  end_of_grace = Clock.monotonic() + grace
  tasks.uncanceled(grace + time_to_die, () => {
    var signaled = Set<Int>()
    loop {
      // One that has just exited may have left a child that isn't listed yet.
      (running, exited) = try orphans()
      if @bystanders.has_all(running) and @bystanders.has_all(exited) {
        return not signaled.is_empty()
      }

      // A bystander is never reaped, so no other process can get its id.
      for pid in exited.difference(@bystanders) {
        if Exec.take_adopted(pid) is :ok(orphan) { _ = Exec.wait(orphan) }
      }

      for pid in running.difference(@bystanders) {
        if Clock.monotonic() >= end_of_grace {
          _ = Exec.signal_adopted(pid, :kill)
        } else if not signaled.has(pid) {
          _ = Exec.signal_adopted(pid, :term)
        }

        signaled.add(pid)
      }

      if tasks.sleep(interval) is not :woke { return none }
    }
  })
}

// Those that are running, and those that have exited.
fn orphans() -> (Set<Int>, Set<Int>)? {
  :ok(running) = Exec.adopted() else return none
  :ok(exited) = Exec.unreaped() else return none
  (Set.of(running), Set.of(exited))
}
