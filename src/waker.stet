// A suspended wrapper can't enforce the time limit, and if it has the log locked, it holds up every
// other run. It can't catch SIGSTOP, SIGTTIN or SIGTTOU, and a requester's terminal sends the last
// two even under sudo. So a second copy of this program, in a session that the terminal doesn't
// reach, keeps resuming it.
import error
import exec
import sockets
import tasks
import unix { Process, ProcessControl }

const interval = 100ms

// The waker runs until `work` ends, or this program dies. Meanwhile Ctrl-Z is ignored.
pub fn with_waker<R: Owned, E>(work: fn() -> R fails E) -> R {
  claim never uses Exec.spawn except [start, work]

  sockets.receive_signals([:tstp], _ => {
    waker = start()
    outcome = work()
    _ = exec.stop(waker, :kill, 0s)  // Dropping it wouldn't wait until it's gone.
    outcome
  })
}

fn start() -> exec.Child {
  // It starts nothing but this program's `wake`, which gets no part of a request.
  claim before exec.start(command, _) { command.equals(wake_command()) }
  claim never uses Exec.spawn except [exec.start]

  options = exec.Start {
    group: :new_session,
    // Without this, a signal that ends the wrapper is passed on, and it waits while that's ignored.
    parent_death_signal: :kill,
    settings: [exec.unset("*")],
  }

  :started(waker) = exec.start(wake_command(), options)
    else fail error.other("the process that guards against suspension couldn't start")
  waker
}

fn wake_command() -> Command { "/proc/self/exe wake" }

pub fn keep_parent_awake() {
  claim never uses programs except [ProcessControl.signal]
  claim before ProcessControl.signal(_, signal) { signal is :cont }

  parent = Process.identity().parent
  if parent <= 1 { return }  // The first process of a system or a container ignores those signals.
  while tasks.sleep(interval) is :woke {
    if ProcessControl.signal(parent, :cont) is :failed(_) { return }
  }
}
