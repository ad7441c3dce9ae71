// The signals that tell a run to stop, and all that listens for them. A stop goes like this:
// 1. `cancel_on_signal` cancels the launch, which cuts short whatever it's waiting for.
// 2. supervisor.start_and_wait finds how far the tool had got, by `is_requested` and `watch`.
// 3. supervisor.stop gives the tool its grace. The helpers last through that, by `ignore`.
// 4. The launch logs its ending, and `cancel_on_signal` ends the wrapper with the same signal.
import sockets
import tasks
import unix { SignalKind }

const signals: List<SignalKind> = [:int, :term, :hup, :quit]

// How long the canceled work has to stop the tool and log that.
const shutdown_time = 30s

pub fn cancel_on_signal<E>(work: fn() -> u8 fails E) -> u8 {
  (exit_code, received) = sockets.until_signal(signals, shutdown_time, work)
  if received is some(signal) { Signals.exit_with_signal(signal) }
  exit_code
}

// This is for work inside `cancel_on_signal`.
pub fn is_requested() -> Bool { tasks.is_canceled() }

// Also returns whether a stop was requested by the time that `work` ended. It listens for itself,
// since a signal that comes just before then may not have canceled us yet.
pub fn watch<R>(work: fn() -> R) -> (R, Bool) {
  (outcome, received) = sockets.until_signal(signals, forever, work)
  (outcome, received is not none or is_requested())
}

pub fn ignore<R, E>(work: fn() -> R fails E) -> R { sockets.ignore_signals(signals, work) }
