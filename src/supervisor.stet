// Runs an approved command, and sees it to its end.
import exec
import system
import tasks
import unix { FileInfo, ProcessControl }
import ./audit { Ending }
import ./leftovers { Leftovers }
import ./policies { Policy }
import ./relays { Relays }
import ./stops

// The time between SIGTERM and SIGKILL.
const grace = 2s

// Errors by which the system refuses a process or a program, among those that exec.start reports as
// :busy or :other. Any other may mean that we only lost touch with a tool that had started.
const refusing_errors: List<Text> = ["EAGAIN", "EIO", "ELIBBAD", "ENOMEM", "ESTALE", "ETXTBSY"]

// Returns none if the tool wasn't seen to end, as when it's stuck in the kernel and can't be
// killed.
pub fn run(policy: Policy, command: [Text], streams: Relays, left: Leftovers) -> Ending? {
  claim exec.start.calls.size <= 1

  // A Command that has been rejected has no words, and doesn't start.
  claim before exec.start(started, _) {
    exec.argv_of(started).is_empty()
      or (exec.argv_of(started).size == command.size
        and every at, word in command { exec.argv_of(started)[at] == word.bytes })
  }

  // The tool has no input, and is given no variables but the policy's.
  claim before exec.start(_, options) {
    options.input is :discard
      and options.env.is_empty()
      and options.group is :tree_until_exit
      and options.settings.has(exec.unset("*"))
      and options.settings.has(exec.unset("PATH"))
      and options.settings.has(exec.unset("STET_TREAT_AS_PRIVATE"))
      and every setting in options.settings {
        setting.unsets_ or any name, value in policy.environment {
          setting.name == name and setting.value == value
        }
      }
  }

  // It's given all of those.
  claim before exec.start(_, options) {
    every name, value in policy.environment {
      any setting in options.settings {
        not setting.unsets_ and setting.name == name and setting.value == value
      }
    }
  }

  // It inherits neither the wrapper's output nor its error stream.
  claim before exec.start(_, options) {
    options.output is :conn(_) and options.error is :conn(_) | :same_as_output
  }

  // Neither it nor anything that it starts can turn core dumps on.
  claim before exec.start(_, options) {
    (any limit in options.limits { limit.resource is :core })
      and every limit in options.limits { limit.resource is not :core or limit.hard == 0 }
  }

  // An ending says how the tool was seen to end.
  claim match result {
    some(:exited(code)) =>
      exec.wait_for_end returned :exited(code) and Leftovers.kill returned some(false)
    some(:left_processes(code)) =>
      exec.wait_for_end returned :exited(code) and Leftovers.kill returned some(true)
    some(:exited_late(code)) => exec.wait_for_end returned :exited(code)
    some(:killed(signal) | :killed_late(signal)) => exec.wait_for_end returned :killed(signal)
    some(:timed_out) => was_stopped()
    some(:interrupted) =>
      was_stopped() or exec.start never called or exec.start returned :failed(:canceled)
    some(:start_failed(_)) => exec.start returned :not_runnable | :failed(_)
    none => true
  }

  // However the wrapper was held up, a tool that ran past its limit never gets an ordinary ending.
  claim before exec.start(_, _) { Clock.monotonic returned _ }
  claim if result is some(:exited(_) | :killed(_) | :left_processes(_)) {
    (after exec.wait_for_end returned _ { Clock.monotonic called })
      and Clock.monotonic.calls.first()?.result is some(start)
      and last Clock.monotonic returned end
      and end <= start + policy.time_limit_seconds
  }

  // To stop the tool, it's sent SIGTERM and given 2 seconds.
  claim before exec.stop(_, signal, time) { signal is :term and time == 2s }
  claim never uses Exec.signal except [exec.stop]

  match start_and_wait(policy, command, streams) {
    :called_off => :interrupted
    :refused(reason) => :start_failed(reason)
    :unknown => none
    :interrupted(child) => stop(child, left, :interrupted)
    :overdue(child) => stop(child, left, :timed_out)
    :ended(child, deadline) => collect(child, left, deadline)
  }
}

// How far the tool has got, once there's no more to wait for.
type Progress =
  | called_off             // The run was told to stop before its start was complete.
  | refused(reason: Text)  // The system wouldn't start it.
  | unknown                // Its start failed, but it may have run for a moment.
  | interrupted(exec.Child)
  | overdue(exec.Child)
  | ended(exec.Child, deadline: MonotonicTime)

// Waits until the tool ends, its time is up or the run is told to stop.
fn start_and_wait(policy: Policy, command: [Text], streams: Relays) -> Progress {
  if stops.is_requested() { return :called_off }

  _ = ProcessControl.umask(policy.umask_bits())
  FileInfo.forget_causes()
  deadline = Clock.monotonic() + policy.time_limit_seconds
  (outcome, is_told_to_stop) = stops.watch(() => {
    program = exec.any_program(command[0], command[1..])

    // A start that's canceled wouldn't tell us whether the tool ran, so a stop leaves it some time.
    started = as_cleanup(() => exec.start(program, start_options(policy, streams)))
    if started is :started(child) {
      _ = tasks.limit_waits(deadline - Clock.monotonic(), () => Exec.wait_without_reaping(child))
    }

    started
  })

  match take outcome {
    // Even if the tool has ended, it may have had the same signal.
    :started(child) if is_told_to_stop => :interrupted(child)
    // After a pause, the wait may time out although the tool has already run to its end.
    :started(child) => if Exec.has_ended(child) { :ended(child, deadline) } else { :overdue(child) }
    :not_runnable => :refused("it isn't a program")
    :failed(:canceled) => :called_off
    :failed(failure) => if why_refused(failure) is some(reason) {
      :refused(reason)
    } else {
      :unknown
    }
  }
}

// Returns none if the tool may have run for a moment, so that we can't log that it didn't.
fn why_refused(failure: system.FsError) -> Text? {
  if failure is not :busy | :other { return "{failure}" }
  cause = try FileInfo.take_cause(failure)
  if refusing_errors.has(try cause.name()) { "{cause}" } else { none }
}

spec fn was_stopped() -> Bool {
  (exec.stop returned :exited(_) | :killed(_)) and Leftovers.kill returned some(_)
}

fn start_options(policy: Policy, streams: Relays) -> exec.Start {
  // `*` leaves out the two that follow it.
  var settings: List<exec.EnvVar> = [
    exec.unset("*"),
    exec.unset("PATH"),
    exec.unset("STET_TREAT_AS_PRIVATE"),
  ]
  for name, value in policy.environment {
    settings.push(exec.any_env(system.any_setting(name), value))
  }

  exec.Start {
    input: :discard,  // Input would be a part of the request that no clause had seen.
    output: streams.tool_output(),
    error: streams.tool_error(),
    folder: system.any_path(policy.working_folder),
    settings,
    limits: [exec.ResourceLimit { resource: :core, soft: 0, hard: 0 }],
    // This is a new session, which has no /dev/tty. Stopping the tool stops all its descendants.
    group: :tree_until_exit,
    // A signal that's sent to the whole run may kill a script before we can stop it, and what it
    // started still needs its grace.
    ends_group: :after(grace),
  }
}

// Stops the tool and all that it started. Returns `ending` if they were seen to end.
fn stop(child: exec.Child, left: Leftovers, take ending: Ending) -> Ending? {
  end_of_grace = Clock.monotonic() + grace
  stopped = exec.stop(child, :term, grace)

  // If it exited by itself just before our signal, that hasn't reached what it started.
  _ = try left.kill(end_of_grace - Clock.monotonic())
  if stopped is :exited(_) | :killed(_) { ending } else { none }
}

// Finds out how a tool ended by itself, and kills what it left running.
fn collect(child: exec.Child, left: Leftovers, deadline: MonotonicTime) -> Ending? {
  left_processes = try left.kill()
  status = as_cleanup(() => exec.wait_for_end(child))

  // If the wrapper was suspended, it can't tell how long ago the tool ended.
  is_late = Clock.monotonic() > deadline
  match status {
    :exited(code) if is_late => :exited_late(code)
    :killed(signal) if is_late => :killed_late(signal)
    :exited(code) => if left_processes { :left_processes(code) } else { :exited(code) }
    :killed(signal) => :killed(signal)
    :gone | :timed_out => none
  }
}
