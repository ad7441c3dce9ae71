import cli
import io
import system
import unix
import ./allowances
import ./audit
import ./candidates { screen, submit }
import ./display
import ./history
import ./ledgers { Ledger }
import ./leftovers
import ./messages { exit_failed, report_failure, report_refusal }
import ./policies
import ./relays { Relays }
import ./runs
import ./stops
import ./supervisor
import ./waker

// A tool is started only by supervisor.run.
claim never uses programs except [
  supervisor.run,
  waker.with_waker,
  waker.keep_parent_awake,
  relays.with_relays,
  Relays.finish,
  leftovers.watch,
]

// A tool is started, and the log is locked, only in work that has a waker.
claim before supervisor.run(_, _, _, _) inside waker.with_waker { waker.start returned _ }
claim before io.open_appender(_) inside waker.with_waker { waker.start returned _ }
claim before io.File.lock(_) inside waker.with_waker { waker.start returned _ }

// Whichever call creates the log, neither the requester's umask nor the policy's has a say.
claim before io.open_appender(_) { has_private_umask() }
claim before io.open_to_write(_) { has_private_umask() }

spec fn has_private_umask() -> Bool { ProcessControl.umask.calls.last()?.args.mask == 0o077 }

// A limit that a tool would inherit is only ever set to its standard value.
claim before ProcessControl.set_resource_limit(resource, soft, _) {
  soft == match resource {
    :files => 1024
    :stack => 8 * 1024 * 1024
    else => unix.unlimited
  }
}

// Only a run starts a tool or writes to the log, and there's at most one. So its claims about the
// order of those steps hold for the whole program.
claim never uses supervisor.run except [runs.run_request]
claim never uses audit.append except [runs.run_request]
claim before runs.run_request(_, _) { not runs.run_request called }

// Its policy and request are those on the command line.
claim before runs.run_request(policy_path, words) {
  any cli.read<Action>(_, _, _, _, _) returned :run(policy, arguments) {
    policy_path == policy.path() and words == arguments.texts()
  }
}

// Runs a tool only with the arguments that a reviewed policy approves.
type Action =
  // run the tool if the policy permits, and log the decision and the ending
  | run(policy: cli.File, arguments: cli.Rest)
  // print the command that would run, or the refusal
  | check(policy: cli.File, arguments: cli.Rest)
  // list a log's refusals, and each launch with its ending
  | log(file: cli.File)
  // show how much of each allowance is used
  | usage(policy: cli.File)
  // keep resuming the parent process (the commands above start this themselves)
  | wake
  // copy the input to `output` or `error` (`run` starts this itself)
  | relay(stream: relays.Stream)

Action is cli.Cli

pub fn main() -> u8 {
  system.private_file_modes()
  action = cli.read<Action>("approved") catch e {
    return if cli.report(e) == 0 { 0 } else { exit_failed }
  }

  match action {
    :run(policy, arguments) => runs.run_request(policy.path(), arguments.texts())
    :check(policy, arguments) => check_request(policy.path(), arguments.texts())
    :log(file) => show_log(file.path())
    :usage(policy) => show_usage(policy.path())
    // The tool still needs the helpers during its grace, so they ignore a request to stop.
    :wake => {
      stops.ignore(waker.keep_parent_awake)
      0
    }
    :relay(stream) => {
      is_whole = stops.ignore(() => relays.copy_input(stream))
      if is_whole { 0 } else { exit_failed }
    }
  } catch e {
    report_failure("{e}")
  }
}

fn check_request(policy_path: Path, words: [Text]) -> u8 {
  (policy, submission) = submit(policy_path, words)
  candidate = screen(policy, submission) catch refusal {
    return report_refusal(refusal.clause, refusal.reason)
  }

  if candidate.has_allowance_in_force() {
    ledger = waker.with_waker(() => ledgers.load(policy.log_path())) catch io.Error(e) {
      messages.warn("the log can't be read, so no earlier launch is counted: {e}")
      Ledger()
    }

    if candidate.allowance_refusal(ledger, Clock.now()) is some(refusal) {
      return report_refusal(refusal.clause, refusal.reason)
    }
  }

  Console.print(display.command_line(candidate.command))
  0
}

fn show_log(path: Path) -> u8 {
  // Every entry is printed, and an unfinished launch shows in the exit code.
  claim if succeeds {
    any history.load(loaded) returned found {
      loaded == path and print_entries(found.entries) called and every entry in found.entries {
        if entry is :launch(run) and run.state is :unfinished { result == 1 }
      }
    }
  }

  found = waker.with_waker(() => history.load(path))
  print_entries(found.entries)
  if found.entries.any(entry => entry.needs_attention()) { 1 } else { 0 }
}

fn print_entries(entries: [history.Entry]) {
  claim Console.print.calls.size == entries.size
  claim before Console.print(line) { entries.get(Console.print.calls.size)?.line() == line }

  for entry in entries { Console.print(entry.line()) }
}

fn show_usage(policy_path: Path) -> u8 {
  policy = policies.load(io.read(policy_path), io.real_path(policy_path))
  ledger = waker.with_waker(() => ledgers.load(policy.log_path()))
  for line in allowances.usage(policy.clauses, ledger.launches, Clock.now()) { Console.print(line) }
  0
}
