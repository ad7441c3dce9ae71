import cli
import codec
import exec
import io
import sha256
import sockets
import system
import tasks
import unix { Process }
import ./allowances
import ./audit { Ended, Ending, Launch, Refused, Submission }
import ./candidates { Candidate, screen, submit }
import ./command_lines { is_well_described, leaves_options_open, spells_no_option, texts_in }
import ./decisions
import ./display
import ./history
import ./inheritance { Limit }
import ./ledger { Ledger }
import ./leftovers
import ./meaning
import ./messages { exit_failed, report_ending, report_failure, report_refusal }
import ./policies { Policy }
import ./refusals { Refusal }
import ./relays { Relays }
import ./request_meaning { arguments_in, is_read_as }
import ./requests { Request }
import ./rewriting
import ./supervisor { stop_signals }
import ./waker

// A tool is started only by supervisor.run, and at most once.
claim never uses programs except [
  supervisor.run,
  waker.with_waker,
  waker.keep_parent_awake,
  relays.with_relays,
  Relays.finish,
  leftovers.watch,
]

claim before supervisor.run(_, _, _, _) { not supervisor.run called }

// A tool is started, and the log is locked, only in work that has a waker.
claim before supervisor.run(_, _, _, _) inside waker.with_waker { waker.start returned _ }
claim before io.open_appender(_) inside waker.with_waker { waker.start returned _ }
claim before io.File.lock(_) inside waker.with_waker { waker.start returned _ }

// Whichever call creates the log, neither the requester's umask nor the policy's has a say.
claim before io.open_appender(_) { has_private_umask() }
claim before io.open_to_write(_) { has_private_umask() }

spec fn has_private_umask() -> Bool { ProcessControl.umask.calls.last()?.args.mask == 0o077 }

// A tool is started only once the limits that it inherits have been set, and never to other values.
claim before supervisor.run(_, _, _, _) {
  was_set(:file_size)
    and was_set(:cpu)
    and was_set(:heap)
    and was_set(:memory)
    and was_set(:files)
    and was_set(:stack)
}

claim before ProcessControl.set_resource_limit(resource, soft, _) {
  soft == match resource {
    :files => 1024
    :stack => 8 * 1024 * 1024
    else => unix.unlimited
  }
}

spec fn was_set(resource: unix.Resource) -> Bool {
  ProcessControl.set_resource_limit(resource, _, _) returned :done
}

// What runs is what the policy approved.
claim before supervisor.run(policy, command, _, _) {
  any screen(judged_by, _) returned candidate {
    identical(judged_by, policy) and candidate.command == command
  }
}

// What runs is exactly what has been recorded.
claim before supervisor.run(_, command, _, _) {
  any audit.append(_, record) returned _ { record is :launch(logged) and logged.command == command }
}

// A run logs one refusal, or one launch and then at most one ending. That has the launch's id, and
// says what became of the launch's command.
claim before audit.append(_, record) {
  match record {
    :refusal(_) | :launch(_) => audit.append never called
    :ending(ended) => audit.append.calls.size == 1 and any audit.append(_, first) returned _ {
      first is :launch(launched)
        and launched.id == ended.id
        and any supervisor.run(_, command, _, _) returned ending {
          command == launched.command and ending == ended.ending
        }
    }
  }
}

// A record's time is the clock's. For an ending, that's read after the tool has ended.
claim before audit.append(_, record) {
  match record {
    :refusal(refused) => Clock.now returned refused.time
    :launch(launched) => Clock.now returned launched.time
    :ending(ended) => after supervisor.run returned _ { Clock.now returned ended.time }
  }
}

// Only a run writes to the log, and its policy and request are those on the command line.
claim never uses audit.append except [run_request]

claim before run_request(policy_path, words) {
  any cli.read<Action>(_, _, _, _, _) returned :run(policy, arguments) {
    policy_path == policy.path() and words == arguments.texts()
  }
}

// Runs a tool only with the arguments that a reviewed policy approves.
type Action =
  // run the tool if the policy permits, and log the decision and the ending
  | run(policy: cli.File, arguments: cli.Rest)
  // print the command that would run, or the refusal
  | check(policy: cli.File, arguments: cli.Rest)
  // list a log's refusals, and each launch with its ending
  | log(file: cli.File)
  // show how much of each allowance is used
  | usage(policy: cli.File)
  // keep resuming the parent process (the commands above start this themselves)
  | wake
  // copy the input to `output` or `error` (`run` starts this itself)
  | relay(stream: relays.Stream)

Action is cli.Cli

const shutdown_time = 30s

fn main() -> u8 {
  system.private_file_modes()
  action = cli.read<Action>("approved") catch e {
    return if cli.report(e) == 0 { 0 } else { exit_failed }
  }

  match action {
    :run(policy, arguments) => run_request(policy.path(), arguments.texts())
    :check(policy, arguments) => check_request(policy.path(), arguments.texts())
    :log(file) => show_log(file.path())
    :usage(policy) => show_usage(policy.path())
    // The tool still needs the helpers during its grace, so they ignore a request to stop.
    :wake => {
      sockets.ignore_signals(stop_signals, waker.keep_parent_awake)
      0
    }
    :relay(stream) => {
      is_whole = sockets.ignore_signals(stop_signals, () => relays.copy_input(stream))
      if is_whole { 0 } else { exit_failed }
    }
  } catch e {
    report_failure("{e}")
  }
}

fn check_request(policy_path: Path, words: [Text]) -> u8 {
  (policy, submission) = submit(policy_path, words)
  candidate = screen(policy, submission) catch refusal {
    return report_refusal(refusal.clause, refusal.reason)
  }

  if candidate.has_allowance_in_force() {
    drawn = waker.with_waker(() => ledger.load(policy.log_path())) catch io.Error(e) {
      messages.warn("the log can't be read, so no earlier launch is counted: {e}")
      Ledger()
    }

    if candidate.allowance_refusal(drawn, Clock.now()) is some(refusal) {
      return report_refusal(refusal.clause, refusal.reason)
    }
  }

  Console.print(display.command_line(candidate.command))
  0
}

fn run_request(policy_path: Path, words: [Text]) -> u8 {
  // One policy is read, from the file that was named. It judges the words, and says where to log.
  claim policies.load.calls.size <= 1
  claim before policies.load(source, real_path) {
    (any io.read(path, _) returned contents { path == policy_path and contents == source })
      and any io.real_path(path) returned real { path == policy_path and real == real_path }
  }

  claim before screen(policy, judged) {
    judged.words == words and any policies.load returned loaded { identical(loaded, policy) }
  }

  claim before run_candidate(candidate) {
    is_this_submission(candidate.submission, words) and any screen(judged_by, _) returned screened {
      identical(judged_by, candidate.policy) and identical(screened, candidate)
    }
  }

  claim before audit.append(turn, _) {
    any policies.load returned policy { turn.file.name == policy.log_path().display() }
  }

  // A record says who asked for what, and under which policy.
  claim before audit.append(_, record) {
    match record {
      :launch(launched) => is_this_submission(launched.request, words)
      :refusal(refused) => is_this_submission(refused.request, words)
      :ending(_) => true
    }
  }

  // A refusal is logged with its clause and reason, or else the wrapper fails. No other is logged.
  claim if succeeds {
    after screen failed refusal {
      result == 126 and any audit.append(_, record) returned _ { is_record_of(refusal, record) }
    }
  }

  claim before audit.append(_, record) {
    record is not :refusal(_)
      or (any screen failed refusal { is_record_of(refusal, record) })
      or any allowances.find_refusal returned some(refusal) { is_record_of(refusal, record) }
  }

  // If the clauses refused the request, the record has the clause and the reason that they gave.
  claim before audit.append(_, record) {
    every decisions.find_refusal returned verdict {
      if verdict is some(refusal) { is_record_of(refusal, record) }
    }
  }

  // Unless the wrapper reports a failure of its own, the log says how the request ended.
  claim if succeeds and result != 125 {
    any audit.append(_, record) returned _ { record is :refusal(_) | :ending(_) }
  }

  (policy, submission) = submit(policy_path, words)
  candidate = screen(policy, submission) catch refusal {
    _ = Limit.file_size.try_set()  // If the limit stays, the record may still fit.
    waker.with_waker(() => {
      log_refusal(audit.take_turn(policy.log_path()), submission, refusal, Clock.now())
    })

    return report_refusal(refusal.clause, refusal.reason_for_requester())
  }

  run_candidate(candidate)
}

fn run_candidate(candidate: Candidate) -> u8 {
  // The allowances are judged for this policy, request and requester.
  claim before allowances.find_refusal(clauses, request, requester, _, _) {
    identical(clauses, candidate.policy.clauses)
      and request == candidate.request
      and requester == (candidate.submission.sudo_user else candidate.submission.user)
  }

  // A launch is logged with its draws, and with a time at which the allowances had room for it.
  // No other turn at the log has been taken since that was judged.
  claim before audit.append(_, record) {
    if record is :launch(launched) {
      launched.draws == allowances.draws_for(candidate.policy.clauses, candidate.request)
        and (last allowances.find_refusal(_, _, _, _, now) returned none and now == launched.time)
        and after audit.take_turn returned _ { allowances.find_refusal returned none }
    }
  }

  // A refusal is logged with its clause and reason, or else the wrapper fails.
  claim if succeeds {
    after allowances.find_refusal returned some(refusal) {
      result == 126 and any audit.append(_, record) returned _ { is_record_of(refusal, record) }
    }
  }

  // Unless the wrapper reports a failure of its own, the log says how the request ended.
  claim if succeeds and result != 125 {
    any audit.append(_, record) returned _ { record is :refusal(_) | :ending(_) }
  }

  // Like any refusal, one by an allowance doesn't depend on whether the tool could be started. So
  // they're judged before that's arranged, as well as in the turn that logs the launch.
  var drawn = Ledger()
  if candidate.has_allowance_in_force() {
    // The requester's limits could stop the reading of a long log, or the record of a refusal.
    for limit in Limit.all { _ = limit.try_set() }
    waker.with_waker(() => {
      drawn = ledger.read_ahead(candidate.policy.log_path())
      (turn, _) = admit(candidate, edit drawn)
      drawn.pass(turn)
    }) catch Refusal(refusal) {
      return report_refusal(refusal.clause, refusal.reason)
    }
  }

  inheritance.reset()
  waker.with_waker(() => relays.with_relays(streams => {
    handling_signals(() => launch(candidate, edit drawn, streams))
  }))
}

// Returns a turn at the log, and a time in it at which the request is within its allowances.
// Otherwise it logs the refusal in that turn, and fails with it.
fn admit(candidate: Candidate, edit drawn: Ledger) -> (io.Appender, Moment) {
  log = candidate.policy.log_path()
  is_limited = candidate.has_allowance_in_force()
  turn = if is_limited { drawn.take_turn(log) } else { audit.take_turn(log) }
  now = Clock.now()
  if candidate.allowance_refusal(drawn, now) is some(refusal) {
    log_refusal(turn, candidate.submission, refusal, now)
    fail refusal
  }

  (turn, now)
}

fn log_refusal(take turn: io.Appender, request: Submission, refusal: Refusal, time: Moment) {
  proved require turn.added.is_empty()

  refused = Refused { time, request, clause: refusal.clause, reason: refusal.reason }
  audit.append(turn, :refusal(refused))
}

spec fn is_this_submission(request: Submission, words: [Text]) -> Bool {
  request.words == words
    and (any Process.identity returned identity { request.user == identity.real_user })
    and (any Env.get(name) returned value {
      name == "SUDO_UID" and request.sudo_user == value?.to_int()
    })
    and any policies.load(source, path) returned _ {
      request.policy == path and request.policy_sha256 == codec.hex(sha256.sha256(source))
    }
}

spec fn is_record_of(refusal: Refusal, record: audit.Record) -> Bool {
  record is :refusal(refused)
    and refused.clause == refusal.clause
    and refused.reason == refusal.reason
}

// A request to stop cancels the work, which still has time to stop the tool and log that.
fn handling_signals<E>(work: fn() -> u8 fails E) -> u8 {
  (exit_code, received) = sockets.until_signal(stop_signals, shutdown_time, work)
  if received is some(signal) { Signals.exit_with_signal(signal) }
  exit_code
}

fn launch(candidate: Candidate, edit drawn: Ledger, streams: Relays) -> u8 {
  // These are its part of run_candidate's claims.
  claim if succeeds {
    after allowances.find_refusal returned some(refusal) {
      result == 126 and any audit.append(_, record) returned _ { is_record_of(refusal, record) }
    }
  }

  claim if succeeds and result != 125 {
    any audit.append(_, record) returned _ { record is :refusal(_) | :ending(_) }
  }

  // The requester may never read, so the ending's record doesn't wait for that.
  claim before Relays.finish(_) { audit.append.calls.size == 2 or audit.take_turn failed }

  left = leftovers.watch() else return report_failure("the tool's processes can't be tracked")
  log = candidate.policy.log_path()
  id = audit.new_run_id()
  _mark = audit.mark_running(log, id)
  draws = allowances.draws_for(candidate.policy.clauses, candidate.request)
  (turn, time) = admit(candidate, edit drawn) catch Refusal(refusal) {
    return report_refusal(refusal.clause, refusal.reason)
  }

  record = Launch { time, id, request: candidate.submission, command: candidate.command, draws }
  audit.append(turn, :launch(record))
  drawn = Ledger()  // It may be large, and the tool may run for long.

  ending = supervisor.run(candidate.policy, record.command, streams, left)
    else return report_failure("the tool wasn't seen to end, so its launch stays unfinished")
  ended = Ended { time: Clock.now(), id, ending }
  tasks.uncanceled(forever, () => audit.append(audit.take_turn(log), :ending(ended))) catch e {
    _ = streams.finish()
    return report_failure("the tool {ending.description()}, but that wasn't logged: {e}")
  }

  is_output_whole = streams.finish()
  if not is_output_whole and ending is :exited(_) | :killed(_) {
    return report_failure("the tool {ending.description()}, but some of its output was lost")
  }

  report_ending(ending)
}

fn show_log(path: Path) -> u8 {
  // Every entry is printed, and an unfinished launch shows in the exit code.
  claim if succeeds {
    any history.load(loaded) returned found {
      loaded == path and print_entries(found.entries) called and every entry in found.entries {
        if entry is :launch(run) and run.state is :unfinished { result == 1 }
      }
    }
  }

  found = waker.with_waker(() => history.load(path))
  print_entries(found.entries)
  if found.entries.any(entry => entry.needs_attention()) { 1 } else { 0 }
}

fn print_entries(entries: [history.Entry]) {
  claim Console.print.calls.size == entries.size
  claim before Console.print(line) { entries.get(Console.print.calls.size)?.line() == line }

  for entry in entries { Console.print(entry.line()) }
}

fn show_usage(policy_path: Path) -> u8 {
  policy = policies.load(io.read(policy_path), io.real_path(policy_path))
  drawn = waker.with_waker(() => ledger.load(policy.log_path()))
  for line in allowances.usage(policy.clauses, drawn.drawings, Clock.now()) { Console.print(line) }
  0
}
