// Takes a candidate past its allowances, and then logs its launch, runs it and logs its ending.
// The claims of runs.stet cover this code too.
import io
import tasks
import ./allowances
import ./audit { Ended, Launch, Refused, Submission }
import ./candidates { Candidate }
import ./inheritance { Limit }
import ./ledgers { Ledger }
import ./leftovers
import ./messages { report_ending, report_failure, report_refusal }
import ./refusals { Refusal }
import ./relays { Relays }
import ./stops
import ./supervisor
import ./waker

pub fn run_candidate(candidate: Candidate) -> u8 {
  // The allowances are judged for this policy, request and requester.
  claim before allowances.find_refusal(clauses, request, requester, _, _) {
    identical(clauses, candidate.policy.clauses)
      and request == candidate.request
      and requester == (candidate.submission.sudo_user else candidate.submission.user)
  }

  // A launch is logged with its draws, and with a time at which the allowances had room for it.
  // No other turn at the log has been taken since that was judged.
  claim before audit.append(_, record) {
    if record is :launch(launched) {
      launched.draws == allowances.draws_for(candidate.policy.clauses, candidate.request)
        and (last allowances.find_refusal(_, _, _, _, now) returned none and now == launched.time)
        and after audit.take_turn returned _ { allowances.find_refusal returned none }
    }
  }

  // A refusal is logged with its clause and reason, or else the wrapper fails.
  claim if succeeds {
    after allowances.find_refusal returned some(refusal) {
      result == 126 and any audit.append(_, record) returned _ { is_record_of(refusal, record) }
    }
  }

  // Unless the wrapper reports a failure of its own, the log says how the request ended.
  claim if succeeds and result != 125 {
    any audit.append(_, record) returned _ { record is :refusal(_) | :ending(_) }
  }

  // Like any refusal, one by an allowance doesn't depend on whether the tool could be started. So
  // they're judged before that's arranged, as well as in the turn that logs the launch.
  var ledger = Ledger()
  if candidate.has_allowance_in_force() {
    // The requester's limits could stop the reading of a long log, or the record of a refusal.
    for limit in Limit.all { _ = limit.try_set() }
    waker.with_waker(() => {
      ledger = ledgers.read_ahead(candidate.policy.log_path())
      (turn, _) = admit(candidate, edit ledger)
      ledger.pass(turn)
    }) catch Refusal(refusal) {
      return report_refusal(refusal.clause, refusal.reason)
    }
  }

  inheritance.reset()
  waker.with_waker(() => relays.with_relays(streams => {
    stops.cancel_on_signal(() => launch(candidate, edit ledger, streams))
  }))
}

// Returns a turn at the log, and a time in it at which the request is within its allowances.
// Otherwise it logs the refusal in that turn, and fails with it.
fn admit(candidate: Candidate, edit ledger: Ledger) -> (io.Appender, Moment) {
  log = candidate.policy.log_path()
  is_limited = candidate.has_allowance_in_force()
  turn = if is_limited { ledger.take_turn(log) } else { audit.take_turn(log) }
  now = Clock.now()
  if candidate.allowance_refusal(ledger, now) is some(refusal) {
    log_refusal(turn, candidate.submission, refusal, now)
    fail refusal
  }

  (turn, now)
}

pub fn log_refusal(take turn: io.Appender, request: Submission, refusal: Refusal, time: Moment) {
  proved require turn.added.is_empty()

  refused = Refused { time, request, clause: refusal.clause, reason: refusal.reason }
  audit.append(turn, :refusal(refused))
}

pub spec fn is_record_of(refusal: Refusal, record: audit.Record) -> Bool {
  record is :refusal(refused)
    and refused.clause == refusal.clause
    and refused.reason == refusal.reason
}

fn launch(candidate: Candidate, edit ledger: Ledger, streams: Relays) -> u8 {
  // These are its part of run_candidate's claims.
  claim if succeeds {
    after allowances.find_refusal returned some(refusal) {
      result == 126 and any audit.append(_, record) returned _ { is_record_of(refusal, record) }
    }
  }

  claim if succeeds and result != 125 {
    any audit.append(_, record) returned _ { record is :refusal(_) | :ending(_) }
  }

  // The requester may never read, so the ending's record doesn't wait for that.
  claim before Relays.finish(_) { audit.append.calls.size == 2 or audit.take_turn failed }

  left = leftovers.watch() else return report_failure("the tool's processes can't be tracked")
  log = candidate.policy.log_path()
  id = audit.new_run_id()
  _mark = audit.mark_running(log, id)
  draws = allowances.draws_for(candidate.policy.clauses, candidate.request)
  (turn, time) = admit(candidate, edit ledger) catch Refusal(refusal) {
    return report_refusal(refusal.clause, refusal.reason)
  }

  record = Launch { time, id, request: candidate.submission, command: candidate.command, draws }
  audit.append(turn, :launch(record))
  ledger = Ledger()  // It may be large, and the tool may run for long.

  ending = supervisor.run(candidate.policy, record.command, streams, left)
    else return report_failure("the tool wasn't seen to end, so its launch stays unfinished")
  ended = Ended { time: Clock.now(), id, ending }
  tasks.uncanceled(forever, () => audit.append(audit.take_turn(log), :ending(ended))) catch e {
    _ = streams.finish()
    return report_failure("the tool {ending.description()}, but that wasn't logged: {e}")
  }

  is_output_whole = streams.finish()
  if not is_output_whole and ending is :exited(_) | :killed(_) {
    return report_failure("the tool {ending.description()}, but some of its output was lost")
  }

  report_ending(ending)
}
