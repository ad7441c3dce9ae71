// The command `run`, with the claims about what it starts and logs, and in which order.
import codec
import io
import sha256
import unix { Process, ProcessControl }
import ./allowances
import ./audit { Submission }
import ./candidates { screen, submit }
import ./decisions
import ./inheritance { Limit }
import ./launches { is_record_of, log_refusal, run_candidate }
import ./messages { report_refusal }
import ./policies
import ./supervisor
import ./waker

pub fn run_request(policy_path: Path, words: [Text]) -> u8 {
  // One policy is read, from the file that was named. It judges the words, and says where to log.
  claim policies.load.calls.size <= 1
  claim before policies.load(source, real_path) {
    (any io.read(path, _) returned contents { path == policy_path and contents == source })
      and any io.real_path(path) returned real { path == policy_path and real == real_path }
  }

  claim before screen(policy, judged) {
    judged.words == words and any policies.load returned loaded { identical(loaded, policy) }
  }

  claim before run_candidate(candidate) {
    is_this_submission(candidate.submission, words) and any screen(judged_by, _) returned screened {
      identical(judged_by, candidate.policy) and identical(screened, candidate)
    }
  }

  claim before audit.append(turn, _) {
    any policies.load returned policy { turn.file.name == policy.log_path().display() }
  }

  // A tool is started at most once.
  claim before supervisor.run(_, _, _, _) { not supervisor.run called }

  // A tool is started only once the limits that it inherits have been set.
  claim before supervisor.run(_, _, _, _) {
    was_set(:file_size)
      and was_set(:cpu)
      and was_set(:heap)
      and was_set(:memory)
      and was_set(:files)
      and was_set(:stack)
  }

  // What runs is what the policy approved.
  claim before supervisor.run(policy, command, _, _) {
    any screen(judged_by, _) returned candidate {
      identical(judged_by, policy) and candidate.command == command
    }
  }

  // What runs is exactly what has been recorded.
  claim before supervisor.run(_, command, _, _) {
    any audit.append(_, record) returned _ {
      record is :launch(logged) and logged.command == command
    }
  }

  // A run logs one refusal, or one launch and then at most one ending. That has the launch's id,
  // and says what became of the launch's command.
  claim before audit.append(_, record) {
    match record {
      :refusal(_) | :launch(_) => audit.append never called
      :ending(ended) => audit.append.calls.size == 1 and any audit.append(_, first) returned _ {
        first is :launch(launched)
          and launched.id == ended.id
          and any supervisor.run(_, command, _, _) returned ending {
            command == launched.command and ending == ended.ending
          }
      }
    }
  }

  // A record's time is the clock's. For an ending, that's read after the tool has ended.
  claim before audit.append(_, record) {
    match record {
      :refusal(refused) => Clock.now returned refused.time
      :launch(launched) => Clock.now returned launched.time
      :ending(ended) => after supervisor.run returned _ { Clock.now returned ended.time }
    }
  }

  // A record says who asked for what, and under which policy.
  claim before audit.append(_, record) {
    match record {
      :launch(launched) => is_this_submission(launched.request, words)
      :refusal(refused) => is_this_submission(refused.request, words)
      :ending(_) => true
    }
  }

  // A refusal is logged with its clause and reason, or else the wrapper fails. No other is logged.
  claim if succeeds {
    after screen failed refusal {
      result == 126 and any audit.append(_, record) returned _ { is_record_of(refusal, record) }
    }
  }

  claim before audit.append(_, record) {
    record is not :refusal(_)
      or (any screen failed refusal { is_record_of(refusal, record) })
      or any allowances.find_refusal returned some(refusal) { is_record_of(refusal, record) }
  }

  // If the clauses refused the request, the record has the clause and the reason that they gave.
  claim before audit.append(_, record) {
    every decisions.find_refusal returned verdict {
      if verdict is some(refusal) { is_record_of(refusal, record) }
    }
  }

  // Unless the wrapper reports a failure of its own, the log says how the request ended.
  claim if succeeds and result != 125 {
    any audit.append(_, record) returned _ { record is :refusal(_) | :ending(_) }
  }

  (policy, submission) = submit(policy_path, words)
  candidate = screen(policy, submission) catch refusal {
    _ = Limit.file_size.try_set()  // If the limit stays, the record may still fit.
    waker.with_waker(() => {
      log_refusal(audit.take_turn(policy.log_path()), submission, refusal, Clock.now())
    })

    return report_refusal(refusal.clause, refusal.reason_for_requester())
  }

  run_candidate(candidate)
}

spec fn was_set(resource: unix.Resource) -> Bool {
  ProcessControl.set_resource_limit(resource, _, _) returned :done
}

spec fn is_this_submission(request: Submission, words: [Text]) -> Bool {
  request.words == words
    and (any Process.identity returned identity { request.user == identity.real_user })
    and (any Env.get(name) returned value {
      name == "SUDO_UID" and request.sudo_user == value?.to_int()
    })
    and any policies.load(source, path) returned _ {
      request.policy == path and request.policy_sha256 == codec.hex(sha256.sha256(source))
    }
}
