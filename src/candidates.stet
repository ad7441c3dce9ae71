// Takes a request from its words to its decision, in the steps that `run` and `check` share.
import codec
import io
import sha256
import unix { Process }
import ./allowances
import ./audit { Submission }
import ./decisions
import ./ledgers { Ledger }
import ./policies { Policy }
import ./real_paths
import ./refusals { Refusal }
import ./requests { Request }
import ./spec/clause_meaning { is_permitted }
import ./spec/command_line_meaning {
  is_well_described, leaves_options_open, spells_no_option, texts_in,
}
import ./spec/request_meaning { arguments_in, is_read_as, words_for }

// A request that has passed every clause but the allowances, which may still refuse it.
pub data Candidate {
  policy: read Policy,
  submission: read Submission,
  request: Request,
  command: List<Text>,  // the program and the arguments that it comes to
}

// Reads the policy, and notes who is asking it for what.
pub fn submit(policy_path: Path, words: [Text]) -> (Policy, Submission) {
  source = io.read(policy_path)
  real_path = io.real_path(policy_path)
  policy = policies.load(source, real_path)
  submission = Submission {
    user: Process.identity().real_user,
    sudo_user: Env.get("SUDO_UID")?.to_int(),
    words,
    policy: real_path,
    policy_sha256: codec.hex(sha256.sha256(source)),
  }

  (policy, submission)
}

// Judges the words by everything but the allowances, and may fail with a Refusal.
pub fn screen(policy: Policy, submission: Submission) -> Candidate {
  proved require is_well_described(policy.options)
  proved require leaves_options_open(policy.options, policy.command)
  proved require spells_no_option(policy.options, policy.command)

  spec words = submission.words
  claim if succeeds {
    identical(result.policy, policy) and result.submission == submission
  }

  // The tool reads the words after the policy's command as just the request that was permitted.
  claim if succeeds {
    any decisions.find_refusal(_, judged) returned _ {
      is_permitted(policy.clauses, judged)
        and result.request == judged
        and result.command == policy.command + words_for(judged.arguments)
        and is_read_as(policy.options, result.command[policy.command.size..], judged.arguments)
    }
  }

  // The request that's judged is the one that the words make, and only a mistake in them stops
  // that.
  claim requests.look_up.calls.size <= 1
  claim before decisions.find_refusal(clauses, judged) {
    identical(clauses, policy.clauses) and any requests.look_up returned places {
      arguments_in(policy.options, words, places) == judged.arguments
    }
  }

  claim if fails {
    texts_in(policy.options, words) is none
      or (any requests.look_up returned places {
        arguments_in(policy.options, words, places) is none
      })
      or any decisions.find_refusal(_, judged) returned _ {
        not is_permitted(policy.clauses, judged)
      }
  }

  // Its paths are those that were resolved.
  claim before requests.request_for(_, _, places) {
    every text, place in places {
      if place is :found(path) { real_paths.resolve(text) returned path }
    }
  }

  request = requests.parse(policy.options, submission.words, real_paths.resolve)
  if decisions.find_refusal(policy.clauses, request) is some(refusal) { fail refusal }
  Candidate { policy, submission, command: policy.command + request.words(), request }
}

pub fn Candidate.has_allowance_in_force(self) -> Bool {
  allowances.any_in_force(@policy.clauses, @request)
}

pub fn Candidate.allowance_refusal(self, ledger: Ledger, now: Moment) -> Refusal? {
  allowances.find_refusal(@policy.clauses, @request, @submission.requester(), ledger.launches, now)
}
