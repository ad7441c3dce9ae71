import cli
import io
import system
import ./decisions
import ./display
import ./policies { Policy }
import ./real_paths
import ./refusals { Refusal }
import ./requests

// Runs a tool only with the arguments that a reviewed policy approves.
type Action =
  // print the command that would run, or the refusal
  | check(policy: cli.File, arguments: cli.Rest)

Action is cli.Cli

// These follow timeout(1) and env(1), to keep clear of the tool's own exit codes.
const exit_failed: u8 = 125
const exit_refused: u8 = 126

fn main() -> u8 {
  action = cli.read<Action>("approved") catch e {
    return if cli.report(e) == 0 { 0 } else { exit_failed }
  }

  match action {
    :check(policy, arguments) => check_request(policy.path(), arguments.texts())
  } catch e {
    report(exit_failed, "{e}")
  }
}

// Returns the program and the arguments that a request comes to, or fails with a Refusal.
fn approved_command(policy: Policy, words: [Text]) -> List<Text> {
  request = requests.parse(policy.options, words, real_paths.resolve)
  if decisions.find_refusal(policy.clauses, request) is some(refusal) { fail refusal }
  policy.command + request.words()
}

fn check_request(policy_path: Path, words: [Text]) -> u8 {
  policy = policies.parse(io.read(policy_path))
  command = approved_command(policy, words) catch refusal { return report_refusal(refusal) }
  Console.print(display.command_line(command))
  0
}

fn report_refusal(refusal: Refusal) -> u8 {
  report(exit_refused, "refused by clause {refusal.clause}: {refusal.reason}")
}

fn report(exit_code: u8, message: Str) -> u8 {
  io.report(exit_code, "approved: {system.unquoted_line(message)}")
}
