// What the wrapper itself tells a requester. Each `report_` function prints a line, if there's
// anything to say, and returns the exit code that goes with it.
import system
import ./audit { Ending }

// These follow timeout(1) and env(1), to keep clear of the tool's own exit codes.
const exit_timed_out: u8 = 124
pub const exit_failed: u8 = 125
const exit_refused: u8 = 126
const exit_start_failed: u8 = 127

pub fn report_ending(ending: Ending) -> u8 {
  exit_code = match ending {
    :exited(code) => return u8(code)
    :killed(signal) => u8(128 + signal)
    :timed_out | :exited_late(_) | :killed_late(_) => exit_timed_out
    :left_processes(_) | :interrupted => exit_failed
    :start_failed(_) => exit_start_failed
  }

  warn("the tool {ending.description()}")
  exit_code
}

pub fn report_refusal(clause: Str, reason: Str) -> u8 {
  claim result == 126

  warn("refused by clause {clause}: {reason}")
  exit_refused
}

pub fn report_failure(message: Str) -> u8 {
  warn(message)
  exit_failed
}

pub fn warn(message: Str) { Log.line("approved: {system.unquoted_line(message)}") }
