// Keeps the requester's resource limits and ignored signals from passing to the tool.
import codec
import io
import unix { Process, ProcessControl, Resource, SignalKind, unlimited }

pub table Limit | resource: Resource | soft: Int | title: Str {
  file_size     | :file_size         | unlimited | "file size"
  cpu_time      | :cpu               | unlimited | "CPU time"
  data_size     | :heap              | unlimited | "data"
  address_space | :memory            | unlimited | "address space"
  open_files    | :files             | 1024      | "open files"
  stack         | :stack             | 8 << 20   | "stack"
}

// The runtime restores these for a child in a new session, as test/inheritance.py checks. There's
// no way to restore any other.
const restored: List<SignalKind> = [:hup, :int, :quit, :pipe, :chld, :tstp, :ttin, :ttou, :xfsz]

pub data NotReset { reason: Text }

pub NotReset is Shown {
  fn text(self) -> Text { "the tool wasn't run: {@reason}" }
}

// Fails unless a tool that's started after this gets the standard limits, and ignores no signal.
pub fn reset() {
  for limit in Limit.all {
    if not limit.try_set() {
      fail NotReset { reason: "the limit on {limit.title} can't be raised" }
    }
  }

  if ignored_signals().first_where(number => not may_be_ignored(number)) is some(number) {
    fail NotReset { reason: "{signal_name(number)} is ignored" }
  }
}

// Sets it for this process, and so for the tool. The hard limit is raised only if it has to be.
pub fn Limit.try_set(self) -> Bool {
  :ok(_, hard) = Process.resource_limit(@resource) else return false
  ProcessControl.set_resource_limit(@resource, @soft, max(@soft, hard)) is :done
}

// The C library keeps 32 and 33 for itself, and ignores them in whatever posix_spawn starts.
fn may_be_ignored(number: Int) -> Bool {
  number is 32 | 33 or restored.any(signal => signal.number == number)
}

fn signal_name(number: Int) -> Text {
  if SignalKind.of_number(number) is some(signal) { return "SIG{signal.name.upper_ascii()}" }
  if number == 16 { "SIGSTKFLT" } else { "signal {number}" }
}

fn ignored_signals() -> List<Int> {
  mask = ignored_mask(io.read("/proc/self/status"))
    else fail NotReset { reason: "the system doesn't say which signals are ignored" }
  List.filled_by(64, bit => bit + 1).filter(number => ((mask >> (number - 1)) & 1) == 1)
}

fn ignored_mask(status: [u8]) -> u64? {
  rest = try status.cut_bytes("\nSigIgn:\t").1
  (digits, _) = rest.cut('\n')
  codec.from_hex(try digits.utf8())?.be64(0)
}
