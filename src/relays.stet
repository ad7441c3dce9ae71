// Passes on what the tool prints. It never gets the requester's own streams, since it could read
// from them.
//
// Each stream is copied by another process of this program's, in a session of its own. A task
// wouldn't do: a write to a terminal can block or suspend a whole process, and the time limit too.
import error
import exec
import io
import net
import tasks
import unix { Stderr }

// A relay passes on one stream, and says that it's ready on the other, which is a pipe to the
// wrapper.
pub table Stream | passed_on: exec.Stream | ready_on: exec.Stream {
  output         | :output                | :error
  error          | :error                 | :output
}

// There's no relay for errors if they go where the output does, which keeps the two in order.
pub type Relays { output: Relay, errors: Relay? }

type Relay { process: exec.Child, pipe: net.ConnId }

// How long a wrapper that's been told to stop still waits for each stream's reader.
const last_wait = 1s

const ready = "\n"

// The relays are killed when `work` ends, so it should call `finish`.
pub fn with_relays<R: Owned, E>(work: fn(Relays) -> R fails E) -> R {
  claim never uses Exec.spawn except [start, work]

  relays = Relays {
    output: start(:output),
    errors: if are_streams_joined() { none } else { start(:error) },
  }

  work(relays)
}

// As on a terminal, or after 2>&1. Two relays are always safe, so they're used if we can't tell.
fn are_streams_joined() -> Bool {
  {
    io.is_same_file("/proc/self/fd/1", "/proc/self/fd/2")
      and io.read("/proc/self/fdinfo/1") == io.read("/proc/self/fdinfo/2")  // mode and position
  } catch _ {
    false
  }
}

// Returns once the relay has said that it's ready. Until then a signal could end it, and so the
// tool.
fn start(stream: Stream) -> Relay {
  // It starts nothing but this program's `relay`, which gets no part of a request.
  claim before exec.start(command, _) { command.equals(relay_command(stream)) }
  claim never uses Exec.spawn except [exec.start]

  options = exec.Start {
    input: :pipe,
    input_permit: exec.any_input(),
    output: if stream is :output { :inherit } else { :pipe },
    error: if stream is :error { :inherit } else { :pipe },
    group: :new_session,
    parent_death_signal: :kill,  // As for the waker, no other signal would end it.
    settings: [exec.unset("*")],
  }

  problem = error.other("the process that passes on the tool's {stream.name} couldn't start")
  :started(process) = exec.start(relay_command(stream), options) else fail problem
  pipe = Exec.stream(process, :input) else fail problem
  answer = Exec.stream(process, stream.ready_on) else fail problem
  var said = List<u8>()
  if Net.read(answer, edit said, ready.size) is not :ok(_) or said != ready.bytes { fail problem }
  Relay { process, pipe }
}

fn relay_command(stream: Stream) -> Command {
  match stream {
    :output => "/proc/self/exe relay output"
    :error => "/proc/self/exe relay error"
  }
}

pub fn Relays.tool_output(self) -> exec.Stdio { :conn(@output.pipe) }

pub fn Relays.tool_error(self) -> exec.Stdio {
  if @errors is some(relay) { :conn(relay.pipe) } else { :same_as_output }
}

// Waits for the requester to take the rest, and returns whether all that was printed got through.
pub fn Relays.finish(self) -> Bool {
  claim never uses programs except [Exec.wait_without_reaping, exec.wait_for_end]

  is_output_whole = @output.finish()
  (@errors?.finish() else true) and is_output_whole
}

fn Relay.finish(self) -> Bool {
  Net.close(@pipe)  // It's still ours if the tool didn't start.
  _ = Exec.wait_without_reaping(@process)
  tasks.uncanceled(last_wait, () => exec.wait_for_end(@process)) is :exited(0)
}

// A relay's own work. Returns whether all of its input was written. After a failed write it keeps
// reading, so that the tool runs on.
pub fn copy_input(stream: Stream) -> Bool {
  if not write(stream.ready_on, ready) { return false }

  var is_whole = true
  while io.read_stdin_chunk() is some(chunk) {
    is_whole = is_whole and write(stream.passed_on, chunk)
  }

  is_whole
}

fn write(stream: exec.Stream, chunk: [u8]) -> Bool {
  if stream is :error { return Stderr.write(chunk) is :done }
  io.write_stdout(chunk) catch _ { return false }
  true
}
