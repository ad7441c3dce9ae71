// Starting the helpers and the tool, and what happens when one of them fails.
import exec { Script, ScriptStep }
import server/scenarios {
  CommandResult, run_command, set_disk_fault, start_command, wait, write_file,
}
import ../audit { Ended }
import ./machine {
  logged, own_program, replace_relay, run_march, status, status_file, tool, tool_calls,
  with_machine,
}

with scenarios

// A relay's stream, and the step by which it says that it's ready.
fn each_relay() -> (Text, ScriptStep) {
  each<(Text, ScriptStep)>(("output", :stderr("\n")), ("error", :stdout("\n")))
}

test "nothing is run or logged if the waker can't start" {
  with_machine(() => {
    Exec.register(own_program, Script { runnable: false })
    expect run_command(run_march).exit_code == 125
    expect run_command("{run_march} -c").exit_code == 125
    expect tool_calls().is_empty() and logged().is_empty()
  })
}

test "nothing is run or logged if the tool might ignore a signal" {
  (mask, reason) = each(
    ("0000000000004007", "SIGTERM is ignored"),
    ("8000000000000000", "SIGRT30 is ignored"),
    ("", "the system doesn't say which signals are ignored"),
  )
  with_machine(() => {
    write_file(status_file, status.replace("0000000000000000", mask))
    expect run_command(run_march)
      == CommandResult { exit_code: 125, stderr: "approved: the tool wasn't run: {reason}\n" }
    expect Exec.calls.is_empty() and logged().is_empty()
    expect run_command(run_march.replace("run", "check")).exit_code == 0
    expect run_command("{run_march} -c").exit_code == 126
  })
}

test "nothing is run or logged if a relay can't start" {
  with_machine(() => {
    replace_relay(each("output", "error"), Script { runnable: false })
    expect run_command(run_march).exit_code == 125
    expect tool_calls().is_empty() and logged().is_empty()
  })
}

test "nothing is run or logged until both relays say that a signal won't end them" {
  (stream, ready) = each_relay()
  is_ever_ready = each(true, false)
  with_machine(() => {
    var steps: List<ScriptStep> = [:sleep(5s)]
    if is_ever_ready { steps += [ready, :read_to_end] }
    replace_relay(stream, Script { steps })
    Exec.register(tool, Script {})
    wrapper = start_command(run_march)
    wait(4s)
    expect tool_calls().is_empty() and logged().is_empty()

    expect wrapper.wait_for_exit(2s) == if is_ever_ready { 0 } else { 125 }
    expect tool_calls().size == if is_ever_ready { 1 } else { 0 }
  })
}

test "the ending is logged before a slow relay is waited for, and its failure is reported" {
  (stream, ready) = each_relay()
  with_machine(() => {
    replace_relay(stream, Script { steps: [ready, :sleep(1h)], code: 125 })
    Exec.register(tool, Script { code: 3 })
    wrapper = start_command(run_march)
    wait(1s)
    expect logged() is [:launch(_), :ending(Ended { ending: :exited(3), .. })]
    expect wrapper.exit_code() is none

    expect wrapper.wait_for_exit(1h) == 125
    expect wrapper.stderr() == "approved: the tool exited with 3, but some of its output was lost\n"
  })
}

test "a tool that can't start is logged as that" {
  with_machine(() => {
    Exec.register(tool, Script { runnable: false })
    expect run_command(run_march) == CommandResult {
      exit_code: 127,
      stderr: "approved: the tool failed to start (it isn't a program)\n",
    }

    expect logged() is [:launch(_), :ending(Ended { ending: :start_failed(_), .. })]
  })
}

test "a start that may have happened isn't logged as a failure" {
  with_machine(() => {
    // The fault is for the tool's start, which comes after the waker's and the two relays', and
    // after a write to the log.
    set_disk_fault(:slow(1s))
    wrapper = start_command(run_march)
    scenarios.wait_for(5m, () => Exec.calls.size == 3)
    Exec.spawn.answer_next(each(:timed_out, :malformed))
    expect wrapper.wait_for_exit(5m) == 125
    expect logged() is [:launch(_)]
  })
}
