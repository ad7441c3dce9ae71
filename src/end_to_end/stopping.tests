// Stopping the tool, at its time limit or on a signal.
import exec { Script }
import io
import tasks
import unix { SignalKind }
import server/scenarios { CommandResult, main_host, run_command, start_command, wait }
import ../audit { Ended, Ending }
import ./machine { log_file, logged, replace_waker, run_march, tool, with_machine }

with scenarios

test "the tool is stopped at the time limit, and not before" {
  with_machine(() => {
    Exec.register_once(tool, Script { steps: [:sleep(599s)] })
    expect run_command(run_march) == CommandResult {}

    Exec.register(tool, Script { steps: [:sleep(601s)], ignores_signals: each(false, true) })
    expect run_command(run_march)
      == CommandResult { exit_code: 124, stderr: "approved: the tool timed out\n" }
    expect logged().last() is some(:ending(Ended { ending: :timed_out, .. }))
  })
}

test "a tool that's stopped gets SIGTERM, and SIGKILL 2 seconds later" {
  (signal, ending) = each<(SignalKind?, Ending)>(
    (none, :timed_out),
    (:int, :interrupted),
    (:term, :interrupted),
    (:hup, :interrupted),
    (:quit, :interrupted),
  )
  with_machine(() => {
    Exec.register(tool, Script { steps: [:sleep(1h)], ignores_signals: true })
    wrapper = start_command(run_march)
    wait(599.9s)
    expect Exec.signals.is_empty()

    if signal is some(sent) { wrapper.signal(sent) } else { wait(0.1s) }
    wait(1.9s)
    expect Exec.signals == [:term, :cont]  // SIGCONT lets a suspended tool act on it.
    expect logged() is [:launch(_)]

    wait(0.2s)
    expect Exec.signals == [:term, :cont, :kill, :kill, :cont, :kill]  // The last 3 end the waker.
    expect logged() is [:launch(_), :ending(ended)] and ended.ending == ending
    expect wrapper.exit_code() == (signal.map(sent => Int(sent.exit_code())) else 124)
  })
}

test "a tool that overran while the wrapper was suspended doesn't pass for a success" {
  with_machine(() => {
    replace_waker(Script {})  // It dies at once.
    Exec.register(tool, Script { steps: [:sleep(700s)] })
    wrapper = start_command(run_march)
    wait(1s)
    wrapper.signal(:stop)
    wait(800s)
    wrapper.signal(:cont)
    expect wrapper.wait_for_exit(1s) == 124
    expect logged() is [:launch(_), :ending(Ended { ending: :exited_late(0), .. })]
    expect run_command("log {log_file}").stdout
      .contains(" may have overrun its time limit, and exited with 0 at ")
  })
}

test "an interrupted run waits its turn to log its ending" {
  with_machine(() => {
    Exec.register(tool, Script { steps: [:sleep(1h)] })
    wrapper = start_command(run_march)
    wait(1s)
    main_host().run_function(() => {
      _turn = io.open_appender("/var/log/approved/export.jsonl")
      wrapper.signal(:term)
      _ = tasks.sleep(10s)
    })

    expect wrapper.wait_for_exit(5s) == 143
    expect logged() is [:launch(_), :ending(Ended { ending: :interrupted, .. })]
  })
}
