// What the log holds after runs and refusals, even at the same time or when the machine fails.
import exec { Script }
import file_details
import tasks
import server/scenarios {
  CommandResult, main_host, power_loss, run_command, set_disk_fault, start_command, wait,
  write_file,
}
import ../audit { Ended, Refused, Submission }
import ../main
import ./machine {
  log_file, logged, march, march_command, run_march, status, status_file, tiny_policy, tool,
  tool_calls, with_machine,
}

with scenarios

// A policy's hash covers its bytes as they are, even the space at the end of this one.
const tiny_policy_sha256 = "6055b00161d5deef8e10985189af1f64a07a4b21db5c826494008d9210a96166"

fn run_with_limit(number: Int) -> CommandResult { run_command("{run_march} -n {number}") }

test "a permitted request is logged, run and logged again" {
  with_machine(() => {
    Exec.register(tool, Script { code: 3 })
    expect run_command("SUDO_UID=1007 {run_march}") == CommandResult { exit_code: 3 }
    expect tool_calls().map(call => call.join(" ")) == [march_command]

    [:launch(launched), :ending(ended)] = logged() else panic("expected a launch and an ending")
    expect launched.command == tool_calls()[0]
    expect launched.request.words.join(" ") == "{march} -o inward/march.csv"
    expect launched.request.sudo_user == 1007 and launched.request.policy == "/here/policy"
    expect ended.id == launched.id and ended.ending == :exited(3)
  })
}

test "a tool's ending is logged even if its exit code is one of the wrapper's" {
  code = each(124..=127)
  with_machine(() => {
    Exec.register(tool, Script { code })
    expect run_command(run_march) == CommandResult { exit_code: code }
    expect logged() is [:launch(_), :ending(ended)] and ended.ending == :exited(code)
  })
}

test "a refused request is logged and isn't run, and a check is neither" {
  with_machine(() => {
    expect run_command(run_march.replace("run", "check")).exit_code == 0
    expect run_command("{run_march} -c").exit_code == 126
    expect logged() is [:refusal(Refused { clause: "6", reason: "--encrypt is required", .. })]
    expect tool_calls().is_empty()
  })
}

test "a record says who asked for what, under which policy, and when" {
  scenarios.run(
    main.main,
    autostart: false,
    files: [("/reviewed", tiny_policy), (status_file, status)],
    other_programs: _ => main.main(),
    () => {
      main_host().run_function(() => file_details.make_symlink("/reviewed", "policy"))
      Exec.register("/tool", Script { steps: [:sleep(5s)] })
      began = Clock.now()
      expect run_command("SUDO_UID=1007 run policy").exit_code == 0
      expect run_command("run policy -x y").exit_code == 126

      [:launch(launched), :ending(ended), :refusal(refused)] =
        logged("/log") else panic("expected a launch, an ending and a refusal")
      request = Submission {
        user: 0,
        words: [],
        policy: "/reviewed",
        policy_sha256: tiny_policy_sha256,
      }

      expect launched.request == Submission { ..request, sudo_user: 1007 }
      expect refused.request == Submission { ..request, words: ["-x", "y"] }
      expect began <= launched.time < began + 1s
      expect launched.time + 5s <= ended.time <= refused.time <= Clock.now()

      expect run_command("log /log").stdout.lines() == [
        "{launched.time} user 0 (sudo from 1007) run {launched.id} exited with 0 at {ended.time}: /tool",
        "{refused.time} user 0 refused by clause unknown-option: -x y",
      ]
    },
  )
}

test "a launch that can't be logged doesn't happen" {
  with_machine(() => {
    set_disk_fault(each(:full, :error))
    expect run_command(run_march).exit_code == 125
    expect tool_calls().is_empty()
  })
}

test "a refusal or an ending that can't be logged is a failure" {
  with_machine(() => {
    Exec.register(tool, Script { steps: [:sleep(2s)] })
    wrapper = start_command(run_march)
    wait(1s)
    set_disk_fault(each(:full, :error))
    expect wrapper.wait_for_exit(1m) == 125
    expect wrapper.stderr().starts_with("approved: the tool exited with 0, but that wasn't logged")
    expect run_command("{run_march} -c").exit_code == 125
    expect logged() is [:launch(_)]
  })
}

test "the log tells a run that's going on from one that was killed" {
  with_machine(() => {
    Exec.register(tool, Script { steps: [:sleep(1m)] })
    wrapper = start_command(run_march)
    wait(1s)
    during = run_command("log {log_file}")
    expect during.exit_code == 0 and during.stdout.ends_with(" is running: {march_command}\n")

    wrapper.signal(:kill)
    wait(1s)
    after = run_command("log {log_file}")
    expect after.exit_code == 1 and after.stdout.ends_with(" is UNFINISHED: {march_command}\n")
  })
}

test "runs at the same time each get their own ending" {
  with_machine(() => {
    for number in 1..=3 {
      Exec.register(tool, Script { code: number }, ["--limit={number}"])
    }

    write_file(log_file, "")  // The reader may come first.
    codes = simulate(only: [], () => tasks.map_index(4, number => {
      // A reader never takes one of them for unfinished.
      if number == 0 {
        run_command("log {log_file}").exit_code
      } else {
        run_with_limit(number).exit_code
      }
    }))

    expect codes == [0, 1, 2, 3]

    shown = run_command("log {log_file}").stdout
    expect shown.lines().size == 3
    for number in 1..=3 {
      expect shown.lines()
        .any(line => line.contains("exited with {number}") and line.ends_with("--limit={number}"))
    }
  })
}

test "whatever fails, all that ran is in the log, and so is each ending that was reported" {
  with_machine(() => {
    Exec.register(tool, Script { steps: [:sleep(1s)] })
    results = simulate(() => tasks.map_index(2, index => run_with_limit(index + 1)))
    power_loss()

    var launched = List<List<Text>>(), successes = 0
    for record in logged() {
      if record is :launch(launch) { launched.push(launch.command) }
      if record is :ending(Ended { ending: :exited(0), .. }) { successes += 1 }
    }

    expect tool_calls().all(call => launched.has(call))
    expect results.count(result => result.exit_code == 0) <= successes <= tool_calls().size
    shown = run_command("log {log_file}").stdout
    expect shown.count(" run ") == launched.size and not shown.contains("NO LAUNCH")
  })
}

test "a record whose sync and removal both fail doesn't take the next launch with it" {
  with_machine(() => {
    Exec.register(tool, Script {})
    set_disk_fault(:error)
    Disk.truncate_and_reopen.answer_next(:failed(:other))
    expect run_command("{run_march} -c").exit_code == 125

    set_disk_fault(:ok)
    expect run_command(run_march).exit_code == 0
    power_loss()
    expect logged() is [:launch(launched), :ending(_)] and tool_calls() == [launched.command]
  })
}
