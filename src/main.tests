// These tests run the real main on a simulated machine.
import exec { FakeExec, FakeStreams, Script, ScriptStep, Scripts }
import file_details
import json
import sockets
import system { Disks, FakeDisk }
import tasks
import unix { FakeProcess, SignalKind }
import server/scenarios {
  CommandResult, main_host, power_loss, read_file, run_command, set_disk_fault, start_command, wait,
  write_file,
}
import ./audit { Ended, Ending, Refused, Submission }

const example: [u8] = embed "../examples/export.json"
const march = "-f 2026-03-01 -t 2026-03-31"

const march_command =
  "/opt/bank/export --from=2026-03-01 --to=2026-03-31 --output=/srv/exports/march.csv"

const status_file = "/proc/self/status"
const status = "Name:\tapproved\nSigIgn:\t0000000000000000\n"

fn with_machine(scene: fn()) {
  files: List<(Str, [u8])> = [
    ("policy", example),
    (status_file, status),
    ("/srv/exports/old.csv", []),
    ("/srv/secret", []),
  ]
  scenarios.run(main, autostart: false, files: files, other_programs: _ => main(), () => {
    main_host().run_function(() => {
      io.make_folders("/var/log/approved")
      file_details.make_symlink("/srv/exports", "inward")
      file_details.make_symlink("/srv", "/srv/exports/outward")
    })

    scene()
  })
}

test "check prints one command for every spelling" with scenarios {
  with_machine(() => {
    for line in [
      "{march} --output /srv/exports/march.csv",
      "-o../srv//exports/./march.csv --sin=20260301 -t20260331",
      "--out inward/outward/exports/march.csv {march} {march} --",
    ] {
      expect run_command("check policy {line}") == CommandResult { stdout: "{march_command}\n" }
    }
  })
}

test "a refusal names its clause" with scenarios {
  (line, message) = each(
    ("", "2a: --output is required"),
    ("-o inward/outward/secret", "2b: --output /srv/secret is outside the approved folders"),
    ("-co inward/a", "6: --encrypt is required"),
    ("-ceo inward/a --form json", "7: --customer-names is forbidden"),
    ("-o inward/a --r=sh", "not-approved: no clause approves --run-hook in this request"),
    ("--f csv", "ambiguous-option: --f could be --from or --format"),
    ("--help", "unknown-option: the tool has no option --help"),
    ("--", "extra-operand: the tool has no place for the operand -f"),
  )
  with_machine(() => {
    expect run_command("check policy {line} {march}")
      == CommandResult { exit_code: 126, stderr: "approved: refused by clause {message}\n" }
  })
}

// The simulated disk can't resolve a FIFO's path, so test/paths.py tries that.
test "a folder doesn't pass as a file" with scenarios {
  (path, message) = each(
    ("/srv/exports", "2b: --output /srv/exports isn't a regular file"),
    ("inward/new/", "bad-path: --output: inward/new/ names a folder that doesn't exist"),
  )
  with_machine(() => {
    expect run_command("check policy {march} -o {path}")
      == CommandResult { exit_code: 126, stderr: "approved: refused by clause {message}\n" }
  })
}

test "the wrapper's own failures exit with 125" with scenarios {
  with_machine(() => {
    write_file("wrong", example.replace("600", "0"))
    expect run_command("check wrong") == CommandResult {
      exit_code: 125,
      stderr: "approved: invalid policy: time_limit_seconds must be above 0\n",
    }

    expect run_command("check missing").exit_code == 125
    expect run_command("check").exit_code == 125
    expect run_command("--help").exit_code == 0
  })
}

test "a policy can't approve the folder of itself, its log or its tool" with scenarios {
  (path, source, file) = each(
    ("/srv/exports/policy", copy example, "/srv/exports/policy"),
    ("policy", example.replace("/var/log/approved", "/here/inward"), "/here/inward/export.jsonl"),
    ("policy", example.replace("/opt", "/srv/exports"), "/srv/exports/bank/export"),
    (
      "policy",
      example.replace(`/export"]`, `/export", "--config=/srv/exports/old.csv"]`),
      "/srv/exports/old.csv",
    ),
    (
      "policy",
      example.replace(
        `/opt/bank/export"]`,
        `/bin/sh", "run.sh"], "working_folder": "/srv/exports"`,
      ),
      "/srv/exports/run.sh",
    ),
    // The log is outside, but only by way of a link that's inside.
    (
      "policy",
      example.replace("/var/log/approved", "/srv/exports/outward"),
      "/srv/exports/outward/export.jsonl",
    ),
  )
  with_machine(() => {
    write_file(path, source)
    expect run_command("run {path}") == CommandResult {
      exit_code: 125,
      stderr: "approved: invalid policy: clause 2b approves the folder of {file}\n",
    }
  })
}

test "nothing runs if a variable leads into an approved folder" with scenarios {
  part = each("/srv/exports", "/srv/exports/outward", "/here/inward/new/bin")
  with_machine(() => {
    write_file("policy", example.replace("/usr/bin:", "/usr/bin:{part}:"))
    expect run_command(run_march) == CommandResult {
      exit_code: 125,
      stderr: "approved: invalid policy: clause 2b approves a folder that the variable PATH leads into\n",
    }

    expect Exec.calls.is_empty() and logged().is_empty()
  })
}

test "a fixed word that only looks like a path doesn't make a policy invalid" with scenarios {
  word = each("/bin/echo {"x".repeat(300)}", "/srv/secret/d")
  with_machine(() => {
    write_file("policy", example.replace(`/export"`, `/export", ` + json.encode(word)))
    expect run_command("check policy {march} -o inward/a").exit_code == 0
  })
}

test "a fixed --format=json can't get customer names past clause 7" with scenarios {
  with_machine(() => {
    write_file("policy", example.replace(`/export"`, `/export", "--format=json"`))
    expect run_command("check policy {march} -ceo inward/a") == CommandResult {
      exit_code: 125,
      stderr: "approved: invalid policy: the command's \"--format=json\" spells the option --format\n",
    }
  })
}

const tool = "/opt/bank/export"
const run_march = "run policy -f 2026-03-01 -t 2026-03-31 -o inward/march.csv"
const log_file = "/var/log/approved/export.jsonl"

// The log's whole records.
fn logged(log: Str = log_file) -> List<audit.Record> {
  (read_file(log) else "").lines().filter_map(line => json.try_decode<audit.Record>(line))
}

const waker_command: List<Text> = ["/proc/self/exe", "wake"]

fn without_helpers(calls: [List<Text>]) -> List<List<Text>> {
  calls.filter(call => call[0] != waker_command[0])
}

test "a permitted request is logged, run and logged again" with scenarios {
  with_machine(() => {
    Exec.register(tool, Script { code: 3 })
    expect run_command("SUDO_UID=1007 {run_march}") == CommandResult { exit_code: 3 }
    expect without_helpers(Exec.calls).map(call => call.join(" ")) == [march_command]

    [:launch(launched), :ending(ended)] = logged() else panic("expected a launch and an ending")
    expect launched.command == without_helpers(Exec.calls)[0]
    expect launched.request.words.join(" ") == "{march} -o inward/march.csv"
    expect launched.request.sudo_user == 1007 and launched.request.policy == "/here/policy"
    expect ended.id == launched.id and ended.ending == :exited(3)
  })
}

test "a tool's ending is logged even if its exit code is one of the wrapper's" with scenarios {
  code = each(124..=127)
  with_machine(() => {
    Exec.register(tool, Script { code })
    expect run_command(run_march) == CommandResult { exit_code: code }
    expect logged() is [:launch(_), :ending(ended)] and ended.ending == :exited(code)
  })
}

test "a refused request is logged and isn't run, and a check is neither" with scenarios {
  with_machine(() => {
    expect run_command(run_march.replace("run", "check")).exit_code == 0
    expect run_command("{run_march} -c").exit_code == 126
    expect logged() is [:refusal(Refused { clause: "6", reason: "--encrypt is required", .. })]
    expect without_helpers(Exec.calls).is_empty()
  })
}

test "a refused run doesn't give away the target of a private link" with scenarios {
  with_machine(() => {
    main_host().run_function(() => {
      io.make_private_folders("secret")
      file_details.make_symlink("merger-acme.txt", "secret/cur")
    })

    expect run_command("run policy {march} -o secret/cur") == CommandResult {
      exit_code: 126,
      stderr: "approved: refused by clause 2b: --output isn't an approved path\n",
    }
  })
}

test "whatever is wrong with a path, a run says the same, and the log has what check says"
    with scenarios {
  (target, clause) = each(
    ("/srv/secret", "2b"),
    ("/srv/new", "2b"),
    ("/srv/exports", "2b"),
    ("/srv/exports/open/new", "2b"),
    ("/srv/exports/twin", "bad-path"),
    ("/srv/missing/", "bad-path"),
    ("/srv/missing/new", "bad-path"),
    ("/srv/secret/new", "bad-path"),
    ("/here/link", "bad-path"),
  )
  line = "policy {march} {each("-eolink", "--out link")}"
  with_machine(() => {
    main_host().run_function(() => {
      io.make_folders("/srv/exports/open")
      file_details.chmod("/srv/exports/open", 0o777)
      file_details.make_hard_link("/srv/exports/old.csv", "/srv/exports/twin")
      file_details.make_symlink(system.any_path(target), "link")
    })

    heading = "approved: refused by clause {clause}"
    expect run_command("run {line}")
      == CommandResult { exit_code: 126, stderr: "{heading}: --output isn't an approved path\n" }

    [:refusal(refused)] = logged() else panic("expected a refusal")
    expect refused.reason.contains("/srv") or refused.reason.contains("link")
    expect run_command("check {line}").stderr == "{heading}: {refused.reason}\n"
  })
}

// A policy's hash covers its bytes as they are, and not just what they mean.
const tiny_policy =
  `{"command": ["/tool"], "time_limit_seconds": 9, "log": "/log", "options": [], "clauses": []} `

const tiny_policy_sha256 = "6055b00161d5deef8e10985189af1f64a07a4b21db5c826494008d9210a96166"

test "a record says who asked for what, under which policy, and when" with scenarios {
  scenarios.run(
    main,
    autostart: false,
    files: [("/reviewed", tiny_policy), (status_file, status)],
    other_programs: _ => main(),
    () => {
      main_host().run_function(() => file_details.make_symlink("/reviewed", "policy"))
      Exec.register("/tool", Script { steps: [:sleep(5s)] })
      began = Clock.now()
      expect run_command("SUDO_UID=1007 run policy").exit_code == 0
      expect run_command("run policy -x y").exit_code == 126

      [:launch(launched), :ending(ended), :refusal(refused)] =
        logged("/log") else panic("expected a launch, an ending and a refusal")
      request = Submission {
        user: 0,
        words: [],
        policy: "/reviewed",
        policy_sha256: tiny_policy_sha256,
      }

      expect launched.request == Submission { ..request, sudo_user: 1007 }
      expect refused.request == Submission { ..request, words: ["-x", "y"] }
      expect began <= launched.time < began + 1s
      expect launched.time + 5s <= ended.time <= refused.time <= Clock.now()

      expect run_command("log /log").stdout.lines() == [
        "{launched.time} user 0 (sudo from 1007) run {launched.id} exited with 0 at {ended.time}: /tool",
        "{refused.time} user 0 refused by clause unknown-option: -x y",
      ]
    },
  )
}

// A simulated machine has only root.
test "a record names the user who ran the wrapper"
    with Fs, Disk, Disks, FileInfo, FileControl = FakeDisk.new(),
      Process, ProcessControl = FakeProcess.new(),
      Signals = sockets.FakeSignals {},
      Exec, Scripts = FakeExec.new(),
      Net = FakeStreams.new() {
  Exec.register(waker_command[0], Script { steps: [:sleep(1h)] })
  Process.own_user = each(0, 1001)
  io.save("policy", tiny_policy.replace("/log", "/here/log"))
  expect runs.run_request("policy", ["-x"]) == 126
  :refusal(refused) = json.decode<audit.Record>(io.read("log")) else panic("expected a refusal")
  expect refused.request.user == Process.own_user
}

test "a launch that can't be logged doesn't happen" with scenarios {
  with_machine(() => {
    set_disk_fault(each(:full, :error))
    expect run_command(run_march).exit_code == 125
    expect without_helpers(Exec.calls).is_empty()
  })
}

test "a refusal or an ending that can't be logged is a failure" with scenarios {
  with_machine(() => {
    Exec.register(tool, Script { steps: [:sleep(2s)] })
    wrapper = start_command(run_march)
    wait(1s)
    set_disk_fault(each(:full, :error))
    expect wrapper.wait_for_exit(1m) == 125
    expect wrapper.stderr().starts_with("approved: the tool exited with 0, but that wasn't logged")
    expect run_command("{run_march} -c").exit_code == 125
    expect logged() is [:launch(_)]
  })
}

test "the tool is stopped at the time limit, and not before" with scenarios {
  with_machine(() => {
    Exec.register_once(tool, Script { steps: [:sleep(599s)] })
    expect run_command(run_march) == CommandResult {}

    Exec.register(tool, Script { steps: [:sleep(601s)], ignores_signals: each(false, true) })
    expect run_command(run_march)
      == CommandResult { exit_code: 124, stderr: "approved: the tool timed out\n" }
    expect logged().last() is some(:ending(Ended { ending: :timed_out, .. }))
  })
}

test "a tool that's stopped gets SIGTERM, and SIGKILL 2 seconds later" with scenarios {
  (signal, ending) = each<(SignalKind?, Ending)>(
    (none, :timed_out),
    (:int, :interrupted),
    (:term, :interrupted),
    (:hup, :interrupted),
    (:quit, :interrupted),
  )
  with_machine(() => {
    Exec.register(tool, Script { steps: [:sleep(1h)], ignores_signals: true })
    wrapper = start_command(run_march)
    wait(599.9s)
    expect Exec.signals.is_empty()

    if signal is some(sent) { wrapper.signal(sent) } else { wait(0.1s) }
    wait(1.9s)
    expect Exec.signals == [:term, :cont]  // SIGCONT lets a suspended tool act on it.
    expect logged() is [:launch(_)]

    wait(0.2s)
    expect Exec.signals == [:term, :cont, :kill, :kill, :cont, :kill]  // The last 3 end the waker.
    expect logged() is [:launch(_), :ending(ended)] and ended.ending == ending
    expect wrapper.exit_code() == (signal.map(sent => Int(sent.exit_code())) else 124)
  })
}

test "nothing is run or logged if the waker can't start" with scenarios {
  with_machine(() => {
    Exec.register(waker_command[0], Script { runnable: false })
    expect run_command(run_march).exit_code == 125
    expect run_command("{run_march} -c").exit_code == 125
    expect without_helpers(Exec.calls).is_empty() and logged().is_empty()
  })
}

test "nothing is run or logged if the tool might ignore a signal" with scenarios {
  (mask, reason) = each(
    ("0000000000004007", "SIGTERM is ignored"),
    ("8000000000000000", "SIGRT30 is ignored"),
    ("", "the system doesn't say which signals are ignored"),
  )
  with_machine(() => {
    write_file(status_file, status.replace("0000000000000000", mask))
    expect run_command(run_march)
      == CommandResult { exit_code: 125, stderr: "approved: the tool wasn't run: {reason}\n" }
    expect Exec.calls.is_empty() and logged().is_empty()
    expect run_command(run_march.replace("run", "check")).exit_code == 0
    expect run_command("{run_march} -c").exit_code == 126
  })
}

test "nothing is run or logged if a relay can't start" with scenarios {
  with_machine(() => {
    Exec.register(waker_command[0], Script { runnable: false }, [each("output", "error")])
    expect run_command(run_march).exit_code == 125
    expect without_helpers(Exec.calls).is_empty() and logged().is_empty()
  })
}

// A relay's stream, and the step by which it says that it's ready.
fn each_relay() -> (Text, ScriptStep) {
  each<(Text, ScriptStep)>(("output", :stderr("\n")), ("error", :stdout("\n")))
}

test "nothing is run or logged until both relays say that a signal won't end them" with scenarios {
  (stream, ready) = each_relay()
  is_ever_ready = each(true, false)
  with_machine(() => {
    var steps: List<ScriptStep> = [:sleep(5s)]
    if is_ever_ready { steps += [ready, :read_to_end] }
    Exec.register(waker_command[0], Script { steps }, [stream])
    Exec.register(tool, Script {})
    wrapper = start_command(run_march)
    wait(4s)
    expect without_helpers(Exec.calls).is_empty() and logged().is_empty()

    expect wrapper.wait_for_exit(2s) == if is_ever_ready { 0 } else { 125 }
    expect without_helpers(Exec.calls).size == if is_ever_ready { 1 } else { 0 }
  })
}

test "the ending is logged before a slow relay is waited for, and its failure is reported"
    with scenarios {
  (stream, ready) = each_relay()
  with_machine(() => {
    Exec.register(waker_command[0], Script { steps: [ready, :sleep(1h)], code: 125 }, [stream])
    Exec.register(tool, Script { code: 3 })
    wrapper = start_command(run_march)
    wait(1s)
    expect logged() is [:launch(_), :ending(Ended { ending: :exited(3), .. })]
    expect wrapper.exit_code() is none

    expect wrapper.wait_for_exit(1h) == 125
    expect wrapper.stderr() == "approved: the tool exited with 3, but some of its output was lost\n"
  })
}

test "a tool that overran while the wrapper was suspended doesn't pass for a success"
    with scenarios {
  with_machine(() => {
    Exec.register(waker_command[0], Script {}, ["wake"])  // It dies at once.
    Exec.register(tool, Script { steps: [:sleep(700s)] })
    wrapper = start_command(run_march)
    wait(1s)
    wrapper.signal(:stop)
    wait(800s)
    wrapper.signal(:cont)
    expect wrapper.wait_for_exit(1s) == 124
    expect logged() is [:launch(_), :ending(Ended { ending: :exited_late(0), .. })]
    expect run_command("log {log_file}").stdout
      .contains(" may have overrun its time limit, and exited with 0 at ")
  })
}

test "an interrupted run waits its turn to log its ending" with scenarios {
  with_machine(() => {
    Exec.register(tool, Script { steps: [:sleep(1h)] })
    wrapper = start_command(run_march)
    wait(1s)
    main_host().run_function(() => {
      _turn = io.open_appender("/var/log/approved/export.jsonl")
      wrapper.signal(:term)
      _ = tasks.sleep(10s)
    })

    expect wrapper.wait_for_exit(5s) == 143
    expect logged() is [:launch(_), :ending(Ended { ending: :interrupted, .. })]
  })
}

test "a tool that can't start is logged as that" with scenarios {
  with_machine(() => {
    Exec.register(tool, Script { runnable: false })
    expect run_command(run_march) == CommandResult {
      exit_code: 127,
      stderr: "approved: the tool failed to start (it isn't a program)\n",
    }

    expect logged() is [:launch(_), :ending(Ended { ending: :start_failed(_), .. })]
  })
}

test "a start that may have happened isn't logged as a failure" with scenarios {
  with_machine(() => {
    // The fault is for the tool's start, which comes after the waker's and the two relays', and
    // after a write to the log.
    set_disk_fault(:slow(1s))
    wrapper = start_command(run_march)
    scenarios.wait_for(5m, () => Exec.calls.size == 3)
    Exec.spawn.answer_next(each(:timed_out, :malformed))
    expect wrapper.wait_for_exit(5m) == 125
    expect logged() is [:launch(_)]
  })
}

test "the log tells a run that's going on from one that was killed" with scenarios {
  with_machine(() => {
    Exec.register(tool, Script { steps: [:sleep(1m)] })
    wrapper = start_command(run_march)
    wait(1s)
    during = run_command("log {log_file}")
    expect during.exit_code == 0 and during.stdout.ends_with(" is running: {march_command}\n")

    wrapper.signal(:kill)
    wait(1s)
    after = run_command("log {log_file}")
    expect after.exit_code == 1 and after.stdout.ends_with(" is UNFINISHED: {march_command}\n")
  })
}

fn run_as(number: Int) -> CommandResult { run_command("{run_march} -n {number}") }

test "runs at the same time each get their own ending" with scenarios {
  with_machine(() => {
    for number in 1..=3 {
      Exec.register(tool, Script { code: number }, ["--limit={number}"])
    }

    write_file(log_file, "")  // The reader may come first.
    codes = simulate(only: [], () => tasks.map_index(4, number => {
      // A reader never takes one of them for unfinished.
      if number == 0 { run_command("log {log_file}").exit_code } else { run_as(number).exit_code }
    }))

    expect codes == [0, 1, 2, 3]

    shown = run_command("log {log_file}").stdout
    expect shown.lines().size == 3
    for number in 1..=3 {
      expect shown.lines()
        .any(line => line.contains("exited with {number}") and line.ends_with("--limit={number}"))
    }
  })
}

test "whatever fails, all that ran is in the log, and so is each ending that was reported"
    with scenarios {
  with_machine(() => {
    Exec.register(tool, Script { steps: [:sleep(1s)] })
    results = simulate(() => tasks.map_index(2, index => run_as(index + 1)))
    power_loss()

    var launched = List<List<Text>>(), successes = 0
    for record in logged() {
      if record is :launch(launch) { launched.push(launch.command) }
      if record is :ending(Ended { ending: :exited(0), .. }) { successes += 1 }
    }

    expect without_helpers(Exec.calls).all(call => launched.has(call))
    expect results.count(result => result.exit_code == 0)
      <= successes
      <= without_helpers(Exec.calls).size
    shown = run_command("log {log_file}").stdout
    expect shown.count(" run ") == launched.size and not shown.contains("NO LAUNCH")
  })
}

test "a record whose sync and removal both fail doesn't take the next launch with it"
    with scenarios {
  with_machine(() => {
    Exec.register(tool, Script {})
    set_disk_fault(:error)
    Disk.truncate_and_reopen.answer_next(:failed(:other))
    expect run_command("{run_march} -c").exit_code == 125

    set_disk_fault(:ok)
    expect run_command(run_march).exit_code == 0
    power_loss()
    expect logged() is [:launch(launched), :ending(_)]
      and without_helpers(Exec.calls) == [launched.command]
  })
}

// A request for customer names, between two dates of 2026. The example's clause 8 limits those.
fn names(first: Str, last: Str) -> Text { "policy -ceo inward/a -f 2026-{first} -t 2026-{last}" }

test "a launch's record says what it draws, and is as it used to be if that's nothing"
    with scenarios {
  with_machine(() => {
    Exec.register(tool, Script {})
    expect run_command("run {names("03-01", "03-31")}").exit_code == 0
    expect run_command(run_march).exit_code == 0

    [with_draws, _, plain, _] =
      (read_file(log_file) else "").lines() else panic("expected two runs")
    expect with_draws.contains(
      `"draws":[{"clause":"8","period":{"first":"2026-03-01","last":"2026-03-31"}}]`
    )
    expect not plain.contains("draws")
  })
}

test "usage shows each requester's launches, and neither creates nor changes the log"
    with scenarios {
  with_machine(() => {
    Exec.register(tool, Script { code: 1 })
    expect run_command("usage policy") == CommandResult {} and read_file(log_file) is none

    expect run_command("SUDO_UID=1001 run {names("01-01", "03-31")}").exit_code == 1
    expect run_command("run {names("01-01", "01-01")}").exit_code == 1
    expect run_command(run_march).exit_code == 1
    before = read_file(log_file)
    expect run_command("usage policy") == CommandResult {
      stdout: "8 user 0: 1 of 3 runs, 1 of 100 days\n8 user 1001: 1 of 3 runs, 90 of 100 days\n",
    }

    expect read_file(log_file) == before
  })
}

test "usage fails if it can't read the policy or the log" with scenarios {
  with_machine(() => {
    main_host().run_function(() => io.make_folders("/var/log/approved/export.jsonl"))
    result = run_command(each("usage policy", "usage missing"))
    expect result.exit_code == 125 and result.stdout == ""
  })
}

fn over_allowance(total: Str) -> CommandResult {
  CommandResult {
    exit_code: 126,
    stderr: "approved: refused by clause 8: {total} within 24 hours\n",
  }
}

test "check judges allowances last, and neither creates nor changes the log" with scenarios {
  with_machine(() => {
    Exec.register(tool, Script {})
    spring = names("04-01", "06-30")
    first = run_command("check {spring}")
    expect first.exit_code == 0 and first.stderr == "" and read_file(log_file) is none

    expect run_command("SUDO_UID=1001 run {names("01-01", "03-31")}").exit_code == 0
    before = read_file(log_file)
    expect run_command("SUDO_UID=1001 check {spring}") == over_allowance("181 of 100 days")
    expect run_command("SUDO_UID=1002 check {spring}") == first
    expect run_command("SUDO_UID=1001 check {spring} --run-hook sh").stderr.contains("not-approved")
    expect read_file(log_file) == before
  })
}

test "a check that can't read the log says so, and counts only its own request" with scenarios {
  with_machine(() => {
    main_host().run_function(() => io.make_folders("/var/log/approved/export.jsonl"))
    write_file("policy", example.replace(`"max_days": 100`, `"max_days": 31`))
    warning = "approved: the log can't be read, so no earlier launch is counted: "
    fitting = run_command("check {names("01-01", "01-31")}")
    expect fitting.exit_code == 0 and fitting.stderr.starts_with(warning)
    expect run_command("check {names("01-01", "02-01")}") == CommandResult {
      exit_code: 126,
      stderr: fitting.stderr + over_allowance("32 of 31 days").stderr,
    }

    expect run_command(run_march.replace("run", "check")).stderr == ""
  })
}

fn run_names(first: Str, last: Str, user: Int = 1001) -> CommandResult {
  run_command("SUDO_UID={user} run {names(first, last)}")
}

test "a year can't be had by quarters, and the refusal is logged and draws nothing" with scenarios {
  with_machine(() => {
    Exec.register(tool, Script {})
    expect run_names("01-01", "03-31") == CommandResult {}
    expect run_names("04-01", "06-30") == over_allowance("181 of 100 days")
    expect logged().last() is some(:refusal(refused))
      and refused.clause == "8"
      and refused.reason == "181 of 100 days within 24 hours"

    expect run_names("03-01", "04-10") == CommandResult {}
    expect run_names("01-01", "01-01") == CommandResult {}
    expect run_names("01-01", "01-01") == over_allowance("4 of 3 runs")
    expect run_names("04-01", "06-30", user: 1002) == CommandResult {}
    expect without_helpers(Exec.calls).size == 4
  })
}

test "a launch counts while it runs and however it ends, unless it fails to start" with scenarios {
  (script, signal) = each<(Script, SignalKind?)>(
    (Script { runnable: false }, none),
    (Script { code: 127 }, none),
    (Script { steps: [:sleep(1h)] }, each<SignalKind?>(none, :term, :kill)),
  )
  with_machine(() => {
    Exec.register_once(tool, script)
    Exec.register(tool, Script {})
    wrapper = start_command("SUDO_UID=1001 run {names("01-01", "03-31")}")
    wait(1s)
    if signal is some(sent) { wrapper.signal(sent) }
    wait(each(1s, 11m))

    began = Clock.now()
    expect run_names("04-01", "06-30")
      == if script.runnable { over_allowance("181 of 100 days") } else { CommandResult {} }
    expect Clock.now() < began + 1s
  })
}

test "draws outlast an edit of the policy, and launches from before the clause have none"
    with scenarios {
  with_machine(() => {
    Exec.register(tool, Script {})
    write_file("policy", example.replace(`"id": "8"`, `"id": "old"`))
    expect run_names("07-01", "09-30") == CommandResult {}
    write_file("policy", example)
    expect run_names("01-01", "03-31") == CommandResult {}
    write_file("policy", example.replace(`"max_days": 100`, `"max_days": 9, "per": "everyone"`))
    expect run_names("01-01", "01-01", user: 1002) == over_allowance("90 of 9 days")
  })
}

test "a run that waited for its turn is judged and logged at the time that it got it"
    with scenarios {
  with_machine(() => {
    Exec.register(tool, Script {})
    Exec.register(waker_command[0], Script { steps: [:sleep(48h)] }, ["wake"])
    began = Clock.now()
    expect run_names("01-01", "03-31") == CommandResult {}
    wait(24h - 5s)
    expect run_names("04-01", "06-30").exit_code == 126

    wrapper = start_command("SUDO_UID=1001 run {names("04-01", "06-30")}")
    main_host().run_function(() => {
      _turn = io.open_appender("/var/log/approved/export.jsonl")
      _ = tasks.sleep(10s)
    })

    expect wrapper.wait_for_exit(5s) == 0
    expect logged()[3] is :launch(launched) and launched.time > began + 24h
  })
}

test "a run starts nothing if it can't read the log" with scenarios {
  with_machine(() => {
    Exec.register(tool, Script {})
    main_host().run_function(() => io.make_folders("/var/log/approved/export.jsonl"))
    expect run_names("01-01", "01-01").exit_code == 125 and without_helpers(Exec.calls).is_empty()
  })
}

test "an allowance's refusal is logged even if the tool couldn't have been run" with scenarios {
  with_machine(() => {
    Exec.register(tool, Script {})
    expect run_names("01-01", "03-31") == CommandResult {}
    write_file(status_file, status.replace("0000000000000000", "0000000000004000"))
    expect run_names("04-01", "06-30") == over_allowance("181 of 100 days")
    expect run_names("01-01", "01-01").exit_code == 125
    expect logged() is [:launch(_), :ending(_), :refusal(_)]
  })
}

const quarters = [("01-01", "03-31"), ("04-01", "06-30"), ("07-01", "09-30")]

fn run_quarters() -> List<CommandResult> {
  tasks.map_index(quarters.size, at => run_names(quarters[at].0, quarters[at].1))
}

test "of runs at the same time, just as many are launched as fit" with scenarios {
  with_machine(() => {
    Exec.register(tool, Script { steps: [:sleep(1s)] })
    results = simulate(only: [], run_quarters)
    expect results.map(result => result.exit_code).sorted() == [0, 126, 126]
    expect without_helpers(Exec.calls).size == 1
  })
}

test "whatever fails, no more is launched than the allowance has" with scenarios {
  set_time_limit(120s)
  with_machine(() => {
    Exec.register(tool, Script { steps: [:sleep(1s)] })
    _ = simulate(run_quarters)
    power_loss()
    _ = run_names("10-01", "12-31")
    expect without_helpers(Exec.calls).size <= 1
  })
}

// Writes the example as the policy, with defaults for some of its options.
fn write_defaults(defaults: [(Str, Str)]) {
  var source = copy example
  for (name, default) in defaults {
    field = `"name": ` + json.encode(name)
    source = source.replace(field, field + `, "default": ` + json.encode(default))
  }

  write_file("policy", source)
}

test "defaults meet what's required, and are in the recorded command but not the words"
    with scenarios {
  with_machine(() => {
    Exec.register(tool, Script {})
    write_defaults([("--to", "20260331"), ("--output", "/here/inward/march.csv")])
    expect run_command("check policy -f20260301") == CommandResult { stdout: "{march_command}\n" }
    expect run_command("run policy -f20260301") == CommandResult {}

    [:launch(launched), :ending(_)] = logged() else panic("expected a launch and an ending")
    expect launched.command.join(" ") == march_command and launched.request.words == ["-f20260301"]
    expect without_helpers(Exec.calls) == [launched.command]
  })
}

test "a default is judged as if it were typed, and only when it's used" with scenarios {
  (name, default, message, remedy) = each(
    ("--limit", "0", "4: --limit 0 isn't from 1 to 100000", "-n1"),
    ("--format", "xml", "3: --format xml isn't one of csv, json", "--format csv"),
    ("--format", "json", "7: --customer-names is forbidden", "--format csv"),
    ("--run-hook", "sh", "not-approved: no clause approves --run-hook in this request", ""),
  )
  line = "policy {march} -ceo inward/a"
  with_machine(() => {
    write_defaults([(name, default)])
    refused = CommandResult { exit_code: 126, stderr: "approved: refused by clause {message}\n" }
    expect run_command("run {line}") == refused
    expect run_command("run {line} {name}={default}") == refused
    expect without_helpers(Exec.calls).is_empty()
    if remedy != "" { expect run_command("check {line} {remedy}").exit_code == 0 }
  })
}

test "a default path can't lead out, and a run doesn't say where it leads" with scenarios {
  (default, clause) = each(("/srv/exports/outward/secret", "2b"), ("/srv/missing/new", "bad-path"))
  with_machine(() => {
    write_defaults([("--output", default)])
    expect run_command("run policy {march}") == CommandResult {
      exit_code: 126,
      stderr: "approved: refused by clause {clause}: --output isn't an approved path\n",
    }

    expect run_command("check policy {march} -o inward/march.csv")
      == CommandResult { stdout: "{march_command}\n" }
  })
}

test "a default brings an allowance into force, and its date counts" with scenarios {
  with_machine(() => {
    Exec.register(tool, Script {})
    write_defaults([("--format", "csv"), ("--to", "2026-06-30")])
    source = read_file("policy") else panic("it was just written")
    allowance = `"}, "rule": "allowance"`
    write_file("policy", source.replace("--customer-names{allowance}", "--format{allowance}"))
    expect run_command("run policy -o inward/a -f 2026-04-01") == CommandResult {}
    expect run_command("usage policy").stdout == "8 user 0: 1 of 3 runs, 91 of 100 days\n"
    expect run_command(run_march) == over_allowance("122 of 100 days")
  })
}
