// Allowances in `run`, `check` and `usage`.
import exec { Script }
import io
import tasks
import unix { SignalKind }
import server/scenarios {
  CommandResult, main_host, power_loss, read_file, run_command, start_command, wait, write_file,
}
import ./machine {
  example, log_file, logged, over_allowance, replace_waker, run_march, status, status_file, tool,
  tool_calls, with_machine,
}

with scenarios

// A request for customer names, between two dates of 2026. The example's clause 8 limits those.
fn names_request(first: Str, last: Str) -> Text {
  "policy -ceo inward/a -f 2026-{first} -t 2026-{last}"
}

fn run_names(first: Str, last: Str, user: Int = 1001) -> CommandResult {
  run_command("SUDO_UID={user} run {names_request(first, last)}")
}

const quarters = [("01-01", "03-31"), ("04-01", "06-30"), ("07-01", "09-30")]

fn run_quarters() -> List<CommandResult> {
  tasks.map_index(quarters.size, at => run_names(quarters[at].0, quarters[at].1))
}

test "a launch's record says what it draws, and is as it used to be if that's nothing" {
  with_machine(() => {
    Exec.register(tool, Script {})
    expect run_command("run {names_request("03-01", "03-31")}").exit_code == 0
    expect run_command(run_march).exit_code == 0

    [with_draws, _, plain, _] =
      (read_file(log_file) else "").lines() else panic("expected two runs")
    expect with_draws.contains(
      `"draws":[{"clause":"8","period":{"first":"2026-03-01","last":"2026-03-31"}}]`
    )
    expect not plain.contains("draws")
  })
}

test "usage shows each requester's launches, and neither creates nor changes the log" {
  with_machine(() => {
    Exec.register(tool, Script { code: 1 })
    expect run_command("usage policy") == CommandResult {} and read_file(log_file) is none

    expect run_command("SUDO_UID=1001 run {names_request("01-01", "03-31")}").exit_code == 1
    expect run_command("run {names_request("01-01", "01-01")}").exit_code == 1
    expect run_command(run_march).exit_code == 1
    before = read_file(log_file)
    expect run_command("usage policy") == CommandResult {
      stdout: "8 user 0: 1 of 3 runs, 1 of 100 days\n8 user 1001: 1 of 3 runs, 90 of 100 days\n",
    }

    expect read_file(log_file) == before
  })
}

test "usage fails if it can't read the policy or the log" {
  with_machine(() => {
    main_host().run_function(() => io.make_folders("/var/log/approved/export.jsonl"))
    result = run_command(each("usage policy", "usage missing"))
    expect result.exit_code == 125 and result.stdout == ""
  })
}

test "check judges allowances last, and neither creates nor changes the log" {
  with_machine(() => {
    Exec.register(tool, Script {})
    spring = names_request("04-01", "06-30")
    first = run_command("check {spring}")
    expect first.exit_code == 0 and first.stderr == "" and read_file(log_file) is none

    expect run_command("SUDO_UID=1001 run {names_request("01-01", "03-31")}").exit_code == 0
    before = read_file(log_file)
    expect run_command("SUDO_UID=1001 check {spring}") == over_allowance("181 of 100 days")
    expect run_command("SUDO_UID=1002 check {spring}") == first
    expect run_command("SUDO_UID=1001 check {spring} --run-hook sh").stderr.contains("not-approved")
    expect read_file(log_file) == before
  })
}

test "a check that can't read the log says so, and counts only its own request" {
  with_machine(() => {
    main_host().run_function(() => io.make_folders("/var/log/approved/export.jsonl"))
    write_file("policy", example.replace(`"max_days": 100`, `"max_days": 31`))
    warning = "approved: the log can't be read, so no earlier launch is counted: "
    fitting = run_command("check {names_request("01-01", "01-31")}")
    expect fitting.exit_code == 0 and fitting.stderr.starts_with(warning)
    expect run_command("check {names_request("01-01", "02-01")}") == CommandResult {
      exit_code: 126,
      stderr: fitting.stderr + over_allowance("32 of 31 days").stderr,
    }

    expect run_command(run_march.replace("run", "check")).stderr == ""
  })
}

test "a year can't be had by quarters, and the refusal is logged and draws nothing" {
  with_machine(() => {
    Exec.register(tool, Script {})
    expect run_names("01-01", "03-31") == CommandResult {}
    expect run_names("04-01", "06-30") == over_allowance("181 of 100 days")
    expect logged().last() is some(:refusal(refused))
      and refused.clause == "8"
      and refused.reason == "181 of 100 days within 24 hours"

    expect run_names("03-01", "04-10") == CommandResult {}
    expect run_names("01-01", "01-01") == CommandResult {}
    expect run_names("01-01", "01-01") == over_allowance("4 of 3 runs")
    expect run_names("04-01", "06-30", user: 1002) == CommandResult {}
    expect tool_calls().size == 4
  })
}

test "a launch counts while it runs and however it ends, unless it fails to start" {
  (script, signal) = each<(Script, SignalKind?)>(
    (Script { runnable: false }, none),
    (Script { code: 127 }, none),
    (Script { steps: [:sleep(1h)] }, each<SignalKind?>(none, :term, :kill)),
  )
  with_machine(() => {
    Exec.register_once(tool, script)
    Exec.register(tool, Script {})
    wrapper = start_command("SUDO_UID=1001 run {names_request("01-01", "03-31")}")
    wait(1s)
    if signal is some(sent) { wrapper.signal(sent) }
    wait(each(1s, 11m))

    began = Clock.now()
    expect run_names("04-01", "06-30")
      == if script.runnable { over_allowance("181 of 100 days") } else { CommandResult {} }
    expect Clock.now() < began + 1s
  })
}

test "draws outlast an edit of the policy, and launches from before the clause have none" {
  with_machine(() => {
    Exec.register(tool, Script {})
    write_file("policy", example.replace(`"id": "8"`, `"id": "old"`))
    expect run_names("07-01", "09-30") == CommandResult {}
    write_file("policy", example)
    expect run_names("01-01", "03-31") == CommandResult {}
    write_file("policy", example.replace(`"max_days": 100`, `"max_days": 9, "per": "everyone"`))
    expect run_names("01-01", "01-01", user: 1002) == over_allowance("90 of 9 days")
  })
}

test "a run that waited for its turn is judged and logged at the time that it got it" {
  with_machine(() => {
    Exec.register(tool, Script {})
    replace_waker(Script { steps: [:sleep(48h)] })
    began = Clock.now()
    expect run_names("01-01", "03-31") == CommandResult {}
    wait(24h - 5s)
    expect run_names("04-01", "06-30").exit_code == 126

    wrapper = start_command("SUDO_UID=1001 run {names_request("04-01", "06-30")}")
    main_host().run_function(() => {
      _turn = io.open_appender("/var/log/approved/export.jsonl")
      _ = tasks.sleep(10s)
    })

    expect wrapper.wait_for_exit(5s) == 0
    expect logged()[3] is :launch(launched) and launched.time > began + 24h
  })
}

test "a run starts nothing if it can't read the log" {
  with_machine(() => {
    Exec.register(tool, Script {})
    main_host().run_function(() => io.make_folders("/var/log/approved/export.jsonl"))
    expect run_names("01-01", "01-01").exit_code == 125 and tool_calls().is_empty()
  })
}

test "an allowance's refusal is logged even if the tool couldn't have been run" {
  with_machine(() => {
    Exec.register(tool, Script {})
    expect run_names("01-01", "03-31") == CommandResult {}
    write_file(status_file, status.replace("0000000000000000", "0000000000004000"))
    expect run_names("04-01", "06-30") == over_allowance("181 of 100 days")
    expect run_names("01-01", "01-01").exit_code == 125
    expect logged() is [:launch(_), :ending(_), :refusal(_)]
  })
}

test "of runs at the same time, just as many are launched as fit" {
  with_machine(() => {
    Exec.register(tool, Script { steps: [:sleep(1s)] })
    results = simulate(only: [], run_quarters)
    expect results.map(result => result.exit_code).sorted() == [0, 126, 126]
    expect tool_calls().size == 1
  })
}

test "whatever fails, no more is launched than the allowance has" {
  set_time_limit(120s)
  with_machine(() => {
    Exec.register(tool, Script { steps: [:sleep(1s)] })
    _ = simulate(run_quarters)
    power_loss()
    _ = run_names("10-01", "12-31")
    expect tool_calls().size <= 1
  })
}
