// A default is judged, run, logged and counted as if it had been typed.
import exec { Script }
import json
import server/scenarios { CommandResult, read_file, run_command, write_file }
import ./machine {
  example, logged, march, march_command, over_allowance, run_march, tool, tool_calls, with_machine,
}

with scenarios

// Writes the example as the policy, with defaults for some of its options.
fn write_defaults(defaults: [(Str, Str)]) {
  var source = copy example
  for (name, default) in defaults {
    field = `"name": ` + json.encode(name)
    source = source.replace(field, field + `, "default": ` + json.encode(default))
  }

  write_file("policy", source)
}

test "defaults meet what's required, and are in the recorded command but not the words" {
  with_machine(() => {
    Exec.register(tool, Script {})
    write_defaults([("--to", "20260331"), ("--output", "/here/inward/march.csv")])
    expect run_command("check policy -f20260301") == CommandResult { stdout: "{march_command}\n" }
    expect run_command("run policy -f20260301") == CommandResult {}

    [:launch(launched), :ending(_)] = logged() else panic("expected a launch and an ending")
    expect launched.command.join(" ") == march_command and launched.request.words == ["-f20260301"]
    expect tool_calls() == [launched.command]
  })
}

test "a default is judged as if it were typed, and only when it's used" {
  (name, default, message, remedy) = each(
    ("--limit", "0", "4: --limit 0 isn't from 1 to 100000", "-n1"),
    ("--format", "xml", "3: --format xml isn't one of csv, json", "--format csv"),
    ("--format", "json", "7: --customer-names is forbidden", "--format csv"),
    ("--run-hook", "sh", "not-approved: no clause approves --run-hook in this request", ""),
  )
  line = "policy {march} -ceo inward/a"
  with_machine(() => {
    write_defaults([(name, default)])
    refused = CommandResult { exit_code: 126, stderr: "approved: refused by clause {message}\n" }
    expect run_command("run {line}") == refused
    expect run_command("run {line} {name}={default}") == refused
    expect tool_calls().is_empty()
    if remedy != "" { expect run_command("check {line} {remedy}").exit_code == 0 }
  })
}

test "a default path can't lead out, and a run doesn't say where it leads" {
  (default, clause) = each(("/srv/exports/outward/secret", "2b"), ("/srv/missing/new", "bad-path"))
  with_machine(() => {
    write_defaults([("--output", default)])
    expect run_command("run policy {march}") == CommandResult {
      exit_code: 126,
      stderr: "approved: refused by clause {clause}: --output isn't an approved path\n",
    }

    expect run_command("check policy {march} -o inward/march.csv")
      == CommandResult { stdout: "{march_command}\n" }
  })
}

test "a default brings an allowance into force, and its date counts" {
  with_machine(() => {
    Exec.register(tool, Script {})
    write_defaults([("--format", "csv"), ("--to", "2026-06-30")])
    source = read_file("policy") else panic("it was just written")
    allowance = `"}, "rule": "allowance"`
    write_file("policy", source.replace("--customer-names{allowance}", "--format{allowance}"))
    expect run_command("run policy -o inward/a -f 2026-04-01") == CommandResult {}
    expect run_command("usage policy").stdout == "8 user 0: 1 of 3 runs, 91 of 100 days\n"
    expect run_command(run_march) == over_allowance("122 of 100 days")
  })
}
