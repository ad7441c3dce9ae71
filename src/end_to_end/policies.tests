// A policy that can't be used runs nothing.
import json
import server/scenarios { CommandResult, run_command, write_file }
import ./machine { example, logged, march, run_march, with_machine }

with scenarios

test "the wrapper's own failures exit with 125" {
  with_machine(() => {
    write_file("wrong", example.replace("600", "0"))
    expect run_command("check wrong") == CommandResult {
      exit_code: 125,
      stderr: "approved: invalid policy: time_limit_seconds must be above 0\n",
    }

    expect run_command("check missing").exit_code == 125
    expect run_command("check").exit_code == 125
    expect run_command("--help").exit_code == 0
  })
}

test "a policy can't approve the folder of itself, its log or its tool" {
  (path, source, file) = each(
    ("/srv/exports/policy", copy example, "/srv/exports/policy"),
    ("policy", example.replace("/var/log/approved", "/here/inward"), "/here/inward/export.jsonl"),
    ("policy", example.replace("/opt", "/srv/exports"), "/srv/exports/bank/export"),
    (
      "policy",
      example.replace(`/export"]`, `/export", "--config=/srv/exports/old.csv"]`),
      "/srv/exports/old.csv",
    ),
    (
      "policy",
      example.replace(
        `/opt/bank/export"]`,
        `/bin/sh", "run.sh"], "working_folder": "/srv/exports"`,
      ),
      "/srv/exports/run.sh",
    ),
    // The log is outside, but only by way of a link that's inside.
    (
      "policy",
      example.replace("/var/log/approved", "/srv/exports/outward"),
      "/srv/exports/outward/export.jsonl",
    ),
  )
  with_machine(() => {
    write_file(path, source)
    expect run_command("run {path}") == CommandResult {
      exit_code: 125,
      stderr: "approved: invalid policy: clause 2b approves the folder of {file}\n",
    }
  })
}

test "nothing runs if a variable leads into an approved folder" {
  part = each("/srv/exports", "/srv/exports/outward", "/here/inward/new/bin")
  with_machine(() => {
    write_file("policy", example.replace("/usr/bin:", "/usr/bin:{part}:"))
    expect run_command(run_march) == CommandResult {
      exit_code: 125,
      stderr: "approved: invalid policy: clause 2b approves a folder that the variable PATH leads into\n",
    }

    expect Exec.calls.is_empty() and logged().is_empty()
  })
}

test "a fixed word that only looks like a path doesn't make a policy invalid" {
  word = each("/bin/echo {"x".repeat(300)}", "/srv/secret/d")
  with_machine(() => {
    write_file("policy", example.replace(`/export"`, `/export", ` + json.encode(word)))
    expect run_command("check policy {march} -o inward/a").exit_code == 0
  })
}

test "a fixed --format=json can't get customer names past clause 7" {
  with_machine(() => {
    write_file("policy", example.replace(`/export"`, `/export", "--format=json"`))
    expect run_command("check policy {march} -ceo inward/a") == CommandResult {
      exit_code: 125,
      stderr: "approved: invalid policy: the command's \"--format=json\" spells the option --format\n",
    }
  })
}
