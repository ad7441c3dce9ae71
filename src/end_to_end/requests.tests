// The command or the refusal that a request gets.
import file_details
import io
import system
import server/scenarios { CommandResult, main_host, run_command }
import ./machine { logged, march, march_command, with_machine }

with scenarios

test "check prints one command for every spelling" {
  with_machine(() => {
    for line in [
      "{march} --output /srv/exports/march.csv",
      "-o../srv//exports/./march.csv --sin=20260301 -t20260331",
      "--out inward/outward/exports/march.csv {march} {march} --",
    ] {
      expect run_command("check policy {line}") == CommandResult { stdout: "{march_command}\n" }
    }
  })
}

test "a refusal names its clause" {
  (line, message) = each(
    ("", "2a: --output is required"),
    ("-o inward/outward/secret", "2b: --output /srv/secret is outside the approved folders"),
    ("-co inward/a", "6: --encrypt is required"),
    ("-ceo inward/a --form json", "7: --customer-names is forbidden"),
    ("-o inward/a --r=sh", "not-approved: no clause approves --run-hook in this request"),
    ("--f csv", "ambiguous-option: --f could be --from or --format"),
    ("--help", "unknown-option: the tool has no option --help"),
    ("--", "extra-operand: the tool has no place for the operand -f"),
  )
  with_machine(() => {
    expect run_command("check policy {line} {march}")
      == CommandResult { exit_code: 126, stderr: "approved: refused by clause {message}\n" }
  })
}

// The simulated disk can't resolve a FIFO's path, so test/paths.py tries that.
test "a folder doesn't pass as a file" {
  (path, message) = each(
    ("/srv/exports", "2b: --output /srv/exports isn't a regular file"),
    ("inward/new/", "bad-path: --output: inward/new/ names a folder that doesn't exist"),
  )
  with_machine(() => {
    expect run_command("check policy {march} -o {path}")
      == CommandResult { exit_code: 126, stderr: "approved: refused by clause {message}\n" }
  })
}

test "a refused run doesn't give away the target of a private link" {
  with_machine(() => {
    main_host().run_function(() => {
      io.make_private_folders("secret")
      file_details.make_symlink("merger-acme.txt", "secret/cur")
    })

    expect run_command("run policy {march} -o secret/cur") == CommandResult {
      exit_code: 126,
      stderr: "approved: refused by clause 2b: --output isn't an approved path\n",
    }
  })
}

test "whatever is wrong with a path, a run says the same, and the log has what check says" {
  (target, clause) = each(
    ("/srv/secret", "2b"),
    ("/srv/new", "2b"),
    ("/srv/exports", "2b"),
    ("/srv/exports/open/new", "2b"),
    ("/srv/exports/twin", "bad-path"),
    ("/srv/missing/", "bad-path"),
    ("/srv/missing/new", "bad-path"),
    ("/srv/secret/new", "bad-path"),
    ("/here/link", "bad-path"),
  )
  line = "policy {march} {each("-eolink", "--out link")}"
  with_machine(() => {
    main_host().run_function(() => {
      io.make_folders("/srv/exports/open")
      file_details.chmod("/srv/exports/open", 0o777)
      file_details.make_hard_link("/srv/exports/old.csv", "/srv/exports/twin")
      file_details.make_symlink(system.any_path(target), "link")
    })

    heading = "approved: refused by clause {clause}"
    expect run_command("run {line}")
      == CommandResult { exit_code: 126, stderr: "{heading}: --output isn't an approved path\n" }

    [:refusal(refused)] = logged() else panic("expected a refusal")
    expect refused.reason.contains("/srv") or refused.reason.contains("link")
    expect run_command("check {line}").stderr == "{heading}: {refused.reason}\n"
  })
}
