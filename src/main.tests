// These tests run the real main on a simulated machine.
import file_details
import server/scenarios { CommandResult, main_host, run_command, write_file }

const example: [u8] = embed "../examples/export.json"
const march = "-f 2026-03-01 -t 2026-03-31"

const march_command =
  "/opt/bank/export --from=2026-03-01 --to=2026-03-31 --output=/srv/exports/march.csv"

fn with_machine(scene: fn()) {
  files: List<(Str, [u8])> = [
    ("policy", example),
    ("/srv/exports/old.csv", []),
    ("/srv/secret", []),
  ]
  scenarios.run(main, autostart: false, files: files, () => {
    main_host().run_function(() => {
      io.make_folders("/var/log/approved")
      file_details.make_symlink("/srv/exports", "inward")
      file_details.make_symlink("/srv", "/srv/exports/outward")
    })

    scene()
  })
}

test "check prints one command for every spelling" with scenarios {
  with_machine(() => {
    for line in [
      "{march} --output /srv/exports/march.csv",
      "-o../srv//exports/./march.csv --sin=20260301 -t20260331",
      "--out inward/outward/exports/march.csv {march} {march} --",
    ] {
      expect run_command("check policy {line}") == CommandResult { stdout: "{march_command}\n" }
    }
  })
}

test "a refusal names its clause" with scenarios {
  (line, message) = each(
    ("", "2a: --output is required"),
    ("-o inward/outward/secret", "2b: --output /srv/secret is outside the approved folders"),
    ("-co inward/a", "6: --encrypt is required"),
    ("-ceo inward/a --form json", "7: --customer-names is forbidden"),
    ("-o inward/a --r=sh", "not-approved: no clause approves --run-hook in this request"),
    ("--f csv", "ambiguous-option: --f could be --from or --format"),
    ("--help", "unknown-option: the tool has no option --help"),
    ("--", "extra-operand: the tool has no place for the operand -f"),
  )
  with_machine(() => {
    expect run_command("check policy {line} {march}")
      == CommandResult { exit_code: 126, stderr: "approved: refused by clause {message}\n" }
  })
}

test "the wrapper's own failures exit with 125" with scenarios {
  with_machine(() => {
    write_file("wrong", example.replace("600", "0"))
    expect run_command("check wrong") == CommandResult {
      exit_code: 125,
      stderr: "approved: invalid policy: time_limit_seconds must be above 0\n",
    }

    expect run_command("check missing").exit_code == 125
    expect run_command("check").exit_code == 125
    expect run_command("--help").exit_code == 0
  })
}
