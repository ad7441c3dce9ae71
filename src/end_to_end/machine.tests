// The simulated machine on which the tests in this folder run the real main.
import exec { Script }
import file_details
import io
import json
import server/scenarios { CommandResult, main_host, read_file }
import ../audit
import ../main

with scenarios

pub const example: [u8] = embed "../../examples/export.json"
pub const tool = "/opt/bank/export"
pub const log_file = "/var/log/approved/export.jsonl"

pub const march = "-f 2026-03-01 -t 2026-03-31"
pub const run_march = "run policy -f 2026-03-01 -t 2026-03-31 -o inward/march.csv"

pub const march_command =
  "/opt/bank/export --from=2026-03-01 --to=2026-03-31 --output=/srv/exports/march.csv"

pub const tiny_policy =
  `{"command": ["/tool"], "time_limit_seconds": 9, "log": "/log", "options": [], "clauses": []} `

pub const status_file = "/proc/self/status"
pub const status = "Name:\tapproved\nSigIgn:\t0000000000000000\n"

// The wrapper starts its helpers, the waker and the relays, by this name.
pub const own_program = "/proc/self/exe"

// The example is in the file "policy". The link "inward" leads to its approved folder, and the link
// "outward" in there leads out again.
pub fn with_machine(scene: fn()) {
  files: List<(Str, [u8])> = [
    ("policy", example),
    (status_file, status),
    ("/srv/exports/old.csv", []),
    ("/srv/secret", []),
  ]
  scenarios.run(main.main, autostart: false, files: files, other_programs: _ => main.main(), () => {
    main_host().run_function(() => {
      io.make_folders("/var/log/approved")
      file_details.make_symlink("/srv/exports", "inward")
      file_details.make_symlink("/srv", "/srv/exports/outward")
    })

    scene()
  })
}

// The log's whole records.
pub fn logged(log: Str = log_file) -> List<audit.Record> {
  (read_file(log) else "").lines().filter_map(line => json.try_decode<audit.Record>(line))
}

// The words of each program that was started, other than the helpers.
pub fn tool_calls() -> List<List<Text>> { Exec.calls.filter(call => call[0] != own_program) }

pub fn replace_waker(script: Script) { Exec.register(own_program, script, ["wake"]) }
pub fn replace_relay(stream: Text, script: Script) { Exec.register(own_program, script, [stream]) }

pub fn over_allowance(total: Str) -> CommandResult {
  CommandResult {
    exit_code: 126,
    stderr: "approved: refused by clause 8: {total} within 24 hours\n",
  }
}
