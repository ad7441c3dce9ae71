// Keeps an export from steering a later run. If an approved folder held anything that runs depend
// on, a request could have the tool write over it. So this searches the disk for ways into one.
import error
import unix { Process }
import ./options { is_short_letter }
import ./policies { InvalidPolicy, Policy }
import ./real_paths

// Fails with InvalidPolicy at the first path that leads into an approved folder.
pub fn rule_out(policy: Policy, policy_path: Text) {
  :ok(wrapper) = Process.program_path() else fail error.other("the wrapper's file can't be found")
  for file in [policy_path, policy.log, wrapper] {
    check_outside(policy, file, "the folder of {file}")
  }

  for named in policy.command.flat_map(word => possible_paths(word)) {
    file = real_paths.from_folder(policy.working_folder, named)
    check_tool_path(policy, named, "the folder of {file}")
  }

  for name, value in policy.environment {
    for part in value.split(':') {
      if not part.starts_with("/") { continue }
      check_tool_path(policy, part, "a folder that the variable {name} leads into")
    }
  }
}

// The tool starts in another folder than the wrapper, and so has another /proc/self/cwd.
fn check_tool_path(policy: Policy, path: Str, what: Str) {
  check_outside(policy, real_paths.from_folder(policy.working_folder, path), what)
  if "{path}/".strip_prefix("/proc/self/cwd/") is some(rest) {
    check_outside(policy, "{policy.working_folder}/{rest}", what)
  }
}

// A path that only passes through an approved folder counts too, since a request could change what
// it finds there. So does one that's inside as it's written, such as /srv/exports/../bin.
fn check_outside(policy: Policy, path: Text, what: Str) {
  places = real_paths.way_to(path) + [path]
  for clause in policy.clauses {
    :folders(rule) = clause.rule.value else continue
    if places.any(place => rule.lists_prefix_of(place)) {
      fail InvalidPolicy { reason: "clause {clause.id} approves {what}" }
    }
  }
}

// We can't tell which of the command's words name files, so any operand or value may.
fn possible_paths(word: Str) -> List<Text> {
  var paths = List<Text>()
  if word.cut('=') is (_, some(value)) { paths.push(value) }
  if not word.starts_with("-") { return paths + [word] }

  // In -abFILE, the value may follow any of the letters.
  for at in 2..word.size {
    if not is_short_letter(word[at - 1]) { break }
    paths.push(word[at..])
  }

  paths
}
