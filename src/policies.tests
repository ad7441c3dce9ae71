const example: [u8] = embed "../examples/export.json"

pub fn with_fixed_words(words: [Text], working_folder: Str = "/") -> List<u8> {
  command = json.encode(["/opt/bank/export"] + words)
  fields = command + `, "working_folder": ` + json.encode(working_folder)
  example.replace(`["/opt/bank/export"]`, fields)
}

// Returns why a policy is invalid, or none if it isn't.
fn problem_with(source: [u8]) -> Text? {
  _ = parse(source) catch e { return e.reason }
  none
}

test "the example is a policy" {
  policy = parse(example)
  expect policy.time_limit_seconds == 10m and policy.clauses.size == 9
  expect policy.working_folder == "/" and policy.umask_bits() == 0o077
}

test "a mistake in a policy is reported" {
  (right, wrong, message) = each(
    (`"max_days"`, `"max_day"`, "max_day"),
    (`"when"`, `"if"`, "line 24: the name at column 17 isn't allowed here"),
    (`"min": 1`, `"min": 1, "min": 0`, "min"),
    (`"allowed"`, `"alowed"`, "rule"),
    ("/opt/bank/export", "export", "must begin with an absolute path"),
    ("/var/log", "log", "must be an absolute path"),
    ("UTC", `\u0000`, "can't be passed to a program"),
    ("TZ", "T=Z", "T=Z can't name a variable"),
    ("600", "0", "time_limit_seconds must be above 0"),
    ("600", `600, "umask": "088"`, "must be three octal digits"),
    (`"-t"`, `"-f"`, "-f is described twice"),
    (`"-t"`, `"-to"`, "-to isn't an alias"),
    ("--run-hook", "run-hook", "run-hook isn't a name"),
    (`"--run-hook",`, `"A", "kind": "text", "repeats": true}, {"name": "B",`, "only the last"),
    (`"2b"`, `"2a"`, "the clause id 2a is already taken"),
    (`"2b"`, `"bad-path"`, "the clause id bad-path is already taken"),
    (`["--output"]`, `["-o"]`, "clause 2a: no option has the name -o"),
    (`"option": "--customer-names"`, `"option": "--names"`, "clause 6: no option has the name"),
    (`"to": "--to"`, `"to": "--limit"`, "clause 1: --limit isn't of the kind date"),
    (`"option": "--output"`, `"option": "--format"`, "clause 2b: --format isn't of the kind path"),
    (`"equals": "json"`, `"equals": "JSON"`, "clause 7: no one_of clause lists JSON"),
    ("2026-12-31", "2025-12-31", "clause 1: a range ends before it begins"),
    ("100000", "0", "clause 4: min is above max"),
    ("/srv/exports", "/srv/exports/", "must be a plain absolute path"),
    ("/srv/exports", "/srv/../etc", "must be a plain absolute path"),
  )
  expect problem_with(example.replace(right, wrong)) is some(reason) and reason.contains(message)
}

test "a null doesn't turn a limit or a condition off" {
  (right, wrong, field) = each(
    (`"max_days": 92`, `"max_days": null`, "max_days"),
    (`"equals": "json"`, `"equals": null`, "equals"),
    (`{"option": "--format", "equals": "json"}`, "null", "when"),
  )
  expect problem_with(example.replace(right, wrong)) is some(reason) and reason.contains(field)
}

// Each way to make one value in the tree a null, with the path to that value.
fn with_one_null(tree: json.Tree, path: Str) -> List<(json.Tree, Text)> {
  var found: List<(json.Tree, Text)> = [(:null, path)]
  match tree {
    :list(items) => for at, item in items {
      for (changed, field) in with_one_null(item, "{path}[{at}]") {
        var others = copy items
        others[at] = changed
        found.push((:list(others), field))
      }
    }
    :object(fields) => for at, name in fields.names {
      for (changed, field) in with_one_null(fields.values[at], "{path}.{name}".trim_prefix(".")) {
        var others = copy tree
        _ = others.put(name, changed)
        found.push((others, field))
      }
    }
    else => {}
  }

  found
}

test "a null in place of any value makes a policy invalid, and the message says where" {
  // Writing the policy out again adds the fields that have defaults.
  policy = parse(example.replace(`"--limit", "aliases"`, `"--limit", "default": "1", "aliases"`))
  whole = json.parse(json.encode(policy)).tree()
  expect problem_with(whole.json()) is none

  missed = with_one_null(whole, "")
    .filter(((tree, field)) => not (problem_with(tree.json())?.contains(field) else false))
  expect missed.map(((_, field)) => field) == []
}

// Returns why the example is invalid with an allowance that has these fields, or none if it isn't.
fn problem_with_allowance(fields: Str) -> Text? {
  clause = `{"id": "9", "rule": "allowance", ` + fields.replace("'", `"`) + "}"
  problem_with(example.replace(`"clauses": [`, `"clauses": [` + clause + ","))
}

test "an allowance limits runs, days or both, for each requester or for everyone" {
  limits = each(
    "'max_runs': 1",
    "'max_days': 1, 'from': '--from', 'to': '--to'",
    "'max_runs': 3, 'max_days': 100, 'from': '--to', 'to': '--to'",
  )
  per = each("", ", 'per': 'requester'", ", 'per': 'everyone'")
  expect problem_with_allowance("'within_hours': 1, {limits}{per}") is none
}

test "an allowance's numbers are whole and above 0" {
  fields = "'within_hours': 24, 'max_runs': 3, 'max_days': 100, 'from': '--from', 'to': '--to'"
  wrong = each("0", "-1", "1.5", "'1'", "true", "null", "[1]")
  expect problem_with_allowance(fields.replace(each("24", "3", "100"), wrong)) is not none
}

test "anything else in an allowance makes the policy invalid" {
  (fields, message) = each(
    ("'per': 'everyone'", "max_runs or max_days is needed"),
    ("'max_days': 1", "given together"),
    ("'max_days': 1, 'from': '--from'", "given together"),
    ("'max_days': 1, 'to': '--to'", "given together"),
    ("'max_runs': 1, 'from': '--from', 'to': '--to'", "given together"),
    ("'max_runs': 1, 'to': '--to'", "given together"),
    ("'max_runs': 1, 'from': null", "from"),
    ("'max_days': 1, 'from': '-f', 'to': '--to'", "no option has the name -f"),
    ("'max_days': 1, 'from': '--from', 'to': '--limit'", "--limit isn't of the kind date"),
    ("'max_runs': 1, 'per': 'team'", "per"),
    ("'max_runs': 1, 'per': null", "per"),
    ("'max_runs': 1, 'per': \{'everyone': []}", "per"),
    ("'max_runs': 1, 'per': \{'everyone': null}", "per"),
    ("'max_runs': 1, 'max_day': 1", "max_day"),
  )
  expect problem_with_allowance("'within_hours': 24, {fields}") is some(reason)
    and reason.contains(message)
  expect problem_with_allowance("'max_runs': 1") is not none
}

// Returns why the example is invalid with one more option, or none if it isn't. `default` is JSON.
fn problem_with_default(name: Str, kind: Kind, default: Str) -> Text? {
  option = `{` + "'name': '{name}', 'kind': '{kind.name}', 'default': {default}".replace("'", `"`)
  last = `"--run-hook", "kind": "text"}`
  problem_with(example.replace(last, "{last}, {option}}"))
}

test "a default is written as it could be typed" {
  (kind, default) = each<(Kind, Str)>(
    (:text, each("'csv'", "'-'", "' '", "'--to=é'")),
    (:number, each("'1000'", "'+007'", "'-1'")),
    (:date, each("'20261231'", "'2026-12-31'")),
    (:path, each("'/'", "'/no/such/../file'")),
  )
  expect problem_with_default(each("--new", "-x"), kind, default) is none
}

test "a flag or an operand can't have a default" {
  default = each("'true'", "''")
  expect problem_with_default("--new", :flag, default) == "the flag --new can't have a default"
  expect problem_with_default("NEW", :text, default) == "the operand NEW can't have a default"
}

test "a default that couldn't be typed, or is a relative path, is reported with its option" {
  (kind, default, problem) = each<(Kind, Str, Str)>(
    (each<Kind>(:text, :number, :date), "''", "can't be empty"),
    (:text, `'a\u0000'`, "isn't valid text"),
    (:number, each("'1.5'", "' 1'", "'99999999999999999999'"), "needs a whole number"),
    (:date, each("'2026-02-30'", "'today'"), "needs a date, as in 2026-03-31"),
    (:path, each("''", "'-'", "'a.csv'", "'./a.csv'", `'/a\u0000'`), "must be an absolute path"),
  )
  expect problem_with_default("--new", kind, default) == "the default of --new {problem}"
}

test "a default that isn't a string makes the policy invalid" {
  default = each("null", "20261231", "true", "['1']", "[]", "\{}")
  expect problem_with_default("--new", each(Kind.all), default) is some(reason)
    and reason.contains("default")
}

test "fixed words can't make the tool misread the request" {
  words = each<List<Text>>(["--"], ["--", "ledger"], ["--format"], ["--form"], ["-eo"])
  expect parse(with_fixed_words(words)) fails InvalidPolicy { .. }
}

test "a fixed word can't spell a described option" {
  (word, name) = each(
    ("--format", "--format"),
    ("--form=", "--format"),
    ("--sin=2026-01-01", "--from"),
    ("--f", "--from"),
    ("--encrypt=no", "--encrypt"),
    ("-n5", "--limit"),
    ("-eé", "--encrypt"),
    ("-c", "--customer-names"),
  )
  reason = "the command's \"{word}\" spells the option {name}"
  expect parse(with_fixed_words([word, "monthly"])) fails InvalidPolicy { reason }
}

test "other fixed words are accepted" {
  word = each("--quiet", "--formatter=plain", "--x=--format", "format", "-ve", "-é", "-", "")
  expect parse(with_fixed_words([word])).command[1..] == [word]
}

test "a damaged policy doesn't panic" (position: u16, byte: u8) {
  var source = copy example
  source[Int(position) % source.size] = byte
  _ = parse(source) catch _ { return }
}
