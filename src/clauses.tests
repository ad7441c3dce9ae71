import ./samples { sample_request }

fn objection_to(rule: Str, line: Str) -> Text? {
  json.decode_strict<Rule>(rule).objection(sample_request(line))
}

test "options can be required or forbidden" {
  required = `{"rule": "required", "options": ["--names", "--encrypt"]}`
  expect objection_to(required, "--names --encrypt") is none
  expect objection_to(required, "--names") == "--encrypt is required"

  forbidden = required.replace("required", "forbidden")
  expect objection_to(forbidden, "--limit 1") is none
  expect objection_to(forbidden, "--encrypt") == "--encrypt is forbidden"
}

test "a choice has to match exactly" {
  rule = `{"rule": "one_of", "option": "--format", "values": ["csv", "json"]}`
  expect objection_to(rule, each("", "--format json")) is none
  expect objection_to(rule, "--format CSV") == "--format CSV isn't one of csv, json"
}

test "a range of numbers includes its ends" {
  rule = `{"rule": "numbers", "option": "--limit", "min": 1, "max": 9}`
  expect objection_to(rule, each("--limit 1", "--limit 9")) is none
  expect objection_to(rule, "--limit 0") == "--limit 0 isn't from 1 to 9"
  expect objection_to(rule, "--limit 10") == "--limit 10 isn't from 1 to 9"
}

const ranges =
  `[{"first":"2026-01-01","last":"2026-03-31"},{"first":"2026-04-02","last":"2026-04-30"}]`

test "a period lies within one range, and isn't too long" {
  rule =
    `{"rule": "dates", "from": "--from", "to": "--to", "max_days": 31, "ranges": ` + ranges + "}"
  (first, last, problem) = each(
    ("2026-01-01", "2026-01-31", ""),
    ("2026-04-30", "2026-04-30", ""),
    ("2026-01-01", "2026-02-01", "is longer than 31 days"),
    ("2026-01-02", "2026-01-01", "ends before it begins"),
    ("2025-12-31", "2026-01-01", "isn't within an approved range"),
    ("2026-03-31", "2026-04-02", "isn't within an approved range"),
    ("2026-04-30", "9999-12-31", "isn't within an approved range"),
  )
  objection = objection_to(rule, "--from {first} --to {last}")
  if problem == "" {
    expect objection is none
  } else {
    expect objection == "{first} to {last} {problem}"
  }

  expect objection_to(rule, "--from {first}") == "--to is required"
  expect objection_to(rule, "") == "--from is required"
}

test "one option can give both ends of a period" {
  rule = `{"rule": "dates", "from": "--day", "to": "--day", "ranges": ` + ranges + "}"
  expect objection_to(rule, "--day 2026-03-01 --day 2026-01-01") is none
  expect objection_to(rule, "--day 2026-03-01 --day 2026-04-01") is not none
}

test "each path has to be in a folder, and not just begin with its name" {
  rule = `{"rule": "folders", "option": "FILE", "folders": ["/a/out", "/b"]}`
  expect objection_to(rule, "/a/out/x/y /b/z") is none
  path = each("/a/outside", "/a/out", "/a", "/", "/c/a/out")
  expect objection_to(rule, "/b/z {path}") == "FILE {path} is outside the approved folders"
}

test "a folder needs allow_folders, which is independent of shared, and nothing special passes" {
  (shared, allow_folders) = (each(false, true), each(false, true))
  rule = Rule.folders(Folders { option: "FILE", folders: ["/folder"], shared, allow_folders })
  expect rule.objection(sample_request("/folder/file")) is none
  expect (rule.objection(sample_request(each("/folder", "/folder/folder"))) is none)
    == allow_folders
  expect (rule.objection(sample_request("/folder/exposed-folder")) is none)
    == (allow_folders and shared)

  wanted = if allow_folders { "a regular file or a folder" } else { "a regular file" }
  expect rule.objection(sample_request("/folder/special")) == "FILE /folder/special isn't {wanted}"
}

test "an exposed path needs a folder that's approved as shared" {
  rule = `{"rule": "folders", "option": "FILE", "folders": ["/b"]}`
  expect objection_to(rule, "/b/exposed")
    == "FILE /b/exposed is in a folder that other users can change"
  expect objection_to(rule.replace("}", `, "shared": true}`), "/b/exposed") is none
}

test "a clause applies when its condition is met" {
  clause = json.decode_strict<Clause>(
    `{"id": "1", "when": {"option": "--format", "equals": "csv"}, "rule": "allowed", "options": []}`
  )
  expect clause.applies_to(sample_request("--format csv"))
  expect not clause.applies_to(sample_request(each("", "--format json")))
}
