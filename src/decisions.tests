import json
import ./samples { sample_request }

const sample_clauses = [
  `{"id": "1", "rule": "allowed", "options": ["--encrypt", "--day", "FILE"]}`,
  `{"id": "2", "rule": "one_of", "option": "--format", "values": ["csv", "json"]}`,
  `{"id": "3", "when": {"option": "--format", "equals": "csv"}, "rule": "allowed", "options": ["--names"]}`,
  `{"id": "4", "when": {"option": "--names"}, "rule": "required", "options": ["--encrypt"]}`,
  `{"id": "5", "when": {"option": "--limit"}, "rule": "allowance", "within_hours": 1, "max_days": 9, "from": "--from", "to": "--to"}`,
  `{"id": "6", "rule": "allowance", "within_hours": 1, "max_days": 9, "from": "--from", "to": "--to"}`,
]

fn refused_by(line: Str) -> Text? {
  clauses = sample_clauses.map(clause => json.decode_strict<Clause>(clause))
  find_refusal(clauses, sample_request(line))?.clause
}

test "a request is permitted if it's all approved and breaks nothing" {
  expect refused_by(each("", "--format json", "--names --encrypt --format csv")) is none
}

test "a refusal names the first broken clause" {
  expect refused_by("--names --format csv") == "4"
  expect refused_by("--names --format xml") == "2"
}

test "what no clause in force approves is refused" {
  expect refused_by(each("--limit 1", "--names --encrypt --format json")) == "not-approved"
}

test "a date or a path can't just be allowed" {
  expect refused_by(each("--day 2026-01-01", "/etc/passwd")) == "not-approved"
}

test "an allowance approves neither its dates nor its condition" {
  expect refused_by(each("--from 2026-01-01 --to 2026-01-01", "--limit 1")) == "not-approved"
}
