import json
import ./samples { sample_request }

const by_days = "'max_days': 100, 'from': '--from', 'to': '--to'"

// An allowance for 24 hours, with these other fields.
fn allowance(id: Str, fields: Str) -> Clause {
  members = "'id': '{id}', 'rule': 'allowance', 'within_hours': 24, {fields}".replace("'", `"`)
  json.decode_strict<Clause>(`{` + members + "}")
}

// Both dates are in 2026, and are written as 03-31.
fn period(first: Str, last: Str) -> Period { Period { first: date(first), last: date(last) } }
fn date(day: Str) -> Date { Date.parse("2026-{day}") else panic("not a date") }

test "a request draws on each allowance that's in force" {
  policy = [
    allowance("8", "'when': \{'option': '--names'}, {by_days}"),
    allowance("9", "'max_runs': 3"),
  ]
  march = "--from 2026-03-01 --to 2026-03-31"
  expect draws_for(policy, sample_request(march)) == [Draw { clause: "9" }]
  expect draws_for(policy, sample_request("--names {march}"))
    == [Draw { clause: "8", period: period("03-01", "03-31") }, Draw { clause: "9" }]
}

test "a period runs from the earliest date to the latest, in whatever order they come" {
  (from, to, line) = each(
    ("--from", "--to", "--from 2026-03-31 --to 2026-03-01 --day 2026-09-09"),
    ("--day", "--day", "--day 2026-03-09 --day 2026-03-31 --day 2026-03-01"),
    ("--day", "--to", "--day 2026-03-31 --day 2026-03-01 --to 2026-03-09"),
  )
  policy = [allowance("8", "'max_days': 1, 'from': '{from}', 'to': '{to}'")]
  expect draws_for(policy, sample_request(line))[0].period == period("03-01", "03-31")
}
