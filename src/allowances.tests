import format { Flat }
import json
import time { Date }
import ./clauses { Rule, Sharing }
import ./samples { sample_request }

const by_days = "'max_days': 100, 'from': '--from', 'to': '--to'"

// An allowance for 24 hours, with these other fields.
fn allowance(id: Str, fields: Str) -> Clause {
  members = "'id': '{id}', 'rule': 'allowance', 'within_hours': 24, {fields}".replace("'", `"`)
  json.decode_strict<Clause>(`{` + members + "}")
}

// Both dates are in 2026, and are written as 03-31.
fn period(first: Str, last: Str) -> Period { Period { first: date(first), last: date(last) } }
fn date(day: Str) -> Date { Date.parse("2026-{day}") else panic("not a date") }

test "a request draws on each allowance that's in force" {
  clauses = [
    allowance("8", "'when': \{'option': '--names'}, {by_days}"),
    allowance("9", "'max_runs': 3"),
  ]
  march = "--from 2026-03-01 --to 2026-03-31"
  expect draws_for(clauses, sample_request(march)) == [Draw { clause: "9" }]
  expect draws_for(clauses, sample_request("--names {march}"))
    == [Draw { clause: "8", period: period("03-01", "03-31") }, Draw { clause: "9" }]
}

test "a period runs from the earliest date to the latest, in whatever order they come" {
  (from, to, line) = each(
    ("--from", "--to", "--from 2026-03-31 --to 2026-03-01 --day 2026-09-09"),
    ("--day", "--day", "--day 2026-03-09 --day 2026-03-31 --day 2026-03-01"),
    ("--day", "--to", "--day 2026-03-31 --day 2026-03-01 --to 2026-03-09"),
  )
  clauses = [allowance("8", "'max_days': 1, 'from': '{from}', 'to': '{to}'")]
  expect draws_for(clauses, sample_request(line))[0].period == period("03-01", "03-31")
}

test "days are counted as a set of them would be" (spans: List<(u8, u8)>) {
  var periods = List<Period>(), days = Set<Int>()
  for (start, length) in spans {
    (first, last) = (Int(start) - 100, Int(start) - 100 + length % 16)
    periods.push(Period { first: Date.from_day_number(first), last: Date.from_day_number(last) })
    for day in first..=last { days.add(day) }
  }

  expect days_in(periods) == days.size
}

const now = Moment.from_seconds(1_800_000_000)

// A launch that drew on one allowance, this long ago.
fn past_launch(id: Str, requester: Int, age: Duration = 0s, period: Period? = none) -> PastLaunch {
  PastLaunch { time: now - age, requester, draws: [Draw { clause: id, period }] }
}

test "usage is in the policy's order and then by user, and shows only the clause's limits" {
  clauses = [
    allowance("9", "'max_runs': 20, 'per': 'everyone'"),
    allowance("unused", "'max_runs': 1"),
    allowance("8", "'max_runs': 3, {by_days}"),
    allowance(`a b\n`, by_days),
  ]
  launches = [
    past_launch("8", 1001, period: period("01-01", "02-28")),
    past_launch("8", 999),  // This was before the clause had max_days.
    past_launch("8", 1001, period: period("02-01", "03-31")),
    past_launch("9", 1001, period: period("01-01", "12-31")),
    past_launch("9", 999),
    past_launch("a b\n", 0, period: period("01-01", "01-01")),
    past_launch("removed", 1001),
  ]
  expect usage(clauses, launches, now) == [
    "9 everyone: 2 of 20 runs",
    "8 user 999: 1 of 3 runs, 0 of 100 days",
    "8 user 1001: 2 of 3 runs, 90 of 100 days",
    "a b\u{fffd} user 0: 1 of 100 days",
  ]
}

test "a launch counts until its hours have passed, and if it's in the future" {
  (age, lines) = each((24h, 0), (24h - 1us, 1), (0s, 1), (-1us, 1), (-24h, 1), (-9_000_000h, 1))
  expect usage([allowance("8", "'max_runs': 1")], [past_launch("8", 0, age)], now).size == lines
}

test "the longest window doesn't overflow" {
  rule = Allowance { within_hours: Int.max_value(), max_runs: 1 }
  expect is_counted(past_launch("8", 0, age: 9_000_000h), "8", rule, now)
}

// The refusal of user 1001's request, as "CLAUSE: REASON".
fn refusal_of(line: Str, clauses: [Clause], launches: [PastLaunch] = []) -> Text? {
  refusal = try find_refusal(clauses, sample_request(line), 1001, launches, now)
  "{refusal.clause}: {refusal.reason}"
}

test "a total may reach its maximum, and a refusal gives the runs if both are over" {
  clauses = [allowance("8", "'max_runs': 2, {by_days}")]
  quarter = past_launch("8", 1001, period: period("01-01", "03-31"))
  expect refusal_of("--from 2026-03-01 --to 2026-04-10", clauses, [quarter]) is none

  longer = "--from 2026-03-01 --to 2026-04-11"
  expect refusal_of(longer, clauses, [quarter]) == "8: 101 of 100 days within 24 hours"
  expect refusal_of(longer, clauses, [quarter, quarter]) == "8: 3 of 2 runs within 24 hours"
  expect refusal_of("--from 0000-01-01 --to 9999-12-31", clauses)
    == "8: 3652425 of 100 days within 24 hours"
}

test "only my own recent launches count against me, unless the allowance is everyone's" {
  launches = [past_launch("8", 1002), past_launch("8", 1001, age: 24h), past_launch("9", 1001)]
  expect refusal_of("", [allowance("8", "'max_runs': 1")], launches) is none
  expect refusal_of("", [allowance("8", "'max_runs': 1, 'per': 'everyone'")], launches)
    == "8: 2 of 1 runs within 24 hours"
}

test "the first allowance that's in force and broken is named, and each needs both its dates" {
  clauses = [
    allowance("b", "'when': \{'option': '--names'}, 'max_runs': 1"),
    allowance("a", "'max_runs': 1, {by_days}"),
  ]
  launches = [past_launch("a", 1001), past_launch("b", 1001)]
  expect refusal_of("--names", clauses, launches) == "b: 2 of 1 runs within 24 hours"
  expect refusal_of(each("", "--to 2026-01-01"), clauses, launches) == "a: --from is required"
  expect refusal_of("--from 2026-01-01", clauses, launches) == "a: --to is required"
}

type Small = Int where 0 <= it <= 5

// A request for some days of January, which comes this many hours after the one before it.
data Attempt { hours_later: Small, is_other_user: Bool, from: Small, to: Small }

test "however requests are split up, one is refused just if it would take someone over" (
  attempts: List<Attempt>,
  is_shared: Bool,
) {
  per: Sharing = if is_shared { :everyone } else { :requester }
  rule = Allowance { within_hours: 6, max_runs: 3, max_days: 4, from: "--from", to: "--to", per }
  clauses = [Clause { id: "8", rule: Flat(Rule.allowance(rule)) }]
  var launches = List<PastLaunch>(), permitted = List<(Int, Attempt)>(), hour = 0
  for attempt in attempts {
    hour += attempt.hours_later
    var runs = 0, days = Set<Int>()
    for (at_hour, taken) in permitted + [(hour, attempt)] {
      if hour - at_hour >= 6 { continue }
      if not is_shared and taken.is_other_user != attempt.is_other_user { continue }
      runs += 1
      for day in min(taken.from, taken.to)..=max(taken.from, taken.to) { days.add(day) }
    }

    request = sample_request("--from 2026011{attempt.from} --to 2026-01-1{attempt.to}")
    requester = if attempt.is_other_user { 1002 } else { 1001 }
    time = now + 1h * hour
    reason = find_refusal(clauses, request, requester, launches, time)?.reason
    if runs > 3 {
      expect reason == "{runs} of 3 runs within 6 hours"
    } else if days.size > 4 {
      expect reason == "{days.size} of 4 days within 6 hours"
    } else {
      expect reason is none
      permitted.push((hour, attempt))
      launches.push(PastLaunch { time, requester, draws: draws_for(clauses, request) })
    }
  }
}
