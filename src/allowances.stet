// What a request draws on a policy's allowances, how much of them is used, and whether it fits.
import printf
import ./audit { Draw }
import ./clauses { Allowance, Clause }
import ./ledgers { PastLaunch }
import ./periods { Period, period_of }
import ./refusals { Refusal }
import ./requests { Request }
import ./spec/allowance_meaning {
  count_days, counts_against, end_of_days, first_day, has_day, is_asked_for, is_covered,
  is_in_draws, is_exceeded, was_taken,
}
import ./spec/clause_meaning { is_in_force }

pub fn any_in_force(clauses: [Clause], request: Request) -> Bool {
  clauses.any(clause => clause.rule.value is :allowance(_) and clause.applies_to(request))
}

// There's one for each allowance that's in force.
pub fn draws_for(clauses: [Clause], request: Request) -> List<Draw> {
  // The launch will count for just the allowances, and the days, that it was judged by.
  claim every clause in clauses {
    if clause.rule.value is :allowance(rule) and is_in_force(clause, request) {
      any draw in result { is_draw_for(draw, clause.id, rule, request) }
    }
  }

  claim every draw in result {
    any clause in clauses {
      clause.rule.value is :allowance(rule)
        and is_in_force(clause, request)
        and is_draw_for(draw, clause.id, rule, request)
    }
  }

  var draws = List<Draw>()
  for clause in clauses {
    if clause.rule.value is :allowance(rule) and clause.applies_to(request) {
      draws.push(Draw { clause: clause.id, period: period_asked_for(rule, request) })
    }
  }

  draws
}

spec fn is_draw_for(draw: Draw, id: Text, rule: Allowance, request: Request) -> Bool {
  draw.clause == id and is_period_of(draw.period, rule, request)
}

spec fn is_period_of(period: Period?, rule: Allowance, request: Request) -> Bool {
  every day: Int {
    (period is some(days) and has_day(days, day)) == is_asked_for(day, rule, request)
  }
}

fn period_asked_for(rule: Allowance, request: Request) -> Period? {
  claim is_period_of(result, rule, request)

  period_of(request, rule.from, rule.to)
}

// What some launches have taken of one allowance.
type Used { runs: Int = 0, periods: List<Period> = [] }

fn Used.add(edit self, id: Text, draws: [Draw]) {
  claim @runs == old @runs + 1
  claim every day: Int {
    is_covered(day, @periods) == (is_covered(day, old @periods) or is_in_draws(day, id, draws))
  }

  @runs += 1
  for draw in draws {
    if draw.clause == id and draw.period is some(period) { @periods.push(period) }
  }
}

// A time in the future is 0 hours old or less.
fn is_counted(launch: PastLaunch, id: Text, rule: Allowance, now: Moment) -> Bool {
  (now - launch.time) / 1h < rule.within_hours and launch.draws.any(draw => draw.clause == id)
}

// Whose allowance a requester draws on. That's none if everyone shares it.
fn account_of(requester: Int, rule: Allowance) -> Int? {
  if rule.per is :everyone { none } else { requester }
}

// A day counts once, however many of the periods cover it.
fn days_in(take periods: List<Period>) -> Int {
  claim result == count_days(day => is_covered(day, old periods))

  spec given = periods
  periods.sort_by_int(period => period.first.day_number())

  var days = 0, counted_up_to = first_day
  for at, period in periods {
    invariant every done in periods[..at] { done.last.day_number() < counted_up_to }
    invariant days == days_before(counted_up_to, given)

    first_new = max(counted_up_to, period.first.day_number())
    end = max(counted_up_to, period.last.day_number() + 1)

    // No period covers the gap before this one, and this one covers the rest.
    proof count_stretch(given, counted_up_to, first_new, false)
    proof count_stretch(given, first_new, end, true)
    days += end - first_new
    counted_up_to = end
  }

  proof count_stretch(given, counted_up_to, end_of_days, false)
  days
}

spec fn days_before(end: Int, periods: [Period]) -> Int {
  range_list(first_day, end).count(day => is_covered(day, periods))
}

// A stretch of days that are all covered adds its length, and one with none adds nothing.
proof fn count_stretch(periods: [Period], start: Int, end: Int, are_covered: Bool) {
  require first_day <= start <= end
  require every day in start..end { is_covered(day, periods) == are_covered }
  claim days_before(end, periods)
    == days_before(start, periods) + if are_covered { end - start } else { 0 }
  decreases end - start

  if start < end { count_stretch(periods, start, end - 1, are_covered) }
}

// Names the first allowance that the request would break, after the launches in `launches`.
pub fn find_refusal(
  clauses: [Clause],
  request: Request,
  requester: Int,
  launches: [PastLaunch],
  now: Moment,
) -> Refusal? {
  claim (result is none)
    == every clause in clauses { not is_exceeded(clause, request, requester, launches, now) }
  claim if result is some(refusal) {
    any clause in clauses {
      clause.id == refusal.clause and is_exceeded(clause, request, requester, launches, now)
    }
  }

  for clause in clauses {
    if objection(clause, request, requester, launches, now) is some(reason) {
      return Refusal { clause: clause.id, reason }
    }
  }

  none
}

// Once a launch that was let through is in the log, its requester is still within the allowance.
pub proof fn no_launch_goes_over(
  clause: Clause,
  rule: Allowance,
  request: Request,
  earlier: [PastLaunch],
  launch: PastLaunch,
) {
  require clause.rule.value == :allowance(rule) and is_in_force(clause, request)
  require not is_exceeded(clause, request, launch.requester, earlier, launch.time)
  require every draw in launch.draws {
    draw.clause != clause.id or is_draw_for(draw, clause.id, rule, request)
  }

  spec counted = (earlier + [launch]).filter(
    each => counts_against(launch.requester, each, clause.id, rule, launch.time)
  )
  claim if rule.max_runs is some(most) { counted.size <= most }
  claim if rule.max_days is some(most) {
    count_days(day => was_taken(day, clause.id, counted)) <= most
  }
}

fn used_by(requester: Int, id: Text, rule: Allowance, launches: [PastLaunch], now: Moment) -> Used {
  spec counted = launches.filter(launch => counts_against(requester, launch, id, rule, now))
  claim result.runs == counted.size
  claim every day: Int {
    is_covered(day, result.periods) == was_taken(day, id, counted)
  }

  account = account_of(requester, rule)
  var used = Used {}
  for launch in launches {
    if account_of(launch.requester, rule) == account and is_counted(launch, id, rule, now) {
      used.add(id, launch.draws)
    }
  }

  used
}

fn objection(
  clause: Clause,
  request: Request,
  requester: Int,
  launches: [PastLaunch],
  now: Moment,
) -> Text? {
  claim (result is not none) == is_exceeded(clause, request, requester, launches, now)

  :allowance(rule) = clause.rule.value else return none
  if not clause.applies_to(request) { return none }

  // Without one of its ends, the period would be whatever the tool chooses.
  if rule.from is some(from) and not request.has(from) { return "{from} is required" }
  if rule.to is some(to) and not request.has(to) { return "{to} is required" }

  used = used_by(requester, clause.id, rule, launches, now)
  if rule.max_runs is some(most) and used.runs >= most {
    return "{used.runs + 1} of {most} runs within {rule.within_hours} hours"
  }

  most = try rule.max_days
  period = period_asked_for(rule, request) else panic("a policy's from and to are date options")
  days = days_in(used.periods + [period])
  if days > most { "{days} of {most} days within {rule.within_hours} hours" } else { none }
}

// Has a line for each allowance and account with a launch that counts.
pub fn usage(clauses: [Clause], launches: [PastLaunch], now: Moment) -> List<Text> {
  var lines = List<Text>()
  for clause in clauses {
    :allowance(rule) = clause.rule.value else continue
    var accounts = Map<Int?, Used>()
    for launch in launches {
      if not is_counted(launch, clause.id, rule, now) { continue }
      edit used = accounts.get_or_insert(account_of(launch.requester, rule), Used {})
      used.add(clause.id, launch.draws)
    }

    id = printf.replace_control_chars(clause.id)
    for account in accounts.keys().sorted_by(user => user else 0) {
      who: Text = if account is some(user) { "user {user}" } else { "everyone" }
      lines.push("{id} {who}: {accounts[account].description(rule)}")
    }
  }

  lines
}

fn Used.description(self, rule: Allowance) -> Text {
  var parts = List<Text>()
  if rule.max_runs is some(most) { parts.push("{@runs} of {most} runs") }
  if rule.max_days is some(most) { parts.push("{days_in(@periods)} of {most} days") }
  parts.join(", ")
}
