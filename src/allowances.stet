// What a request draws on a policy's allowances, how much of them is used, and whether it fits.
import printf
import time { Date }
import ./audit { Draw, Period }
import ./clauses { Allowance, Clause }
import ./ledger { Drawing }
import ./refusals { Refusal }
import ./requests { Request }

pub fn any_in_force(policy: [Clause], request: Request) -> Bool {
  policy.any(clause => clause.rule.value is :allowance(_) and clause.applies_to(request))
}

// There's one for each allowance that's in force.
pub fn draws_for(policy: [Clause], request: Request) -> List<Draw> {
  var draws = List<Draw>()
  for clause in policy {
    if clause.rule.value is :allowance(rule) and clause.applies_to(request) {
      draws.push(Draw { clause: clause.id, period: period_of(rule, request) })
    }
  }

  draws
}

// It's from the earliest date to the latest, whichever of the two options gives them.
fn period_of(rule: Allowance, request: Request) -> Period? {
  var found: Period? = none
  for argument in request.arguments {
    if (argument.name == rule.from or argument.name == rule.to) and argument.value is :date(day) {
      so_far = found else Period { first: day, last: day }
      found = Period { first: min(so_far.first, day), last: max(so_far.last, day) }
    }
  }

  found
}

// What some launches have taken of one allowance.
type Used { runs: Int = 0, periods: List<Period> = [] }

fn Used.add(edit self, id: Text, draws: [Draw]) {
  @runs += 1
  for draw in draws {
    if draw.clause == id and draw.period is some(period) { @periods.push(period) }
  }
}

// A time in the future is 0 hours old or less.
fn is_counted(drawing: Drawing, id: Text, rule: Allowance, now: Moment) -> Bool {
  (now - drawing.time) / 1h < rule.within_hours and drawing.draws.any(draw => draw.clause == id)
}

// Whose allowance a requester draws on. That's none if everyone shares it.
fn account_of(requester: Int, rule: Allowance) -> Int? {
  if rule.per is :everyone { none } else { requester }
}

// A day counts once, however many of the periods cover it.
fn days_in(take periods: List<Period>) -> Int {
  periods.sort_by_int(period => period.first.day_number())
  var days = 0, counted_up_to = Int.min_value()
  for period in periods {
    first_new = max(counted_up_to, period.first.day_number())
    counted_up_to = max(counted_up_to, period.last.day_number() + 1)
    days += counted_up_to - first_new
  }

  days
}

// Names the first allowance that the request would break, after the launches in `drawings`.
pub fn find_refusal(
  policy: [Clause],
  request: Request,
  requester: Int,
  drawings: [Drawing],
  now: Moment,
) -> Refusal? {
  for clause in policy {
    :allowance(rule) = clause.rule.value else continue
    if not clause.applies_to(request) { continue }
    if objection(rule, request, used_by(requester, clause.id, rule, drawings, now))
        is some(reason) {
      return Refusal { clause: clause.id, reason }
    }
  }

  none
}

fn used_by(requester: Int, id: Text, rule: Allowance, drawings: [Drawing], now: Moment) -> Used {
  account = account_of(requester, rule)
  var used = Used {}
  for drawing in drawings {
    if account_of(drawing.requester, rule) == account and is_counted(drawing, id, rule, now) {
      used.add(id, drawing.draws)
    }
  }

  used
}

fn objection(rule: Allowance, request: Request, used: Used) -> Text? {
  // Without one of its ends, the period would be whatever the tool chooses.
  if rule.from is some(from) and not request.has(from) { return "{from} is required" }
  if rule.to is some(to) and not request.has(to) { return "{to} is required" }

  if rule.max_runs is some(most) and used.runs >= most {
    return "{used.runs + 1} of {most} runs within {rule.within_hours} hours"
  }

  most = try rule.max_days
  period = period_of(rule, request) else panic("a policy's from and to are date options")
  days = days_in(used.periods + [period])
  if days > most { "{days} of {most} days within {rule.within_hours} hours" } else { none }
}

// Has a line for each allowance and account with a launch that counts.
pub fn usage(policy: [Clause], drawings: [Drawing], now: Moment) -> List<Text> {
  var lines = List<Text>()
  for clause in policy {
    :allowance(rule) = clause.rule.value else continue
    var accounts = Map<Int?, Used>()
    for drawing in drawings {
      if not is_counted(drawing, clause.id, rule, now) { continue }
      edit used = accounts.get_or_insert(account_of(drawing.requester, rule), Used {})
      used.add(clause.id, drawing.draws)
    }

    id = printf.replace_control_chars(clause.id)
    for account in accounts.keys().sorted_by(user => user else 0) {
      who: Text = if account is some(user) { "user {user}" } else { "everyone" }
      lines.push("{id} {who}: {accounts[account].description(rule)}")
    }
  }

  lines
}

fn Used.description(self, rule: Allowance) -> Text {
  var parts = List<Text>()
  if rule.max_runs is some(most) { parts.push("{@runs} of {most} runs") }
  if rule.max_days is some(most) { parts.push("{days_in(@periods)} of {most} days") }
  parts.join(", ")
}
