// What a request draws on a policy's allowances.
import time { Date }
import ./audit { Draw, Period }
import ./clauses { Allowance, Clause }
import ./requests { Request }

// There's one for each allowance that's in force.
pub fn draws_for(policy: [Clause], request: Request) -> List<Draw> {
  var draws = List<Draw>()
  for clause in policy {
    if clause.rule.value is :allowance(rule) and clause.applies_to(request) {
      draws.push(Draw { clause: clause.id, period: period_of(rule, request) })
    }
  }

  draws
}

// It's from the earliest date to the latest, whichever of the two options gives them.
fn period_of(rule: Allowance, request: Request) -> Period? {
  var found: Period? = none
  for argument in request.arguments {
    if (argument.name == rule.from or argument.name == rule.to) and argument.value is :date(day) {
      so_far = found else Period { first: day, last: day }
      found = Period { first: min(so_far.first, day), last: max(so_far.last, day) }
    }
  }

  found
}
