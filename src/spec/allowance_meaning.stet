// What an allowance means. The claims in allowances.stet compare the code with this, so it mustn't
// call that code.
import ../audit { Draw }
import ../clauses { Allowance, Clause }
import ../ledgers { PastLaunch }
import ../periods { Period }
import ../requests { Request }
import ./clause_meaning { is_given, is_in_force }

// The day numbers of all dates, from 0000-01-01 up to the day after 9999-12-31.
pub const first_day = -719_528
pub const end_of_days = 2_932_897

const micros_per_hour = 3_600_000_000

// With the request counted, a total is above its maximum, or else one of its dates is missing.
pub spec fn is_exceeded(
  clause: Clause,
  request: Request,
  requester: Int,
  launches: [PastLaunch],
  now: Moment,
) -> Bool {
  :allowance(rule) = clause.rule.value else return false
  counted = launches.filter(launch => counts_against(requester, launch, clause.id, rule, now))
  days = count_days(day => is_asked_for(day, rule, request) or was_taken(day, clause.id, counted))
  is_in_force(clause, request)
    and ((rule.from is some(from) and not is_given(from, request.arguments))
      or (rule.to is some(to) and not is_given(to, request.arguments))
      or (rule.max_runs is some(most) and counted.size + 1 > most)
      or (rule.max_days is some(most) and days > most))
}

pub spec fn counts_against(
  requester: Int,
  launch: PastLaunch,
  id: Text,
  rule: Allowance,
  now: Moment,
) -> Bool {
  (any draw in launch.draws { draw.clause == id })
    and now.micros() - launch.time.micros() < rule.within_hours * micros_per_hour
    and (rule.per is :everyone or launch.requester == requester)
}

pub spec fn count_days(is_counted: fn(Int) -> Bool) -> Int {
  range_list(first_day, end_of_days).count(is_counted)
}

// Some date of `from` or `to` is no later than the day, and some is no earlier.
pub spec fn is_asked_for(day: Int, rule: Allowance, request: Request) -> Bool {
  (any each in request.arguments {
    is_end(each.name, rule) and each.value is :date(date) and date.day_number() <= day
  })
    and any each in request.arguments {
      is_end(each.name, rule) and each.value is :date(date) and day <= date.day_number()
    }
}

pub spec fn is_end(option: Text, rule: Allowance) -> Bool {
  option == rule.from or option == rule.to
}

pub spec fn was_taken(day: Int, id: Text, launches: [PastLaunch]) -> Bool {
  any launch in launches { is_in_draws(day, id, launch.draws) }
}

pub spec fn is_in_draws(day: Int, id: Text, draws: [Draw]) -> Bool {
  any draw in draws {
    draw.clause == id and draw.period is some(period) and has_day(period, day)
  }
}

pub spec fn is_covered(day: Int, periods: [Period]) -> Bool {
  any period in periods { has_day(period, day) }
}

pub spec fn has_day(period: Period, day: Int) -> Bool {
  period.first.day_number() <= day <= period.last.day_number()
}
