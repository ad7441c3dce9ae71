// The stretch of days that a request's dates cover.
import time { Date }
import ./requests { Argument, Request }

pub data Period { first: Date, last: Date } where first <= last

// From the earliest date to the latest, whichever of the two options gives them. It's none if
// neither gives a date.
pub fn period_of(request: Request, option: Text?, other_option: Text? = none) -> Period? {
  claim is_span_of(result, request.arguments, option, other_option)

  var found: Period? = none
  for argument in request.arguments {
    if (argument.name == option or argument.name == other_option) and argument.value is :date(day) {
      so_far = found else Period { first: day, last: day }
      found = Period { first: min(so_far.first, day), last: max(so_far.last, day) }
    }
  }

  found
}

spec fn is_span_of(found: Period?, given: [Argument], one: Text?, other: Text?) -> Bool {
  (every each in given {
    if is_either(each, one, other) and each.value is :date(day) {
      found is some(period) and period.first <= day <= period.last
    }
  })
    and if found is some(period) {
      (any each in given {
        is_either(each, one, other) and each.value == :date(period.first)
      })
        and any each in given {
          is_either(each, one, other) and each.value == :date(period.last)
        }
    }
}

spec fn is_either(argument: Argument, one: Text?, other: Text?) -> Bool {
  argument.name == one or argument.name == other
}
