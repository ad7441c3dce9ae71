// What a policy means. The claims in decisions.stet and clauses.stet compare the code with this, so
// it mustn't call that code.
import time { Date }
import ../clauses { Clause, Dates, Folders, Rule }
import ../real_paths { RealPath }
import ../requests { Argument, Request, Value }

// This leaves the allowances aside.
pub spec fn is_permitted(clauses: [Clause], request: Request) -> Bool {
  (every clause in clauses { not is_broken(clause, request) })
    and every argument in request.arguments { is_approved(argument, clauses, request) }
}

pub spec fn is_in_force(clause: Clause, request: Request) -> Bool {
  condition = clause.when else return true
  any argument in request.arguments {
    argument.name == condition.option
      and (condition.equals is none or (argument.value is :text(text) and condition.equals == text))
  }
}

pub spec fn is_approved(argument: Argument, clauses: [Clause], request: Request) -> Bool {
  any clause in clauses {
    is_in_force(clause, request) and approves(clause.rule.value, argument)
  }
}

pub spec fn approves(rule: Rule, argument: Argument) -> Bool {
  match rule {
    :allowed(names) =>
      names.options.has(argument.name) and argument.value is :flag | :text(_) | :number(_)
    :required(_) | :forbidden(_) | :allowance(_) => false
    :one_of(choices) => argument.name == choices.option
    :numbers(numbers) => argument.name == numbers.option
    :dates(dates) => argument.name == dates.from or argument.name == dates.to
    :folders(folders) => argument.name == folders.option
  }
}

pub spec fn is_broken(clause: Clause, request: Request) -> Bool {
  is_in_force(clause, request) and not holds(clause.rule.value, request.arguments)
}

pub spec fn holds(rule: Rule, given: [Argument]) -> Bool {
  match rule {
    :allowed(_) | :allowance(_) => true
    :required(names) => every name in names.options { is_given(name, given) }
    :forbidden(names) => every name in names.options { not is_given(name, given) }
    :one_of(choices) => every each in given {
      if each.name == choices.option { each.value is :text(text) and choices.values.has(text) }
    }
    :numbers(numbers) => every each in given {
      if each.name == numbers.option {
        each.value is :number(n) and numbers.min <= n <= numbers.max
      }
    }
    :dates(dates) => periods_fit(dates, given)
    :folders(folders) => every each in given {
      if each.name == folders.option {
        each.value is :path(path)
          and is_inside(path, folders)
          and is_of_approved_kind(path, folders)
          and (folders.shared or not path.is_exposed)
      }
    }
  }
}

pub spec fn is_given(name: Str, given: [Argument]) -> Bool {
  any each in given { each.name == name }
}

pub spec fn periods_fit(dates: Dates, given: [Argument]) -> Bool {
  is_given(dates.from, given) and is_given(dates.to, given) and every start in given {
    every end in given {
      if start.name == dates.from and end.name == dates.to {
        start.value is :date(first)
          and end.value is :date(last)
          and (first <= last or dates.from == dates.to)
          and span_fits(dates, first, last)
      }
    }
  }
}

pub spec fn span_fits(dates: Dates, first: Date, last: Date) -> Bool {
  days = last.day_number() - first.day_number() + 1
  (any range in dates.ranges { range.first <= first and last <= range.last })
    and days <= (dates.max_days else days)
}

pub spec fn is_inside(path: RealPath, rule: Folders) -> Bool {
  any folder in rule.folders {
    (path.text == folder and path.kind is :folder)
      or path.text.bytes.starts_with(folder.bytes + ['/'])
  }
}

spec fn is_of_approved_kind(path: RealPath, rule: Folders) -> Bool {
  match path.kind {
    :file => true
    :folder => rule.allow_folders
    :special => false
  }
}

pub spec fn is_listed(value: Value, clauses: [Clause]) -> Bool {
  match value {
    :path(path) => any clause in clauses {
      clause.rule.value is :folders(folders)
        and is_inside(path, folders)
        and is_of_approved_kind(path, folders)
    }
    :date(day) => any clause in clauses {
      clause.rule.value is :dates(dates)
        and any range in dates.ranges { range.first <= day <= range.last }
    }
    :flag | :text(_) | :number(_) => true
  }
}
