// The clauses that reviewers write, and what each asks of a request.
import format { Flat }
import json { Json }
import time { Date }
import ./periods { Period, period_of }
import ./real_paths { PathKind, RealPath }
import ./requests { Argument, Request, Value }
import ./spec/clause_meaning

pub data Clause is Json { id: Text, when: Condition? = none, rule: Flat<Rule> }

// It's met if the option is given, and has this value if there is one.
pub data Condition is Json { option: Text, equals: Text? = none }

pub type Rule =
  | allowed(Names)
  | required(Names)
  | forbidden(Names)
  | one_of(Choices)
  | numbers(Numbers)
  | dates(Dates)
  | folders(Folders)
  | allowance(Allowance)

pub Rule is Json { tag = :member("rule") }

pub data Names { options: List<Text> }
pub data Choices { option: Text, values: List<Text> }
pub data Numbers { option: Text, min: Int, max: Int }

// `from` and `to` are the options that give a period's first and last days. They may be the same.
pub data Dates { from: Text, to: Text, ranges: List<DateRange>, max_days: Int? = none }

// A range as a policy writes it. Unlike a Period it may be backward, so that reading the policy can
// report that with the clause's id.
pub data DateRange { first: Date, last: Date }

// With `shared`, the reviewers accept that other users can write in the folders. With
// `allow_folders`, they accept that the tool is given a folder.
pub data Folders {
  option: Text,
  folders: List<Text>,
  shared: Bool = false,
  allow_folders: Bool = false,
}

// A limit on what launches may take in all, within a window that ends now. `from` and `to` are the
// options whose dates count toward `max_days`.
pub data Allowance {
  within_hours: Positive,
  max_runs: Positive? = none,
  max_days: Positive? = none,
  from: Text? = none,
  to: Text? = none,
  per: Sharing = :requester,
}

pub type Positive = Int where it > 0, "must be above 0"
pub type Sharing = requester | everyone

pub fn Clause.applies_to(self, request: Request) -> Bool {
  claim result == clause_meaning.is_in_force(self, request)

  condition = @when else return true
  request.arguments.any(argument => condition.is_met_by(argument))
}

fn Condition.is_met_by(self, argument: Argument) -> Bool {
  if argument.name != @option { return false }
  wanted = @equals else return true
  argument.value is :text(text) and text == wanted
}

// Whether this rule, if it holds, is an approval of the argument. There's no approving any date or
// any path at all.
pub fn Rule.covers(self, argument: Argument) -> Bool {
  claim result == clause_meaning.approves(self, argument)

  match self {
    :allowed(rule) => rule.options.has(argument.name) and argument.value is not :date(_) | :path(_)
    :required(_) | :forbidden(_) | :allowance(_) => false
    :one_of(rule) => rule.option == argument.name
    :numbers(rule) => rule.option == argument.name
    :dates(rule) => rule.from == argument.name or rule.to == argument.name
    :folders(rule) => rule.option == argument.name
  }
}

// Says how the request breaks this rule, or returns none if it doesn't.
pub fn Rule.objection(self, request: Request) -> Text? {
  claim (result is none) == clause_meaning.holds(self, request.arguments)

  match self {
    :allowed(_) => none
    :required(rule) => "{try rule.options.first_where(name => not request.has(name))} is required"
    :forbidden(rule) => "{try rule.options.first_where(name => request.has(name))} is forbidden"
    :one_of(rule) => {
      misfit = try first_misfit(request, rule.option, value => rule.accepts(value))
      "{misfit.description()} isn't one of {rule.values.join(", ")}"
    }
    :numbers(rule) => {
      misfit = try first_misfit(request, rule.option, value => rule.accepts(value))
      "{misfit.description()} isn't from {rule.min} to {rule.max}"
    }
    :dates(rule) => rule.objection(request)
    :folders(rule) => rule.objection(request)
    :allowance(_) => none  // It depends on the log, and is judged after all the others.
  }
}

fn first_misfit(request: Request, option: Str, fits: fn(Value) -> Bool) -> Argument? {
  request.arguments.first_where(argument => argument.name == option and not fits(argument.value))
}

fn Choices.accepts(self, value: Value) -> Bool { value is :text(text) and @values.has(text) }
fn Numbers.accepts(self, value: Value) -> Bool { value is :number(n) and @min <= n <= @max }

fn Dates.objection(self, request: Request) -> Text? {
  claim (result is none) == clause_meaning.periods_fit(self, request.arguments)

  // Without one of its ends, the period would be whatever the tool chooses.
  if not request.has(@from) { return "{@from} is required" }
  if not request.has(@to) { return "{@to} is required" }

  (some(starts), some(ends)) = (
    period_if_all_dates(request, @from),
    period_if_all_dates(request, @to),
  ) else return "{@from} and {@to} have to be dates"
  if @from != @to and starts.last > ends.first {
    return "{starts.last} to {ends.first} ends before it begins"
  }

  @period_objection(starts.first, ends.last)
}

// An option's earliest and latest dates, or none if it has no value or one that isn't a date.
fn period_if_all_dates(request: Request, option: Text) -> Period? {
  claim (result is not none)
    == (request.has(option)
      and every each in request.arguments { each.name != option or each.value is :date(_) })

  has_other_kind = request.arguments.any(each => each.value is not :date(_) and each.name == option)
  if has_other_kind { none } else { period_of(request, option) }
}

fn Dates.period_objection(self, first: Date, last: Date) -> Text? {
  claim (result is none) == clause_meaning.span_fits(self, first, last)

  if not @ranges.any(range => range.first <= first and last <= range.last) {
    return "{first} to {last} isn't within an approved range"
  }

  if @max_days is some(most) and last.day_number() - first.day_number() >= most {
    return "{first} to {last} is longer than {most} days"
  }

  none
}

fn Folders.objection(self, request: Request) -> Text? {
  outside = first_misfit(request, @option, value => value is :path(path) and @accepts_place(path))
  if outside is some(misfit) {
    return "{misfit.description()} is outside the approved folders"
  }

  odd = first_misfit(request, @option, value => value is :path(path) and @accepts_kind(path.kind))
  if odd is some(misfit) {
    wanted = if @allow_folders { "a regular file or a folder" } else { "a regular file" }
    return "{misfit.description()} isn't {wanted}"
  }

  if @shared { return none }
  exposed =
    try first_misfit(request, @option, value => value is :path(path) and not path.is_exposed)
  "{exposed.description()} is in a folder that other users can change"
}

fn Folders.accepts_kind(self, kind: PathKind) -> Bool {
  kind is :file or (kind is :folder and @allow_folders)
}

// Whether a request's path may lead here. A file that takes the place of an approved folder isn't
// in it.
fn Folders.accepts_place(self, path: RealPath) -> Bool {
  @folders.any(
    folder => is_within(path.text, folder) and (path.text != folder or path.kind is :folder)
  )
}

// Whether the path begins with the names of an approved folder, whatever is or isn't on the disk.
pub fn Folders.lists_prefix_of(self, path: Str) -> Bool {
  @folders.any(folder => is_within(path, folder))
}

// This compares only text, so it says where a path leads only if that's a real path.
fn is_within(path: Str, folder: Str) -> Bool {
  path.starts_with(folder) and (path.size == folder.size or path[folder.size] == '/')
}
