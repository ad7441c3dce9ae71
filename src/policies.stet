// A policy file. It's read strictly, since a misspelled name could turn a clause off unnoticed.
import json { Json }
import system
import time
import ./clauses { Clause }
import ./options { Kind, Option, is_operand, is_short_letter }
import ./refusals { StandingClause }
import ./requests { is_exact_word }
import ./steering
import ./spec/command_line_meaning { is_well_described, leaves_options_open, spells_no_option }
import ./spec/request_meaning { is_exact, value_of }

pub data Policy is Json {
  command: CommandWords,  // the program, and any arguments that it always gets first
  working_folder: AbsolutePath = "/",
  environment: Map<Text, Word> = Map(),
  umask: Umask = "077",
  time_limit_seconds: time.Seconds,
  log: AbsolutePath,
  options: List<Option>,
  clauses: List<Clause>,
}

pub type Word = Text where is_exact_word(it), "can't be passed to a program"
pub type AbsolutePath = Text where it.starts_with("/"), "must be an absolute path"

pub type CommandWords = List<Word>
  where it.first() is some(program) and program.starts_with("/"), "must begin with an absolute path"

pub type Umask = Text
  where it.size == 3 and it.parse_digits(8) is not none, "must be three octal digits"

pub data InvalidPolicy { reason: Text }

pub InvalidPolicy is Shown {
  fn text(self) -> Text { "invalid policy: {@reason}" }
}

// Reads the policy that was found at `path`, and fails unless it's valid on this machine.
pub fn load(source: [u8], path: Text) -> Policy {
  claim if succeeds { is_well_described(result.options) }
  claim if succeeds { leaves_options_open(result.options, result.command) }
  claim if succeeds { spells_no_option(result.options, result.command) }
  claim if succeeds {
    every option in result.options { has_no_bad_default(option) }
  }

  policy = parse(source)
  steering.rule_out(policy, path)
  policy
}

fn parse(source: [u8]) -> Policy {
  policy = {
    // decode_strict rejects a duplicate too, and says which it is.
    check_no_null(json.parse_with(source, json.Options { allow_duplicates: true }).root())
    json.decode_strict<Policy>(source)
  } catch json.Error(e) {
    fail InvalidPolicy { reason: "{e}" }
  }

  insist(policy.time_limit_seconds > 0s, "time_limit_seconds must be above 0")
  for name, _ in policy.environment {
    insist(name != "" and not name.has('=') and is_exact_word(name), "{name} can't name a variable")
  }

  check_options(policy.options)
  check_fixed_words(policy.options, policy.command)
  var ids = Set.of(StandingClause.all.map(standing => "{standing.id}"))
  for clause in policy.clauses {
    insist(not clause.id.is_blank(), "a clause has no id")
    insist(not ids.has(clause.id), "the clause id {clause.id} is already taken")
    ids.add(clause.id)
    policy.check_clause(clause) catch e {
      fail InvalidPolicy { reason: "clause {clause.id}: {e.reason}" }
    }
  }

  policy
}

// A null would be read as a field that's left out, which could turn a limit off unnoticed.
fn check_no_null(node: json.Node) {
  match node.value() {
    :null => {
      field = node.error("is null").path  // The error's own text would hide the names.
      fail InvalidPolicy { reason: if field == "" { "is null" } else { "\"{field}\": is null" } }
    }
    :list(items) => for item in items { check_no_null(item) }
    :object(members) => for member in members { check_no_null(member.value) }
    else => {}
  }
}

pub fn Policy.log_path(self) -> Path { system.any_path(@log) }

pub fn Policy.umask_bits(self) -> Int { Int(@umask.parse_digits(8) else panic("a Umask is octal")) }

fn insist(holds: Bool, reason: Str) {
  if not holds { fail InvalidPolicy { reason } }
}

fn check_options(described: [Option]) {
  claim if succeeds { is_well_described(described) }
  claim if succeeds {
    every option in described { has_no_bad_default(option) }
  }

  var names = Set<Text>(), has_repeating_operand = false
  for at, option in described {
    invariant every earlier in described[..at] { has_all_names(names, earlier) }

    if is_operand(option.name) {
      insist(option.aliases.is_empty(), "the operand {option.name} can't have aliases")
      insist(option.kind is not :flag, "the operand {option.name} can't be a flag")
      insist(not has_repeating_operand, "only the last operand can repeat")
      has_repeating_operand = option.repeats
    }

    insist(
      is_option_name(option.name) or is_operand_name(option.name),
      "{option.name} isn't a name like -x, --word or WORD",
    )
    for alias in option.aliases {
      insist(is_option_name(alias), "{alias} isn't an alias like -x or --word")
    }

    add_names(edit names, option)
    check_default(option)
  }
}

spec fn has_no_bad_default(option: Option) -> Bool {
  text = option.default else return true
  option.name.starts_with("-") and match option.kind {
    :flag => false
    :path => text.starts_with("/") and is_exact(text)
    :text | :number | :date => value_of(option.kind, text, Map()) is not none
  }
}

fn check_default(option: Option) {
  claim succeeds == has_no_bad_default(option)

  text = option.default else return
  insist(not is_operand(option.name), "the operand {option.name} can't have a default")
  insist(option.kind is not :flag, "the flag {option.name} can't have a default")
  if option.kind is :path {
    // Where it leads can change, so that's left to each request that uses it.
    insist(
      text.starts_with("/") and is_exact_word(text),
      "the default of {option.name} must be an absolute path",
    )
  } else {
    _ = requests.parse_value(option, text, Map()) catch refusal {
      fail InvalidPolicy { reason: "the default of {refusal.reason}" }
    }
  }
}

fn check_fixed_words(described: [Option], command: [Text]) {
  claim if succeeds { leaves_options_open(described, command) }
  claim if succeeds { spells_no_option(described, command) }

  insist(command.all(word => word != "--"), "after the command's --, options would be operands")
  for word in command {
    if described.first_where(option => option.begins(word)) is some(spelled) {
      fail InvalidPolicy { reason: "the command's \"{word}\" spells the option {spelled.name}" }
    }
  }
}

fn add_names(edit names: Set<Text>, option: Option) {
  claim if succeeds {
    has_all_names(names, option)
      and not (old names).has(option.name)
      and every alias in option.aliases { not (old names).has(alias) }
  }

  claim every name in old names { names.has(name) }

  for alias in option.aliases { add_name(edit names, alias) }
  add_name(edit names, option.name)
}

fn add_name(edit names: Set<Text>, name: Text) {
  insist(not names.has(name), "{name} is described twice")
  names.add(name)
}

spec fn has_all_names(names: Set<Text>, option: Option) -> Bool {
  names.has(option.name) and every alias in option.aliases { names.has(alias) }
}

fn is_option_name(name: Str) -> Bool {
  match name.bytes {
    ['-', '-', _, ..] => not name.has('=') and is_exact_word(name)
    ['-', letter] => is_short_letter(letter)
    else => false
  }
}

fn is_operand_name(name: Str) -> Bool { name.get(0) is some('A'..='Z') }

fn Policy.check_clause(self, clause: Clause) {
  if clause.when is some(condition) {
    @check_name(condition.option)
    if condition.equals is some(value) {
      insist(
        @lists_choice(condition.option, value),
        "no one_of clause lists {value} for {condition.option}",
      )
    }
  }

  match clause.rule.value {
    :allowed(rule) | :required(rule) | :forbidden(rule) => for name in rule.options {
      @check_name(name)
    }
    :one_of(rule) => @check_name(rule.option, :text)
    :numbers(rule) => {
      @check_name(rule.option, :number)
      insist(rule.min <= rule.max, "min is above max")
    }
    :dates(rule) => {
      @check_name(rule.from, :date)
      @check_name(rule.to, :date)
      insist(rule.ranges.all(range => range.first <= range.last), "a range ends before it begins")
      if rule.max_days is some(days) { insist(days > 0, "max_days must be above 0") }
    }
    :folders(rule) => {
      @check_name(rule.option, :path)
      for folder in rule.folders {
        insist(is_plain_path(folder), "{folder} must be a plain absolute path, as in /srv/exports")
      }
    }
    :allowance(rule) => {
      has_days = rule.max_days is not none
      insist(has_days or rule.max_runs is not none, "max_runs or max_days is needed")
      for end in [rule.from, rule.to] {
        insist((end is not none) == has_days, "max_days, from and to have to be given together")
        if end is some(name) { @check_name(name, :date) }
      }
    }
  }
}

fn Policy.check_name(self, name: Str, kind: Kind? = none) {
  option = @options.first_where(each => each.name == name)
    else fail InvalidPolicy { reason: "no option has the name {name}" }
  if kind is some(needed) {
    insist(option.kind == needed, "{name} isn't of the kind {needed.name}")
  }
}

fn Policy.lists_choice(self, option: Str, value: Text) -> Bool {
  @clauses.any(clause => {
    clause.rule.value is :one_of(rule) and rule.option == option and rule.values.has(value)
  })
}

// An approved folder is compared as it's written. If we resolved it, whoever could replace it with
// a link would choose what's approved.
fn is_plain_path(path: Str) -> Bool {
  names = path.strip_prefix("/") else return false
  names.split('/').all(name => name is not "" | "." | "..")
}
