// A request with its spelling taken away. The policy judges this form, and the tool is given it.
import system
import time { Date }
import ./options { Option, Use, is_operand, scan, texts_by_option }
import ./real_paths { RealPath, Unresolved }
import ./refusals { Refusal, StandingClause }
import ./proofs/rewriting
import ./proofs/well_formed
import ./spec/command_line_meaning { is_well_described }
import ./spec/request_meaning {
  arguments_for, arguments_of, is_read_as, or_default, or_defaults, plain_text, value_of, word_for,
  words_for,
}

pub type Value = flag | text(Text) | number(Int) | date(Date) | path(RealPath)

// `name` is the option's own name, and never an alias.
pub data Argument { name: Text, value: Value }

// The arguments are in the order of the tool's description. Those of a repeated option stay in the
// order they were given, which may matter to the tool.
pub data Request { arguments: List<Argument> }

// Where each path in a request leads, by its text as it was typed.
pub type Places = Map<Text, Place>
pub type Place = found(RealPath) | lost(Unresolved)

pub fn parse(
  description: [Option],
  words: [Text],
  resolve: fn(Str) -> RealPath fails Unresolved,
) -> Request {
  // Whatever is read can be written out again, so that the tool reads it the same way.
  claim if succeeds and is_well_described(description) {
    is_read_as(description, words_for(result.arguments), result.arguments)
  }

  found = with_defaults(description, scan(description, words))
  places = look_up(description, found, resolve)
  request = request_for(description, found, places)
  proof if is_well_described(description) {
    well_formed.requests_can_be_written(description, words, places)
    rewriting.words_are_read_back(description, request.arguments)
  }

  request
}

// From here on a default is like a value that was typed, so it's resolved and judged as one.
fn with_defaults(description: [Option], take found: List<Use>) -> List<Use> {
  spec typed = texts_by_option(old found, description.size)
  claim texts_by_option(result, description.size) == or_defaults(description, typed)

  for at, option in description {
    invariant every other, texts in texts_by_option(found, description.size) {
      texts == if other < at { or_default(description[other], typed[other]) } else { typed[other] }
    }

    if option.default is some(text) and not found.any(use => use.option == at) {
      found.push(Use { option: at, text })
    }
  }

  found
}

fn look_up(
  description: [Option],
  found: [Use],
  resolve: fn(Str) -> RealPath fails Unresolved,
) -> Places {
  var places = Places()
  for use in found {
    if description[use.option].kind is :path and not places.has(use.text) {
      places[use.text] = Place.found(resolve(use.text)) catch e { :lost(e) }
    }
  }

  places
}

fn request_for(description: [Option], found: [Use], places: Places) -> Request {
  spec texts = texts_by_option(found, description.size)
  claim arguments_of(description, texts, places, description.size)
    == if succeeds { result.arguments } else { none }

  var arguments = List<Argument>()
  for at, option in description {
    invariant arguments_of(description, texts, places, at) == arguments

    given = found.filter(use => use.option == at).map(use => use.text)
    arguments.append(parse_option(option, given, places))
  }

  Request { arguments }
}

fn parse_option(option: Option, texts: [Text], places: Places) -> List<Argument> {
  claim arguments_for(option, texts, places) == if succeeds { result } else { none }

  var arguments = List<Argument>()
  for at, text in texts {
    invariant arguments_for(option, texts[..at], places) == arguments

    argument = Argument { name: option.name, value: parse_value(option, text, places) }
    if option.repeats or arguments.is_empty() {
      arguments.push(argument)
    } else if arguments[0] != argument {
      fail StandingClause.conflicting_values.refusal("{option.name} has two different values")
    }
  }

  arguments
}

pub fn parse_value(option: Option, text: Str, places: Places) -> Value {
  claim value_of(option.kind, text, places) == if succeeds { result } else { none }

  // Many tools take an empty filter for no filter.
  if option.kind is not :flag and text.is_empty() { fail bad_value(option, "can't be empty") }
  if not is_exact_word(text) { fail bad_value(option, "isn't valid text") }

  match option.kind {
    :flag => :flag
    :text => :text(text)
    :number => :number(text.to_int() else fail bad_value(option, "needs a whole number"))
    :date => :date(parse_date(text) else fail bad_value(option, "needs a date, as in 2026-03-31"))
    :path => {
      if text == "-" {
        fail bad_value(option, "needs a path, and not a standard stream")
      }

      path = match places[text] {
        :found(real) => real
        :lost(e) => fail bad_path(option, e.reason)
      }

      if not is_exact_word(path.text) { fail bad_value(option, "isn't valid text") }
      :path(path)
    }
  }
}

fn bad_value(option: Option, problem: Str) -> Refusal {
  StandingClause.bad_value.refusal("{option.name} {problem}")
}

fn bad_path(option: Option, problem: Str) -> Refusal {
  Refusal {
    ..StandingClause.bad_path.refusal("{option.name}: {problem}"),
    path_option: option.name,
  }
}

// Whether a program that's given this text gets the same bytes that the log shows. It doesn't if
// the text has a NUL, or a character that stands in for a byte that wasn't UTF-8.
pub fn is_exact_word(text: Str) -> Bool {
  not text.has(0) and system.raw_name_bytes(text) == text.bytes
}

// Reads 2026-03-31 or 20260331.
fn parse_date(text: Str) -> Date? {
  if text.size == 8 and text.parse_digits(10) is some(digits) {
    return Date.of(Int(digits / 10_000), Int(digits / 100 % 100), Int(digits % 100))
  }

  Date.parse(text)
}

pub fn Request.has(self, name: Str) -> Bool { @arguments.any(argument => argument.name == name) }

// For messages.
pub fn Argument.description(self) -> Text { "{@name} {@value.spelling()}" }

fn Value.spelling(self) -> Text {
  claim result == plain_text(self)

  match self {
    :flag => ""
    :text(text) => text
    :number(number) => "{number}"
    :date(date) => "{date}"
    :path(path) => path.text
  }
}

// A value is joined to its option, so that the tool can't take it for another option.
fn Argument.word(self) -> Text {
  claim result == word_for(self)

  if is_operand(@name) { return @value.spelling() }
  separator = if @name.starts_with("--") and @value is not :flag { "=" } else { "" }
  "{@name}{separator}{@value.spelling()}"
}

// The one way that this request is written for the tool.
pub fn Request.words(self) -> List<Text> {
  claim result == words_for(@arguments)

  named = @arguments.filter(each => not is_operand(each.name)).map(each => each.word())
  operands = @arguments.filter(each => is_operand(each.name)).map(each => each.word())
  if operands.is_empty() { named } else { named + ["--"] + operands }
}
