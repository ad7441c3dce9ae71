// What request a command line makes, and how it's written for the tool. The claims in requests.stet
// and candidates.stet compare the code with this, so it mustn't call that code.
import system
import time { Date, date_text, parsed_date }
import ../options { Kind, Option }
import ../requests { Argument, Places, Value }
import ./command_line_meaning { texts_in }

// The request's arguments, or none if it can't be read. Since it goes only by each option's texts,
// the spellings that proofs/spellings.stet proves alike make the same request.
pub spec fn arguments_in(options: [Option], words: [Text], places: Places) -> List<Argument>? {
  arguments_of(options, or_defaults(options, try texts_in(options, words)), places, options.size)
}

// Each option's texts as they were typed, or its default if none was.
pub spec fn or_defaults(options: [Option], typed: [List<Text>]) -> List<List<Text>> {
  range_list(0, options.size).map(at => or_default(options[at], typed.get(at) else []))
}

pub spec fn or_default(option: Option, typed: List<Text>) -> List<Text> {
  if typed.is_empty() and option.default is some(text) { [text] } else { typed }
}

// The arguments of the first `count` options.
pub spec fn arguments_of(
  options: [Option],
  texts: [List<Text>],
  places: Places,
  count: Int,
) -> List<Argument>? {
  if count <= 0 { return [] }
  earlier = try arguments_of(options, texts, places, count - 1)
  earlier + try arguments_for(try options.get(count - 1), try texts.get(count - 1), places)
}

// An option that doesn't repeat counts once, and all its texts have to stand for the same value.
pub spec fn arguments_for(option: Option, texts: [Text], places: Places) -> List<Argument>? {
  text = texts.last() else return []
  earlier = try arguments_for(option, texts[..texts.size - 1], places)
  argument = Argument { name: option.name, value: try value_of(option.kind, text, places) }
  if option.repeats or earlier.is_empty() { return earlier + [argument] }
  if earlier == [argument] { earlier } else { none }
}

pub spec fn value_of(kind: Kind, text: Str, places: Places) -> Value? {
  if text.size > Size.max_items() { return none }  // Only a proof can have such a text.
  if (text.is_empty() and kind is not :flag) or not is_exact(text) { return none }
  match kind {
    :flag => :flag
    :text => :text(text)
    :number => {
      number = try parsed_int(text)
      if Int.min_value() <= number <= Int.max_value() { :number(number) } else { none }
    }
    :date => :date(try date_of(text))
    :path => {
      some(:found(path)) = places.get(text) else return none
      if text != "-" and is_exact(path.text) { :path(path) } else { none }
    }
  }
}

spec fn date_of(text: [u8]) -> Date? {
  if text.size != 8 { return parsed_date(text) }
  digits = try text.parse_digits(10)
  Date.of(digits / 10_000, digits / 100 % 100, digits % 100)
}

pub spec fn is_exact(text: Str) -> Bool {
  not text.has(0) and system.raw_name_bytes(text) == text.bytes
}

// Whether the tool, given these words, finds each option's values in their plain form, and no more.
pub spec fn is_read_as(options: [Option], words: [Text], arguments: [Argument]) -> Bool {
  texts_in(options, words) == options.map(option => plain_texts(arguments, option.name))
    and every argument in arguments {
      any option in options { option.name == argument.name }
    }
}

pub spec fn plain_texts(arguments: [Argument], name: Str) -> List<Text> {
  arguments.filter(each => each.name == name).map(each => plain_text(each.value))
}

pub spec fn plain_text(value: Value) -> Text {
  match value {
    :flag => ""
    :text(text) => text
    :number(number) => signed_decimal(number)
    :date(day) => date_text(day)
    :path(path) => path.text
  }
}

pub spec fn words_for(arguments: [Argument]) -> List<Text> {
  operands = operand_words(arguments)
  if operands.is_empty() {
    option_words(arguments)
  } else {
    option_words(arguments) + ["--"] + operands
  }
}

pub spec fn option_words(arguments: [Argument]) -> List<Text> {
  arguments.filter(each => each.name.starts_with("-")).map(each => word_for(each))
}

pub spec fn operand_words(arguments: [Argument]) -> List<Text> {
  arguments.filter(each => not each.name.starts_with("-")).map(each => word_for(each))
}

pub spec fn word_for(argument: Argument) -> Text {
  text = plain_text(argument.value)
  if not argument.name.starts_with("-") { return text }
  if argument.name.starts_with("--") and argument.value is not :flag {
    argument.name + "=" + text
  } else {
    argument.name + text
  }
}
