// The description of a tool's options, and how a command line is split up by it. The rules are
// those of getopt_long.
import json { Json }
import ./refusals { StandingClause }

pub type Kind = flag | text | number | date | path

// One of the tool's options, such as --from or -v, or an operand, which is named as in FILE.
pub data Option is Json { name: Text, aliases: List<Text> = [], kind: Kind, repeats: Bool = false }

// One use of an option in a command line. `option` is its position in the description, and `text`
// is its value as it was typed, which is empty for a flag.
pub data Use { option: Size, text: Text = "" }

pub fn is_operand(name: Str) -> Bool { not name.starts_with("-") }

pub fn Option.is_spelled(self, word: Str) -> Bool {
  @name == word or @aliases.any(alias => alias == word)
}

fn Option.is_abbreviated(self, word: Str) -> Bool {
  @name.starts_with(word) or @aliases.any(alias => alias.starts_with(word))
}

// Returns the position of the option that a long name, or an abbreviation of one, stands for.
fn find_long(options: [Option], word: Str) -> Size {
  // Nothing is guessed: the word is one of the option's names, or begins no other option's.
  claim if succeeds {
    result < options.size
      and (options[result].is_spelled(word)
        or every at, option in options { option.is_abbreviated(word) == (at == result) })
  }

  // A full name is understood even if it begins a longer one.
  claim if options.any(option => option.is_spelled(word)) {
    succeeds and options[result].is_spelled(word)
  }

  if options.find_where(option => option.is_spelled(word)) is some(exact) { return exact }
  first = options.find_where(option => option.is_abbreviated(word)) else fail unknown(word)
  if options.find_last_where(option => option.is_abbreviated(word)) != first {
    names = options.filter(option => option.is_abbreviated(word)).map(option => option.name)
    fail StandingClause.ambiguous_option.refusal("{word} could be {names.join(" or ")}")
  }

  first
}

fn unknown(word: Str) -> refusals.Refusal {
  StandingClause.unknown_option.refusal("the tool has no option {word}")
}

type Scanner {
  options: [Option],
  words: [Text],
  next: Size = 0,
  operand_count: Size = 0,
  found: List<Use> = [],
}

// Splits a command line into the uses of its options and operands, in the order they were typed.
pub fn scan(options: [Option], words: [Text]) -> List<Use> {
  var scanner = Scanner { options, words }, options_have_ended = false
  while scanner.next_word() is some(word) {
    if options_have_ended or word == "-" or not word.starts_with("-") {
      scanner.add_operand(word)
    } else if word == "--" {
      options_have_ended = true
    } else if word.starts_with("--") {
      scanner.add_long(word)
    } else {
      scanner.add_cluster(word[1..])
    }
  }

  take scanner.found
}

fn Scanner.next_word(edit self) -> Text? {
  word = try @words.get(@next)
  @next += 1
  word
}

// The next word is the value even if it looks like an option.
fn Scanner.next_value(edit self, option: Size) -> Text {
  @next_word() else fail StandingClause.bad_value.refusal("{@options[option].name} needs a value")
}

// Reads --name, --name=value or --name value.
fn Scanner.add_long(edit self, word: Str) {
  (name, joined) = word.cut('=')
  if name == "--" { fail unknown(word) }
  option = find_long(@options, name)
  if @options[option].kind is not :flag {
    text: Text = if joined is some(value) { value } else { @next_value(option) }
    @found.push(Use { option, text })
  } else if joined is none {
    @found.push(Use { option })
  } else {
    fail StandingClause.bad_value.refusal("{@options[option].name} takes no value")
  }
}

// Reads the letters of -abc. The first one that takes a value gets the rest, or else the next word.
fn Scanner.add_cluster(edit self, letters: Str) {
  var end = 0
  for letter in letters.chars {
    end += letter.utf8_size()
    name = "-{letter}"
    option = @options.find_where(each => each.is_spelled(name)) else fail unknown(name)
    if @options[option].kind is not :flag {
      text: Text = if end < letters.size { letters[end..] } else { @next_value(option) }
      return @found.push(Use { option, text })
    }

    @found.push(Use { option })
  }
}

// Operands fill those of the description in order, and a last one that repeats gets the rest.
fn Scanner.add_operand(edit self, word: Str) {
  var position = 0
  for at, option in @options {
    if not is_operand(option.name) { continue }
    if position == @operand_count or option.repeats {
      @operand_count += 1
      return @found.push(Use { option: at, text: word })
    }

    position += 1
  }

  fail StandingClause.extra_operand.refusal("the tool has no place for the operand {word}")
}
