// What a command line means to a tool that follows getopt_long. The claims in options.stet and
// requests.stet compare the code with this, so it mustn't call that code.
import ../options { Option }

// How far a command line has been read. `texts` has each option's values as they were typed, at
// that option's position in the description. A flag has an empty one for each use.
pub spec data Reading {
  texts: List<List<Text>>,
  awaiting: Int? = none,  // the option whose value is the next word
  next_operand: Int = 0,  // where to look for the next operand's place
  options_have_ended: Bool = false,
}

// Each option's values, or none if the tool would reject the command line.
pub spec fn texts_in(options: [Option], words: [Text]) -> List<List<Text>>? {
  reading = try read_words(options, unread(options), words)
  if reading.awaiting is none { reading.texts } else { none }
}

pub spec fn unread(options: [Option]) -> Reading { Reading { texts: options.map(_ => []) } }

pub spec fn read_words(options: [Option], start: Reading, words: [Text]) -> Reading? {
  word = words.last() else return start
  read_word(options, try read_words(options, start, words[..words.size - 1]), word)
}

pub spec fn read_word(options: [Option], reading: Reading, word: Str) -> Reading? {
  if reading.awaiting is some(at) { return Reading { ..reading.given(at, word), awaiting: none } }
  if reading.options_have_ended or word == "-" or not word.starts_with("-") {
    return read_operand(options, reading, word)
  }

  if word == "--" { return Reading { ..reading, options_have_ended: true } }
  if word.starts_with("--") {
    read_long(options, reading, word)
  } else {
    read_letters(options, reading, word[1..])
  }
}

pub spec fn read_operand(options: [Option], reading: Reading, word: Str) -> Reading? {
  at = try operand_from(options, reading.next_operand)
  Reading { ..reading.given(at, word), next_operand: if options[at].repeats { at } else { at + 1 } }
}

// Reads --name or --name=value.
pub spec fn read_long(options: [Option], reading: Reading, word: Str) -> Reading? {
  (name, joined) = word.cut('=')
  at = try long_option(options, name)
  match (options[at].kind, joined) {
    (:flag, none) => reading.given(at, "")
    (:flag, some(_)) => none
    (_, none) => Reading { ..reading, awaiting: at }
    (_, some(value)) => reading.given(at, value)
  }
}

// Reads the letters of -abc.
pub spec fn read_letters(options: [Option], reading: Reading, letters: Str) -> Reading? {
  decreases letters.size

  letter = letters.get(0) else return reading
  if letter > 127 { return none }
  at = try named_option(options, ['-', letter])
  if options[at].kind is :flag {
    return read_letters(options, reading.given(at, ""), letters[1..])
  }

  if letters.size == 1 {
    Reading { ..reading, awaiting: at }
  } else {
    reading.given(at, letters[1..])
  }
}

pub spec fn Reading.given(self, at: Int, text: Str) -> Reading {
  earlier = @texts.get(at) else return self
  Reading { ..self, texts: @texts.with_item_at(at, earlier + [text]) }
}

// The option that has this name, or else the only one that has a name which begins with it.
pub spec fn long_option(options: [Option], name: [u8]) -> Int? {
  if name == "--" { return none }
  if named_option(options, name) is some(at) { return at }
  at = try options.find_where(option => has_name_beginning(option, name))
  is_alone = every other, option in options { other == at or not has_name_beginning(option, name) }
  if is_alone { at } else { none }
}

pub spec fn named_option(options: [Option], name: [u8]) -> Int? {
  options.find_where(option => has_name(option, name))
}

pub spec fn has_name(option: Option, name: [u8]) -> Bool {
  option.name.bytes == name or any alias in option.aliases { alias.bytes == name }
}

pub spec fn has_name_beginning(option: Option, start: [u8]) -> Bool {
  option.name.bytes.starts_with(start)
    or any alias in option.aliases { alias.bytes.starts_with(start) }
}

// The first operand of the description at this position or after it.
pub spec fn operand_from(options: [Option], from: Int) -> Int? {
  if not 0 <= from <= options.size { return none }
  from + try options[from..].find_where(option => not option.name.starts_with("-"))
}

// Whether the tool still looks for options after a policy's fixed words. Some of those may be for
// an interpreter, or not be described, so they can't be read as a whole.
pub spec fn leaves_options_open(options: [Option], fixed: [Text]) -> Bool {
  (every word in fixed { word != "--" })
    and if fixed.last() is some(word) {
      read_word(options, unread(options), word)?.awaiting is none
    }
}

// Whether each of a policy's fixed words leaves every described option to the request.
pub spec fn spells_no_option(options: [Option], fixed: [Text]) -> Bool {
  every word in fixed {
    every option in options { not may_spell(word, option) }
  }
}

// An ambiguous abbreviation counts for each option that it fits.
pub spec fn may_spell(word: Str, option: Option) -> Bool {
  match word.bytes {
    ['-', '-', ..] => has_name_beginning(option, word.cut('=').0)
    ['-', letter, ..] => letter <= 127 and has_name(option, ['-', letter])
    else => false
  }
}

// What the proofs need of a description: no two options share a name, each name can be typed, and
// no operand has a default.
pub spec fn is_well_described(options: [Option]) -> Bool {
  (every option in options { is_well_named(option) }) and every later, option in options {
    every at in 0..later { not shares_name(options[at], option) }
  }
}

pub spec fn is_well_named(option: Option) -> Bool {
  if option.name.starts_with("-") {
    is_long_name(option.name) or is_short_name(option.name)
  } else {
    option.kind is not :flag and option.aliases.is_empty() and option.default is none
  }
}

pub spec fn shares_name(option: Option, other: Option) -> Bool {
  has_name(option, other.name) or any alias in other.aliases { has_name(option, alias) }
}

pub spec fn is_long_name(name: [u8]) -> Bool {
  name.size > 2 and name.starts_with("--") and not name.has('=')
}

pub spec fn is_short_name(name: [u8]) -> Bool {
  name.size == 2 and name[0] == '-' and name[1] != '-' and name[1] <= 127
}
