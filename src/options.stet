// The description of a tool's options, and how a command line is split up by it. The rules are
// those of getopt_long.
import ./refusals { StandingClause }
import ./proofs/spellings
import ./spec/command_line_meaning {
  Reading, long_option, read_letters, read_long, read_operand, read_word, read_words, texts_in,
  unread,
}

pub type Kind = flag | text | number | date | path

// One of the tool's options, such as --from or -v, or an operand, which is named as in FILE.
pub data Option {
  name: Text,
  aliases: List<Text> = [],
  kind: Kind,
  repeats: Bool = false,
  default: Text? = none,  // what a request that leaves it out is taken to have typed
}

// One use of an option in a command line. `option` is its position in the description, and `text`
// is its value as it was typed, which is empty for a flag.
pub data Use { option: Size, text: Text = "" }

pub fn is_operand(name: Str) -> Bool { not name.starts_with("-") }

pub fn is_short_letter(byte: u8) -> Bool { byte.is_letter() or byte.is_digit() }

pub fn Option.is_spelled(self, word: Str) -> Bool {
  @name == word or @aliases.any(alias => alias == word)
}

fn Option.is_abbreviated(self, word: Str) -> Bool {
  @name.starts_with(word) or @aliases.any(alias => alias.starts_with(word))
}

// Whether the word is --name, --name=value or -x..., for a name or an abbreviation of this option.
pub fn Option.begins(self, word: Str) -> Bool {
  claim result == command_line_meaning.may_spell(word, self)

  if word.starts_with("--") { return @is_abbreviated(word.cut('=').0) }
  word.starts_with("-") and word.get(1) is some(0..=127) and @is_spelled(word[..2])
}

// Returns the position of the option that a long name, or an abbreviation of one, stands for.
fn find_long(options: [Option], word: Str) -> Size {
  // Nothing is guessed: the word is one of the option's names, or begins no other option's.
  claim if succeeds {
    result < options.size
      and (options[result].is_spelled(word)
        or every at, option in options { option.is_abbreviated(word) == (at == result) })
  }

  // A full name is understood even if it begins a longer one.
  claim if options.any(option => option.is_spelled(word)) {
    succeeds and options[result].is_spelled(word)
  }

  // An abbreviation that fits just one option is understood.
  claim if word != "--" {
    long_option(options, word) == if succeeds { result } else { none }
  }

  if options.find_where(option => option.is_spelled(word)) is some(exact) { return exact }
  first = options.find_where(option => option.is_abbreviated(word)) else fail unknown(word)
  if options.find_last_where(option => option.is_abbreviated(word)) != first {
    names = options.filter(option => option.is_abbreviated(word)).map(option => option.name)
    fail StandingClause.ambiguous_option.refusal("{word} could be {names.join(" or ")}")
  }

  first
}

fn unknown(word: Str) -> refusals.Refusal {
  StandingClause.unknown_option.refusal("the tool has no option {word}")
}

type Scanner {
  options: [Option],
  found: List<Use> = [],
  // the option whose value is the next word, even if that looks like an option
  awaiting: Size? = none,
  next_operand: Size = 0,
  options_have_ended: Bool = false,
}
  claim @next_operand <= @options.size and if @awaiting is some(at) { at < @options.size }

spec fn Scanner.reading(self) -> Reading {
  Reading {
    texts: texts_by_option(@found, @options.size),
    awaiting: @awaiting,
    next_operand: @next_operand,
    options_have_ended: @options_have_ended,
  }
}

pub spec fn texts_by_option(found: [Use], option_count: Int) -> List<List<Text>> {
  range_list(0, option_count).map(at => found.filter(use => use.option == at).map(use => use.text))
}

// Splits a command line into the uses of its options and operands, in the order they were typed.
pub fn scan(options: [Option], words: [Text]) -> List<Use> {
  // It reads the words just as the tool would, and refuses just what the tool would.
  claim if succeeds {
    texts_in(options, words) == texts_by_option(result, options.size)
  }

  claim if fails { texts_in(options, words) is none }

  var scanner = Scanner { options }
  for at, word in words {
    invariant read_words(options, unread(options), words[..at]) == scanner.reading()

    proof spellings.read_in_two(options, unread(options), words[..at + 1], words[at + 1..])
    scanner.add(word)
  }

  if scanner.awaiting is some(option) {
    fail StandingClause.bad_value.refusal("{options[option].name} needs a value")
  }

  take scanner.found
}

fn Scanner.add(edit self, word: Str) {
  claim identical(@options, old @options)
  claim read_word(@options, (old self).reading(), word) == if succeeds { @reading() } else { none }

  if @awaiting.take() is some(option) {
    @add_use(option, word)
  } else if @options_have_ended or word == "-" or not word.starts_with("-") {
    @add_operand(word)
  } else if word == "--" {
    @options_have_ended = true
  } else if word.starts_with("--") {
    @add_long(word)
  } else {
    @add_cluster(word[1..])
  }
}

fn Scanner.add_use(edit self, option: Size, text: Str) {
  claim identical(self, Scanner { ..old self, found: @found })
  claim @reading() == (old self).reading().given(option, text)

  @found.push(Use { option, text })
}

// Reads --name, --name=value or --name value.
fn Scanner.add_long(edit self, word: Str) {
  claim identical(@options, old @options)
  claim read_long(@options, (old self).reading(), word) == if succeeds { @reading() } else { none }

  (name, joined) = word.cut('=')
  if name == "--" { fail unknown(word) }
  option = find_long(@options, name)
  if @options[option].kind is not :flag {
    if joined is some(value) { @add_use(option, value) } else { @awaiting = option }
  } else if joined is none {
    @add_use(option, "")
  } else {
    fail StandingClause.bad_value.refusal("{@options[option].name} takes no value")
  }
}

// Reads the letters of -abc. The first one that takes a value gets the rest, or else the next word.
fn Scanner.add_cluster(edit self, letters: Str) {
  claim identical(@options, old @options)
  claim read_letters(@options, (old self).reading(), letters)
    == if succeeds { @reading() } else { none }

  var rest = letters
  while rest.decode_char(0) is some((letter, size)) {
    invariant identical(@options, old @options)
    invariant read_letters(@options, @reading(), rest)
      == read_letters(@options, (old self).reading(), letters)

    if size > 1 { fail unknown("-{letter}") }  // A short name is ASCII.
    name = "-{rest[..1]}"
    option = @options.find_where(each => each.is_spelled(name)) else fail unknown(name)
    rest = rest[1..]
    if @options[option].kind is not :flag {
      if rest.is_empty() { @awaiting = option } else { @add_use(option, rest) }
      return
    }

    @add_use(option, "")
  }
}

// Operands fill those of the description in order, and a last one that repeats gets the rest.
fn Scanner.add_operand(edit self, word: Str) {
  claim identical(@options, old @options)
  claim read_operand(@options, (old self).reading(), word)
    == if succeeds { @reading() } else { none }

  skipped = @options[@next_operand..].find_where(option => is_operand(option.name))
    else fail StandingClause.extra_operand.refusal("the tool has no place for the operand {word}")
  option = @next_operand + skipped
  @add_use(option, word)
  @next_operand = if @options[option].repeats { option } else { option + 1 }
}
