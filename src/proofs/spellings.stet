// Proofs that the ways to spell a request all mean the same. Those with a `head` and a `tail` are
// about some words in the middle of any command line.
import ../options { Option }
import ../requests { Places, Value }
import ../spec/command_line_meaning {
  Reading, has_name, has_name_beginning, is_long_name, is_short_name, is_well_described,
  long_option, named_option, read_letters, read_word, read_words, texts_in, unread,
}
import ../spec/request_meaning { arguments_for, arguments_in, arguments_of, or_defaults, value_of }

// Whether these words give the option at this position that value, which for a flag is empty.
pub spec fn spells(options: [Option], words: [Text], at: Int, text: Str) -> Bool {
  option = options.get(at) else return false
  match words {
    [word] if option.kind is :flag => text == "" and stands_for(options, word, at)
    [name, value] if option.kind is not :flag => stands_for(options, name, at) and value == text
    [word] if word.starts_with("--") => {
      (name, value) = word.cut('=')
      stands_for(options, name, at) and value == text.bytes
    }
    [word] => word.size > 2
      and is_short_name(word.bytes[..2])
      and has_name(option, word.bytes[..2])
      and word.bytes[2..] == text.bytes
    else => false
  }
}

// A name stands for an option if it's one of the option's own, or abbreviates only those.
spec fn stands_for(options: [Option], name: [u8], at: Int) -> Bool {
  option = options.get(at) else return false
  if has_name(option, name) { return is_long_name(name) or is_short_name(name) }
  is_long_name(name)
    and every other, each in options { has_name_beginning(each, name) == (other == at) }
}

// Whether an option can come next, since the words so far have no `--` and lack no value.
pub spec fn can_precede_option(options: [Option], words: [Text]) -> Bool {
  read_words(options, unread(options), words) is some(reading) and expects_option(reading)
}

pub spec fn expects_option(reading: Reading) -> Bool {
  reading.awaiting is none and not reading.options_have_ended
}

// It makes no difference which name or abbreviation is used, or whether a value is joined to it.
pub proof fn any_spelling_will_do(
  options: [Option],
  head: [Text],
  one: [Text],
  other: [Text],
  tail: [Text],
  at: Int,
  text: Str,
) {
  require is_well_described(options), can_precede_option(options, head)
  require spells(options, one, at, text), spells(options, other, at, text)
  claim texts_in(options, head + one + tail) == texts_in(options, head + other + tail)

  if read_words(options, unread(options), head) is some(reading) {
    // Both spellings leave the same reading.
    spelling_is_read(options, reading, one, at, text)
    spelling_is_read(options, reading, other, at, text)  // The prover could find this by itself.
    replace_words(options, head, one, other, tail, reading)
  }
}

// -abc is the same as -a -bc, if -a is a flag.
pub proof fn a_cluster_can_be_split(
  options: [Option],
  head: [Text],
  cluster: Text,
  flag: Text,
  rest: Text,
  tail: [Text],
  at: Int,
) {
  require is_well_described(options), can_precede_option(options, head)
  require is_short_name(flag),
    options.get(at) is some(option) and option.kind is :flag and has_name(option, flag)
  require rest.size > 1,
    rest[0] == '-',
    rest[1] != '-',
    cluster.bytes == flag.bytes + rest.bytes[1..]
  claim texts_in(options, head + [cluster] + tail) == texts_in(options, head + [flag, rest] + tail)

  if read_words(options, unread(options), head) is some(reading) {
    name_is_found(options, flag, at)
    spelling_is_read(options, reading, [flag], at, "")
    prove read_word(options, reading, cluster) == read_word(options, reading.given(at, ""), rest)
    replace_words(options, head, [cluster], [flag, rest], tail, reading)
  }
}

// Two different options can come in either order.
pub proof fn options_can_swap(
  options: [Option],
  head: [Text],
  one: [Text],
  other: [Text],
  tail: [Text],
  at: Int,
  text: Str,
  other_at: Int,
  other_text: Str,
) {
  require is_well_described(options), can_precede_option(options, head), at != other_at
  require spells(options, one, at, text), spells(options, other, other_at, other_text)
  claim texts_in(options, head + (one + other) + tail)
    == texts_in(options, head + (other + one) + tail)

  if read_words(options, unread(options), head) is some(reading) {
    spelling_is_read(options, reading, one, at, text)
    spelling_is_read(options, reading.given(at, text), other, other_at, other_text)
    spelling_is_read(options, reading, other, other_at, other_text)
    spelling_is_read(options, reading.given(other_at, other_text), one, at, text)
    read_in_two(options, reading, one, other)
    read_in_two(options, reading, other, one)
    replace_words(options, head, one + other, other + one, tail, reading)
  }
}

// An option can come before or after an operand.
pub proof fn an_operand_can_move(
  options: [Option],
  head: [Text],
  one: [Text],
  operand: Text,
  tail: [Text],
  at: Int,
  text: Str,
) {
  require is_well_described(options), can_precede_option(options, head)
  require spells(options, one, at, text),
    options.get(at) is some(option) and option.name.starts_with("-")
  require not operand.starts_with("-")
  claim texts_in(options, head + (one + [operand]) + tail)
    == texts_in(options, head + ([operand] + one) + tail)

  if read_words(options, unread(options), head) is some(reading) {
    spelling_is_read(options, reading, one, at, text)
    if read_word(options, reading, operand) is some(later) {
      spelling_is_read(options, later, one, at, text)
    }

    read_in_two(options, reading, one, [operand])
    read_in_two(options, reading, [operand], one)
    replace_words(options, head, one + [operand], [operand] + one, tail, reading)
  }
}

// A value counts by what it stands for, and not by how the date, number or path is written.
pub proof fn any_form_of_a_value_will_do(
  options: [Option],
  one: [Text],
  other: [Text],
  places: Places,
) {
  require texts_in(options, one) is some(a)
    and texts_in(options, other) is some(b)
    and have_same_values(options, a, b, places)
  claim arguments_in(options, one, places) == arguments_in(options, other, places)

  if texts_in(options, one) is some(a) and texts_in(options, other) is some(b) {
    same_values_make_same_arguments(
      options,
      or_defaults(options, a),
      or_defaults(options, b),
      places,
      options.size,
    )
  }
}

spec fn have_same_values(
  options: [Option],
  one: [List<Text>],
  other: [List<Text>],
  places: Places,
) -> Bool {
  every at, option in options {
    one.get(at) is some(a)
      and other.get(at) is some(b)
      and values_of(option, a, places) == values_of(option, b, places)
  }
}

spec fn values_of(option: Option, texts: [Text], places: Places) -> List<Value?> {
  texts.map(text => value_of(option.kind, text, places))
}

proof fn same_values_make_same_arguments(
  options: [Option],
  one: [List<Text>],
  other: [List<Text>],
  places: Places,
  count: Int,
) {
  require have_same_values(options, one, other, places), count <= options.size
  claim arguments_of(options, one, places, count) == arguments_of(options, other, places, count)

  if count > 0 {
    same_values_make_same_arguments(options, one, other, places, count - 1)
    same_values_of_one_option(options[count - 1], one[count - 1], other[count - 1], places)
  }
}

proof fn same_values_of_one_option(option: Option, one: [Text], other: [Text], places: Places) {
  require values_of(option, one, places) == values_of(option, other, places)
  claim arguments_for(option, one, places) == arguments_for(option, other, places)

  if not one.is_empty() {
    same_values_of_one_option(option, one[..one.size - 1], other[..other.size - 1], places)
  }
}

pub proof fn spelling_is_read(
  options: [Option],
  reading: Reading,
  words: [Text],
  at: Int,
  text: Str,
) {
  require is_well_described(options), expects_option(reading), spells(options, words, at, text)
  claim read_words(options, reading, words) == reading.given(at, text)

  word = words[0]
  name_is_found(options, word, at)
  name_is_found(options, word.cut('=').0, at)
  if word.size >= 2 {
    name_is_found(options, word.bytes[..2], at)
    prove word.bytes[..2] == [word[0], word[1]]
  }

  prove read_words(options, reading, words[..1]) == read_word(options, reading, word)
}

proof fn name_is_found(options: [Option], name: [u8], at: Int) {
  require is_well_described(options)
  claim if options.get(at) is some(option) and has_name(option, name) {
    named_option(options, name) == at
  }

  claim if stands_for(options, name, at) and is_long_name(name) { long_option(options, name) == at }
}

proof fn replace_words(
  options: [Option],
  head: [Text],
  one: [Text],
  other: [Text],
  tail: [Text],
  reading: Reading,
) {
  require read_words(options, unread(options), head) == reading
  require read_words(options, reading, one) == read_words(options, reading, other)
  claim texts_in(options, head + one + tail) == texts_in(options, head + other + tail)

  read_in_two(options, unread(options), head, other)
}

pub proof fn read_in_two(options: [Option], start: Reading, first: [Text], second: [Text]) {
  claim read_words(options, start, first + second) == match read_words(options, start, first) {
    some(midway) => read_words(options, midway, second)
    none => none
  }
}
