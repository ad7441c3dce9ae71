// A proof that every request that's read from a command line can be written as one again.
import ../options { Option }
import ../requests { Argument, Places }
import ../spec/command_line_meaning {
  Reading, is_well_described, operand_from, read_letters, read_word, read_words, texts_in, unread,
}
import ../spec/request_meaning { arguments_for, arguments_in, arguments_of, or_defaults }
import ./rewriting { can_be_written, fits, next_operand }

pub proof fn requests_can_be_written(options: [Option], words: [Text], places: Places) {
  require is_well_described(options)
  claim if arguments_in(options, words, places) is some(arguments) {
    can_be_written(options, arguments)
  }

  words_fill_operands_in_turn(options, words)
  if texts_in(options, words) is some(typed) {
    texts = or_defaults(options, typed)
    arguments_fit(options, texts, places, options.size)
    operands_are_in_turn(options, texts, places, options.size)
  }
}

spec fn is_operand_at(options: [Option], at: Int) -> Bool {
  options.get(at) is some(option) and not option.name.starts_with("-")
}

// Whether each operand before this position has its value, and can't take another.
spec fn is_filled_up_to(options: [Option], texts: [List<Text>], end: Int) -> Bool {
  every at in 0..end {
    if is_operand_at(options, at) { not options[at].repeats and texts.get(at) is some([_, ..]) }
  }
}

spec fn has_no_gap(options: [Option], texts: [List<Text>]) -> Bool {
  every at, given in texts {
    if is_operand_at(options, at) and not given.is_empty() { is_filled_up_to(options, texts, at) }
  }
}

spec fn is_orderly(options: [Option], reading: Reading) -> Bool {
  reading.texts.size == options.size
    and has_no_gap(options, reading.texts)
    and is_filled_up_to(options, reading.texts, reading.next_operand)
    and if reading.awaiting is some(at) { not is_operand_at(options, at) } else { true }
}

pub proof fn words_fill_operands_in_turn(options: [Option], words: [Text]) {
  require is_well_described(options)
  claim if read_words(options, unread(options), words) is some(reading) {
    is_orderly(options, reading)
  }

  if words.last() is some(word) {
    words_fill_operands_in_turn(options, words[..words.size - 1])
    if read_words(options, unread(options), words[..words.size - 1]) is some(reading) {
      word_keeps_order(options, reading, word)
    }
  }
}

proof fn word_keeps_order(options: [Option], reading: Reading, word: Str) {
  require is_well_described(options), is_orderly(options, reading)
  claim if read_word(options, reading, word) is some(next) { is_orderly(options, next) }

  if word.starts_with("-") { letters_keep_order(options, reading, word[1..]) }
}

proof fn letters_keep_order(options: [Option], reading: Reading, letters: Str) {
  require is_well_described(options), is_orderly(options, reading)
  decreases letters.size
  claim if read_letters(options, reading, letters) is some(next) { is_orderly(options, next) }

  if letters.get(0) is some(letter)
      and letter <= 127
      and command_line_meaning.named_option(options, ['-', letter]) is some(at) {
    letters_keep_order(options, reading.given(at, ""), letters[1..])
  }
}

pub proof fn one_option_fits(option: Option, texts: [Text], places: Places) {
  claim if arguments_for(option, texts, places) is some(arguments) {
    (every argument in arguments { fits(argument, option) })
      and arguments.is_empty() == texts.is_empty()
      and (option.repeats or arguments.size <= 1)
  }

  if not texts.is_empty() { one_option_fits(option, texts[..texts.size - 1], places) }
}

proof fn arguments_fit(options: [Option], texts: [List<Text>], places: Places, count: Int) {
  claim if arguments_of(options, texts, places, count) is some(arguments) {
    every argument in arguments {
      any option in options { fits(argument, option) }
    }
  }

  if 0 < count <= min(options.size, texts.size) {
    arguments_fit(options, texts, places, count - 1)
    one_option_fits(options[count - 1], texts[count - 1], places)
  }
}

proof fn operands_are_in_turn(options: [Option], texts: [List<Text>], places: Places, count: Int) {
  require has_no_gap(options, texts), 0 <= count <= options.size, texts.size == options.size
  claim if arguments_of(options, texts, places, count) is some(arguments) {
    next_operand(options, arguments) is some(next)
      and 0 <= next <= count
      and (not is_filled_up_to(options, texts, count)
        or every at in next..count { not is_operand_at(options, at) })
  }

  if count > 0 {
    at = count - 1
    operands_are_in_turn(options, texts, places, at)
    one_option_fits(options[at], texts[at], places)
    if arguments_of(options, texts, places, at) is some(earlier)
        and arguments_for(options[at], texts[at], places) is some(added) {
      one_option_is_in_turn(options, earlier, added, at)
    }
  }
}

proof fn one_option_is_in_turn(options: [Option], earlier: [Argument], added: [Argument], at: Int) {
  require 0 <= at < options.size, options[at].repeats or added.size <= 1
  require every argument in added { argument.name == options[at].name }
  claim if added.is_empty() or not is_operand_at(options, at) {
    next_operand(options, earlier + added) == next_operand(options, earlier)
  } else if next_operand(options, earlier) is some(from) and operand_from(options, from) == at {
    next_operand(options, earlier + added) == if options[at].repeats { at } else { at + 1 }
  } else {
    true
  }

  if not added.is_empty() {
    one_option_is_in_turn(options, earlier, added[..added.size - 1], at)
  }
}
