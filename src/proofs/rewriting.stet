// A proof that the tool reads the rewritten words as the request that they were written from.
import ../options { Option }
import ../requests { Argument }
import ../spec/command_line_meaning {
  Reading, is_well_described, operand_from, read_word, read_words, unread,
}
import ../spec/request_meaning {
  is_read_as, operand_words, option_words, plain_text, plain_texts, word_for, words_for,
}
import ./spellings { read_in_two, spelling_is_read, spells }

// Whether there's a command line that gives the tool these arguments.
pub spec fn can_be_written(options: [Option], arguments: [Argument]) -> Bool {
  next_operand(options, arguments) is not none and every argument in arguments {
    any option in options { fits(argument, option) }
  }
}

pub spec fn fits(argument: Argument, option: Option) -> Bool {
  argument.name == option.name
    and (argument.value is :flag) == (option.kind is :flag)
    and (argument.value is :flag or not plain_text(argument.value).is_empty())
}

// Where the tool looks for an operand's place after these, or none if one is out of turn.
pub spec fn next_operand(options: [Option], arguments: [Argument]) -> Int? {
  argument = arguments.last() else return 0
  from = try next_operand(options, arguments[..arguments.size - 1])
  if argument.name.starts_with("-") { return from }
  at = try operand_from(options, from)
  if options[at].name != argument.name { none } else if options[at].repeats { at } else { at + 1 }
}

pub proof fn words_are_read_back(options: [Option], arguments: [Argument]) {
  require is_well_described(options), can_be_written(options, arguments)
  claim is_read_as(options, words_for(arguments), arguments)

  options_are_read_back(options, arguments)
  operands_are_read_back(options, arguments, arguments)
  read_in_two(options, unread(options), option_words(arguments) + ["--"], operand_words(arguments))
  prove read_words(options, unread(options), option_words(arguments) + ["--"])
    == after_operands(options, arguments, [], 0)

  all = options.map(option => plain_texts(arguments, option.name))
  prove after_operands(options, arguments, arguments, 0).texts == all
  prove if operand_words(arguments).is_empty() { after_options(options, arguments).texts == all }
}

spec fn after_options(options: [Option], named: [Argument]) -> Reading {
  Reading {
    texts: options.map(option => if option.name.starts_with("-") {
      plain_texts(named, option.name)
    } else {
      []
    }),
  }
}

spec fn after_operands(
  options: [Option],
  named: [Argument],
  operands: [Argument],
  next: Int,
) -> Reading {
  Reading {
    texts: options.map(
      option => plain_texts(
        if option.name.starts_with("-") { named } else { operands },
        option.name,
      )
    ),
    next_operand: next,
    options_have_ended: true,
  }
}

proof fn options_are_read_back(options: [Option], arguments: [Argument]) {
  require is_well_described(options)
  require every argument in arguments {
    any option in options { fits(argument, option) }
  }

  claim read_words(options, unread(options), option_words(arguments))
    == after_options(options, arguments)

  if arguments.last() is some(argument) {
    earlier = arguments[..arguments.size - 1]
    options_are_read_back(options, earlier)
    one_more(options, earlier, argument)
    prove arguments == earlier + [argument]
    if argument.name.starts_with("-") {
      if options.find_where(option => fits(argument, option)) is some(at) {
        text = plain_text(argument.value)
        word_spells(options, argument, at)
        spelling_is_read(options, after_options(options, earlier), [word_for(argument)], at, text)
        prove every other, option in options { (option.name == argument.name) == (other == at) }
        prove after_options(options, arguments).texts
          == after_options(options, earlier).given(at, text).texts
      }
    }
  }
}

proof fn operands_are_read_back(options: [Option], named: [Argument], arguments: [Argument]) {
  require is_well_described(options)
  claim if next_operand(options, arguments) is some(next) {
    read_words(options, after_operands(options, named, [], 0), operand_words(arguments))
      == after_operands(options, named, arguments, next)
  }

  if arguments.last() is some(argument) {
    earlier = arguments[..arguments.size - 1]
    operands_are_read_back(options, named, earlier)
    one_more(options, earlier, argument)
    prove arguments == earlier + [argument]
    if next_operand(options, earlier) is some(from)
        and next_operand(options, arguments) is some(next) {
      so_far = after_operands(options, named, earlier, from)
      whole = after_operands(options, named, arguments, next)
      if not argument.name.starts_with("-") {
        if operand_from(options, from) is some(at) {
          prove every other, option in options { (option.name == argument.name) == (other == at) }
          prove whole.texts == so_far.given(at, word_for(argument)).texts
        }
      }
    }
  }
}

proof fn word_spells(options: [Option], argument: Argument, at: Int) {
  require is_well_described(options), 0 <= at < options.size
  require fits(argument, options[at]), argument.name.starts_with("-")
  claim spells(options, [word_for(argument)], at, plain_text(argument.value))
}

proof fn one_more(options: [Option], earlier: [Argument], argument: Argument) {
  spec whole = earlier + [argument]
  spec is_named = argument.name.starts_with("-")
  claim option_words(whole)
    == option_words(earlier) + if is_named { [word_for(argument)] } else { [] }
  claim operand_words(whole)
    == operand_words(earlier) + if is_named { [] } else { [word_for(argument)] }
  claim every option in options {
    plain_texts(whole, option.name)
      == plain_texts(earlier, option.name)
        + if option.name == argument.name { [plain_text(argument.value)] } else { [] }
  }
}
