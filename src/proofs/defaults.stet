// Proofs of what a requester can count on when a policy has defaults.
import ../options { Option }
import ../requests { Argument, Places }
import ../spec/clause_meaning { is_given }
import ../spec/command_line_meaning { is_well_described, texts_in }
import ../spec/request_meaning { arguments_for, arguments_in, arguments_of, or_defaults, value_of }
import ./well_formed

// An option that's typed has just the arguments that it would have if there were no default.
pub proof fn typed_values_stand_alone(options: [Option], words: [Text], places: Places, at: Int) {
  require is_well_described(options), 0 <= at < options.size
  claim if arguments_in(options, words, places) is some(arguments)
      and texts_in(options, words)?.get(at) is some(typed)
      and not typed.is_empty() {
    arguments_for(Option { ..options[at], default: none }, typed, places)
      == named(options[at].name, arguments)
  }

  if texts_in(options, words) is some(typed) {
    options_are_kept_apart(options, or_defaults(options, typed), places, options.size, at)
  }
}

// An option with a default is never missing. If it isn't typed, it has that one value.
pub proof fn a_default_fills_the_gap(options: [Option], words: [Text], places: Places, at: Int) {
  require is_well_described(options), 0 <= at < options.size

  spec option = options[at]
  claim if arguments_in(options, words, places) is some(arguments)
      and option.default is some(text) {
    is_given(option.name, arguments)
      and if texts_in(options, words)?.get(at) is some([]) {
        named(option.name, arguments) is [only]
          and only.value == value_of(option.kind, text, places)
      }
  }

  if texts_in(options, words) is some(typed) {
    texts = or_defaults(options, typed)
    options_are_kept_apart(options, texts, places, options.size, at)
    well_formed.one_option_fits(option, texts[at], places)
  }
}

// Without defaults, a request is made of what's typed and nothing else.
pub proof fn no_defaults_add_nothing(options: [Option], words: [Text], places: Places) {
  require is_well_described(options), every option in options { option.default is none }
  claim if texts_in(options, words) is some(typed) {
    arguments_in(options, words, places) == arguments_of(options, typed, places, options.size)
  }

  well_formed.words_fill_operands_in_turn(options, words)
}

spec fn named(name: Str, arguments: [Argument]) -> List<Argument> {
  arguments.filter(each => each.name == name)
}

proof fn options_are_kept_apart(
  options: [Option],
  texts: [List<Text>],
  places: Places,
  count: Int,
  at: Int,
) {
  require is_well_described(options), texts.size == options.size
  require 0 <= count <= options.size, 0 <= at < options.size
  claim if arguments_of(options, texts, places, count) is some(arguments) {
    if at < count {
      arguments_for(options[at], texts[at], places) == named(options[at].name, arguments)
    } else {
      named(options[at].name, arguments).is_empty()
    }
  }

  if count > 0 {
    options_are_kept_apart(options, texts, places, count - 1, at)
    well_formed.one_option_fits(options[count - 1], texts[count - 1], places)
  }
}
