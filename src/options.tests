import ./refusals { Refusal }

const tool: List<Option> = [
  Option { name: "--from", aliases: ["-f", "--first"], kind: :date },
  Option { name: "--format", kind: :text },
  Option { name: "--form", kind: :flag },
  Option { name: "--verbose", aliases: ["-v", "--verbosely"], kind: :flag },
  Option { name: "-z", kind: :flag },
  Option { name: "LEDGER", kind: :text },
  Option { name: "FILE", kind: :path, repeats: true },
]

fn scanned(line: Str, options: [Option] = tool) -> Text {
  found = scan(options, line.words().map(word => "{word}"))
  found.map(use => "{options[use.option].name}({use.text})").join(" ")
}

test "a value is joined to its option or follows it" {
  line = each("--from=x", "--from x", "--fr x", "--first=x", "--fi x", "-fx", "-f x")
  expect scanned(line) == "--from(x)"
}

test "a cluster ends at the first letter that takes a value" {
  expect scanned("-vz") == "--verbose() -z()"
  expect scanned("-vfz") == "--verbose() --from(z)"
  expect scanned("-zf v") == "-z() --from(v)"
  expect scanned("-f=x") == "--from(=x)"
}

test "a value may look like an option" {
  expect scanned("--format --verbose") == "--format(--verbose)"
  expect scanned("-f -- -v") == "--from(--) --verbose()"
}

test "a full name wins, and one option's aliases don't compete" {
  expect scanned("--form") == "--form()"
  expect scanned("--verb") == "--verbose()"
}

test "operands come anywhere, and all that follows -- is one" {
  expect scanned("a -v - -- -z --") == "LEDGER(a) --verbose() FILE(-) FILE(-z) FILE(--)"
  expect scanned("a b", tool[..6]) fails Refusal { clause: "extra-operand", .. }
}

test "an ambiguous abbreviation is refused" {
  expect scanned("--fo") fails Refusal {
    clause: "ambiguous-option",
    reason: "--fo could be --format or --form",
    path_option: none,
  }
}

test "an unknown option is refused" {
  line = each("--all", "--formats=x", "--FORM", "-x", "-vx", "-v-", "-vé", "--z", "---form", "--=x")
  expect scanned(line) fails Refusal { clause: "unknown-option", .. }
}

test "a missing or unwanted value is refused" {
  line = each("--from", "-vf", "--verbose=1", "--verbose=")
  expect scanned(line) fails Refusal { clause: "bad-value", .. }
}

test "any words are either read or refused" (words: List<Text>) {
  found = scan(tool, words) catch _ { return }
  expect found.all(use => use.option < tool.size)
}
