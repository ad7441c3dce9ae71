const tool: List<Option> = [
  Option { name: "--from", aliases: ["-f"], kind: :date },
  Option { name: "--limit", aliases: ["-n"], kind: :number },
  Option { name: "--column", aliases: ["-c"], kind: :text, repeats: true },
  Option { name: "--output", aliases: ["-o"], kind: :path },
  Option { name: "--verbose", aliases: ["-v"], kind: :flag },
  Option { name: "-t", kind: :text },
  Option { name: "ACCOUNT", kind: :text, repeats: true },
]

fn request_of(words: [Text], description: [Option] = tool) -> Request {
  parse(description, words, text => {
    if text == "lost" { fail Unresolved { reason: "it's lost" } }
    RealPath { text: "/here/{text.trim_prefix("/here/")}" }
  })
}

fn rewritten(line: Str, description: [Option] = tool) -> Text {
  request_of(line.words().map(word => "{word}"), description).words().join(" ")
}

test "a request is rewritten with full names, in the description's order" {
  expect rewritten("a -t x -vo out --lim +007 -f20260301")
    == "--from=2026-03-01 --limit=7 --output=/here/out --verbose -tx -- a"
}

test "a repeating option keeps its values in order" {
  expect rewritten("-c b -v -ca --col=b") == "--column=b --column=a --column=b --verbose"
}

test "any other option may be repeated only with the same value" {
  expect rewritten("-vv -n1 --limit=01") == "--limit=1 --verbose"
  expect rewritten("-n1 -v -n2") fails Refusal { clause: "conflicting-values", .. }
}

test "a value has to be of its option's kind" {
  line = each(
    "-f2026-02-30",
    "-f20261301",
    "-f2026-3-1",
    "-fyesterday",
    "-f2026-03-01T00:00:00Z",
    "-n1.5",
    "-n0x10",
    "-n99999999999999999999",
    "--column=",
    "-o-",
  )
  expect rewritten(line) fails Refusal { clause: "bad-value", .. }
}

test "a value that the log couldn't show exactly is refused" {
  expect request_of([system.decode_file_name([0xff])]) fails Refusal { clause: "bad-value", .. }
}

test "a path that doesn't resolve is refused" {
  expect rewritten("-o lost") fails Refusal {
    clause: "bad-path",
    reason: "--output: it's lost",
    path_option: "--output",
  }
}

// The tool, with defaults for some of its options.
fn tool_with(defaults: [(Str, Str)]) -> List<Option> {
  tool.map(option => Option {
    ..option,
    default: defaults.first_where(each => each.0 == option.name)?.1,
  })
}

test "an option that's left out gets its default, in its usual form and place" {
  described =
    tool_with([("--from", "20261231"), ("--limit", "+01"), ("--output", "/here/a"), ("-t", "-v")])
  expect rewritten("b -vc x", described)
    == "--from=2026-12-31 --limit=1 --column=x --output=/here/a --verbose -t-v -- b"
}

test "a typed value takes the default's place, even if the option repeats" {
  described = tool_with([("--limit", "1000"), ("--column", "a,b")])
  expect rewritten("", described) == "--limit=1000 --column=a,b"
  expect rewritten("-n5 -cx --col y", described) == "--limit=5 --column=x --column=y"
}

test "a word that only looks like an option doesn't keep its default out" {
  described = tool_with([("--limit", "1000")])
  expect rewritten("-c --limit=5 -- -n5", described) == "--limit=1000 --column=--limit=5 -- -n5"
}

test "a default doesn't stand in for a value that's refused" {
  described = tool_with([("--limit", "1"), ("--column", "a"), ("--output", "/here/a")])
  (line, clause) = each(
    (each("--column=", "-nx", "-n", "-o-"), "bad-value"),
    ("-o lost", "bad-path"),
    ("-n1 -n2", "conflicting-values"),
  )
  expect rewritten(line, described) fails Refusal { clause, .. }
}

type Style = long_joined | long_apart | short_joined | short_apart
data Spelling { style: Style, letters: u8, rank: u8, has_other_value_form: Bool }

fn Spelling.words(self, option: Option, value: Str, other_form: Str) -> (u8, List<Text>) {
  long = option.name[..3 + Int(@letters) % (option.name.size - 2)]
  short = "-v{option.aliases[0][1..]}"
  text = if @has_other_value_form { other_form } else { value }
  words: List<Text> = match @style {
    :long_joined => ["{long}={text}"]
    :long_apart => [long, text]
    :short_joined => ["{short}{text}"]
    :short_apart => [short, text]
  }

  (@rank, words)
}

test "every spelling gives the same request" (spellings: [Spelling; 4], limit: u16, column: Text) {
  if column.is_empty() or not is_exact_word(column) { return }
  parts = [
    spellings[0].words(tool[0], "2026-03-01", "20260301"),
    spellings[1].words(tool[1], "{limit}", "+00{limit}"),
    spellings[2].words(tool[2], column, column),
    spellings[3].words(tool[3], "/here/out", "out"),
  ]
  words = parts.sorted_by(part => part.0).flat_map(part => part.1) + ["--verb"]
  expect request_of(words).arguments == [
    Argument { name: "--from", value: :date(Date { year: 2026, month: 3, day: 1 }) },
    Argument { name: "--limit", value: :number(limit) },
    Argument { name: "--column", value: :text(column) },
    Argument { name: "--output", value: :path(RealPath { text: "/here/out" }) },
    Argument { name: "--verbose", value: :flag },
  ]
}

table Prefix | text: Str {
  bare       | ""
  dash       | "-"
  dashes     | "--"
  column     | "-c"
  title      | "-vt"
  output     | "--out="
  limit      | "-n-1"
}

test "defaults only add to what's typed, and only for the options that are left out" (
  parts: List<(Prefix, Text)>,
) {
  words = parts.map(part => "{part.0.text}{part.1}")
  defaults: List<(Str, Str)> = [("--limit", "7"), ("--column", "a"), ("--output", "/here/a")]
  typed = request_of(words) catch refusal {
    expect request_of(words, tool_with(defaults)) fails refusal
    return
  }

  added = defaults.filter(each => not typed.has(each.0)).map(each => "{each.0}={each.1}")
  expect request_of(words, tool_with(defaults)) == request_of(added + words)
}

test "the rewritten words mean the same request" (parts: List<(Prefix, Text)>) {
  request = request_of(parts.map(part => "{part.0.text}{part.1}")) catch _ { return }
  expect request_of(request.words()) == request
}
