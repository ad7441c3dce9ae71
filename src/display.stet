// Shows a requester's words to a reviewer, so that none can pass for several words or lines.

const plain = ascii_set_where(c => c.is_letter() or c.is_digit() or "-_=/.,:+@%".has(c))

pub fn command_line(words: [Text]) -> Text { words.map(word => quote(word)).join(" ") }

pub fn quote(word: Str) -> Text {
  if not word.is_empty() and word.bytes.all(byte => plain.has(byte)) { return word }
  var quoted = "\""
  for c in word.chars {
    if c is '"' | '\\' { quoted.push('\\') }
    if c.is_unsafe_to_print() { quoted.add("\\u\{{Int(c).hex(2)}}") } else { quoted.push_char(c) }
  }

  quoted + "\""
}

expect command_line(["/bin/x", "--a=1", "", "b c"]) == `/bin/x --a=1 "" "b c"`
expect command_line(["é\" \\\n"]) == `"é\" \\\u{0a}"`
