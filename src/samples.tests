// An export tool for tests that need no files.
import ./options { Option }
import ./real_paths { PathKind, RealPath }
import ./requests { Request }

const tool: List<Option> = [
  Option { name: "--from", kind: :date },
  Option { name: "--to", kind: :date },
  Option { name: "--day", kind: :date, repeats: true },
  Option { name: "--format", kind: :text },
  Option { name: "--limit", kind: :number },
  Option { name: "--names", kind: :flag },
  Option { name: "--encrypt", kind: :flag },
  Option { name: "FILE", kind: :path, repeats: true },
]

// Paths are taken as they're written, and are exposed, folders or special if they say so.
pub fn sample_request(line: Str) -> Request {
  words = line.words().map(word => "{word}")
  requests.parse(tool, words, text => RealPath {
    text,
    kind: PathKind.all.first_where(kind => text.ends_with(kind.name)) else :file,
    is_exposed: text.contains("exposed"),
  })
}
