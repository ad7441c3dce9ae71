import file_details
import io
import system { FakeDisk }
import unix { FakeProcess }
import ./requests { is_exact_word }

with Fs, Disk, FileInfo, FileControl = FakeDisk.new(), Process = FakeProcess.new()

// The example, which approves /srv/exports, with more fixed words.
fn load_with(words: [Text], working_folder: Str = "/") -> Policy {
  io.make_folders("/srv/exports")
  io.save("/srv/secret", "")
  policies.load(policies.with_fixed_words(words, working_folder), "/etc/policy")
}

table Place | text: Str {
  root      | "/"
  folder    | "/srv/"
  file      | "/srv/secret/"
  nowhere   | "/none/"
}

test "any fixed word that leads to no approved folder is accepted" (
  place: Place,
  rest: Text,
  times: u8,
) {
  word = "{place.text}{rest.repeat(Int(times))}"
  if not is_exact_word(word) or word.contains("exports") { return }
  expect load_with([word]).command[1..] == [word]
}

test "a file in an approved folder is noticed, however the command names it" {
  io.make_folders("/opt")
  file_details.make_symlink("/srv", "/opt/link")
  (working_folder, way) = each(
    ("/", "/srv/"),
    ("/", "srv/"),
    ("/srv", ""),
    ("/srv/", "./"),
    ("/opt", "../srv/"),
    ("/opt", "link/"),
    ("/opt/link", ""),
  )
  option = each("", "--config=", "-k", "-vc", "CONFIG=")
  file = each("exports/a=b", "exports/new/", "exports.conf")
  word = "{option}{way}{file}"
  if file.starts_with("exports/") {
    expect load_with([word], working_folder) fails InvalidPolicy { .. }
  } else {
    expect load_with([word], working_folder).command[1..] == [word]
  }
}
