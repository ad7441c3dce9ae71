// Finds out where a path really leads, by asking the file system.
//
// Links are followed in two ways, for two questions. A request's path is judged by where it ends,
// so `follow` leaves all that it can to the system, and fails if the tool couldn't open the path.
// A policy's path is judged by every name that it passes, even below a folder that's yet to be
// made. The system doesn't tell us those, so `way_to` takes each step itself.
import file_details
import io
import system
import unix { Metadata, Process }

// An absolute path with no links, `.` or `..` in it. Its last name needn't exist yet.
//
// It's exposed if another user could put a link in its way after we've looked, and before the tool
// opens it.
pub data RealPath { text: Text, kind: PathKind = :file, is_exposed: Bool = false }
  where text.starts_with("/")

pub type PathKind =
  | file  // a regular one, or a name that's free
  | folder
  | special  // a FIFO, a socket or a device

pub data Unresolved { reason: Text }

const max_links = 40         // Linux follows no more than this.
const max_path_bytes = 4096  // Nor does it look up a longer path.
const writable_by_others = 0o022
const sticky = 0o1000

// Resolves a relative path from the working folder.
pub fn resolve(text: Str) -> RealPath {
  inspect(follow(text)) catch io.Error(e) { fail Unresolved { reason: "{e.unquoted()}" } }
}

// Like realpath(3), but the last name may be missing, as that of a file to be created is.
fn follow(text: Str) -> Text {
  var path: Text = text
  for _ in 0..=max_links {
    if existing_path(path) is some(real) { return real }
    if path.ends_with("/") {
      fail Unresolved { reason: "{path} names a folder that doesn't exist" }
    }

    (parent, name) = split_last(path)
    folder = io.real_path(system.any_path(parent))
    entry = join(folder, name)
    if metadata(entry)?.kind is not some(:link) { return entry }

    // Writing to a link that leads to nothing creates its target, so that's the path to judge.
    path = from_folder(folder, link_target(entry))
  }

  fail Unresolved { reason: "{text} has too many links" }
}

// The real path of each name that's looked up on the way to an absolute path, including the links
// and the names in their targets. A name that's missing is taken for a folder that's yet to be
// made.
pub fn way_to(path: Str) -> List<Text> {
  var way = List<Text>(), folder = "/", names_left = names_in_reverse(path), links = 0
  while names_left.pop() is some(name) {
    if name is "" | "." { continue }
    if name == ".." {
      if folder != "/" { folder = split_last(folder).0 }
      continue
    }

    entry = join(folder, name)
    way.push(entry)
    if entry.size > max_path_bytes { break }
    target = target_if_link(entry) else {
      folder = entry
      continue
    }

    links += 1
    if links > max_links { break }
    if target.starts_with("/") { folder = "/" }
    names_left.append(names_in_reverse(target))
  }

  way
}

fn names_in_reverse(path: Str) -> List<Text> { path.split('/').map(name => "{name}").reversed() }

// If we may not look the name up, or it's too long, the tool can't follow it either.
fn target_if_link(path: Str) -> Text? {
  {
    if metadata(path)?.kind is not some(:link) { return none }

    // A link in /proc can only be followed, and not read.
    link_target(path) catch io.Error { reason: :denied, .. } { io.real_path(system.any_path(path)) }
  } catch io.Error { reason: :missing | :denied | :invalid, .. } {
    return none
  }
}

fn link_target(link: Str) -> Text {
  system.decode_file_name(file_details.link_target(system.any_path(link)))
}

// The path as it's meant in that folder, which makes no difference if it's absolute.
pub fn from_folder(folder: Str, path: Str) -> Text {
  if path.starts_with("/") { path } else { join(folder, path) }
}

fn existing_path(path: Str) -> Text? {
  io.real_path(system.any_path(path)) catch io.Error { reason: :missing, .. } { return none }
}

fn split_last(path: Str) -> (Text, Text) {
  var trimmed = path
  while trimmed.strip_suffix("/") is some(shorter) { trimmed = shorter }
  match trimmed.cut_last('/') {
    (parent, some(name)) => ("{parent}/", name)
    (name, none) => (".", name)
  }
}

fn join(folder: Str, name: Str) -> Text { "{folder.trim_suffix("/")}/{name}" }

fn metadata(path: Str) -> Metadata? { file_details.metadata(system.any_path(path), follow: false) }

// Walks down from the root, so that each step that's found safe stays as it is while we look at
// the next. A link that has been planted since `follow` is then either seen, or in an exposed
// place.
fn inspect(path: Str) -> RealPath {
  changed = Unresolved { reason: "{path} changed while it was being checked" }
  var walked = "/", entry = metadata("/"), is_exposed = false
  for name in path.split('/') {
    if name.is_empty() { continue }
    folder = entry else fail changed
    walked = join(walked, name)
    entry = metadata(walked)
    if name is "." | ".." or entry?.kind is some(:link) { fail changed }
    if others_can_replace(folder, entry) { is_exposed = true }
  }

  if entry is some(last) {
    if last.kind is :folder {
      // A tool that's given a folder opens names inside it.
      if others_can_replace(last, none) { is_exposed = true }
    } else if last.links > 1 {
      fail Unresolved { reason: "{path} has other hard links, which could be anywhere" }
    }
  }

  RealPath { text: path, kind: kind_of(entry?.kind), is_exposed }
}

table kind_of(found: system.FileKind?) -> PathKind {
  none or some(:file) => :file
  some(:folder)       => :folder
  else                => :special
}

// Whether anyone but root and this user decides what a name in the folder is. `entry` is what has
// the name now. An ACL that lets someone write shows in the group's bits of the mode.
fn others_can_replace(folder: Metadata, entry: Metadata?) -> Bool {
  if not is_trusted(folder.user) { return true }
  if (folder.mode & writable_by_others) == 0 { return false }
  not ((folder.mode & sticky) != 0 and entry is some(existing) and is_trusted(existing.user))
}

fn is_trusted(user: Int) -> Bool { user == 0 or user == Process.user() }
