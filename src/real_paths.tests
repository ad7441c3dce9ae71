import system { FakeDisk }
import unix { FakeProcess }

with Fs, Disk, FileInfo, FileControl = FakeDisk.new(), Process = FakeProcess.new()

const stranger = 4321

// The working folder is /here.
fn make_tree() {
  io.make_folders("/srv/out/deep")
  io.save("/srv/out/old.csv", "")
  file_details.make_symlink("/srv/out/deep", "shortcut")
}

test "every spelling of a path resolves to the same one" {
  make_tree()
  folder = each("/srv/out", "//srv/./out/", "../srv/out", "/../srv/out/deep/..", "shortcut/..")
  name = each("old.csv", "new.csv", "deep")
  kind: PathKind = if name == "deep" { :folder } else { :file }
  expect resolve("{folder}/{name}") == RealPath { text: "/srv/out/{name}", kind }
}

test "a new name may be bare, or in the root" {
  expect resolve("new").text == "/here/new"
  expect resolve("/new").text == "/new"
  expect resolve("/").text == "/"
}

test "a missing name that's followed by a slash isn't taken for a file" {
  file_details.make_symlink("new", "plain")
  file_details.make_symlink("new/", "slashed")
  path = each("new/", "new//", "plain/", "slashed")
  expect resolve(path) fails Unresolved { .. }
  expect way_to("/here/{path}").last() == "/here/new"
}

test "the way to a path has each link and its target, and goes on past what's missing" {
  make_tree()
  expect way_to("/..//here/./shortcut/../new/newer/") == [
    "/here", "/here/shortcut", "/srv", "/srv/out", "/srv/out/deep", "/srv/out/new",
    "/srv/out/new/newer",
  ]
}

test "a link to nothing resolves to the file that writing would create" {
  make_tree()
  file_details.make_symlink("second", "/srv/out/first")
  file_details.make_symlink("../stolen.csv", "/srv/out/second")
  expect resolve("/srv/out/first").text == "/srv/stolen.csv"
}

test "a path that the system couldn't open doesn't resolve" {
  make_tree()
  file_details.make_symlink("loop", "loop")
  path = each("loop", "missing/a", "missing/../a", "missing/..", "missing/.", "/srv/out/old.csv/a")
  expect resolve(path) fails Unresolved { .. }
}

test "a file with a second hard link doesn't resolve" {
  make_tree()
  file_details.make_hard_link("/srv/out/old.csv", "twin")
  expect resolve("twin") fails Unresolved {
    reason: "/here/twin has other hard links, which could be anywhere",
  }
}

test "a path is exposed by any folder on its way that others own or can write" {
  make_tree()
  folder = system.any_path(each("/srv", "/srv/out"))
  match each(0..3) {
    0 => file_details.chmod(folder, 0o775)
    1 => file_details.chmod(folder, 0o757)
    else => file_details.chown(folder, stranger, none)
  }

  expect resolve(each("/srv/out", "/srv/out/old.csv", "/srv/out/deep/new.csv")).is_exposed
}

test "a sticky folder protects only the names that are already ours" {
  make_tree()
  file_details.chmod("/srv/out", 0o1777)
  expect not resolve("/srv/out/old.csv").is_exposed
  expect not resolve("/srv/out/deep/new.csv").is_exposed
  expect resolve("/srv/out/new.csv").is_exposed

  file_details.chown("/srv/out/old.csv", stranger, none)
  expect resolve("/srv/out/old.csv").is_exposed
}

test "a link to nothing may have an absolute target" {
  make_tree()
  file_details.make_symlink("/srv/stolen.csv", "/srv/out/bait")
  expect resolve("/srv/out/bait").text == "/srv/stolen.csv"
}

test "a link that's planted, or a folder that's removed, during the check is noticed" {
  make_tree()
  path = follow("/srv/out/deep/new.csv")
  match each(0..3) {
    0 => file_details.make_symlink("/srv/stolen.csv", "/srv/out/deep/new.csv")
    1 => io.remove("/srv/out/deep")
    else => {
      io.remove("/srv/out/deep")
      file_details.make_symlink("/srv", "/srv/out/deep")
    }
  }

  expect inspect(path) fails Unresolved {
    reason: "/srv/out/deep/new.csv changed while it was being checked",
  }
}

test "a wrapper that isn't root trusts root's folders and its own, and no others" {
  make_tree()
  owner = each(0, 1001, stranger)
  file_details.chown("/srv/out", owner, none)
  Process.own_user = 1001
  expect resolve("/srv/out/new.csv").is_exposed == (owner == stranger)
}
