import file_details
import system { FakeDisk }

fn disk_with_a_class() -> FakeDisk {
  var disk = FakeDisk.new()
  for (path, text) in [
    ("room/lessons/math/1", "sums"),
    ("room/lessons/math/2", "fractions"),
    ("room/lessons/art/1", "color"),
    ("room/students/ann/essay", "draft"),
    ("L1/lessons/math/1", "sums"),
    ("L1/lessons/art/1", "color"),
  ] {
    disk.write_file(path, text)
  }

  disk
}

with Fs, Disk, FileInfo, FileControl = disk_with_a_class()

// For the tests of other modules, which have no laptop to inspect.
pub fn pretend_pass(name: Name, student: Student) -> Pass { Pass { laptop: name, student } }

// Loads L1 for Ann, lets `meddle` change it, and tries to mark it ready.
fn prepare(meddle: fn(io.Folder) fails io.Error) -> Int {
  room = io.Folder.open_to_edit("room")
  target = Laptop { name: "L1", disk: io.Folder.open_to_edit("L1") }
  ann = Student { name: "ann", courses: ["math"] }
  files = Bundle.read(room, bundle.Library.read(room, [ann]), ann)
  copied = load(room, target, files, Set<Text>.of(["lessons/math/1", "lessons/art/1"]))
  meddle(target.disk)
  pass = hand_over(room, target, files)
  expect pass == Pass { laptop: "L1", student: ann }
  copied
}

test "only what's missing is copied, and other courses are removed" {
  expect prepare(_ => {}) == "fractions".size + "draft".size
  expect io.walk("L1", enter: _ => true).map(entry => entry.name) == [
    ".cart", "READY for ann.txt", "lessons", "lessons/math", "lessons/math/1", "lessons/math/2",
    "work", "work/essay",
  ]
  expect records.load(io.Folder.open_to_read("room"), "L1").uncollected() == "ann"
}

test "a laptop with a file that shouldn't be there isn't marked ready" {
  path = each("work/bobs essay", "lessons/math/3", ".cart/note", ".hidden", "READY for bob.txt")
  expect prepare(disk => disk.save(path, "")) fails Finding.unexpected(found) and found == path
  expect not io.exists("L1/READY for ann.txt")
}

test "a laptop with a stray folder or link isn't marked ready" {
  is_link = each(true, false)
  expect prepare(disk => {
    if is_link { file_details.make_symlink("work", "L1/note") } else { disk.make_folders("note") }
  }) fails Finding.unexpected("note")
}

test "a laptop isn't marked ready if a file has the right name and size, and other contents" {
  (path, text) = each(("lessons/math/1", "psst"), ("work/essay", "bob's"))
  expect prepare(disk => disk.save(path, text)) fails store.Mismatch { .. }
  expect records.load(io.Folder.open_to_read("room"), "L1").owner() is none
  expect not io.exists("L1/READY for ann.txt")
}

test "a laptop that has lost a file isn't marked ready" {
  expect prepare(disk => disk.remove("work/essay")) fails Finding.absent("work/essay")
}

test "a load that fails leaves a record of what it was copying, and no owner" {
  Fs.write_file("L1/work/essay", "in the way")
  expect prepare(_ => {}) fails io.Error { reason: :exists, .. }
  record = records.load(io.Folder.open_to_read("room"), "L1")
  expect record.copying == ["lessons/math/2", "work/essay"] and record.owner() is none
}

// Makes L1 ready for Ann, lets `meddle` change it, and inspects it again.
fn inspect_again(meddle: fn(io.Folder) fails io.Error) {
  _ = prepare(_ => {})
  room = io.Folder.open_to_read("room")
  disk = io.Folder.open_to_edit("L1")
  meddle(disk)
  inspect(room, disk, bundle_for("ann", ["math"]), is_marked: true)
}

fn bundle_for(name: Name, take courses: List<Name>) -> Bundle {
  room = io.Folder.open_to_read("room")
  student = Student { name, courses }
  Bundle.read(room, bundle.Library.read(room, [student]), student)
}

expect inspect_again(_ => {}) succeeds

test "a ready laptop has to have its own mark, empty, and no other" {
  (is_removed, path, text) = each(
    (true, "READY for bob.txt", ""),
    (true, "READY for ann.txt", "psst"),
    (false, "READY for bob.txt", ""),
    (false, "READY for Ann.txt", ""),
  )
  expect inspect_again(disk => {
    if is_removed { disk.remove("READY for ann.txt") }
    disk.save(path, text)
  }) fails Finding(_)
}

test "a link or a folder in a file's place is a difference, and not an error" {
  is_link = each(true, false)
  expect inspect_again(disk => {
    disk.remove("work/essay")
    if is_link {
      file_details.make_symlink("../lessons/math/1", "L1/work/essay")
    } else {
      disk.make_folders("work/essay")
    }
  }) fails Finding.unexpected("work/essay")
}

test "the loss of an empty work folder is a difference, and not an error" {
  io.remove("room/students/ann/essay")
  expect inspect_again(disk => disk.remove("work")) fails Finding.absent("work")
}

// Makes L1 ready for Ann, and returns a journal that says so.
fn journal_with_l1() -> Journal {
  _ = prepare(_ => {})
  var so_far = Journal.new()
  so_far.note_ready(pretend_pass("L1", Student { name: "ann", courses: ["math"] }), 0)
  so_far
}

test "a pass is renewed for the same files, whatever the courses are called" {
  so_far = journal_with_l1()
  room = io.Folder.open_to_read("room")
  io.make_folders("room/lessons/empty")
  files = bundle_for("ann", ["empty", "math"])
  expect renew(room, so_far, files) == Pass { laptop: "L1", student: files.student }
  expect renew(room, Journal.new(), files) is none
  expect renew(room, so_far, bundle_for("bob", ["math"])) is none
  expect renew(room, so_far, bundle_for("ann", ["math", "art"])) is none
}

test "a pass isn't renewed once a file has been added, changed or removed" {
  so_far = journal_with_l1()
  folder = each("room/lessons/math", "room/students/ann")
  file = system.any_path("{folder}/{if folder.ends_with("ann") { "essay" } else { "1" }}")
  match each("add", "change", "remove") {
    "add" => Fs.write_file("{folder}/new", "")
    "change" => io.save(file, io.read(file).upper_ascii())
    else => io.remove(file)
  }

  expect renew(io.Folder.open_to_read("room"), so_far, bundle_for("ann", ["math"])) is none
}
