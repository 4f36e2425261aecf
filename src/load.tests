import file_details
import system { FakeDisk }

fn disk_with_a_class() -> FakeDisk {
  var disk = FakeDisk.new()
  for (path, text) in [
    ("room/lessons/math/1", "sums"),
    ("room/lessons/math/2", "fractions"),
    ("room/lessons/art/1", "color"),
    ("room/students/ann/essay", "draft"),
    ("L1/lessons/math/1", "sums"),
    ("L1/lessons/art/1", "color"),
  ] {
    disk.write_file(path, text)
  }

  disk
}

with Fs, Disk, FileInfo, FileControl = disk_with_a_class()

// For the tests of other modules, which have no laptop to inspect.
pub fn pretend_pass(name: Name, student: Student) -> Pass { Pass { laptop: name, student } }

// Loads L1 for Ann, lets `meddle` change it, and tries to mark it ready.
fn prepare(meddle: fn(io.Folder) fails io.Error) -> Int {
  room = io.Folder.open_to_edit("room")
  target = Laptop { name: "L1", disk: io.Folder.open_to_edit("L1") }
  ann = Student { name: "ann", courses: ["math"] }
  files = Bundle.read(room, bundle.Library.read(room, [ann]), ann)
  copied = load(room, target, files, Set<Text>.of(["lessons/math/1", "lessons/art/1"]))
  meddle(target.disk)
  pass = hand_over(room, target, files)
  expect pass == Pass { laptop: "L1", student: ann }
  copied
}

test "only what's missing is copied, and other courses are removed" {
  expect prepare(_ => {}) == "fractions".size + "draft".size
  expect io.walk("L1", enter: _ => true).map(entry => entry.name) == [
    ".cart", "READY for ann.txt", "lessons", "lessons/math", "lessons/math/1", "lessons/math/2",
    "work", "work/essay",
  ]
  expect records.load(io.Folder.open_to_read("room"), "L1").uncollected() == "ann"
}

test "a laptop with a file that shouldn't be there isn't marked ready" {
  path = each("work/bobs essay", "lessons/math/3", ".cart/note", ".hidden", "READY for bob.txt")
  expect prepare(disk => disk.save(path, "")) fails Finding.unexpected(found) and found == path
  expect not io.exists("L1/READY for ann.txt")
}

test "nor is one with a stray folder or link" {
  is_link = each(true, false)
  expect prepare(disk => {
    if is_link { file_details.make_symlink("work", "L1/note") } else { disk.make_folders("note") }
  }) fails Finding.unexpected("note")
}

test "nor is one with a file that has the right name and size, and other contents" {
  (path, text) = each(("lessons/math/1", "psst"), ("work/essay", "bob's"))
  expect prepare(disk => disk.save(path, text)) fails store.Mismatch { .. }
  expect records.load(io.Folder.open_to_read("room"), "L1").owner() is none
  expect not io.exists("L1/READY for ann.txt")
}

test "nor is one that has lost a file" {
  expect prepare(disk => disk.remove("work/essay")) fails Finding.absent("work/essay")
}

test "a load that fails leaves a record of what it was copying, and no owner" {
  Fs.write_file("L1/work/essay", "in the way")
  expect prepare(_ => {}) fails io.Error { reason: :exists, .. }
  record = records.load(io.Folder.open_to_read("room"), "L1")
  expect record.copying == ["lessons/math/2", "work/essay"] and record.owner() is none
}
