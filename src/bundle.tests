import file_details
import system { FakeDisk }

fn classroom_disk() -> FakeDisk {
  var disk = FakeDisk.new()
  for path in [
    "lessons/math/week 1/sums",
    "lessons/mathematics/proofs",
    "lessons/art/color",
    "students/ann/essay",
    "students/anna/poem",
    "personal/ann/letter",
  ] {
    disk.write_file(path, path)
  }

  disk
}

with Fs, Disk, FileInfo, FileControl = classroom_disk()

fn bundle_for(student: Student) -> List<Text> {
  room = io.Folder.open_to_read(".")
  library = Library.read(room, [student, Student { name: "anna", courses: ["art"] }])
  Bundle.read(room, library, student).items.map(item => "{item.path} from {item.source}")
}

test "a student gets their own folder and their own courses" {
  expect bundle_for(Student { name: "ann", courses: ["math"] }) == [
    "lessons/math/week 1/sums from lessons/math/week 1/sums",
    "work/essay from students/ann/essay",
  ]
  expect bundle_for(Student { name: "newcomer", courses: [] }).is_empty()
}

test "a course with no folder is a mistake" {
  expect bundle_for(Student { name: "ann", courses: ["maths"] }) fails io.Error {
    reason: :missing,
    ..,
  }
}

test "a link to someone else's work isn't followed" {
  file_details.make_symlink("../anna/poem", "students/ann/poem")
  expect bundle_for(Student { name: "ann", courses: [] }) fails io.Error { reason: :link, .. }
}

test "counts what a laptop lacks of each course" {
  students = [Student { name: "ann", courses: ["math", "art"] }]
  library = Library.read(io.Folder.open_to_read("."), students)
  missing = library.missing_bytes(Set<Text>.of(["lessons/math/week 1/sums"]))
  expect missing.get("math") == 0 and missing.get("art") == "lessons/art/color".size
}
