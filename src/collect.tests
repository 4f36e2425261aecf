import codec
import file_details
import sha256
import system { FakeDisk }

with Fs, Disk, FileInfo, FileControl = FakeDisk.new()

fn origin(source: Str, text: Str) -> records.Origin {
  records.Origin { source, digest: codec.hex(sha256.sha256(text)) }
}

// Ann was given her essay and a lesson.
fn anns_record() -> Record {
  loaded = Map<Text, records.Origin>.of_pairs([
    ("work/essay", origin("students/ann/essay", "draft")),
    ("lessons/math/1", origin("lessons/math/1", "sums")),
  ])
  Record { stage: :in_use, student: "ann", loaded }
}

fn collect_l1(record: Record) -> Collection {
  source = Laptop { name: "L1", disk: io.Folder.open_or_create("L1") }
  collect(io.Folder.open_or_create("room"), source, record)
}

fn notices() -> List<Notice> { take_notices(io.Folder.open_to_read("room")) }

// Returns a line for each file in the classroom.
fn room() -> List<Text> {
  folder = io.Folder.open_to_read("room")
  files = folder.walk(enter: _ => true).filter(entry => entry.stat.kind is :file)
  files.map(entry => "{entry.name}: {folder.read_text(entry.name)}")
}

test "work that was changed on the laptop becomes the stored version" {
  Fs.write_file("room/students/ann/essay", "draft")
  Fs.write_file("L1/work/essay", "final")
  Fs.write_file("L1/work/new/poem", "roses")
  for _ in 0..2 {
    _ = collect_l1(anns_record())
    expect notices().is_empty()
    expect room() == [
      "earlier/students/ann/essay: draft",
      "students/ann/essay: final",
      "students/ann/new/poem: roses",
    ]
  }
}

test "versions that have diverged are both kept" {
  Fs.write_file("room/students/ann/essay", "marked")
  Fs.write_file("L1/work/essay", "final")
  record = each(anns_record(), Record { stage: :in_use, student: "ann" })
  for _ in 0..2 {
    _ = collect_l1(record)
    expect notices() == [:diverged("students/ann/essay", "students/ann/essay (2)")]
    expect room() == ["students/ann/essay: marked", "students/ann/essay (2): final"]
  }
}

test "on a disk that stops answering, there's a notice just if the second version was stored" {
  Fs.write_file("room/students/ann/essay", "marked")
  Fs.write_file("L1/work/essay", "final")
  classroom = io.Folder.open_to_edit("room")
  source = Laptop { name: "L1", disk: io.Folder.open_to_edit("L1") }
  last_call = 120
  call = each(0..=last_call)
  Fs.failing_calls = [call] + List.filled(1000, 0)
  _ = collect(classroom, source, anns_record()) catch _ { Collection {} }

  is_diverged = Fs.files.has("room/students/ann/essay (2)")
  if call == last_call { expect is_diverged }
  expect take_notices(classroom).size == Int(is_diverged)
}

test "a file and a folder of one name aren't two versions, but files in a numbered folder can be" {
  Fs.write_file("room/students/ann/essay/part", "a folder's")
  Fs.write_file("room/students/ann/poems", "a file")
  Fs.write_file("room/students/ann/poems (2)/first", "marked")
  for path in ["essay", "poems/first", "poems/second"] { Fs.write_file("L1/work/{path}", path) }
  _ = collect_l1(Record { stage: :in_use, student: "ann" })
  expect notices()
    == [:diverged("students/ann/poems (2)/first", "students/ann/poems (2)/first (2)")]
}

test "a file that the student didn't touch doesn't undo the teacher's change" {
  Fs.write_file("room/students/ann/essay", "marked")
  Fs.write_file("L1/work/essay", "draft")
  Fs.write_file("L1/lessons/math/1", "sums")  // The teacher has withdrawn this.
  collection = collect_l1(anns_record())
  expect notices().is_empty() and collection.lessons.is_empty()
  expect room() == [
    "earlier/lessons/math/1: sums",
    "earlier/students/ann/essay: draft",
    "students/ann/essay: marked",
  ]
}

test "an edited lesson and a stray file are personal, and an intact lesson isn't copied" {
  Fs.write_file("room/lessons/math/1", "sums")
  Fs.write_file("room/lessons/math/2", "more")
  Fs.write_file("L1/lessons/math/1", "psst")
  Fs.write_file("L1/lessons/math/2", "more")
  Fs.write_file("L1/.letter", "dear")
  collection = collect_l1(anns_record())
  expect collection.lessons == ["lessons/math/2"] and notices() == [:personal_files("ann")]
  expect room()[2..] == ["personal/ann/.letter: dear", "personal/ann/lessons/math/1: psst"]
}

test "the lesson that a failed load was last copying has to be copied again" {
  for folder in ["room", "L1"] {
    Fs.write_file("{folder}/lessons/math/0", "counting")
    Fs.write_file("{folder}/lessons/math/1", "sums")
  }

  copying: List<Text> = ["lessons/math/0", "lessons/math/1", "work/essay"]
  collection = collect_l1(Record { ..anns_record(), stage: :idle, copying })
  expect collection.lessons == ["lessons/math/0"] and notices().is_empty()
  expect collection.copies.get("lessons/math/1") == "lessons/math/1"
}

test "files on a laptop that nobody was given don't go to its last student" {
  Fs.write_file("L1/work/essay", "whose?")
  _ = collect_l1(Record { ..anns_record(), stage: :idle })
  expect notices() == [:unclaimed_files("L1")]
  expect room() == ["unclaimed/L1/work/essay: whose?"]
}

test "a file that can't be stored doesn't stop the others from being rescued" {
  Fs.write_file("L1/work/a", "far too long")
  Fs.write_file("L1/work/b", "b")
  Fs.free_bytes = 4
  expect collect_l1(anns_record()) fails Problem { path: "work/a", .. }
  expect room() == ["students/ann/b: b"]
}

test "whichever files and folders can't be read, all the others are rescued" {
  files = ["a/1", "a/b/2", "a/c/3", "d/4", "e"]
  for file in files { Fs.write_file("L1/work/{file}", file) }

  all = ["a", "a/1", "a/b", "a/b/2", "a/c", "a/c/3", "d", "d/4", "e"]
  locked = [all[each(0..all.size)], all[each(0..all.size)]].sorted()
  for path in reverse locked { file_details.chmod(system.any_path("L1/work/{path}"), 0) }

  expect collect_l1(anns_record()) fails Problem { .. }
  readable = files.filter(file => not locked.any(path => "{file}/".starts_with("{path}/")))
  expect room() == readable.map(file => "students/ann/{file}: {file}")
}
