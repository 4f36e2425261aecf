import file_details
import system { FakeDisk }
import tasks

with Fs, Disk, FileInfo, FileControl = FakeDisk.new()

fn laptop_with(name: Name, text: Str) -> Laptop {
  Fs.write_file("dock/{name}/essay.txt", text)
  Laptop { name, disk: io.Folder.open_to_edit("dock/{name}") }
}

fn anns(name: Str) -> Place { Place { area: :work("ann"), name } }

fn stored(path: Str) -> Text { io.Folder.open_to_read("room").read_text(path) }

test "each different version gets its own name, once" {
  room = io.Folder.open_or_create("room")
  first = laptop_with("L1", "one")
  second = laptop_with("L2", "two")
  for _ in 0..2 {
    expect keep(room, first, "essay.txt", anns("essay.txt")) == "students/ann/essay.txt"
    expect keep(room, second, "essay.txt", anns("essay.txt")) == "students/ann/essay (2).txt"
  }

  expect room.list_names("students/ann").size == 2
  expect stored("students/ann/essay.txt") == "one" and stored("students/ann/essay (2).txt") == "two"
}

test "laptops that store the same name at the same time each get a true copy" {
  room = io.Folder.open_or_create("room")
  sources = [laptop_with("L1", "one"), laptop_with("L2", "two"), laptop_with("L3", "one")]
  places = simulate(only: [], () => {
    tasks.map(sources, source => keep(room, source, "essay.txt", anns("essay.txt")))
  })

  expect places.map(stored) == ["one", "two", "one"]
  expect room.list_names("students/ann").size == 2 and room.list_names("incoming").is_empty()
}

test "a file and a folder with the same name are both kept" {
  Fs.write_file("room/students/ann/notes", "a file")
  Fs.write_file("room/students/ann/maths/1", "in a folder")
  room = io.Folder.open_to_edit("room")
  source = laptop_with("L1", "new")
  expect keep(room, source, "essay.txt", anns("notes/a")) == "students/ann/notes (2)/a"
  expect keep(room, source, "essay.txt", anns("maths")) == "students/ann/maths (2)"
  expect stored("students/ann/notes") == "a file"
    and stored("students/ann/maths/1") == "in a folder"
}

test "the owner's folder never gets a number, whatever is in its way" {
  is_link = each(true, false)
  room = io.Folder.open_or_create("room")
  room.make_folders("students/elsewhere")
  if is_link {
    file_details.make_symlink("elsewhere", "room/students/ann")
  } else {
    room.save("students/ann", "")
  }

  source = laptop_with("L1", "new")
  expect keep(room, source, "essay.txt", anns(each("a", "a/b"))) fails io.Error { .. }
  expect room
    .walk(enter: _ => true)
    .all(entry => entry.name == "students/ann" or entry.stat.kind is :folder)
}

test "every superseded version is kept" {
  Fs.write_file("room/students/ann/essay.txt", "one")
  room = io.Folder.open_to_edit("room")
  for text in ["two", "three"] {
    supersede(room, laptop_with("L1", text), "essay.txt", anns("essay.txt"))
  }

  expect stored("students/ann/essay.txt") == "three"
  expect stored("earlier/students/ann/essay.txt") == "one"
    and stored("earlier/students/ann/essay (2).txt") == "two"
}

test "a disk that can't swap files keeps both versions too" {
  Fs.supports_swaps = false
  Fs.write_file("room/students/ann/essay.txt", "one")
  room = io.Folder.open_to_edit("room")
  supersede(room, laptop_with("L1", "two"), "essay.txt", anns("essay.txt"))
  expect stored("students/ann/essay.txt") == "two"
    and stored("earlier/students/ann/essay (2).txt") == "one"
}

test "a full disk leaves the stored version where it was, and no draft" {
  Fs.write_file("room/students/ann/essay.txt", "one")
  room = io.Folder.open_to_edit("room")
  source = laptop_with("L1", "a longer version")
  Fs.free_bytes = 4
  expect supersede(room, source, "essay.txt", anns("essay.txt")) fails io.Error {
    reason: :full,
    ..,
  }

  expect room.list_names("students/ann") == ["essay.txt"]
    and stored("students/ann/essay.txt") == "one"
  expect room.list_names("incoming").is_empty()
}
