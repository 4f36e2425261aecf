import system { FakeDisk }
import tasks

with Fs, Disk, FileInfo, FileControl = FakeDisk.new()

fn laptop_with(name: names.Name, text: Str) -> Laptop {
  Fs.write_file("dock/{name}/essay.txt", text)
  Laptop { name, disk: io.Folder.open_to_edit("dock/{name}") }
}

fn stored(path: Str) -> Text { io.Folder.open_to_read("room").read_text(path) }

test "each different version gets its own name, once" {
  room = io.Folder.open_or_create("room")
  first = laptop_with("L1", "one")
  second = laptop_with("L2", "two")
  for _ in 0..2 {
    expect keep(room, first, "essay.txt", "ann/essay.txt") == "ann/essay.txt"
    expect keep(room, second, "essay.txt", "ann/essay.txt") == "ann/essay (2).txt"
  }

  expect room.list_names("ann").size == 2
  expect stored("ann/essay.txt") == "one" and stored("ann/essay (2).txt") == "two"
}

test "laptops that store the same name at the same time each get a true copy" {
  room = io.Folder.open_or_create("room")
  sources = [laptop_with("L1", "one"), laptop_with("L2", "two"), laptop_with("L3", "one")]
  places = simulate(only: [], () => {
    tasks.map(sources, source => keep(room, source, "essay.txt", "old/essay.txt"))
  })

  expect places.map(stored) == ["one", "two", "one"]
  expect room.list_names("old").size == 2 and room.list_names("incoming").is_empty()
}

test "a file and a folder with the same name are both kept" {
  Fs.write_file("room/ann/notes", "a file")
  Fs.write_file("room/ann/maths/1", "in a folder")
  room = io.Folder.open_to_edit("room")
  source = laptop_with("L1", "new")
  expect keep(room, source, "essay.txt", "ann/notes/a") == "ann/notes (2)/a"
  expect keep(room, source, "essay.txt", "ann/maths") == "ann/maths (2)"
  expect stored("ann/notes") == "a file" and stored("ann/maths/1") == "in a folder"
}

test "every superseded version is kept" {
  Fs.write_file("room/ann/essay.txt", "one")
  room = io.Folder.open_to_edit("room")
  for text in ["two", "three"] {
    supersede(room, laptop_with("L1", text), "essay.txt", "ann/essay.txt")
  }

  expect stored("ann/essay.txt") == "three"
  expect stored("earlier/ann/essay.txt") == "one" and stored("earlier/ann/essay (2).txt") == "two"
}

test "a disk that can't swap files keeps both versions too" {
  Fs.supports_swaps = false
  Fs.write_file("room/ann/essay.txt", "one")
  room = io.Folder.open_to_edit("room")
  supersede(room, laptop_with("L1", "two"), "essay.txt", "ann/essay.txt")
  expect stored("ann/essay.txt") == "two" and stored("earlier/ann/essay (2).txt") == "one"
}

test "a full disk leaves the stored version where it was, and no draft" {
  Fs.write_file("room/ann/essay.txt", "one")
  room = io.Folder.open_to_edit("room")
  source = laptop_with("L1", "a longer version")
  Fs.free_bytes = 4
  expect supersede(room, source, "essay.txt", "ann/essay.txt") fails io.Error { reason: :full, .. }
  expect room.list_names("ann") == ["essay.txt"] and stored("ann/essay.txt") == "one"
  expect room.list_names("incoming").is_empty()
}
