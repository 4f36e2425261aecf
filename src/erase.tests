import file_details
import system { FakeDisk }

with Fs, Disk, FileInfo, FileControl = FakeDisk.new()

test "a file is erased only if its copy matches" {
  Fs.write_file("L1/essay", "final")
  Fs.write_file("room/good", "final")
  Fs.write_file("room/bad", "fin4l")
  disk = io.Folder.open_to_edit("L1")
  room = io.Folder.open_to_read("room")
  expect erase_file(disk, "essay", room, each("bad", "missing")) fails store.Mismatch { .. }
  expect disk.exists("essay")

  erase_file(disk, "essay", room, "good")
  expect not disk.exists("essay") and room.exists("good")
}

test "tidying removes links and empty folders, and leaves files and what links lead to" {
  Fs.write_file("room/answers/key", "42")
  Fs.write_file("L1/work/essay", "final")
  disk = io.Folder.open_to_edit("L1")
  laptop.add_tag(disk)
  disk.make_folders("meet at/noon")
  disk.make_folders(".cart/hidden")
  file_details.make_symlink("../room/answers", "L1/answers")

  expect tidy(disk) == ["work/essay"]
  expect disk.walk(enter: _ => true).map(entry => entry.name) == [".cart", "work", "work/essay"]
  expect io.read_text("room/answers/key") == "42"
}

test "a file with something in it isn't blank" {
  Fs.write_file("L1/note", "x")
  expect erase_blank(io.Folder.open_to_edit("L1"), "note") fails io.Error { reason: :changed, .. }
  expect Fs.files.has("L1/note")
}

fn names_on_l1() -> List<Text> { io.walk("L1", enter: _ => true).map(entry => entry.name) }

test "what was erased doesn't come back after a power cut" {
  for path in ["L1/work/essay", "L1/lessons/note", "L1/lessons/sums", "room/copy"] {
    Fs.write_file(path, "final")
  }

  io.sync_tree(".")
  disk = io.Folder.open_to_edit("L1")
  for path in ["work/essay", "lessons/note"] {
    erase_file(disk, path, io.Folder.open_to_read("room"), "copy")
  }

  expect tidy(disk) == ["lessons/sums"]
  Disk.restart(each(0..4))
  expect names_on_l1() == ["lessons", "lessons/sums"]
}

test "an erased ready mark stays gone after a power cut, but one with writing in it is left alone" {
  Fs.write_file("L1/READY for ann.txt", "")
  Fs.write_file("L1/READY for bob.txt", "my notes")
  io.sync_tree(".")
  erase_ready_marks(io.Folder.open_to_edit("L1"))
  Disk.restart(each(0..4))
  expect names_on_l1() == ["READY for bob.txt"]
}
