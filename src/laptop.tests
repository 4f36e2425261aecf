import file_details
import system { FakeDisk }

with Fs, Disk, FileInfo, FileControl = FakeDisk.new()

type Part = hidden | tagged | short | longer
type Few<T> = List<T> where it.size <= 6

fn Part.text(self) -> Str {
  match self {
    :hidden => ".a"
    :tagged => tag
    :short => "a"
    :longer => "a b"
  }
}

test "the listing is the same as the library's walk" (paths: Few<Few<Part>>) {
  disk = io.Folder.open_or_create("L1")
  for number, parts in paths {
    folders = parts.map(part => "{part.text()}/").join("")
    Fs.write_file("L1/{folders}file {number}", "")
  }

  disk.make_folders("a/empty")
  file_details.make_symlink("a", "L1/link")
  expect entries(disk) == disk.walk(enter: _ => true)
}

test "a folder that can't be read fails the listing" {
  Fs.write_file("L1/work/locked/essay", "final")
  Fs.denied = ["L1/work/locked"]
  expect entries(io.Folder.open_to_read("L1")) fails io.Error { reason: :denied, .. }
}

test "an empty mount point isn't a laptop" {
  dock = io.Folder.open_or_create("dock")
  dock.make_folders("L1")
  expect open(dock, "L1", none) fails io.Error { reason: :missing, .. }
  add_tag(dock.subfolder("L1"))
  expect open(dock, "L1", none) succeeds
}

test "a laptop opens only if it has no ready mark, or has its student's" {
  dock = io.Folder.open_or_create("dock")
  dock.make_folders("L1/{tag}")
  dock.save("L1/READY for battle.txt", "a poem")
  expect open(dock, "L1", each<Name?>("José", none)) succeeds

  dock.save("L1/READY for bob.txt", "")
  expect open(dock, "L1", each<Name?>("José", none)) fails Stranger { mark: "READY for bob.txt" }

  dock.save("L1/READY for {each("José", "Jose\u{301}")}.txt", "")
  expect open(dock, "L1", "José") succeeds
}

test "a ready mark isn't taken for that of a student whose name is only part of it, or longer" {
  (marked, student) = each<(Str, Name)>(("Anna", "Ann"), ("Ann", "Anna"), ("Jo Ann", "Ann"))
  dock = io.Folder.open_or_create("dock")
  dock.make_folders("L1/{tag}")
  dock.save("L1/READY for {marked}.txt", "")
  expect open(dock, "L1", student) fails Stranger { .. }
}
