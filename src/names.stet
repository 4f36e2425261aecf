// The names of students, courses and laptops, and of the files that belong to them.
import unicode

// Each of these names becomes part of a file's name, on a laptop whose disk may be FAT.
pub type Name = Text where is_name(it), "isn't a usable name"

// The longest name that common file systems allow, in bytes.
const max_file_name = 255

// This leaves room for the words around a name in a laptop's ready mark.
const max_name = 240

const forbidden = ascii_set("/\\:*?\"<>|")

fn is_name(text: Str) -> Bool {
  1 <= text.size <= max_name
    and text == text.trim()
    and not text.starts_with(".")
    and text.find_in(forbidden) is none
    and text.char_list().all(letter => not letter.is_unsafe_to_print())
}

// Returns the `number`th name to try for a file: essay.txt, essay (2).txt, essay (3).txt and so on.
pub fn numbered(name: Str, number: Int) -> Text {
  if number == 1 { return name }

  (stem, ending) = match name.cut_last('.') {
    (before, some(extension)) if not before.is_empty() and extension.size < max_file_name / 2 =>
      (before, " ({number}).{extension}")
    else => (name, " ({number})")
  }

  "{stem.first_bytes(max_file_name - ending.size)}{ending}"
}

// Returns the folders that a path is inside, outermost first: a and a/b for a/b/c.
pub fn folders_above(path: Str) -> List<Text> {
  claim has_folders_above(result, path)

  var folders = List<Text>()
  for at, byte in path.bytes {
    if byte == '/' { folders.push(path[..at]) }
  }

  folders
}

pub spec fn has_folders_above(folders: [Text], path: Str) -> Bool {
  every at, byte in path.bytes {
    byte != '/' or any folder in folders { folder.bytes == path.bytes[..at] }
  }
}

// Returns a version of each path, such that no two are the same on a disk that ignores case. A
// stored folder ends up with such a pair when a student renames essay to Essay.
pub fn distinct_in_any_case(paths: [Text]) -> List<Text> {
  var claimed_by = Map<Text, Text>(), versions = List<Text>()
  for path in paths {
    var original = "", version = ""
    for part in path.split('/') {
      original.add("/{part}")
      var number = 1
      loop {
        key = unicode.name_key("{version}/{numbered(part, number)}")
        if claimed_by.get_or_insert(key, original) == original { break }
        number += 1
      }

      version.add("/{numbered(part, number)}")
    }

    versions.push(version.trim_prefix("/"))
  }

  versions
}

test "names that differ only in case are numbered, and the rest are left alone" {
  expect distinct_in_any_case(["A/x", "A/y", "E.txt", "a/x", "a/y", "e (2).txt", "e.txt", "É", "é"])
    == ["A/x", "A/y", "E.txt", "a (2)/x", "a (2)/y", "e (2).txt", "e (3).txt", "É", "é (2)"]
}

expect folders_above("a/b/c") == ["a", "a/b"]
expect folders_above("a").is_empty()

test "a numbered name keeps its extension, and still fits on the disk" {
  expect numbered("essay.txt", 1) == "essay.txt"
  expect numbered("essay.v1.txt", 2) == "essay.v1 (2).txt"
  expect numbered(".notes", 3) == ".notes (3)"
  expect numbered("{"é".repeat(125)}.txt", 10) == "{"é".repeat(123)} (10).txt"
  expect numbered("a.{"x".repeat(253)}", 2).size == 255
}

test "a name can't leave its folder or hide itself" {
  expect Name.of(each("L01", "José O'Neil, Jr.", "A-1234 Lee")) is not none
  expect Name.of(each("", "..", ".ann", "a/b", "a\\b", " ann", "ann\n", "a\u{1b}b", "a:b")) is none
}
