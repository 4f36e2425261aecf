import system { FakeDisk }
import ./watchdog

with Fs, Disk, FileInfo, FileControl = FakeDisk.new()

test "one different byte anywhere makes two files differ" {
  original = List.filled(2 * piece_size + 1, u8(7))
  var changed = copy original
  changed[each(0, piece_size - 1, piece_size, 2 * piece_size)] = 8
  Fs.files["a"] = original
  Fs.files["b"] = changed
  here = io.Folder.open_to_read(".")
  expect not is_same(here, "a", here, "b")
  expect digest(here, "a") != digest(here, "b")
}

test "a copy's digest is its own, whether or not it has the original's bytes" (
  original: List<u8>,
  other: List<u8>,
) {
  Fs.files["a"] = original
  here = io.Folder.open_to_read(".")
  for bytes in [original, other, original.reversed()] {
    Fs.files["b"] = bytes
    expect digest_of_copy(here, "b", fingerprint(here, "a")) == codec.hex(sha256.sha256(bytes))
  }
}

test "a prefix, a folder or nothing at all isn't a copy" {
  Fs.write_file("a", "essay")
  Fs.write_file("short", "ess")
  Fs.write_file("long", "essays")
  Fs.write_file("folder/a", "essay")
  here = io.Folder.open_to_read(".")
  expect not is_same(here, "a", here, each("short", "long", "folder", "missing", "short/a"))
}

test "a copy matches its original, and replaces nothing" {
  Fs.files["a"] = List.filled_by(each(0, 1, piece_size + 1), i => u8.wrap(i))
  here = io.Folder.open_to_edit(".")
  copy_new(here, "a", here, "b")
  expect Fs.files["b"] == Fs.files["a"] and is_same(here, "a", here, "b")
  expect copy_new(here, "a", here, "b") fails io.Error { reason: :exists, .. }
}

test "a long file shows progress at each piece, so that it isn't taken for a hang" {
  Fs.files["a"] = List.filled(8 * piece_size, u8(7))
  Fs.files["b"] = Fs.files["a"]
  here = io.Folder.open_to_edit(".")
  match each("compare", "hash", "copy") {
    "compare" => _ = is_same(here, "a", here, "b")
    "hash" => _ = digest(here, "a")
    else => copy_new(here, "a", here, "c")
  }

  expect watchdog.Pulse.note.calls.size >= 8
}
