// Does the long jobs on files a piece at a time, so that none of them looks like a hung laptop.
import codec
import io
import sha256
import tasks
import xxh
import ./watchdog { note_progress }

const piece_size = 1 << 18

// A long copy is synced as it goes. One sync at its end could take minutes, and look like a hang.
const max_unsynced = 8 << 20

// How many files are synced between two signs of progress. With more than 32, the library syncs
// them in one call on disks that allow it.
const batch_size = 40

// The SHA-256 of a file, in hex. Digests only tell which side changed a file. Whether a file may be
// erased is always decided by `is_same`.
pub type Digest = Text

// Returns whether the file at `path` in `folder` has an exact copy at `other_path` in `other`.
pub fn is_same(folder: io.Folder, path: Str, other: io.Folder, other_path: Str) -> Bool {
  claim never uses files except [files.read]
  claim every ours: List<u8>, theirs: List<u8> {
    if succeeds
        and io.holds(folder.name_of(path), ours)
        and io.holds(other.name_of(other_path), theirs) {
      if result { ours == theirs }
    }
  }

  note_progress()
  if other.stat(other_path)?.kind != :file { return false }
  file = folder.open(path)
  other_file = other.open(other_path)
  size = file.size()
  if other_file.size() != size { return false }

  var at = 0
  while at < size {
    invariant 0 <= at <= size
    invariant every ours: List<u8>, theirs: List<u8> {
      if io.holds(file.name, ours) and io.holds(other_file.name, theirs) {
        ours.size == size and theirs.size == size and ours[..at] == theirs[..at]
      }
    }

    count = min(piece_size, size - at)
    if read_piece(file, at, count) != read_piece(other_file, at, count) { return false }
    at += count
    note_progress()
  }

  true
}

// Whether `is_same` has passed for these two files.
pub spec fn has_matched(folder: io.Folder, path: Str, other: io.Folder, other_path: Str) -> Bool {
  any is_same(ours, our_path, theirs, their_path) returned true {
    ours.name == folder.name
      and our_path == path
      and theirs.name == other.name
      and their_path == other_path
  }
}

pub fn digest(folder: io.Folder, path: Str) -> Digest { fingerprint(folder, path).digest }

// Two hashes of the same bytes. The checksum is much quicker to work out again.
pub data Fingerprint { digest: Digest, checksum: u64 }

pub fn fingerprint(folder: io.Folder, path: Str) -> Fingerprint {
  var hash = sha256.Sha256.new(), sum = xxh.Xxh64.new()
  read_through(folder, path, piece => {
    hash.add(piece)
    sum.add(piece)
  })

  Fingerprint { digest: codec.hex(hash.digest()), checksum: sum.digest() }
}

// Returns the digest of a file that's likely to hold the bytes which had this fingerprint.
pub fn digest_of_copy(folder: io.Folder, path: Str, original: Fingerprint) -> Digest {
  claim never uses files except [files.read]

  var sum = xxh.Xxh64.new()
  read_through(folder, path, piece => sum.add(piece))
  if sum.digest() == original.checksum { original.digest } else { digest(folder, path) }
}

fn read_through(folder: io.Folder, path: Str, add: fn([u8])) {
  folder.open(path).read_with(piece => {
    add(piece)
    note_progress()

    // Reading a large file mustn't hold up Ctrl-C, or the other connections.
    if not tasks.yield_now() { fail folder.error(path, :canceled) }
  })
}

// Copies a file to a name that's free. The bytes are durable when this returns, but the new name
// isn't. A failure may leave part of the file behind.
pub fn copy_new(from: io.Folder, path: Str, to: io.Folder, new_path: Str) {
  claim if succeeds {
    io.File.sync returned _ and after io.File.add(written, _) returned _ {
      any io.File.sync(synced) returned _ { synced.name == written.name }
    }
  }

  source = from.open(path)
  target = to.create_new(new_path, none)
  var unsynced = 0
  source.read_with(piece => {
    target.add(piece)
    unsynced += piece.size
    if unsynced >= max_unsynced {
      target.sync()
      unsynced = 0
    }

    note_progress()
  })

  target.sync()
  target.close()
  note_progress()
}

fn read_piece(file: io.File, at: Int, count: Int) -> List<u8> {
  file.read_exact(at, count) else fail file.error(:changed)
}

// Makes a folder and those above it. A student can nest thousands, and the library's call for all
// of them would take minutes, so this goes down one at a time.
pub fn make_folders(top: io.Folder, path: Str, durable: Bool) {
  note_progress()
  if top.exists(path) { return }

  parts = path.split('/').list()
  var parent = open_or_make(top, parts[0], durable)
  for name in parts[1..] { parent = open_or_make(parent, name, durable) }
}

fn open_or_make(parent: io.Folder, name: Str, durable: Bool) -> io.Folder {
  note_progress()
  if not parent.exists(name) { parent.make_folders(name, durable: durable) }
  parent.subfolder(name)
}

pub fn sync_in_batches(folder: io.Folder, paths: [Text]) {
  claim before io.Folder.sync_all(_, batch) { batch.size <= batch_size }
  claim if succeeds {
    every path in paths { is_synced(folder, path) }
  }

  var at = 0
  while at < paths.size {
    end = min(at + batch_size, paths.size)
    folder.sync_all(paths[at..end])
    note_progress()
    at = end
  }
}

pub spec fn is_synced(folder: io.Folder, path: Text) -> Bool {
  any io.Folder.sync_all(synced, batch) returned _ {
    synced.name == folder.name and batch.has(path)
  }
}
