// Puts a student's files on a cleared laptop, and marks it ready once it has passed an inspection.
import io
import ./bundle { Bundle }
import ./contents
import ./erase
import ./journal { Journal }
import ./laptop { Laptop }
import ./names { Name }
import ./records { Origin, Record }
import ./roster { Student }
import ./store

// The inspection found the laptop to be other than it should be.
pub type Finding = unexpected(Text) | absent(Text)

pub Finding is Shown {
  fn text(self) -> Text {
    match self {
      :unexpected(path) => "{path} shouldn't be on it"
      :absent(path) => "{path} isn't on it"
    }
  }
}

// Shows that a laptop passed its inspection for this student, and was marked ready. Other modules
// can only get one from `hand_over` or `renew`, and can't call a laptop ready without it.
pub type Pass { pub readonly laptop: Name, pub readonly student: Student }

// `held` is the lessons that are on the laptop already. Returns how many bytes it copied.
pub fn load(classroom: io.Folder, target: Laptop, files: Bundle, held: Set<Text>) -> Int {
  require held.all(path => path.starts_with("{laptop.lessons}/"))

  // It only writes to the laptop, and only what the student may have, even if it's cut short.
  claim before contents.copy_new(from, source, to, _) {
    to.name == target.disk.name
      and from.name == classroom.name
      and bundle.may_have(files.student, source)
  }

  // What was erased and what was copied both stay so, whenever the power fails after this.
  claim if succeeds {
    laptop.is_synced(target.disk)
      and (after erase.erase_file(_, _, _, _) returned _ { laptop.is_synced(target.disk) })
      and (after contents.copy_new(_, _, _, _) returned _ { laptop.is_synced(target.disk) })
  }

  loaded = files.origins()
  for lesson in held {
    if not loaded.has(lesson) { erase.erase_file(target.disk, lesson, classroom, lesson) }
  }

  _ = erase.tidy(target.disk)

  // The laptop stays idle until it has passed, so that a torn copy isn't taken for new work.
  missing = files.items.filter(item => not held.has(item.path))
  record = Record {
    stage: :idle,
    student: files.student.name,
    loaded,
    copying: missing.map(item => item.path),
  }

  records.save(classroom, target.name, record)

  // The deepest come first, and make the others on their way.
  for folder in reverse folders_of(files).keys() {
    contents.make_folders(target.disk, folder, durable: false)
  }

  for item in missing {
    contents.copy_new(classroom, item.source, target.disk, item.path)
  }

  laptop.sync(target.disk)
  missing.sum(item => item.size)
}

// Gives the laptop to the bundle's student, if it holds exactly that bundle.
pub fn hand_over(classroom: io.Folder, target: Laptop, files: Bundle) -> Pass {
  claim never uses files except [inspect, contents.digest_of_copy, records.save, mark_ready]
  claim before mark_ready(marked, student) {
    marked.name == target.disk.name
      and student == files.student.name
      and any inspect(sources, inspected, expected, is_marked) returned _ {
        not is_marked
          and inspected.name == marked.name
          and sources.name == classroom.name
          and expected == files
      }
  }

  // By then it's on record whose laptop this is, so that their work will be stored under them.
  claim before mark_ready(_, student) {
    last records.save(room, name, record) returned _
      and room.name == classroom.name
      and name == target.name
      and record.stage is :in_use
      and record.student == student
  }

  // The record has the digests of the bytes on the laptop, whatever the classroom held earlier.
  claim before records.save(_, _, record) {
    every path, origin in record.loaded { has_digest(target.disk, path, origin.digest) }
  }

  claim if succeeds {
    mark_ready returned _ and result.laptop == target.name and result.student == files.student
  }

  inspect(classroom, target.disk, files, is_marked: false)

  // A file may have changed in the classroom between being listed in the bundle and being copied.
  var loaded = Map<Text, Origin>()
  for item in files.items {
    digest = contents.digest_of_copy(target.disk, item.path, item.fingerprint)
    loaded[item.path] = Origin { source: item.source, digest }
  }

  record = Record { stage: :in_use, student: files.student.name, loaded }
  records.save(classroom, target.name, record)
  mark_ready(target.disk, files.student.name)
  Pass { laptop: target.name, student: files.student }
}

spec fn has_digest(disk: io.Folder, path: Str, digest: Str) -> Bool {
  any contents.digest_of_copy(folder, hashed, _) returned found {
    folder.name == disk.name and hashed == path and found == digest
  }
}

// Returns a pass for the laptop that the bundle's student may keep, if it was given exactly that
// bundle. This goes by the records alone, so the laptop needn't be in the dock.
pub fn renew(classroom: io.Folder, so_far: Journal, files: Bundle) -> Pass? {
  claim if succeeds and result is some(pass) {
    pass.student == files.student
      and so_far.deliveries.get(pass.student.name)?.laptop == pass.laptop
      and any records.load(room, loaded_for) returned record {
        room.name == classroom.name and loaded_for == pass.laptop and was_given(record, files)
      }
  }

  name = try so_far.deliveries.get(files.student.name)?.laptop
  record = records.load(classroom, name)
  if record.uncollected() != files.student.name or record.loaded != files.origins() { return none }
  Pass { laptop: name, student: files.student }
}

// The laptop is still the student's, and was given these files and nothing that they may not have.
spec fn was_given(record: Record, files: Bundle) -> Bool {
  record.stage is :in_use
    and record.student == files.student.name
    and record.loaded == files.origins()
    and every _, origin in record.loaded { bundle.may_have(files.student, origin.source) }
}

fn mark_ready(disk: io.Folder, student: Name) {
  claim never uses files except [io.Folder.create_new, io.File.close, io.Folder.sync]
  claim before io.Folder.create_new(marked, path, _, _, _) {
    marked.name == disk.name and path == "READY for {student}.txt"
  }

  disk.create_new(laptop.ready_mark(student), none).close()
  disk.sync()
}

// This trusts nothing that came before it, and reads every file back. With `is_marked`, the laptop
// has to have its student's ready mark as well.
pub fn inspect(classroom: io.Folder, disk: io.Folder, files: Bundle, is_marked: Bool) {
  claim never uses files except [files.read]

  // Whatever is on the disk, apart from folders and that mark, is an exact copy of a file that the
  // student may have.
  claim if succeeds {
    any laptop.entries(_) returned found {
      laptop.is_whole_disk(disk, found) and every entry in found {
        entry.stat.kind is :folder
          or (is_marked and laptop.is_mark_for(entry, files.student.name))
          or is_allowed_copy(classroom, disk, entry.name, files.student)
      }
    }
  }

  entries = laptop.entries(disk)
  folders = folders_of(files)
  origins = files.origins()
  mark = entries.find_where(entry => is_marked and laptop.is_mark_for(entry, files.student.name))
  if is_marked and mark is none { fail Finding.absent("its ready mark") }

  for at, entry in entries {
    invariant every seen in entries[..at] {
      seen.stat.kind is :folder
        or (is_marked and laptop.is_mark_for(seen, files.student.name))
        or is_allowed_copy(classroom, disk, seen.name, files.student)
    }

    if mark == at or (entry.stat.kind is :folder and folders.has(entry.name)) { continue }
    if entry.stat.kind is not :file { fail Finding.unexpected(entry.name) }
    origin = origins.get(entry.name) else fail Finding.unexpected(entry.name)
    if not contents.is_same(disk, entry.name, classroom, origin.source) {
      fail store.Mismatch { path: entry.name }
    }
  }

  found = Set.of(entries.map(entry => entry.name))
  for item in files.items {
    if not found.has(item.path) { fail Finding.absent(item.path) }
  }

  if not found.has(laptop.work) { fail Finding.absent(laptop.work) }
}

spec fn is_allowed_copy(
  classroom: io.Folder,
  disk: io.Folder,
  path: Str,
  student: Student,
) -> Bool {
  any contents.is_same(ours, our_path, theirs, source) returned true {
    ours.name == disk.name
      and our_path == path
      and theirs.name == classroom.name
      and bundle.may_have(student, source)
  }
}

fn folders_of(files: Bundle) -> Set<Text> {
  var folders = Set<Text>.of([laptop.tag, laptop.work])
  for item in files.items { folders.extend(names.folders_above(item.path)) }
  folders
}
