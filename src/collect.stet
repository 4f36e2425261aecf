// Stores a copy of every file on a laptop. This changes nothing on the laptop.
import io
import ./contents { Digest }
import ./laptop { Laptop }
import ./names { Name }
import ./records { Record }
import ./store { Place }

// Something that the teacher should look at.
pub type Notice =
  | diverged(first: Text, second: Text)
  | personal_files(student: Name)
  | unclaimed_files(laptop: Name)

pub data Collection {
  copies: Map<Text, Text> = Map(),  // for each of the laptop's files, where its copy is
  lessons: List<Text> = [],         // intact lessons, which can stay on it and aren't in `copies`
}

// Returns the notices for the files that have been stored since the last call, however their
// collection ended.
pub fn take_notices(classroom: io.Folder) -> List<Notice> {
  var notices = List<Notice>()
  for placement in store.Ledger.take_all() {
    notice = notice_for(placement) else continue
    if notices.has(notice) { continue }
    is_there = placement.is_certain or (classroom.exists(placement.place) catch _ { false })

    // A file also gets a number if a folder has its name.
    is_alone =
      notice is :diverged(first, _) and ((classroom.stat(first)?.kind != :file) catch _ { false })
    if is_there and not is_alone { notices.push(notice) }
  }

  notices
}

fn notice_for(placement: store.Placement) -> Notice? {
  match placement.wanted.area {
    :unclaimed(name) => :unclaimed_files(name)
    :personal(student) => :personal_files(student)
    :work(_) => :diverged(try first_version(placement), placement.place)
    :lessons | :earlier(_) => none
  }
}

// Returns where the file would have gone if its own name had been free, or none if it went there.
// The folders on the way may have got numbers too, which doesn't make it a second version.
fn first_version(placement: store.Placement) -> Text? {
  file_name = try placement.wanted.name.split('/').last()
  first = "{placement.place.cut_last('/').0}/{file_name}"
  if first == placement.place { none } else { first }
}

type Verdict = add | supersede | keep_both

// Decides what to do with an assignment that was written or changed on a laptop, from the version
// that the laptop was given and the one that's stored now.
fn verdict(given: Digest?, stored: Digest?) -> Verdict {
  // A stored version only gives way to one that was made from it.
  claim (result is :supersede) == (stored is not none and stored == given)
  claim (result is :keep_both) == (stored is not none and stored != given)

  if stored is none { :add } else if stored == given { :supersede } else { :keep_both }
}

// When this returns, every copy is durable. If a folder can't be read or a file can't be stored, it
// goes on to rescue the others, and then fails.
pub fn collect(classroom: io.Folder, source: Laptop, record: Record) -> Collection {
  proved require records.is_sound(record)

  // Nothing is stored where another student's files are.
  claim never uses files except [files.read, store.keep, store.supersede, store.make_durable]
  claim before store.keep(room, from, _, wanted) {
    room.name == classroom.name
      and from.disk.name == source.disk.name
      and may_store_in(record, source.name, wanted.folder())
  }

  claim before store.supersede(room, from, _, home) {
    room.name == classroom.name
      and from.disk.name == source.disk.name
      and may_store_in(record, source.name, home.folder())
  }

  claim if succeeds {
    last store.make_durable(room, synced) returned _
      and room.name == classroom.name
      and every _, place in result.copies { synced.has(place) }
  }

  claim if succeeds {
    every _, place in result.copies { not store.is_in(place, "incoming") }
  }

  // It only succeeds if every file with anything in it has a copy.
  claim if succeeds {
    any laptop.entries(_) returned found {
      laptop.is_whole_disk(source.disk, found) and every entry in found {
        entry.stat.kind is not :file
          or entry.stat.size == 0
          or is_stored(classroom, source.disk, entry.name)
      }
    }
  }

  var unlisted: Problem? = none
  entries = laptop.entries(source.disk) catch e {
    unlisted = Problem { path: "everything", why: "{e}" }
    laptop.readable_entries(source.disk)
  }

  files = entries
    .filter(entry => entry.stat.kind is :file and not laptop.is_ready_mark(entry))
    .map(entry => entry.name)

  // After a failed sync, a file can read back correctly and yet not be on the disk. So the last one
  // that an unfinished load reached doesn't stay, however it looks.
  present = Set.of(files)
  suspect = record.copying.last_where(path => present.has(path))

  var collection = Collection {}, first_problem: Problem? = none
  for at, path in files {
    invariant first_problem is not none
      or every done in files[..at] { is_stored(classroom, source.disk, done) }

    {
      if suspect != path and is_intact_lesson(classroom, source, path) {
        collection.lessons.push(path)
      } else {
        stored_at = store_file(classroom, source, record, path)
        collection.copies[path] = stored_at
      }
    } catch e {
      if first_problem is none { first_problem = Problem { path, why: "{e}" } }
    }
  }

  store.make_durable(classroom, collection.copies.values())
  if (first_problem else unlisted) is some(problem) { fail problem }
  collection
}

// Whether the file has been copied to the classroom, or was found to be there already.
spec fn is_stored(classroom: io.Folder, disk: io.Folder, path: Str) -> Bool {
  (any store.keep(room, from, kept, _) returned _ {
    room.name == classroom.name and from.disk.name == disk.name and kept == path
  })
    or any contents.is_same(ours, our_path, theirs, their_path) returned true {
      ours.name == disk.name
        and our_path == path
        and theirs.name == classroom.name
        and not store.is_in(their_path, "incoming")
    }
}

// The folders for the files on a laptop with this record. Even a laptop that nobody was given may
// hold an old version of what was loaded onto it.
pub spec fn may_store_in(record: Record, laptop_name: Str, folder: Str) -> Bool {
  folder == "earlier/lessons"
    or (record.student is some(student) and folder == "earlier/students/{student}")
    or if record.stage is not :idle and record.student is some(owner) {
      folder == "students/{owner}" or folder == "personal/{owner}"
    } else {
      folder == "unclaimed/{laptop_name}"
    }
}

pub data Problem { path: Text, why: Text }

pub Problem is Shown {
  fn text(self) -> Text { "couldn't store {@path}: {@why}" }
}

fn is_intact_lesson(classroom: io.Folder, source: Laptop, path: Str) -> Bool {
  path.starts_with("{laptop.lessons}/") and contents.is_same(source.disk, path, classroom, path)
}

// Returns where the file's copy is.
fn store_file(classroom: io.Folder, source: Laptop, record: Record, path: Str) -> Text {
  proved require records.is_sound(record)

  claim if succeeds {
    is_stored(classroom, source.disk, path) and not store.is_in(result, "incoming")
  }

  // New or changed work goes to its student's own folder, from which it's loaded again.
  claim if succeeds {
    if record.stage is not :idle and record.student is some(owner) and path.starts_with("work/") {
      store.is_in(result, "students/{owner}") or is_unchanged(source, record, path)
    }
  }

  // A stored version only gives way to one that was made from it.
  claim before store.supersede(_, _, replacement, home) {
    replacement == path
      and record.loaded.get(path) is some(given)
      and given.source == home.path()
      and last contents.digest(room, stored) returned digest
      and room.name == classroom.name
      and stored == given.source
      and digest == given.digest
  }

  origin = record.loaded.get(path)
  if origin is some(loaded) {
    if contents.is_same(source.disk, path, classroom, loaded.source) { return loaded.source }

    // Nobody changed it on the laptop, but the stored one has since been changed or withdrawn.
    if contents.digest(source.disk, path) == loaded.digest {
      return store.keep(classroom, source, path, source_of(record, path).in_earlier())
    }
  }

  student = record.owner() else {
    unclaimed = Place { area: :unclaimed(source.name), name: path }
    return store.keep(classroom, source, path, unclaimed)
  }

  assignment = path.strip_prefix("{laptop.work}/") else {
    personal = Place { area: :personal(student), name: path }
    return store.keep(classroom, source, path, personal)
  }

  home = if origin is none {
    Place { area: :work(student), name: assignment }
  } else {
    source_of(record, path)
  }

  match verdict(origin?.digest, stored_digest(classroom, home.path())) {
    :add | :keep_both => store.keep(classroom, source, path, home)
    :supersede => {
      store.supersede(classroom, source, path, home)
      home.path()
    }
  }
}

spec fn is_unchanged(source: Laptop, record: Record, path: Str) -> Bool {
  any contents.digest(disk, hashed) returned digest {
    disk.name == source.disk.name and hashed == path and record.loaded.get(path)?.digest == digest
  }
}

// Returns where in the classroom the laptop's file at `path` was loaded from.
fn source_of(record: Record, path: Str) -> Place {
  area = record.source_area(path) else panic("a record with work in it has a student")
  name =
    record.loaded[path].source.strip_prefix("{area.folder()}/") else panic("the record is sound")
  Place { area, name }
}

fn stored_digest(classroom: io.Folder, path: Str) -> Digest? {
  if classroom.stat(path)?.kind == :file { contents.digest(classroom, path) } else { none }
}
