// Puts copies of a laptop's files in the classroom folder. Nothing here overwrites a stored file: a
// copy whose name is taken gets a number, and an older version is moved out of the way.
import io
import ./contents
import ./laptop { Laptop }
import ./names { Name }

// A copy is written and checked here first, so that a bad one never appears among a student's
// files.
const drafts = "incoming"

// A file didn't match its copy, because it changed or because the laptop misread it.
pub data Mismatch { path: Text }

pub Mismatch is Shown {
  fn text(self) -> Text { "{@path} doesn't match its copy" }
}

const students = "students"

pub fn known_students(classroom: io.Folder) -> List<Text> {
  if classroom.exists(students) { classroom.list_names(students) } else { [] }
}

// A folder in the classroom, by what it's for and whose it is.
pub type Area =
  | lessons
  | work(student: Name)
  | personal(student: Name)  // Files from outside their work folder, which are never loaded again.
  | unclaimed(laptop: Name)  // Files from a laptop that nobody had been given.
  | earlier(folder: Text)    // Versions that were in that folder, and have been replaced.

pub fn Area.folder(self) -> Text {
  match self {
    :lessons => laptop.lessons
    :work(student) => "{students}/{student}"
    :personal(student) => "personal/{student}"
    :unclaimed(name) => "unclaimed/{name}"
    :earlier(folder) => "earlier/{folder}"
  }
}

// Where a file should go. Any part of `name` may get a number, but the area's folder never does: it
// says whose the file is, and "ann (2)" may be another student.
pub data Place { area: Area, name: Text }

pub fn Place.folder(self) -> Text { @area.folder() }

pub fn Place.path(self) -> Text { "{@folder()}/{@name}" }

pub spec fn is_in(path: Str, folder: Str) -> Bool { path.starts_with("{folder}/") }

pub fn Place.in_earlier(self) -> Place { Place { area: :earlier(@folder()), name: @name } }

// A file that was meant for `wanted` is at `place`, or if that isn't certain, was on its way there.
pub data Placement { wanted: Place, place: Text, is_certain: Bool }

// A collection can end at any step, and even a move that fails may have taken effect. So each place
// is noted here, both before the move and after it. Each connection provides its own.
pub locked port Ledger = Placements { note, take_all }

default Ledger = Placements {}

pub type Placements { pub noted: List<Placement> = [] }

fn Placements.note(edit self, wanted: Place, place: Str, is_certain: Bool) {
  @noted.push(Placement { wanted, place, is_certain })
}

fn Placements.take_all(edit self) -> List<Placement> { replace(edit @noted, []) }

// Stores the laptop's file at `wanted`, or beside it if that's taken, and returns where it is. If
// it's already in one of those places, nothing is added, so an interrupted run can be repeated.
pub fn keep(classroom: io.Folder, laptop: Laptop, path: Str, wanted: Place) -> Text {
  claim never uses files except [
    files.read,
    io.Folder.make_folders,
    io.Folder.rename_new,
    io.Folder.sync,
    contents.copy_new,
    discard_draft,
  ]

  claim before discard_draft(room, _) { room.name == classroom.name }

  // It only adds a file to the folder that was asked for, by way of a draft.
  claim before contents.copy_new(_, _, room, draft) {
    room.name == classroom.name and is_in(draft, "incoming")
  }

  claim before io.Folder.rename_new(room, from, to, _, _) {
    room.name == classroom.name and is_in(from, "incoming") and is_in(to, wanted.folder())
  }

  claim if succeeds { is_in(result, wanted.folder()) }

  // No file is stored without being in the ledger first.
  claim before io.Folder.rename_new(_, _, to, _, _) { Ledger.note(wanted, to) called }

  // What's there was compared with the laptop's file, either in place or just before it was moved.
  claim if succeeds {
    contents.has_matched(laptop.disk, path, classroom, result)
      or any io.Folder.rename_new(room, draft, place, _, _) returned _ {
        room.name == classroom.name
          and place == result
          and contents.has_matched(laptop.disk, path, classroom, draft)
      }
  }

  loop {
    (place, is_stored) =
      find_place(classroom, wanted, at => contents.is_same(laptop.disk, path, classroom, at))
    Ledger.note(wanted, place, is_certain: is_stored)
    if is_stored { return place }

    add(classroom, laptop, path, place) catch e {
      // Part of one huge file mustn't leave the disk too full for everyone else's work.
      discard_draft(classroom, laptop.name)

      // Another laptop may have stored a file there first, and then we look again.
      if e is io.Error { reason: :exists, .. } { continue }
      fail e
    }

    // The move is synced only now, so that a sync which fails leaves no doubt about it.
    Ledger.note(wanted, place, is_certain: true)
    for folder in [place.cut_last('/').0, drafts] { classroom.sync(folder) }
    return place
  }
}

// Stores the laptop's file at `home`, and moves the version that was there to earlier/. The new one
// goes to earlier/ first and the two trade places, so that `home` is never without a version.
pub fn supersede(classroom: io.Folder, laptop: Laptop, path: Str, home: Place) {
  claim never uses files except [
    files.read,
    keep,
    make_durable,
    io.Folder.make_folders,
    io.Folder.swap,
    io.Folder.rename_new,
  ]

  // The version that's replaced goes to earlier/, and no other stored file is moved.
  claim before io.Folder.swap(_, new, replaced, _) {
    replaced == home.path() and is_in(new, "earlier/{home.folder()}")
  }

  claim before io.Folder.rename_new(_, from, to, _, _) {
    if to == home.path() {
      is_in(from, "earlier/{home.folder()}") or is_in(from, "incoming")
    } else {
      is_in(to, "earlier/{home.folder()}") and (from == home.path() or is_in(from, "incoming"))
    }
  }

  claim before io.Folder.swap(_, new, _, _) {
    any make_durable(_, synced) returned _ { synced.has(new) }
  }

  archived = keep(classroom, laptop, path, home.in_earlier())

  // The old version has no other copy, so a power cut mustn't take away the folder that it moves
  // to.
  make_durable(classroom, [archived])
  if not classroom.swap(archived, home.path()) {
    // This disk can't swap two files in one step.
    (free, _) = find_place(classroom, home.in_earlier(), _ => false)
    move(classroom, home.path(), free)
    move(classroom, archived, home.path())
  }
}

// Makes these files and their names survive a power cut, even those that an earlier run stored just
// before it was killed.
pub fn make_durable(classroom: io.Folder, paths: [Text]) {
  claim if succeeds {
    any contents.sync_in_batches(room, synced) returned _ {
      room.name == classroom.name
        and every path in paths { synced.has(path) and names.has_folders_above(synced, path) }
    }
  }

  claim if succeeds {
    any io.Folder.sync(room, path) returned _ { room.name == classroom.name and path == "" }
  }

  var all = Set.of(paths)
  for path in paths { all.extend(names.folders_above(path)) }
  contents.sync_in_batches(classroom, all.keys())
  classroom.sync()
}

// Returns the first numbered version of `wanted` that's free, or that `is_copy` accepts, and
// whether it's the latter. A folder on the way gets a number too, if a file has its name.
fn find_place(
  classroom: io.Folder,
  wanted: Place,
  is_copy: fn(Str) -> Bool fails io.Error,
) -> (Text, Bool) {
  parts = wanted.name.split('/').list()
  var place = "{wanted.folder()}/"
  for index, part in parts {
    is_last = index == parts.size - 1
    var number = 1
    loop {
      candidate = "{place}{names.numbered(part, number)}"
      stat = classroom.stat(candidate) else break
      if is_last and is_copy(candidate) { return (candidate, true) }
      if not is_last and stat.kind is :folder { break }
      number += 1
    }

    place.add(names.numbered(part, number))
    if not is_last { place.add("/") }
  }

  (place, false)
}

fn add(classroom: io.Folder, laptop: Laptop, path: Str, place: Str) {
  draft = "{drafts}/{laptop.name}"
  make_folder_for(classroom, draft)
  discard_draft(classroom, laptop.name)
  contents.copy_new(laptop.disk, path, classroom, draft)
  if not contents.is_same(laptop.disk, path, classroom, draft) { fail Mismatch { path } }
  make_folder_for(classroom, place)
  classroom.rename_new(draft, place, durable: false)
}

// A draft that's left over was never counted as stored, so its original hasn't been erased.
fn discard_draft(classroom: io.Folder, laptop_name: Str) {
  claim before io.Folder.remove(room, path, _) {
    room.name == classroom.name and path.starts_with("incoming/")
  }

  classroom.remove("{drafts}/{laptop_name}", durable: false)
}

fn move(classroom: io.Folder, from: Str, to: Str) {
  make_folder_for(classroom, to)
  classroom.rename_new(from, to)
}

fn make_folder_for(classroom: io.Folder, path: Str) {
  (folder, _) = path.cut_last('/')
  contents.make_folders(classroom, folder, durable: true)
}

// No path is inside the folders of two students, even if one's name begins with the other's.
pub proof fn folders_are_separate(path: Str, first: Name, second: Name) {
  claim if is_in(path, "students/{first}") and is_in(path, "students/{second}") { first == second }
}
