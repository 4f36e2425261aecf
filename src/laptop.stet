// The layout of a laptop's disk, which is mounted at DOCK/NAME.
import cores
import io
import tasks
import unicode
import ./contents
import ./names { Name }
import ./watchdog

// An empty folder that tells one of the cart's laptops from a memory stick, or from a mount point
// with nothing mounted on it.
pub const tag = ".cart"

// The student's own folder.
pub const work = "work"

// A lesson has the same path here as in the classroom: lessons/COURSE/FILE.
pub const lessons = "lessons"

const ready_prefix = "READY for "

// An empty file, so that it has nothing in it to collect or to check.
pub fn ready_mark(student: Name) -> Text { "{ready_prefix}{student}.txt" }

pub fn is_ready_mark(entry: io.Entry) -> Bool {
  entry.name.starts_with(ready_prefix)
    and not entry.name.has('/')
    and entry.stat.kind is :file
    and entry.stat.size == 0
}

pub fn is_mark_for(entry: io.Entry, student: Name?) -> Bool {
  // Some disks respell an accented letter.
  is_ready_mark(entry)
    and student is some(name)
    and unicode.name_key(entry.name) == unicode.name_key("{ready_prefix}{name}.txt")
}

// Whether the disk was looked at, and had either no ready mark or this student's.
pub spec fn could_be_for(disk: io.Folder, student: Name?) -> Bool {
  any io.Folder.list(listed, path) returned top {
    listed.name == disk.name
      and path == ""
      and (not top.any(is_ready_mark) or top.any(entry => is_mark_for(entry, student)))
  }
}

pub fn add_tag(laptop: io.Folder) { laptop.make_folders(tag) }

// How long a laptop gets to say whether it's there.
pub const probe_time = 2s

// A laptop that hangs or gives errors counts as docked, so that it gets its retries.
pub fn is_docked(dock: io.Folder, name: Name) -> Bool {
  tasks.limit_waits(probe_time, () => {
    cores.without_blocking(() => dock.exists("{name}/{tag}")) catch _ { true }
  })
}

pub data Laptop { name: Name, disk: io.Folder }

pub data Stranger { mark: Text }

pub Stranger is Shown {
  fn text(self) -> Text { "it has the mark {@mark}, which its record doesn't explain" }
}

// Fails with `missing` unless one of the cart's laptops is mounted under that name. If it's marked
// ready, that has to be for `student`. Otherwise it's mounted under another's name, or its record
// is out of date. A student can forge a mark, so one never decides whose the files are.
pub fn open(dock: io.Folder, name: Name, student: Name?) -> Laptop {
  disk = dock.subfolder(name)
  if disk.stat(tag)?.kind != :folder { fail disk.error(tag, :missing) }

  top = disk.list()
  if top.first_where(is_ready_mark) is some(mark)
      and not top.any(entry => is_mark_for(entry, student)) {
    fail Stranger { mark: mark.name }
  }

  Laptop { name, disk }
}

// Makes everything on the disk durable.
pub fn sync(disk: io.Folder) {
  claim if succeeds {
    any entries(_) returned found {
      is_whole_disk(disk, found) and every entry in found {
        entry.stat.kind is not :file | :folder or contents.is_synced(disk, entry.name)
      }
    }
  }

  claim if succeeds {
    any io.Folder.sync(synced, path) returned _ { synced.name == disk.name and path == "" }
  }

  paths = entries(disk).filter(entry => entry.stat.kind is :file | :folder).map(entry => entry.name)
  contents.sync_in_batches(disk, paths)
  disk.sync()
}

pub spec fn is_synced(disk: io.Folder) -> Bool {
  any sync(synced) returned _ { synced.name == disk.name }
}

// Returns everything on the disk, sorted by path. Links are listed, and not followed.
// This doesn't use `walk`, since a claim can't say which folders that has entered.
pub fn entries(disk: io.Folder) -> List<io.Entry> {
  claim never uses files except [io.Folder.list]
  claim if succeeds { is_whole_disk(disk, result) }

  var found = entries_in(disk, ""), at = 0
  while at < found.size {
    // The list is its own queue: the folders before `at` have been read.
    invariant at <= found.size and every entry in found[..at] {
      entry.stat.kind is not :folder or is_listed(disk, entry.name, found)
    }

    if found[at].stat.kind is :folder { found.append(entries_in(disk, found[at].name)) }
    at += 1
  }

  found.sort_by(entry => entry.name[..])
  found
}

// Like `entries`, but leaves out what's in the folders that can't be read.
pub fn readable_entries(disk: io.Folder) -> List<io.Entry> {
  disk.walk(
    enter: _ => {
      watchdog.note_progress()
      true
    },
    on_failure: (_, _) => {},
  )
}

// Whether `found` has what's at the top of the disk, and what's in each folder that it has.
pub spec fn is_whole_disk(disk: io.Folder, found: [io.Entry]) -> Bool {
  is_listed(disk, "", found) and every entry in found {
    entry.stat.kind is not :folder or is_listed(disk, entry.name, found)
  }
}

// Whether this folder was read, and all that the disk reported in it is in `found`.
spec fn is_listed(disk: io.Folder, folder: Str, found: [io.Entry]) -> Bool {
  any io.Folder.list(listed, path) returned children {
    listed.name == disk.name and path == folder and every child in children {
      any entry in found {
        entry.stat == child.stat
          and entry.name == if folder == "" { child.name } else { "{folder}/{child.name}" }
      }
    }
  }
}

fn entries_in(disk: io.Folder, folder: Str) -> List<io.Entry> {
  claim if succeeds { is_listed(disk, folder, result) }

  watchdog.note_progress()
  disk.list(folder).map(child => io.Entry {
    name: if folder.is_empty() { child.name } else { "{folder}/{child.name}" },
    stat: child.stat,
  })
}
