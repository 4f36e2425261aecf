// The layout of a laptop's disk, which is mounted at DOCK/NAME.
import io
import ./names { Name }
import ./watchdog

// An empty folder that tells one of the cart's laptops from a memory stick, or from a mount point
// with nothing mounted on it.
pub const tag = ".cart"

// The student's own folder.
pub const work = "work"

// A lesson has the same path here as in the classroom: lessons/COURSE/FILE.
pub const lessons = "lessons"

const ready_prefix = "READY for "

// An empty file, so that it has nothing in it to collect or to check.
pub fn ready_mark(student: Name) -> Text { "{ready_prefix}{student}.txt" }

pub fn is_ready_mark(entry: io.Entry) -> Bool {
  entry.name.starts_with(ready_prefix)
    and not entry.name.has('/')
    and entry.stat.kind is :file
    and entry.stat.size == 0
}

pub fn add_tag(laptop: io.Folder) { laptop.make_folders(tag) }

pub data Laptop { name: Name, disk: io.Folder }

// Fails with `missing` unless one of the cart's laptops is mounted under that name.
pub fn open(dock: io.Folder, name: Name) -> Laptop {
  disk = dock.subfolder(name)
  if disk.stat(tag)?.kind != :folder { fail disk.error(tag, :missing) }
  Laptop { name, disk }
}

// Returns everything on the disk, sorted by path. Links are listed, and not followed.
pub fn entries(disk: io.Folder) -> List<io.Entry> {
  disk.walk(enter: _ => {
    watchdog.note_progress()
    true
  })
}
