// The only code that removes anything from a laptop.
import io
import ./contents
import ./laptop
import ./store
import ./watchdog

// Erases the laptop's file at `path`, whose copy is at `stored_at` in the classroom. The two are
// compared here, at the last moment, whatever was checked when the copy was made.
pub fn erase_file(disk: io.Folder, path: Str, classroom: io.Folder, stored_at: Str) {
  claim never uses files except [contents.is_same, io.Folder.remove]
  claim before io.Folder.remove(folder, removed, _) {
    folder.name == disk.name
      and removed == path
      and last contents.is_same(ours, our_path, theirs, their_path) returned true
      and ours.name == disk.name
      and our_path == path
      and theirs.name == classroom.name
      and their_path == stored_at
  }

  if not contents.is_same(disk, path, classroom, stored_at) { fail store.Mismatch { path } }
  disk.remove(path, durable: false)
}

pub fn erase_ready_marks(disk: io.Folder) {
  claim before erase_blank(_, _) { io.Folder.sync never called }
  claim if succeeds {
    any io.Folder.sync(synced, path) returned _ { synced.name == disk.name and path == "" }
  }

  for entry in disk.list() {
    if laptop.is_ready_mark(entry) { erase_blank(disk, entry.name) }
  }

  disk.sync()
}

// Removes the empty folders, and whatever else has no contents to store, such as a link. Then it
// makes all removals durable, so that nothing can come back under the next student's name.
// Returns the files that are left.
pub fn tidy(disk: io.Folder) -> List<Text> {
  claim before erase_blank(_, _) { laptop.sync never called }
  claim before io.Folder.remove_folder_if_empty(_, _, _) { laptop.sync never called }
  claim if succeeds { laptop.is_synced(disk) }

  var files = List<Text>()
  for entry in reverse laptop.entries(disk) {
    watchdog.note_progress()
    match entry.stat.kind {
      :file => files.push(entry.name)
      :folder => if entry.name != laptop.tag {
        _ = disk.remove_folder_if_empty(entry.name, durable: false)
      }
      else => erase_blank(disk, entry.name)
    }
  }

  laptop.sync(disk)
  files
}

// Removes what's at `path`, as long as it has no contents to lose.
pub fn erase_blank(disk: io.Folder, path: Str) {
  claim never uses files except [io.Folder.stat, io.Folder.remove]
  claim before io.Folder.remove(folder, removed, _) {
    folder.name == disk.name
      and removed == path
      and last io.Folder.stat(seen_in, seen) returned some(stat)
      and seen_in.name == disk.name
      and seen == path
      and stat.kind is not :unknown
      and (stat.kind is not :file or stat.size == 0)
  }

  stat = disk.stat(path) else return
  match stat.kind {
    :link | :pipe | :socket | :char_device | :block_device => {}
    :file if stat.size == 0 => {}
    :file | :folder | :unknown => fail disk.error(path, :changed)
  }

  disk.remove(path, durable: false)
}
