// Helpers that look at the machine's files, and change them behind the program's back.
import file_details
import io
import server/scenarios { main_host, read_file, write_file }

// Returns a line for each file below the folder.
pub fn files_in(folder: Str) -> List<Text> {
  main_host().edit_disk(disk => {
    disk.files
      .filter_map((path, bytes) => "{try path.strip_prefix("{folder}/")}: {bytes.utf8_lossy()}")
      .sorted()
  })
}

pub fn texts_in(folder: Str) -> List<Text> {
  files_in(folder).map(file => Text(file.cut_text(": ").1 else panic("each line has a colon")))
}

pub fn files_on(laptop: Str) -> List<Text> { files_in(laptop) + files_in("dock/{laptop}") }

// Writes a file unless a file or a folder is in the way, and returns whether it did.
pub fn try_to_write(path: Str, text: Str) -> Bool {
  if not files_in(path).is_empty() or read_file(path.cut_last('/').0) is not none { return false }
  write_file(path, text)
  true
}

pub fn move_folder(from: Path, to: Path) {
  main_host().run_function(() => io.rename(from, to) catch e { panic("{e}") })
}

pub fn unplug(laptop: Str) { move_folder("dock/{laptop}", "./{laptop}") }

pub fn plug_in(laptop: Str) { move_folder("./{laptop}", "dock/{laptop}") }

pub fn make_folder(path: Str) { main_host().edit_disk(disk => disk.folders[path] = true) }

// Every call on this path fails from now on, in place of any path that was denied before.
pub fn deny_access(path: Str) { main_host().edit_disk(disk => disk.denied = [path]) }

pub const read_only = 0x16d  // r-xr-xr-x

pub fn set_mode(path: Path, mode: Int) {
  main_host().run_function(() => file_details.chmod(path, mode) catch e { panic("{e}") })
}

pub fn sync_everything() {
  main_host().run_function(() => io.sync_tree(".") catch e { panic("{e}") })
}

// The seed decides how much of what wasn't synced is lost.
pub fn cut_power(seed: Int) { main_host().edit_disk(disk => disk.restart(seed)) }
