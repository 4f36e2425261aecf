import semaphore { Semaphore }
import system { FakeDisk }
import unix { FileControl }
import ./bundle { Library }
import ./cart { Cart }
import ./journal
import ./records { Record }
import ./roster { Student }
import ./site { Limits }

with Fs, Disk, FileInfo, FileControl = FakeDisk.new()
with journal.Current = journal.Journal.new(), journal.Saving = Semaphore.new(1)

// Returns the most syncs that were made with no sign of progress between them.
fn longest_silence() -> Int {
  syncs = Disk.sync.calls.map(call => call.start_index)
    + Disk.sync_yielding.calls.map(call => call.start_index)
    + FileControl.send_to_drive.calls.map(call => call.start_index)
  signs = watchdog.Pulse.note.calls.map(call => call.start_index)
  var counts = Map<Int, Int>()
  for sync in syncs { counts.increment(signs.partition_point(sign => sign < sync)) }
  counts.values().max() else 0
}

// A sync can take tens of milliseconds, so a long run of them looks like a hung laptop.
test "a laptop with many files or folders keeps showing progress while it's synced" {
  // As on a Mac or through FUSE, the disk can't be synced in one call.
  Fs.syncs_like_mac = true
  is_deep = each(false, true)
  for number in 0..60 {
    Fs.write_file("room/lessons/math/{number}/sums", "{number}")
    Fs.write_file("dock/L1/work/{if is_deep { "a/".repeat(60) } else { "" }}{number}", "{number}")
  }

  classroom = io.Folder.open_to_edit("room")
  dock = io.Folder.open_to_edit("dock")
  laptop.add_tag(dock.subfolder("L1"))
  records.save(classroom, "L1", Record { stage: :in_use, student: "ann" })
  students = [Student { name: "ann", courses: ["math"] }]
  library = Library.read(classroom, students)
  limits = Limits { connections: 1, retries: 0, patience: 20s, wait: 0s }
  site = Site { classroom, dock, library, limits }
  outcome = run(site, Cart.read(classroom, students).first_schedule(site, students))
  expect outcome.slots[0].phase is :ready(_)
  expect longest_silence() <= 50
}
