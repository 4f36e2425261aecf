import system { FakeDisk }
import tasks
import ./load
import ./roster { Student }

with Fs, Disk, FileInfo, FileControl = FakeDisk.new()
with Current = Journal.new(), Saving = Semaphore.new(1)

fn pass(laptop: Name, student: Name) -> Pass {
  load.pretend_pass(laptop, Student { name: student, courses: [] })
}

fn saved_deliveries(room: io.Folder) -> List<Text> {
  saved = read(room) else panic("it has been saved")
  saved.deliveries.map((student, delivery) => "{student} {delivery.laptop} {delivery.copied}")
}

test "a student may keep only their latest laptop, and not once it's withdrawn" {
  room = io.Folder.open_or_create("room")
  expect read(room) is none

  record_ready(room, pass("L1", "ann"), 1)
  record_ready(room, pass("L2", "bob"), 2)
  record_ready(room, pass("L3", "ann"), 3)
  expect saved_deliveries(room) == ["ann L3 3", "bob L2 2"]

  record_withdrawal(room, "L3")
  expect saved_deliveries(room) == ["bob L2 2"]
  expect read(room)?.were_ready == ["L1", "L2", "L3"]
}

test "a withdrawal that couldn't be saved is saved when it's repeated" {
  room = io.Folder.open_or_create("room")
  record_ready(room, pass("L1", "ann"), 1)
  Fs.denied = ["room"]
  expect record_withdrawal(room, "L1") fails io.Error { reason: :denied, .. }
  Fs.denied = []
  record_withdrawal(room, "L1")
  expect saved_deliveries(room).is_empty()
}

test "a withdrawal on a full disk lasts until the laptop is ready again" {
  room = io.Folder.open_or_create("room")
  record_ready(room, pass("L1", "ann"), 1)
  record_ready(room, pass("L2", "bob"), 2)
  Fs.free_bytes = 0
  expect record_withdrawal(room, "L1") fails io.Error { reason: :full, .. }
  expect saved_deliveries(room) == ["bob L2 2"]

  Fs.free_bytes = 10_000
  record_ready(room, pass("L1", "ann"), 3)
  expect saved_deliveries(room) == ["bob L2 2", "ann L1 3"]
}

test "connections that save at the same time lose none of each other's laptops" {
  room = io.Folder.open_or_create("room")
  recorded = simulate(except: [:crash], () => tasks.map_index(3, number => {
    record_ready(room, pass("L{number}", "s{number}"), number) catch _ { return false }
    true
  }))

  for number, is_recorded in recorded {
    if is_recorded {
      expect saved_deliveries(room).has("s{number} L{number} {number}")
    }
  }
}
