// The laptops that a run starts with, and its first schedule for them.
import io
import tasks
import ./laptop
import ./names { Name }
import ./records { Record }
import ./retirements
import ./roster { Student }
import ./schedule { Schedule, Slot, Stock }
import ./site { Site }
import ./store

// `laptops` includes those that are `retired`.
pub data Cart { laptops: List<(Name, Record)>, retired: List<Name> }

data NoLaptops {}

NoLaptops is Shown {
  fn text(self) -> Text { "no laptop is enrolled in this classroom" }
}

// Fails if the cart is empty, or if the classroom has another spelling of one of these students.
pub fn Cart.read(classroom: io.Folder, students: [Student]) -> Cart {
  laptops = records.load_all(classroom)
  roster.check_spelling(students, store.known_students(classroom), records.owners_of(laptops))
  retired = retirements.read(classroom)

  // Even with no laptop left in the cart, a handout has to name any work that's on a retired one.
  if laptops.all(((name, record)) => retired.has(name) and record.uncollected() is none) {
    fail NoLaptops {}
  }

  Cart { laptops, retired }
}

// Looks for each laptop in the dock, and returns a schedule in which nothing has been done yet.
pub fn Cart.first_schedule(self, site: Site, students: [Student]) -> Schedule {
  claim never uses files except [files.read]
  claim result.retries == site.limits.retries

  // Every laptop that was handed out starts as uncollected.
  claim result.slots.size == @laptops.size and every at, (name, record) in @laptops {
    result.slots[at].name == name
      and (record.stage is not :in_use or result.slots[at].uncollected == record.student)
  }

  // Just the retired laptops start as retired, and the schedule gives those no job and no student.
  claim every slot in result.slots { (slot.phase is :retired) == @retired.has(slot.name) }

  // The handout says which laptops are in the dock, even if Ctrl-C has come already.
  docked = tasks.uncanceled(laptop.probe_time, () => {
    tasks.map(@laptops, ((name, _)) => not @retired.has(name) and laptop.is_docked(site.dock, name))
  })

  var slots = List<Slot>()
  for at, (name, record) in @laptops {
    if @retired.has(name) {
      slots.push(Slot.retired(name, record))
    } else {
      guess = Stock { missing: site.library.missing_bytes(Set.of(record.loaded.keys())) }
      slots.push(Slot.new(name, record, docked[at], guess))
    }
  }

  Schedule.new(
    copy students,
    slots,
    site.limits.retries,
    is_open: site.limits.wait > 0s,
    connections: site.limits.connections,
    patience: site.limits.patience,
  )
}
