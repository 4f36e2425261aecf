// The command `enroll`, which adds docked laptops to the cart, or brings retired ones back.
import io
import ./journal
import ./laptop
import ./names { Name }
import ./records { Record }
import ./retirements
import ./roster
import ./store

type Refusal = not_mounted(Name) | not_returned(Name) | has_holder(Name) | misspelled(Text)

Refusal is Shown {
  fn text(self) -> Text {
    match self {
      :not_mounted(name) => "{name} is enrolled, but its folder in the dock is empty. "
        + "Is it mounted? If it has been wiped, delete its record and enroll it again"
      :not_returned(name) => "{name} was retired with a student's files on it, but its folder in "
        + "the dock is empty. Is it mounted? If it has been wiped, delete its record and enroll it"
      :has_holder(name) =>
        "{name} was retired with a student's files on it, so enroll it without --student"
      :misspelled(why) => why
    }
  }
}

pub fn enroll(classroom: io.Folder, dock: io.Folder, laptops: [Name], student: Name?) -> u8 {
  // Only a laptop that was named comes back, and not with its old place in the turnaround.
  claim before retirements.save(_, still_retired) {
    last retirements.read(_) returned retired and every name in retired {
      still_retired.has(name) or (laptops.has(name) and journal.forget(laptop: name) returned _)
    }
  }

  if student is some(name) {
    owners = records.owners_of(records.load_all(classroom))
    why = roster.misspelling(name, store.known_students(classroom), owners)
    if why is some(text) { fail Refusal.misspelled(text) }
  }

  for name in laptops {
    disk = dock.subfolder(name)
    is_enrolled = records.is_enrolled(classroom, name)
    retired = retirements.read(classroom)
    if is_enrolled and not retired.has(name) {
      // A tagged mount point would be collected in place of the laptop.
      if disk.list_names().is_empty() { fail Refusal.not_mounted(name) }
      laptop.add_tag(disk)
      Console.print("{name} was already enrolled, and its record is unchanged")
      continue
    }

    // A retired laptop may come back wiped, so it can be empty unless a student's files were on it.
    earlier = if is_enrolled { records.load(classroom, name) } else { Record {} }
    if earlier.holder() is not none and disk.list_names().is_empty() {
      fail Refusal.not_returned(name)
    }

    record = earlier.enrolled_for(student) else fail Refusal.has_holder(name)
    laptop.add_tag(disk)
    journal.forget(classroom, name)
    records.save(classroom, name, record)

    // This comes last, so that a crash can't bring it back with its old place in the turnaround.
    if retired.has(name) {
      retirements.save(classroom, retired.filter(other => other != name))
    }

    Console.print("{name} is enrolled")
  }

  0
}
