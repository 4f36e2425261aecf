// Decides whether a resumed run may leave a ready laptop with its student. It may if the laptop is
// up to date, which means that it was given just what they would be given now.
//
// `check` asks that of one student. The answer can change during a run, so it's asked at the start,
// as the laptop is inspected, after more of their work is collected, and before the handout.
import io
import tasks
import ./bundle { Bundle, Library }
import ./journal
import ./laptop
import ./load { Pass }
import ./names { Name }
import ./progress
import ./roster { Student }
import ./schedule { Board, Schedule, Slot }
import ./site { Site }

pub const out_of_date = "it's out of date"

// Returns a pass for the student's laptop and the files that belong on it, if it's up to date. A
// folder or a record that can't be read is no proof that it is.
pub fn check(classroom: io.Folder, library: Library, student: Student) -> (Pass, Bundle)? {
  // The pass is for the files that the student would be given now.
  claim if result is some((pass, files)) {
    files.student == student
      and (any Bundle.read(room, _, _) returned read_now {
        room.name == classroom.name and identical(read_now, files)
      })
      and any load.renew(room, _, compared) returned some(renewed) {
        room.name == classroom.name and identical(compared, files) and renewed == pass
      }
  }

  so_far = journal.Current.snapshot()
  if not so_far.deliveries.has(student.name) { return none }
  files = Bundle.read(classroom, library, student) catch _ { return none }
  pass = load.renew(classroom, so_far, files) catch _ { return none }
  (try pass, files)
}

// Returns a pass for each laptop that the turnaround's earlier runs left up to date.
pub fn check_at_start(classroom: io.Folder, library: Library, students: [Student]) -> List<Pass> {
  students.filter_map(student => (try check(classroom, library, student)).0)
}

// Takes back the ready laptop in this slot, if work that was just stored has put it out of date.
pub fn check_after_collecting(site: Site, at: Size, pass: Pass) {
  if check(site.classroom, site.library, pass.student) is not none { return }
  is_in_dock = laptop.is_docked(site.dock, pass.laptop)

  // After Ctrl-C those answers mean nothing, and `check_before_handout` asks again.
  if tasks.is_canceled() { return }
  Board.note_outdated(at, is_in_dock)
  progress.announce(pass.laptop, :not_kept(out_of_date))
}

// Takes back the laptops that have gone out of date during a resumed run. The teacher may have
// changed the classroom, or Ctrl-C may have stopped a collection halfway.
pub fn check_before_handout(site: Site, edit ended: Schedule) {
  claim never uses files except [files.read]

  // Each laptop that's still ready has just been found to be up to date.
  claim any Library.changed_courses(_, _) returned courses {
    every slot in ended.slots { is_confirmed(slot, courses) }
  }

  revised = site.library.changed_courses(site.classroom)
  for at in 0..ended.slots.size {
    invariant ended.slots.size == old ended.slots.size
      and every done in 0..at { is_confirmed(ended.slots[done], revised) }

    :ready(pass) = ended.slots[at].phase else continue
    if pass.student.courses.any(course => revised.has(course))
        or check(site.classroom, site.library, pass.student) is none {
      progress.announce(pass.laptop, :not_kept(out_of_date))
      ended.note_outdated(at, laptop.is_docked(site.dock, pass.laptop))
    }
  }
}

spec fn is_confirmed(slot: Slot, revised: [Name]) -> Bool {
  if slot.phase is :ready(pass) {
    (every course in pass.student.courses { not revised.has(course) })
      and any check(_, _, student) returned some(_) { student == pass.student }
  } else {
    true
  }
}
