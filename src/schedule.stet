// Decides what each of the dock's connections does next. It touches no files and reads no clock.
import backoff
import ./collect { Notice }
import ./matching
import ./names { Name }
import ./records { Record }
import ./roster { Student }

// A laptop goes down this list. After any failure it goes back to `to_clear`, since we no longer
// know what's on it.
pub type Phase =
  | away  // It isn't in the dock.
  | to_clear
  | clearing
  | free  // It holds nothing but lessons, and has no student.
  | to_load
  | loading
  | ready
  | given_up

// What a cleared laptop still holds.
pub data Stock { lessons: Set<Text> = Set(), missing: Map<Name, Int> = Map() }

pub data Slot {
  name: Name,
  last_student: Name?,
  uncollected: Name?,  // whose work may be on it and nowhere else
  phase: Phase,
  student: Student? = none,  // who it's for
  stock: Stock = Stock {},
  failures: Int = 0,
  last_problem: Text? = none,
  retry_at: MonotonicTime = MonotonicTime.distant_past(),
  copied: Int = 0,
}

pub fn Slot.new(name: Name, record: Record, is_docked: Bool) -> Slot {
  phase: Phase = if is_docked { :to_clear } else { :away }
  Slot { name, last_student: record.student, uncollected: record.uncollected(), phase }
}

pub data Job { at: Size, laptop: Name, task: Task }
pub type Task = clear | load(Student, held: Set<Text>)
pub type Turn = work(Job) | wait(Duration) | finished

pub type Outcome =
  | cleared(Stock)
  | loaded(copied: Int)
  | unreadable_folder(Text)  // The student's folder in the classroom is at fault, not the laptop.
  | failed(Text)

pub type Schedule {
  pub readonly students: List<Student>,
  pub readonly slots: List<Slot>,
  pub readonly retries: Size,
  pub readonly notices: List<Notice> = [],
  pub readonly unreadable: Map<Name, Text> = Map(),  // students whose folders can't be loaded
  setbacks: Map<Name, Int> = Map(),  // how many laptops were given up on while loading each student
}

pub fn Schedule.new(
  take students: List<Student>,
  take slots: List<Slot>,
  retries: Size,
) -> Schedule {
  Schedule { students, slots, retries }
}

// Gives a connection its next job. Clearing goes first, as the matching needs to know what's free.
pub fn Schedule.next(edit self, now: MonotonicTime) -> Turn {
  if @slots.find_where(slot => @can_clear(slot, now)) is some(at) {
    @slots[at].phase = :clearing
    return :work(Job { at, laptop: @slots[at].name, task: :clear })
  }

  // A laptop that has already failed once isn't waited for.
  if not @slots.any(slot => slot.is_being_cleared() and slot.failures == 0) { @match_students() }

  if @slots.find_where(slot => slot.phase is :to_load) is some(at) {
    edit slot = @slots[at]
    slot.phase = :loading
    student = slot.student else panic("a laptop is only loaded for a student")
    return :work(Job { at, laptop: slot.name, task: :load(student, slot.stock.lessons) })
  }

  if not @slots.any(slot => slot.is_being_cleared() or slot.phase is :loading) { return :finished }

  retry_times = @slots.filter(slot => slot.phase is :to_clear and slot.retry_at > now)
  :wait(retry_times.map(slot => slot.retry_at - now).min() else forever)
}

// Records that all of a laptop's files are stored, which stays true even if erasing them fails.
pub fn Schedule.note_collected(edit self, at: Size, notices: [Notice]) {
  @slots[at].uncollected = none
  for notice in notices { _ = @notices.push_unique(notice) }
}

pub fn Schedule.finish(edit self, at: Size, take outcome: Outcome, now: MonotonicTime) {
  edit slot = @slots[at]
  match take outcome {
    :cleared(stock) => {
      slot.stock = stock
      slot.phase = if slot.student is none { :free } else { :to_load }
    }
    :loaded(copied) => {
      slot.copied = copied
      slot.phase = :ready
    }
    :unreadable_folder(why) => {
      student = slot.student.take() else panic("a laptop is only loaded for a student")
      @unreadable[student.name] = why
      slot.phase = :free
    }
    :failed(why) => {
      slot.failures += 1
      slot.last_problem = why
      if slot.failures <= @retries {
        slot.phase = :to_clear
        slot.retry_at = now + backoff.delay_after(slot.failures, 1s, 8s)
      } else {
        slot.phase = :given_up
        if slot.student.take() is some(student) { @setbacks.increment(student.name) }
      }
    }
  }
}

pub fn Schedule.snapshot(self) -> Schedule { self }

fn Slot.is_being_cleared(self) -> Bool { @phase is :to_clear | :clearing }

// Two laptops of one student take turns, so that the second sees what the first has stored.
fn Schedule.can_clear(self, slot: Slot, now: MonotonicTime) -> Bool {
  slot.phase is :to_clear and slot.retry_at <= now and not @slots.any(other => {
    other.phase is :clearing
      and other.last_student is not none
      and other.last_student == slot.last_student
  })
}

fn Schedule.match_students(edit self) {
  var free = List<Size>()
  for at, slot in @slots {
    if slot.phase is :free { free.push(at) }
  }

  var students = @waiting_students()
  students.truncate(free.size)
  if students.is_empty() { return }

  candidates = free.map(at => matching.Candidate {
    missing: @slots[at].stock.missing,
    last_student: @slots[at].last_student,
  })

  for index, choice in matching.assign(students, candidates) {
    @seat(students[index], free[choice])
  }
}

fn Schedule.seat(edit self, student: Student, at: Size) {
  require @slots[at].phase is :free and not @has_laptop(student.name)

  @slots[at].student = student
  @slots[at].phase = :to_load
}

// Returns the students who could be given a laptop now, with those who come first if there are too
// few. A folder that no laptop can take goes last, so that it can't use up the others' laptops.
fn Schedule.waiting_students(self) -> List<Student> {
  @students
    .filter(student => {
      not @has_laptop(student.name)
        and not @unreadable.has(student.name)
        and not @is_work_coming(student.name)
    })
    .sorted_by(student => @setbacks.get(student.name) else 0)
}

fn Schedule.has_laptop(self, name: Name) -> Bool { @slots.any(slot => slot.student?.name == name) }

// A student isn't given an old copy of their folder while newer work may yet be collected.
fn Schedule.is_work_coming(self, name: Name) -> Bool {
  @slots.any(slot => slot.uncollected == name and slot.is_being_cleared())
}
