// Decides what each of the dock's connections does next. It touches no files and reads no clock.
part queue

import backoff
import ./collect { Notice }
import ./holdup { Holdup }
import ./journal { Failure, Journal }
import ./load { Pass }
import ./matching
import ./names { Name }
import ./records { Record }
import ./roster { Student }

// A laptop goes down this list, and is either loaded or inspected again. After any failure it goes
// back to `to_clear`, since we no longer know what's on it. Its phase doesn't say where it is.
pub type Phase =
  | to_clear
  | clearing
  | free  // It holds nothing but lessons, and has no student.
  | to_load
  | loading
  | to_inspect  // It was ready, and has come to the dock in a resumed run.
  | inspecting
  | ready(Pass)
  | given_up
  | retired  // It's out of the cart for the whole run, docked or not.

// What a cleared laptop still holds. Until then, `missing` is a guess from what it was last given.
pub data Stock { lessons: Set<Text> = Set(), missing: Map<Name, Int> = Map() }

pub data Slot {
  name: Name,
  last_student: Name?,
  uncollected: Name?,  // whose work may be on it and nowhere else
  phase: Phase,
  is_docked: Bool,           // as last seen, and it's only looked for while it's idle
  student: Student? = none,  // who it's for
  stock: Stock = Stock {},
  failures: Int = 0,
  given_up_for: Failure? = none,  // in any run of this turnaround, unless it has since been cleared
  retry_at: MonotonicTime = MonotonicTime.distant_past(),
  clearing_began: MonotonicTime = MonotonicTime.distant_past(),
  copied: Int = 0,
  was_ready: Bool = false,  // at any time in this turnaround
}

// Returns whose work the handout has to list. A ready laptop is trusted not to have been used.
pub fn Slot.work_to_collect(self) -> Name? {
  if @phase is :ready(_) { none } else { @uncollected }
}

pub fn Slot.new(name: Name, record: Record, is_docked: Bool, take guess: Stock = Stock {}) -> Slot {
  Slot {
    name,
    last_student: record.student,
    uncollected: record.uncollected(),
    phase: :to_clear,
    is_docked,
    stock: guess,
  }
}

// A retired laptop only has a slot so that work that's still on it isn't forgotten.
pub fn Slot.retired(name: Name, record: Record) -> Slot {
  Slot { ..Slot.new(name, record, is_docked: false), phase: :retired }
}

// A try at a laptop runs from its clearing through its load, and `began` is when this one did.
pub data Job { at: Size, laptop: Name, task: Task, began: MonotonicTime }

pub type Task = clear | load(Student, held: Set<Text>) | inspect(Student)
pub type Turn = work(Job) | wait(Duration) | finished

pub type Outcome =
  | cleared(Stock)
  | loaded(Pass, copied: Int)
  | still_ready(Pass)
  | not_kept(Text)           // It's out of date or has been changed, which isn't a failure.
  | lesson_changed(Text)     // Nor is it one if a lesson is overwritten during the laptop's try.
  | unreadable_folder(Text)  // The student's folder in the classroom is at fault, not the laptop.
  | failed(Text)

pub type Schedule {
  pub readonly students: List<Student>,
  pub readonly slots: List<Slot>,
  pub readonly retries: Size,
  is_open: Bool,  // whether more laptops may be plugged in
  holdup: Holdup,
  pub readonly is_resumed: Bool = false,
  pub readonly notices: List<Notice> = [],
  pub readonly unreadable: Map<Name, Text> = Map(),  // students whose folders can't be loaded
  setbacks: Map<Name, Int> = Map(),  // how many laptops were given up on while loading each student
}
  // No student has two laptops.
  claim every a in 0..@slots.size, b in 0..@slots.size {
    a == b or @slots[a].student is none or @slots[a].student?.name != @slots[b].student?.name
  }

  // A laptop is given up on when it has used up its retries, and not before.
  claim every slot in @slots { (slot.phase is :given_up) == (slot.failures > @retries) }

  // A laptop is only for a student on the roster, with the courses that it gives them.
  claim every slot in @slots {
    if slot.student is some(student) { @students.has(student) }
  }

  // A ready laptop passed its own inspection, and for the student that it's meant for.
  claim every slot in @slots {
    if slot.phase is :ready(pass) { slot.is_covered_by(pass) }
  }

  // The laptops keep their places, and one that's ready stays so unless the run is a resumed one.
  claim every method {
    @slots.size == old @slots.size and every at, before in old @slots {
      @slots[at].name == before.name
        and (@is_resumed or before.phase is not :ready(_) or @slots[at].phase == before.phase)
    }
  }

  // A laptop that's out of the dock has no job, and none is lined up for it.
  claim every slot in @slots {
    slot.is_docked or slot.phase is :to_clear | :free | :ready(_) | :retired
  }

  // It only comes or goes when the schedule is told so.
  claim every method except [note_docked, note_outdated] {
    every at, before in old @slots {
      at < @slots.size and @slots[at].is_docked == before.is_docked
    }
  }

  // A load replaces the record of whose laptop it was, so the only way to one is through a
  // clearing.
  claim every method except [finish] {
    every at, before in old @slots {
      at < @slots.size and (is_loadable(before) or not is_loadable(@slots[at]))
    }
  }

  // A laptop only becomes ready by being kept, or at the end of a job.
  claim every method except [keep, finish] {
    every at, before in old @slots {
      at < @slots.size and (before.phase is :ready(_) or @slots[at].phase is not :ready(_))
    }
  }

  // A retired laptop is for no student, and stays retired.
  claim every slot in @slots { slot.phase is not :retired or slot.student is none }

  claim every method {
    every at, before in old @slots {
      at < @slots.size and (before.phase is :retired) == (@slots[at].phase is :retired)
    }
  }

  // No failure is forgotten, and the limit doesn't move.
  claim every method {
    @retries == old @retries and every at, before in old @slots {
      at < @slots.size and @slots[at].failures >= before.failures
    }
  }

  // Work stays uncollected until the schedule is told otherwise.
  claim every method except [note_collected, note_uncollected, finish] {
    @slots.map(slot => slot.uncollected) == (old @slots).map(slot => slot.uncollected)
  }

// It has been cleared, and hasn't left the dock since.
spec fn is_loadable(slot: Slot) -> Bool {
  slot.is_docked and slot.phase is :free | :to_load | :loading
}

// The connections share one schedule.
pub shared port Board = Schedule {
  next,
  note_collected,
  add_notices,
  note_uncollected,
  finish,
  note_docked,
  laptop_in_doubt,
  note_outdated,
  close,
  idle_laptops,
  spares,
  snapshot,
}

pub fn Schedule.new(
  take students: List<Student>,
  take slots: List<Slot>,
  retries: Size,
  is_open: Bool = false,
  connections: Int = 1,
  patience: Duration = forever,
) -> Schedule {
  require slots.all(slot => {
    slot.student is none and slot.failures == 0 and slot.phase is :to_clear | :retired
  })

  claim identical(result.slots, old slots) and result.retries == retries

  Schedule { students, slots, retries, is_open, holdup: Holdup.new(connections, patience) }
}

// Takes over what the turnaround's earlier runs found. Each laptop's retries start afresh.
pub fn Schedule.resume(edit self, earlier: Journal) {
  @is_resumed = true
  @notices = earlier.notices
  for edit slot in @slots {
    slot.given_up_for = earlier.given_up.get(slot.name)
    slot.was_ready = earlier.were_ready.has(slot.name)
  }
}

// Leaves a laptop with the student that an earlier run gave it to. Call this before the first job.
pub fn Schedule.keep(edit self, pass: Pass, copied: Int) {
  require @students.has(pass.student) and not @has_laptop(pass.student.name)

  // Only a laptop that's out of the dock is taken on trust.
  claim every at, before in old @slots {
    if before.is_docked and before.phase is :to_clear {
      @slots[at].phase is :to_clear | :to_inspect
    }
  }

  at = @slots.find_where(slot => slot.name == pass.laptop and slot.phase is :to_clear)
    else panic("a laptop with a pass is enrolled, and has no other")
  edit slot = @slots[at]
  slot.student = pass.student
  slot.copied = copied
  slot.phase = if slot.is_docked { :to_inspect } else { :ready(pass) }
}

// Gives a connection its next job, or says how long to wait for one.
pub fn Schedule.next(edit self, now: MonotonicTime) -> Turn {
  claim if result is :work(job) { job.at < @slots.size and @slots[job.at].failures <= @retries }
  claim if result is :work(job) and job.task is :load(_, _) {
    job.at < @slots.size and @slots[job.at].phase is :loading
  }

  // A job is for the docked laptop in its slot, and never for one that's ready or has a job
  // already.
  claim if result is :work(job) {
    job.at < old @slots.size
      and job.laptop == old @slots[job.at].name
      and old @slots[job.at].is_docked
      and old @slots[job.at].phase is :to_clear | :free | :to_load | :to_inspect
  }

  @holdup.end_if_out_of_patience(@slots, now)
  if @start_job(now) is some(job) {
    @holdup.note_job_started(@slots)
    return :work(job)
  }

  is_busy = @slots.any(slot => slot.has_job() or slot.is_due_for_clearing())
  if not is_busy and not @needs_more_laptops() { return :finished }

  var waits = @slots
    .filter(slot => slot.is_due_for_clearing() and slot.retry_at > now)
    .map(slot => slot.retry_at - now)
  if @holdup.note_idle(@slots, now) is some(patience) { waits.push(patience) }
  :wait(waits.min() else forever)
}

// Clearing goes first, as the matching needs to know what's free.
fn Schedule.start_job(edit self, now: MonotonicTime) -> Job? {
  if @slots.find_where(slot => @can_clear(slot, now)) is some(at) {
    @slots[at].phase = :clearing
    @slots[at].clearing_began = now
    return Job { at, laptop: @slots[at].name, task: :clear, began: now }
  }

  if @slots.find_where(slot => slot.phase is :to_inspect and @is_folder_settled(slot)) is some(at) {
    edit slot = @slots[at]
    slot.phase = :inspecting
    student = slot.student else panic("a laptop is only kept for a student")
    return Job { at, laptop: slot.name, task: :inspect(student), began: now }
  }

  if @can_match() { @match_students() }

  if @slots.find_where(slot => slot.phase is :to_load and @is_folder_settled(slot)) is some(at) {
    edit slot = @slots[at]
    slot.phase = :loading
    student = slot.student else panic("a laptop is only loaded for a student")
    task = Task.load(student, slot.stock.lessons)
    return Job { at, laptop: slot.name, task, began: slot.clearing_began }
  }

  none
}

// Records that all of a laptop's files are stored, which stays true even if erasing them fails.
pub fn Schedule.note_collected(edit self, at: Size) {
  claim @slots.size == old @slots.size and every other, before in old @slots {
    other == at or @slots[other].uncollected == before.uncollected
  }

  @slots[at].uncollected = none
}

pub fn Schedule.add_notices(edit self, notices: [Notice]) {
  for notice in notices { _ = @notices.push_unique(notice) }
}

// Records that a laptop has turned out to hold more of this student's work.
pub fn Schedule.note_uncollected(edit self, at: Size, student: Name) {
  claim @slots.size == old @slots.size and every other, before in old @slots {
    @slots[other].uncollected == if other == at { student } else { before.uncollected }
  }

  @slots[at].uncollected = student
}

pub fn Schedule.finish(edit self, at: Size, take outcome: Outcome, now: MonotonicTime) {
  require at < @slots.size and @slots[at].phase is :clearing | :loading | :inspecting
  require if outcome is :loaded(pass, _) | :still_ready(pass) { @slots[at].is_covered_by(pass) }
  claim if (old outcome) is :not_kept(_) | :lesson_changed(_) {
    @slots[at].phase is :to_clear and @slots[at].failures == old @slots[at].failures
  }

  claim if (old outcome) is :failed(_) { @slots[at].failures == old @slots[at].failures + 1 }
  claim if (old outcome) is :failed(_) { @slots[at].phase is :to_clear | :given_up }
  claim every other, before in old @slots {
    other == at or (other < @slots.size and @slots[other].phase == before.phase)
  }

  // A laptop that has just been loaded may come to hold its student's work. No other's changes.
  claim @slots.size == old @slots.size and every other, before in old @slots {
    @slots[other].uncollected
      == if other == at and (old outcome) is :loaded(pass, _) {
        pass.student.name
      } else {
        before.uncollected
      }
  }

  edit slot = @slots[at]
  match take outcome {
    :cleared(stock) => {
      slot.stock = stock
      slot.given_up_for = none
      slot.phase = if slot.student is none { :free } else { :to_load }
    }
    :loaded(pass, copied) => {
      slot.copied = copied
      slot.last_student = pass.student.name
      slot.uncollected = pass.student.name
      slot.was_ready = true
      slot.phase = :ready(pass)
    }
    :still_ready(pass) => slot.phase = :ready(pass)
    :not_kept(_) | :lesson_changed(_) => {
      slot.student = none
      slot.phase = :to_clear
    }
    :unreadable_folder(why) => {
      student = slot.student.take() else panic("a laptop is only loaded for a student")
      @unreadable[student.name] = why
      slot.phase = :free
    }
    :failed(why) => {
      if slot.phase is :inspecting { slot.student = none }
      slot.failures += 1
      if slot.failures <= @retries {
        slot.phase = :to_clear
        slot.retry_at = now + backoff.delay_after(slot.failures, 1s, 8s)
      } else {
        slot.phase = :given_up
        slot.given_up_for = Failure { tries: slot.failures, problem: why }
        if slot.student.take() is some(student) { @setbacks.increment(student.name) }
      }
    }
  }

  @holdup.note_job_ended(@slots, at)
}

// Records whether a laptop is in the dock. One that comes back is cleared again, or inspected again
// if it's ready, in case it was used.
pub fn Schedule.note_docked(edit self, at: Size, is_docked: Bool) {
  if not @is_idle(@slots[at]) { return }

  edit slot = @slots[at]
  if is_docked and not slot.is_docked {
    slot.phase = if slot.phase is :ready(_) { :to_inspect } else { :to_clear }
  }

  slot.is_docked = is_docked
}

// Returns the ready laptop, if any, that collecting this one may put out of date.
pub fn Schedule.laptop_in_doubt(self, at: Size) -> (Size, Pass)? {
  if not @is_resumed { return none }
  name = try @slots[at].last_student
  other = try @slots.find_where(slot => slot.student?.name == name)
  if @slots[other].phase is :ready(pass) { (other, pass) } else { none }
}

// Takes a ready laptop back from its student, who would now be given something else.
pub fn Schedule.note_outdated(edit self, at: Size, is_docked: Bool) {
  require @is_resumed
  claim @slots.size == old @slots.size and every other, before in old @slots {
    if other == at {
      @slots[at].phase is not :ready(_)
    } else {
      @slots[other].phase == before.phase and @slots[other].is_docked == before.is_docked
    }
  }

  // If it has just come to the dock, its inspection will find that out.
  edit slot = @slots[at]
  if slot.phase is not :ready(_) { return }
  slot.student = none
  slot.phase = :to_clear
  slot.is_docked = is_docked
}

// Stops waiting for laptops that aren't in the dock.
pub fn Schedule.close(edit self) { @is_open = false }

// Returns the laptops that may be plugged in or unplugged, since no connection has them.
pub fn Schedule.idle_laptops(self) -> List<(Size, Name)> {
  var idle = List<(Size, Name)>()
  for at, slot in @slots {
    if @is_idle(slot) { idle.push((at, slot.name)) }
  }

  idle
}

// Returns the docked laptops that nobody can be given for now.
pub fn Schedule.spares(self) -> List<Name> {
  if not @can_match() or not @waiting_students().is_empty() { return [] }
  @slots.filter(slot => slot.is_free_in_dock()).map(slot => slot.name)
}

pub fn Schedule.given_up(self) -> Map<Name, Failure> {
  Map.of_pairs(@slots.filter_map(slot => (slot.name, try slot.given_up_for)))
}

pub fn Schedule.snapshot(self) -> Schedule { self }

fn Slot.is_covered_by(self, pass: Pass) -> Bool {
  pass.laptop == @name and @student == pass.student
}

fn Slot.is_free_in_dock(self) -> Bool { @is_docked and @phase is :free }

fn Slot.is_due_for_clearing(self) -> Bool { @is_docked and @phase is :to_clear }

fn Slot.is_being_cleared(self) -> Bool { @is_due_for_clearing() or @phase is :clearing }

fn Slot.is_clearing_for(self, name: Name) -> Bool { @phase is :clearing and @last_student == name }

// It's being cleared, or it's being inspected and may yet fail that.
pub fn Slot.may_soon_be_free(self) -> Bool { @is_being_cleared() or @phase is :inspecting }

pub fn Slot.has_job(self) -> Bool { @phase is :clearing | :loading | :inspecting }

// Whether the laptop may be plugged in or unplugged. Only a resumed run follows a ready one.
fn Schedule.is_idle(self, slot: Slot) -> Bool {
  match slot.phase {
    :to_clear => not slot.is_docked
    :free => true
    :ready(_) => @is_resumed
    :clearing | :to_load | :loading | :to_inspect | :inspecting | :given_up | :retired => false
  }
}

// Whether the run is still watching for this laptop, which is out of the dock, and could use it.
fn Schedule.may_still_arrive(self, slot: Slot) -> Bool {
  @is_open and not slot.is_docked and slot.phase is :to_clear | :free and slot.given_up_for is none
}

fn Schedule.is_usable(self, slot: Slot) -> Bool {
  slot.is_free_in_dock() or @may_still_arrive(slot)
}

fn Schedule.needs_more_laptops(self) -> Bool {
  is_anyone_left = @students.any(student => @needs_laptop(student.name))
  @slots.any(slot => @may_still_arrive(slot) and (is_anyone_left or slot.uncollected is not none))
}

fn Schedule.can_match(self) -> Bool {
  @slots.any(slot => slot.is_free_in_dock()) and not @holdup.is_on(@slots)
}

// Two laptops of one student take turns, so that the second sees what the first has stored. In a
// resumed run, so do their loads and inspections, or one could miss work that's being stored.
fn Schedule.can_clear(self, slot: Slot, now: MonotonicTime) -> Bool {
  if not slot.is_due_for_clearing() or slot.retry_at > now { return false }
  name = slot.last_student else return true
  is_being_read =
    @slots.any(other => other.phase is :loading | :inspecting and other.student?.name == name)
  not @is_collecting_for(name) and not (@is_resumed and is_being_read)
}

fn Schedule.is_folder_settled(self, slot: Slot) -> Bool {
  not (@is_resumed and slot.student is some(student) and @is_collecting_for(student.name))
}

fn Schedule.is_collecting_for(self, name: Name) -> Bool {
  @slots.any(slot => slot.is_clearing_for(name))
}

// Laptops that are still to come take part, so that a docked one isn't given to a student who has a
// better one coming. But only the docked ones are handed out.
fn Schedule.match_students(edit self) {
  claim @slots.size == old @slots.size and every at, before in old @slots {
    (before.is_docked and before.phase is :free) or @slots[at].phase == before.phase
  }

  var usable = List<Size>()
  for at, slot in @slots {
    if @is_usable(slot) { usable.push(at) }
  }

  students = @waiting_students()
  candidates = usable.map(at => matching.Candidate {
    missing: @slots[at].stock.missing,
    last_student: @slots[at].last_student,
    is_docked: @slots[at].is_docked,
  })

  for index, choice in matching.assign(students, candidates) {
    if candidates[choice].is_docked { @seat(students[index], usable[choice]) }
  }
}

fn Schedule.seat(edit self, student: Student, at: Size) {
  require @slots[at].is_free_in_dock() and not @has_laptop(student.name)
  proved require @students.has(student)
  claim @slots.size == old @slots.size
    and every other, before in old @slots { other == at or @slots[other].phase == before.phase }

  @slots[at].student = student
  @slots[at].phase = :to_load
}

fn Schedule.needs_laptop(self, name: Name) -> Bool {
  not @has_laptop(name) and not @unreadable.has(name)
}

fn Schedule.has_laptop(self, name: Name) -> Bool { @slots.any(slot => slot.student?.name == name) }
