import ./load
import ./records { Record }
import ./roster { Student }

const now = MonotonicTime.distant_past()

fn used_by(student: Name, laptop: Name, is_docked: Bool) -> Slot {
  Slot.new(laptop, Record { stage: :in_use, student }, is_docked)
}

// Runs the schedule to its end. L2 always fails, and collecting another laptop gives `notices`.
fn outcome_of(students: [Name], take slots: List<Slot>, notices: [Notice]) -> Schedule {
  var outcome = Schedule.new(students.map(name => Student { name, courses: [] }), slots, 0)
  while outcome.next(now) is :work(job) {
    if job.laptop == "L2" {
      outcome.finish(job.at, :failed("the disk is full"), now)
    } else if job.task is :load(student, _) {
      outcome.finish(job.at, :loaded(load.pretend_pass(job.laptop, student), 1500), now)
    } else {
      outcome.note_collected(job.at)
      outcome.add_notices(notices)
      outcome.finish(job.at, :cleared(schedule.Stock {}), now)
    }
  }

  outcome
}

test "the handout lists failed and missing laptops, and makes a student's file names safe to print" {
  slots: List<Slot> = [
    used_by("cy", "L1", true),
    used_by("Bob", "L2", true),
    used_by("dee", "L3", false),
  ]
  notices: List<Notice> = [:diverged("a\u{1b}[2J", "b\nann  L9"), :personal_files("cy")]
  outcome = outcome_of(["Bob", "ann"], slots, notices)
  expect not is_all_well(outcome)
  expect text(outcome) == """
    1 of 2 students ready, with 1,500 bytes copied to their laptops

    Hand out
      ann  -   no laptop is ready
      Bob  L1  without the work that's still on L2

    Work still uncollected
      Bob  on L2
      dee  on L3

    Do not hand out
      L2  failed 1 time: the disk is full
      L3  not in the dock

    To look at
      personal files:  personal/cy
      two versions:    a\u{fffd}[2J and b\u{fffd}ann  L9

    """
}

test "all is well only if nothing is left to do" {
  expect is_all_well(
    outcome_of(["ann"], [used_by("cy", "L1", true), Slot.new("L3", Record {}, false)], [])
  )
  expect not is_all_well(outcome_of(["ann", "bob"], [used_by("cy", "L1", true)], []))
  expect not is_all_well(outcome_of([], [used_by("cy", "L1", false)], []))
  expect not is_all_well(outcome_of([], [Slot.new("L2", Record {}, true)], []))
}

test "a retired laptop is only listed for work that's still on it, and doesn't count" {
  slots: List<Slot> = [
    Slot.new("L1", Record {}, true),
    Slot.retired("L2", Record { stage: :in_use, student: "ann" }),
    Slot.retired("L3", Record { stage: each(:idle, :collected), student: "bob" }),
  ]
  outcome = outcome_of(["ann"], slots, [])
  expect is_all_well(outcome)
  expect text(outcome) == """
    1 of 1 student ready, with 1,500 bytes copied to their laptops

    Hand out
      ann  L1  without the work that's still on L2

    Work still uncollected
      ann  on L2

    Do not hand out
      (none)

    To look at
      (none)

    """
}

type Pupil = ann | bob | cy
data Machine { stage: records.Stage, user: Pupil?, is_docked: Bool }
type Cart = List<Machine> where it.size <= 5

// Returns the words of each line under this heading.
fn lines_under(title: Str, handout: Str) -> List<List<Text>> {
  below = handout.cut_text("\n{title}\n").1 else panic("the handout has every heading")
  lines = below.cut_text("\n\n").0.lines().filter(line => line != "  (none)")
  lines.map(line => line.words().map(word => Text(word)))
}

test "the printed list has all uncollected work, and hands out no laptop that missed its turn" (
  cart: Cart,
) {
  var slots = List<Slot>(), working = List<Text>(), uncollected = List<List<Text>>()
  for at, machine in cart {
    name: Name = "L{at + 1}"
    student = machine.user.map(user => Name(user.name))
    slots.push(Slot.new(name, Record { stage: machine.stage, student }, machine.is_docked))
    if machine.is_docked and name != "L2" {
      working.push(name)
    } else if machine.stage is :in_use and student is some(owner) {
      uncollected.push([owner, "on", name])
    }
  }

  outcome = outcome_of(["ann", "bob"], slots, [])
  handout = text(outcome)
  expect lines_under("Work still uncollected", handout) == uncollected

  given = lines_under("Hand out", handout).map(line => line[1]).filter(name => name != "-")
  kept_back = lines_under("Do not hand out", handout).map(line => line[0])
  expect given.size == min(2, working.size) and given.all(name => working.has(name))
  expect (given + kept_back).sorted() == slots.map(slot => Text(slot.name))
}
