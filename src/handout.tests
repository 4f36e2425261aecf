import ./load
import ./records { Record }
import ./roster { Student }

const now = MonotonicTime.distant_past()

fn used_by(student: Name, laptop: Name, is_docked: Bool) -> Slot {
  Slot.new(laptop, Record { stage: :in_use, student }, is_docked)
}

// Runs the schedule to its end. L2 always fails, and collecting another laptop gives `notices`.
fn outcome_of(students: [Name], take slots: List<Slot>, notices: [Notice]) -> Schedule {
  var outcome = Schedule.new(students.map(name => Student { name, courses: [] }), slots, 0)
  while outcome.next(now) is :work(job) {
    if job.laptop == "L2" {
      outcome.finish(job.at, :failed("the disk is full"), now)
    } else if job.task is :load(student, _) {
      outcome.finish(job.at, :loaded(load.pretend_pass(job.laptop, student), 1500), now)
    } else {
      outcome.note_collected(job.at, notices)
      outcome.finish(job.at, :cleared(schedule.Stock {}), now)
    }
  }

  outcome
}

test "a bad day" {
  slots: List<Slot> = [
    used_by("cy", "L1", true),
    used_by("Bob", "L2", true),
    used_by("dee", "L3", false),
  ]
  notices: List<Notice> = [:diverged("a\u{1b}[2J", "b\nann  L9"), :personal_files("cy")]
  outcome = outcome_of(["Bob", "ann"], slots, notices)
  expect not is_all_well(outcome)
  expect text(outcome) == """
    1 of 2 students ready, with 1,500 bytes copied to their laptops

    Hand out
      ann  -   no laptop is ready
      Bob  L1  without the work that's still on L2

    Work still uncollected
      Bob  on L2
      dee  on L3

    Do not hand out
      L2  failed 1 time: the disk is full
      L3  not in the dock

    To look at
      personal files:  personal/cy
      two versions:    a\u{fffd}[2J and b\u{fffd}ann  L9

    """
}

test "all is well only if nothing is left to do" {
  expect is_all_well(
    outcome_of(["ann"], [used_by("cy", "L1", true), Slot.new("L3", Record {}, false)], [])
  )
  expect not is_all_well(outcome_of(["ann", "bob"], [used_by("cy", "L1", true)], []))
  expect not is_all_well(outcome_of([], [used_by("cy", "L1", false)], []))
  expect not is_all_well(outcome_of([], [Slot.new("L2", Record {}, true)], []))
}
