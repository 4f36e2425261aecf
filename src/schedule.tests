const start = MonotonicTime.distant_past()

fn student(name: Name) -> Student { Student { name, courses: ["math"] } }

fn docked(name: Name, user: Name? = none) -> Slot {
  Slot.new(name, Record { stage: :in_use, student: user }, true)
}

fn lacking(bytes: Int) -> Outcome {
  :cleared(Stock { missing: Map<Name, Int>.of_pairs([("math", bytes)]) })
}

fn loaded(laptop: Name, student: Student) -> Outcome {
  :loaded(load.pretend_pass(laptop, student), 0)
}

// Takes the next turn, and describes it.
fn Schedule.turn(edit self, after: Duration = 0s) -> Text {
  match @next(start + after) {
    :work(Job { laptop, task: :clear, .. }) => "clear {laptop}"
    :work(Job { laptop, task: :load(student, _), .. }) => "load {laptop} for {student.name}"
    :work(Job { laptop, task: :inspect(_), .. }) => "inspect {laptop}"
    :wait(time) => if time == forever { "wait" } else { "wait {time}" }
    :finished => "finished"
  }
}

test "the matching waits until it knows what's on every laptop" {
  var schedule = Schedule.new([student("ann")], [docked("L1"), docked("L2")], 0)
  expect schedule.turn() == "clear L1"
  expect schedule.turn() == "clear L2"
  schedule.finish(0, lacking(9), start)
  expect schedule.turn() == "wait"
  schedule.finish(1, lacking(1), start)
  expect schedule.turn() == "load L2 for ann"
  schedule.finish(1, loaded("L2", student("ann")), start)
  expect schedule.turn() == "finished"
}

test "a failed load is retried from the clearing, and then the student gets a spare" {
  var schedule = Schedule.new([student("ann")], [docked("L1"), docked("L2")], 1)
  for at in 0..2 {
    _ = schedule.turn()
    schedule.finish(Size(at), lacking(at), start)
  }

  expect schedule.turn() == "load L1 for ann"
  schedule.finish(0, :failed("loose cable"), start)
  expect schedule.turn() == "wait 1s"
  expect schedule.turn(1s) == "clear L1"
  schedule.finish(0, lacking(0), start + 1s)
  expect schedule.turn(1s) == "load L1 for ann"
  schedule.finish(0, :failed("loose cable"), start + 1s)
  expect schedule.turn(1s) == "load L2 for ann"
}

test "retries come after 1, 2, 4 and then every 8 seconds" {
  var schedule = Schedule.new([], [docked("L1")], 5), elapsed = 0s
  for delay in [1s, 2s, 4s, 8s, 8s] {
    expect schedule.turn(elapsed) == "clear L1"
    schedule.finish(0, :failed("loose cable"), start + elapsed)
    expect schedule.turn(elapsed) == "wait {delay}"
    elapsed += delay
  }
}

test "a student whose laptop was given up on doesn't take the last one from another" {
  slots: List<Slot> = [docked("L1"), docked("L2"), docked("L3", "bob")]
  var schedule = Schedule.new([student("ann"), student("bob")], slots, 1)
  for at, outcome in [lacking(0), Outcome.failed("loose cable"), :failed("loose cable")] {
    _ = schedule.turn()
    schedule.finish(at, outcome, start)
  }

  expect schedule.turn() == "load L1 for ann"
  schedule.finish(0, :failed("too big"), start)
  expect schedule.turn(1s) == "clear L1"
  schedule.finish(0, :failed("dead"), start + 1s)
  expect schedule.turn(1s) == "clear L2"
  expect schedule.turn(1s) == "clear L3"
  schedule.finish(2, :failed("dead"), start + 1s)
  schedule.finish(1, lacking(0), start + 1s)
  expect schedule.turn(1s) == "load L2 for bob"
}

test "a student whose laptop was given up on doesn't take the last from one whose work is coming" {
  slots: List<Slot> = [docked("L1"), docked("L2"), docked("L3", "bob")]
  var schedule = Schedule.new([student("ann"), student("bob")], slots, 1)
  for at, outcome in [lacking(0), lacking(1), Outcome.failed("loose cable")] {
    _ = schedule.turn()
    schedule.finish(at, outcome, start)
  }

  expect schedule.turn() == "load L1 for ann"
  schedule.finish(0, :failed("too big"), start)
  expect schedule.turn(1s) == "clear L1"
  schedule.finish(0, :failed("dead"), start + 1s)
  expect schedule.turn(1s) == "clear L3"
  expect schedule.turn(1s) == "wait"
  schedule.finish(2, :failed("dead"), start + 1s)
  expect schedule.turn(1s) == "load L2 for bob"
}

test "a failing laptop holds up only the student whose work is on it" {
  slots: List<Slot> = [docked("L1", "ann"), docked("L2"), docked("L3")]
  var schedule = Schedule.new([student("ann"), student("bob")], slots, 1)
  for at, outcome in [Outcome.failed("loose cable"), lacking(0), lacking(1)] {
    _ = schedule.turn()
    schedule.finish(at, outcome, start)
  }

  expect schedule.turn() == "load L2 for bob"
  expect schedule.turn() == "wait 1s"
  expect schedule.turn(1s) == "clear L1"
  schedule.finish(0, :failed("loose cable"), start + 1s)
  expect schedule.turn(1s) == "load L3 for ann"
  expect schedule.slots[0].uncollected == "ann"
}

test "one student's two laptops aren't collected at the same time" {
  var schedule = Schedule.new([], [docked("L1", "ann"), docked("L2", "ann")], 0)
  expect schedule.turn() == "clear L1"
  expect schedule.turn() == "wait"
  schedule.finish(0, lacking(0), start)
  expect schedule.turn() == "clear L2"
}

test "the roster's order decides who gets the last laptop, unless a folder can't be read" {
  var schedule = Schedule.new([student("bob"), student("ann")], [docked("L1", "ann")], 0)
  _ = schedule.turn()
  schedule.finish(0, lacking(0), start)
  expect schedule.turn() == "load L1 for bob"
  schedule.finish(0, :unreadable_folder("denied"), start)
  expect schedule.turn() == "load L1 for ann"
  expect schedule.slots[0].failures == 0
}

fn outside(name: Name, user: Name? = none) -> Slot {
  guess = Stock { missing: Map<Name, Int>.of_pairs([("math", 0)]) }
  Slot.new(name, Record { stage: :in_use, student: user }, false, guess)
}

test "a student waits for their work while it may still be plugged in" {
  var schedule =
    Schedule.new([student("ann")], [docked("L1"), outside("L2", "ann")], 0, is_open: true)
  _ = schedule.turn()
  schedule.finish(0, lacking(0), start)
  expect schedule.turn() == "wait"
  expect schedule.spares() == ["L1"]
  schedule.close()
  expect schedule.turn() == "load L1 for ann"
}

test "a spare that comes back is cleared again" {
  var schedule =
    Schedule.new([student("ann")], [docked("L1"), outside("L2", "ann")], 0, is_open: true)
  _ = schedule.turn()
  schedule.finish(0, lacking(0), start)
  schedule.note_docked(0, false)
  schedule.note_docked(1, true)
  expect schedule.turn() == "clear L2"
  schedule.finish(1, :failed("dead"), start)
  expect schedule.turn() == "wait"
  schedule.note_docked(0, true)
  expect schedule.turn() == "clear L1"
}

test "a laptop that's neither needed nor holding work isn't waited for" {
  var schedule = Schedule.new([student("ann")], [docked("L1"), outside("L2")], 0, is_open: true)
  _ = schedule.turn()
  schedule.finish(0, lacking(9), start)
  expect schedule.turn() == "load L1 for ann"
  schedule.finish(0, loaded("L1", student("ann")), start)
  expect schedule.turn() == "finished"
}

test "a student who never returned a laptop goes after one who has none" {
  var schedule =
    Schedule.new([student("ann"), student("bob")], [docked("L1"), outside("L2", "ann")], 0)
  _ = schedule.turn()
  schedule.finish(0, lacking(0), start)
  expect schedule.turn() == "load L1 for bob"
}

fn impatient(take slots: List<Slot>, connections: Int = 4) -> Schedule {
  students: List<Student> = [student("ann"), student("bob")]
  Schedule.new(students, slots, 0, is_open: true, connections: connections, patience: 20s)
}

test "the wait for a slow laptop begins when a connection has nothing to do" {
  var schedule = impatient([docked("L1", "ann"), docked("L2"), docked("L3")], connections: 2)
  expect schedule.turn() == "clear L1" and schedule.turn() == "clear L2"
  schedule.finish(1, lacking(0), start + 30s)
  expect schedule.turn(30s) == "clear L3"
  schedule.finish(2, lacking(1), start + 60s)
  expect schedule.turn(60s) == "wait 20s" and schedule.turn(79s) == "wait 1s"
  expect schedule.turn(80s) == "load L2 for bob"
  schedule.finish(1, loaded("L2", student("bob")), start + 81s)
  expect schedule.turn(81s) == "wait"

  schedule.note_collected(0)
  schedule.finish(0, lacking(0), start + 1h)
  expect schedule.turn(1h) == "load L1 for ann" and schedule.slots[0].failures == 0
}

test "the wait for a slow laptop begins again if every connection has been busy meanwhile" {
  slots: List<Slot> = [docked("L1", "ann"), docked("L2"), outside("L3")]
  var schedule = impatient(slots, connections: 2)
  expect schedule.turn() == "clear L1" and schedule.turn() == "clear L2"
  schedule.finish(1, lacking(0), start)
  expect schedule.turn() == "wait 20s"

  schedule.note_docked(2, true)
  expect schedule.turn(15s) == "clear L3"
  schedule.finish(2, lacking(1), start + 30s)
  expect schedule.turn(30s) == "wait 20s"
}

test "laptops that come after a long wait are still compared with each other" {
  var schedule = impatient([outside("L1"), outside("L2"), outside("L3")])
  expect schedule.turn() == "wait"
  for at in 0..3 { schedule.note_docked(Size(at), true) }
  for at in 0..3 { expect schedule.turn(1h) == "clear L{at + 1}" }
  schedule.finish(0, lacking(9), start + 1h)
  expect schedule.turn(1h) == "wait 20s"
}

test "in a resumed run, no laptop sits idle for a student whose old one is slow to erase" {
  var schedule = impatient([docked("L1", "ann"), docked("L2")])
  schedule.resume(Journal.new())
  expect schedule.turn() == "clear L1" and schedule.turn() == "clear L2"
  schedule.note_collected(0)
  schedule.finish(1, lacking(0), start)
  expect schedule.turn() == "wait 20s" and schedule.turn(20s) == "load L2 for bob"
}

type Position = Int where 0 <= it <= 3
type Retries = Int where 0 <= it <= 2
type Event = ask | succeed(Position) | fault(Position) | plug(Position, Bool) | close

test "in any order of events, the limits hold and the run ends" (
  events: List<Event>,
  retries: Retries,
) {
  students: List<Student> = [student("ann"), student("bob"), student("cy")]
  slots: List<Slot> = [
    docked("L0", "ann"),
    docked("L1", "dee"),
    outside("L2", "ann"),
    outside("L3"),
  ]
  var schedule = Schedule.new(students, slots, retries, is_open: true)
  var running = Map<Int, Task>(), faults = [0; 4], now = start

  // After the generated events, the teacher stops waiting and every job succeeds.
  var all = events + [Event.close]
  for _ in 0..12 {
    all += [Event.ask, :succeed(0), :succeed(1), :succeed(2), :succeed(3)]
  }

  for event in all {
    now += 1s
    match event {
      :ask => if schedule.next(now) is :work(job) {
        expect not running.has(job.at) and faults[job.at] <= retries
        running[job.at] = job.task
      }
      :succeed(at) => if running.swap_remove(at) is some(task) {
        match task {
          :clear => {
            schedule.note_collected(at)
            schedule.finish(at, lacking(at), now)
          }
          :load(student, _) => schedule.finish(at, loaded(schedule.slots[at].name, student), now)
          :inspect(_) => panic("only a resumed run inspects a laptop again")
        }
      }
      :fault(at) => if running.swap_remove(at) is not none {
        faults[at] += 1
        schedule.finish(at, :failed("loose cable"), now)
      }
      :plug(at, is_docked) => schedule.note_docked(at, is_docked)
      :close => schedule.close()
    }

    seated = schedule.slots.filter_map(slot => slot.student?.name)
    expect Set.of(seated).size == seated.size
  }

  // Nobody goes without while a working laptop is in the dock.
  expect schedule.next(now) is :finished
  ready = schedule.slots.count(slot => slot.phase is :ready(_))
  expect ready == 3 or not schedule.slots.any(slot => slot.is_docked and slot.phase is :free)
  for at, slot in schedule.slots { expect (slot.phase is :given_up) == (faults[at] > retries) }
}

type Pupil = ann | bob | cy
data Machine { user: Pupil?, is_docked: Bool, lacks: u8 }
type Cart = List<Machine> where 1 <= it.size <= 5

test "a folder that no laptop can take costs the others one laptop at most" (
  cart: Cart,
  unlucky: Pupil,
) {
  var slots = List<Slot>()
  for at, machine in cart {
    user = machine.user.map(pupil => Name(pupil.name))
    slots.push(if machine.is_docked { docked("L{at}", user) } else { outside("L{at}", user) })
  }

  // With no lessons to copy, that student is the cheapest match for any laptop.
  students = Pupil.all.map(pupil => {
    if pupil == unlucky { Student { name: pupil.name, courses: [] } } else { student(pupil.name) }
  })

  var schedule = Schedule.new(students, slots, 0, is_open: true)
  for arrival in 0..cart.size {
    schedule.note_docked(arrival, true)
    while schedule.next(start) is :work(job) {
      outcome: Outcome = match job.task {
        :clear => {
          schedule.note_collected(job.at)
          lacking(cart[job.at].lacks)
        }
        :load(meant, _) if meant.name == unlucky.name => :failed("too big")
        :load(meant, _) => loaded(job.laptop, meant)
        :inspect(_) => panic("only a resumed run inspects a laptop again")
      }

      schedule.finish(job.at, outcome, start)
    }
  }

  expect schedule.next(start) is :finished
  expect schedule.slots.count(slot => slot.phase is :ready(_)) >= min(2, cart.size - 1)
}

type Seat = Int where 0 <= it <= 5
data Arrival { user: Seat?, is_late: Bool, lacks: [u8; 3] }
type Arrivals = List<Arrival> where 1 <= it.size <= 5
type Move = ask | end_job(Seat) | plug_in(Seat) | unplug(Seat)

test "in whatever order laptops come and are cleared, the first students on the roster get them" (
  cart: Arrivals,
  moves: List<Move>,
) {
  students = List.filled_by(6, at => Student { name: "s{at}", courses: ["c{at % 3}"] })
  var slots = List<Slot>()
  for at, arrival in cart {
    var missing = Map<Name, Int>()
    for course, bytes in arrival.lacks { missing["c{course}"] = bytes }
    record = Record { stage: :in_use, student: arrival.user.map(user => students[user].name) }
    slots.push(Slot.new("L{at}", record, not arrival.is_late, Stock { missing }))
  }

  // After the generated moves, every laptop comes and every job ends.
  var all = copy moves
  for _ in 0..15 {
    for at in 0..=5 { all += [Move.plug_in(at), :ask, :end_job(at)] }
  }

  var schedule = Schedule.new(copy students, slots, 0, is_open: true, connections: 6, patience: 3s)
  var running = Map<Int, Job>(), now = start
  for move in all {
    now += 1s
    match move {
      :ask => if schedule.next(now) is :work(job) { running[job.at] = job }
      :end_job(at) => if running.swap_remove(at) is some(job) {
        if job.task is :load(meant, _) {
          schedule.finish(at, loaded(job.laptop, meant), now)
        } else {
          schedule.note_collected(at)
          schedule.finish(at, :cleared(schedule.slots[at].stock), now)
        }
      }
      :plug_in(at) | :unplug(at) => if at < cart.size {
        schedule.note_docked(at, move is :plug_in(_))
      }
    }
  }

  expect schedule.next(now) is :finished
  expect schedule.slots.filter_map(slot => slot.student?.name).sorted()
    == students[..cart.size].map(first => first.name)
}

test "among the students who get laptops, a docked one goes to whoever needs the least copying" {
  courses: List<Name> = ["math", "art", "law", "law"]
  students = List.filled_by(4, at => Student { name: "s{at}", courses: [courses[at]] })
  guess = Stock { missing: Map<Name, Int>.of_pairs([("math", 9), ("art", 9), ("law", 9)]) }
  slots: List<Slot> = [
    docked("L1"),
    Slot.new("L2", Record { stage: :in_use, student: "s0" }, false, guess),
    Slot.new("L3", Record {}, false, guess),
  ]
  var schedule = Schedule.new(students, slots, 0, is_open: true)
  _ = schedule.turn()
  missing = Map<Name, Int>.of_pairs([("math", 9), ("art", 9), ("law", 0)])
  schedule.finish(0, :cleared(Stock { missing }), start)
  expect schedule.turn() == "load L1 for s2"
}

// Ann was given the first of these laptops in an earlier run.
fn resumed(take slots: List<Slot>, retries: Size = 0, is_open: Bool = false) -> Schedule {
  var schedule = Schedule.new([student("ann"), student("bob")], slots, retries, is_open)
  schedule.resume(Journal.new())
  schedule.keep(load.pretend_pass("L1", student("ann")), 0)
  schedule
}

test "the matching waits for an inspection, and a difference costs no retry" {
  var schedule = resumed([docked("L1", "ann"), docked("L2")])
  expect schedule.turn() == "clear L2"
  expect schedule.turn() == "inspect L1"
  schedule.finish(1, lacking(0), start)
  expect schedule.turn() == "wait"
  schedule.finish(0, :not_kept("it has a new file"), start)
  expect schedule.turn() == "clear L1"
}

test "an inspection that fails is a try, and doesn't reserve the laptop for its student" {
  var schedule = resumed([docked("L1", "ann")], retries: 1)
  expect schedule.turn() == "inspect L1"
  schedule.finish(0, :failed("loose cable"), start)
  expect schedule.slots[0].student is none and schedule.turn() == "wait 1s"
  expect schedule.turn(1s) == "clear L1"
  schedule.finish(0, :failed("loose cable"), start + 1s)
  expect schedule.slots[0].phase is :given_up and schedule.slots[0].work_to_collect() == "ann"
}

test "a student's work isn't collected while their kept laptop is inspected" {
  var schedule = resumed([docked("L1", "ann"), outside("L2", "ann")], is_open: true)
  expect schedule.turn() == "inspect L1"
  schedule.note_docked(1, true)
  expect schedule.turn() == "wait"
  schedule.finish(0, :still_ready(load.pretend_pass("L1", student("ann"))), start)
  expect schedule.turn() == "clear L2"

  // Nor the other way around.
  schedule.note_docked(0, false)
  schedule.note_docked(0, true)
  expect schedule.turn() == "wait"
  schedule.finish(1, :failed("dead"), start)
  expect schedule.turn() == "inspect L1"
}

test "a retired laptop gets no job, isn't waited for, and doesn't cost its student their place" {
  retired = Slot.retired("L2", Record { stage: :in_use, student: "ann" })
  var schedule =
    Schedule.new([student("ann"), student("bob")], [docked("L1"), retired], 0, is_open: true)
  schedule.note_docked(1, each(false, true))
  expect schedule.idle_laptops().is_empty()
  expect schedule.turn() == "clear L1"
  schedule.finish(0, lacking(0), start)
  expect schedule.turn() == "load L1 for ann"
  schedule.finish(0, loaded("L1", student("ann")), start)
  expect schedule.turn() == "finished"
}
