// Random histories of a cart, over many runs. What's expected is worked out from the files and from
// what the runs print, and never from the program's records.
import server/scenarios { CommandResult, main_host, read_file, run_command, write_file }
import ./commands { folders, handed_out, run_enroll, run_prepare, run_retire, saved_handout }
import ./disk { files_in, files_on, make_folder, plug_in, texts_in, try_to_write, unplug }
import ./setups { with_machine }

table Pupil | course: Str {
  ann       | "math"
  bob       | "art"
  cy        | "math"
}

table Assignment | path: Str {
  essay          | "essay"
  shouted        | "ESSAY"
  inside         | "essay/part"
}

type Machine = Int where 1 <= it <= 3

type Step =
  | write(Machine, Assignment)
  | hide_in_lesson(Machine)
  | mark(Pupil, Assignment)
  | revise_lesson
  | mislay_or_find(Machine, leaves_mount_point: Bool)
  | enroll_again(Machine)
  | hold_class(Pupil, Pupil)

type Term = List<Step> where it.size <= 12

fn user_of(machine: Machine) -> Pupil? {
  Pupil.all.first_where(
    pupil => read_file("dock/L{machine}/READY for {pupil.name}.txt") is not none
  )
}

fn is_mislaid(machine: Int) -> Bool { main_host().edit_disk(disk => disk.is_folder("L{machine}")) }

// Runs prepare or resume for this class, and expects no laptop to fail and no text to be lost.
fn run_without_loss(command: Str, class: [Pupil]) -> CommandResult {
  rows = class.map(pupil => "{pupil.name},{pupil.course}\n")
  write_file("next.csv", "student,courses\n{rows.join("")}")
  before = (texts_in("dock") + texts_in("room/students")).filter(text => not text.is_empty())
  ran = run_command("{command} next.csv {folders}")
  expect not ran.stderr.contains("failed")

  stored = texts_in("room")
  for text in before { expect stored.has(text) }
  ran
}

fn expect_a_safe_turnaround(class: [Pupil]) {
  ran = run_without_loss("prepare", class)
  var ready = 0, docked = 0
  for machine in 1..=3 {
    if not is_mislaid(machine) { docked += 1 }

    // A laptop that's away with a student stays on the list.
    for pupil in Pupil.all {
      if read_file("L{machine}/READY for {pupil.name}.txt") is not none {
        expect ran.stdout.lines()
          .any(line => line.words().list() == [pupil.name, "on", "L{machine}"])
      }
    }

    pupil = user_of(Machine(machine)) else continue
    ready += 1
    expect class.has(pupil)
    expect texts_in("dock/L{machine}/work").sorted()
      == texts_in("room/students/{pupil.name}").sorted()
    expect texts_in("dock/L{machine}/work").all(text => text.starts_with(pupil.name))
    expect files_in("dock/L{machine}/lessons")
      == files_in("room/lessons").filter(file => file.starts_with(pupil.course))
  }

  expect ready == min(class.size, docked)
}

fn take_step(number: Int, step: Step) {
  match step {
    :write(machine, assignment) => if user_of(machine) is some(pupil) {
      _ = try_to_write("dock/L{machine}/work/{assignment.path}", "{pupil.name} wrote {number}")
    }
    :hide_in_lesson(machine) => if user_of(machine) is some(pupil) {
      write_file("dock/L{machine}/lessons/{pupil.course}/1", "{pupil.name} wrote {number}")
    }
    :mark(pupil, assignment) => _ =
      try_to_write("room/students/{pupil.name}/{assignment.path}", "{pupil.name} was told {number}")
    :revise_lesson => write_file("room/lessons/math/1", "sums {number}")
    :mislay_or_find(machine, leaves_mount_point) => if is_mislaid(machine) {
      plug_in("L{machine}")
    } else {
      unplug("L{machine}")
      if leaves_mount_point { make_folder("dock/L{machine}") }
    }
    :enroll_again(machine) => {
      ran = run_enroll("L{machine}")
      expect ran.exit_code == if is_mislaid(machine) { 2 } else { 0 }
    }
    :hold_class(first, second) => expect_a_safe_turnaround(Set.of([first, second]).keys())
  }
}

// Every text is written once and signed, so it can be followed wherever it goes.
test "over a term, nothing that was handed in is lost or reaches another student" (steps: Term)
    with scenarios {
  set_time_limit(300s)
  with_machine(() => {
    expect run_enroll("L1 L2 L3").exit_code == 0
    expect run_prepare("am.csv").exit_code == 0

    for number, step in steps + [Step.hold_class(:ann, :cy)] { take_step(number, step) }
  })
}

// A laptop that may be kept, as the teacher would know it from the reports: who it was made ready
// for, and the files that it had then.
data Promise { student: Text, files: List<Text> }

data Batch { before: Step, class: (Pupil, Pupil) }
type Batches = List<Batch> where it.size <= 8

// Leaves out the files' names, which may be numbered on a laptop.
fn is_current(promise: Promise, class: [Pupil]) -> Bool {
  pupil = class.first_where(pupil => pupil.name == promise.student) else return false
  due = texts_in("room/students/{pupil.name}") + texts_in("room/lessons/{pupil.course}") + [""]
  promise.files.map(file => Text(file.cut_text(": ").1 else "")).sorted() == due.sorted()
}

fn promises_in(handout: Str) -> Map<Text, Promise> {
  Map.of(
    handed_out(handout),
    ((student, name)) => (name, Promise { student, files: files_on(name) }),
  )
}

fn expect_a_safe_resume(class: [Pupil], edit promises: Map<Text, Promise>) {
  docked = ["L1", "L2", "L3"].filter(name => files_in(name).is_empty())
  due = promises.filter((name, promise) => {
    is_current(promise, class) and (not docked.has(name) or files_on(name) == promise.files)
  })

  ran = run_without_loss("resume", class)
  given = handed_out(ran.stdout)
  for name, promise in due {
    if not is_current(promise, class) { continue }  // More of their work has been collected.
    expect given.has((promise.student, name))
    expect ran.stderr.contains("{name}: still ready") == docked.has(name)
    expect not ran.stderr.contains("{name}: collected")
  }

  promises.retain((name, _) => not ran.stderr.contains("{name}: collected"))
  for name, promise in promises_in(ran.stdout) {
    if not ran.stderr.contains("{name}: ready") { continue }
    promises.retain((_, other) => other.student != promise.student)
    promises[name] = promise
  }

  expect Set.of(given.map(((student, _)) => student)).size == given.size
  for (student, name) in given {
    expect promises.get(name) is some(promise)
      and promise.student == student
      and is_current(promise, class)
      and (not docked.has(name) or files_on(name) == promise.files)
  }

  // Every other laptop that's still marked is listed, and nobody goes without while one is spare.
  for name in ["L1", "L2", "L3"] {
    is_marked = files_on(name).any(file => file.starts_with("READY for "))
    is_given = given.any(((_, laptop)) => laptop == name)
    expect ran.stdout.contains("  on {name}\n") == (is_marked and not is_given)
  }

  expect given.size == class.size or not ran.stdout.contains("spare, and cleared")
}

test "however a turnaround is split, just the laptops that are up to date are kept" (
  batches: Batches,
) with scenarios {
  set_time_limit(300s)
  with_machine(() => {
    expect run_enroll("L1 L2 L3").exit_code == 0
    var promises = promises_in(run_prepare("am.csv").stdout)
    for number, batch in batches {
      take_step(number, batch.before)
      if batch.before is :hold_class(_, _) { promises = promises_in(saved_handout()) }

      class = Set.of([batch.class.0, batch.class.1]).keys()
      expect_a_safe_resume(class, edit promises)
    }
  })
}

type Move = retire(Machine, Machine) | bring_back(Machine) | hold_class | resume | swap(Machine)
type Moves = List<Move> where it.size <= 10

fn expect_retirements_to_hold(command: Str, retired: Set<Text>) {
  before = retired.map(name => files_on(name))
  ran = run_command("{command} am.csv {folders}")
  expect retired.map(name => files_on(name)) == before
  expect not ran.stderr.contains("failed")
  for student in ["ann", "bob"] {
    expect texts_in("room/students/{student}").all(text => text.starts_with(student))
  }

  // A student who gets a laptop is warned of each other one that has their work, retired or not.
  for (student, laptop) in handed_out(ran.stdout) {
    holders = ["L1", "L2", "L3"].filter(name => ran.stdout.contains("  {student}  on {name}\n"))
    warning = if holders.is_empty() { "" } else { "  without the work that's still on " }
    expect ran.stdout.contains("  {student}  {laptop}{warning}{holders.join(", ")}\n")
  }

  given = handed_out(ran.stdout).map(((_, laptop)) => laptop)
  for name in ["L1", "L2", "L3"] {
    is_marked = files_on(name).any(file => file.starts_with("READY for "))
    expect ran.stdout.contains("  on {name}\n") == (is_marked and not given.has(name))

    // Each laptop in the cart is either handed out or held back, and a retired one is neither.
    expect (given.has(name) or ran.stdout.contains("\n  {name}  ")) == not retired.has(name)
  }
}

test "however laptops come and go, a retired one is left alone and no work on it is forgotten" (
  moves: Moves,
) with scenarios {
  set_time_limit(300s)
  with_machine(() => {
    expect run_enroll("L1 L2 L3").exit_code == 0
    expect run_prepare("am.csv").exit_code == 0
    var retired = Set<Text>()
    for number, move in moves + [Move.resume] {
      match move {
        :retire(first, second) => {
          pair = Set.of(["L{first}", "L{second}"])
          ran = run_retire("L{first} L{second}")
          expect ran.exit_code == if retired.has_any(pair) { 2 } else { 0 }
          if ran.exit_code == 0 { retired.add_all(pair) }
        }
        :bring_back(machine) => {
          ran = run_enroll("L{machine}")
          expect ran.exit_code == if is_mislaid(machine) { 2 } else { 0 }
          if ran.exit_code == 0 { _ = retired.swap_remove("L{machine}") }
        }
        :swap(machine) => take_step(number, :mislay_or_find(machine, leaves_mount_point: false))
        :hold_class => {
          for machine in 1..=3 { take_step(number, :write(Machine(machine), :essay)) }
          expect_retirements_to_hold("prepare", retired)
        }
        :resume => expect_retirements_to_hold("resume", retired)
      }
    }
  })
}
