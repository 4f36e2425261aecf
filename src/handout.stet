// The list that the teacher takes to class.
import io
import unicode
import ./collect { Notice }
import ./names { Name }
import ./schedule { Schedule, Slot }
import ./store { Area }

const file = "handout.txt"

pub fn text(outcome: Schedule) -> Text {
  claim before section(title, rows) {
    if title == "Hand out" {
      every row in rows { is_safe_to_hand_out(outcome, row) }
    }
  }

  claim any section(title, rows) returned _ {
    title == "Work still uncollected" and every slot in outcome.slots {
      if slot.phase is not :ready(_) and slot.uncollected is some(student) {
        any row in rows {
          row.size == 2 and row[0] == student and row[1] == "on {slot.name}"
        }
      }
    }
  }

  students = outcome.students.sorted_by(student => unicode.name_key(student.name))
  ready = outcome.slots.filter(slot => slot.phase is :ready(_))
  copied = ready.sum(slot => slot.copied)
  summary = "{ready.size} of {students.size.with_noun("student", "students")} ready"

  [
    "{summary}, with {copied.with_commas()} bytes copied to their laptops\n",
    section("Hand out", students.map(student => student_row(outcome, student.name))),
    section("Work still uncollected", outcome.slots.filter_map(uncollected_row)),
    section("Do not hand out", outcome.slots.filter_map(unready_row)),
    section("To look at", outcome.notices.map(notice_row).sorted()),
  ].join("")
}

// A row names a student, and then either no laptop or one that passed its inspection for them.
spec fn is_safe_to_hand_out(outcome: Schedule, row: [Text]) -> Bool {
  row.size >= 2
    and (row[1] == "-" or any slot in outcome.slots {
      slot.phase is :ready(pass) and pass.student.name == row[0] and pass.laptop == row[1]
    })
}

// Whether everyone has a laptop, all work is in, and no laptop was left half done. Retired laptops
// don't count.
pub fn is_all_well(outcome: Schedule) -> Bool {
  claim if result {
    every slot in outcome.slots {
      slot.uncollected is none or slot.phase is :ready(_) | :retired
    }
  }

  claim if result {
    every student in outcome.students {
      any slot in outcome.slots {
        slot.phase is :ready(pass) and pass.student.name == student.name
      }
    }
  }

  outcome.students.all(student => laptop_of(outcome, student.name) is not none)
    and outcome.slots.all(slot => slot.phase is :retired or is_done(slot))
}

fn is_done(slot: Slot) -> Bool {
  slot.work_to_collect() is none
    and slot.given_up_for is none
    and (slot.phase is :ready(_) | :free or not slot.is_docked)
}

// Students choose the file names in some cells, and the table makes those safe to print.
fn section(title: Str, rows: [List<Text>]) -> Text {
  lines = if rows.is_empty() { "(none)\n" } else { unicode.format_table(rows, []) }
  "\n{title}\n{lines.lines().map(line => "  {line}\n").join("")}"
}

fn laptop_of(outcome: Schedule, student: Name) -> Name? {
  outcome.slots.first_where(slot => slot.phase is :ready(_) and slot.student?.name == student)?.name
}

fn student_row(outcome: Schedule, student: Name) -> List<Text> {
  laptop = laptop_of(outcome, student) else {
    why = outcome.unreadable.get(student) else return [student, "-", "no laptop is ready"]
    return [student, "-", "their folder can't be read: {why}"]
  }

  holders =
    outcome.slots.filter(slot => slot.work_to_collect() == student).map(slot => Text(slot.name))
  if holders.is_empty() { return [student, laptop] }
  [student, laptop, "without the work that's still on {holders.join(", ")}"]
}

fn uncollected_row(slot: Slot) -> List<Text>? { [try slot.work_to_collect(), "on {slot.name}"] }

fn unready_row(slot: Slot) -> List<Text>? {
  why: Text = match slot.phase {
    :ready(_) | :retired => return none
    :to_clear if not slot.is_docked => why_away(slot)
    :free => "spare, and cleared"
    :to_clear | :clearing | :to_load | :loading | :to_inspect | :inspecting =>
      "stopped before it was done"
    :given_up => why_given_up(slot)
  }

  [slot.name, why]
}

fn why_away(slot: Slot) -> Text {
  if slot.given_up_for is not none { return why_given_up(slot) }
  is_outdated = slot.was_ready and slot.uncollected is not none
  if is_outdated { "out of date, and not in the dock" } else { "not in the dock" }
}

fn why_given_up(slot: Slot) -> Text {
  failure = slot.given_up_for else panic("a laptop is only given up on after a failure")
  "failed {failure.tries.with_noun("time", "times")}: {failure.problem}"
}

fn notice_row(notice: Notice) -> List<Text> {
  match notice {
    :diverged(first, second) => ["two versions:", "{first} and {second}"]
    :personal_files(student) => ["personal files:", Area.personal(student).folder()]
    :unclaimed_files(laptop) => ["owner unknown:", Area.unclaimed(laptop).folder()]
  }
}

// Returns the handout that's saved in the classroom, if it can be read.
pub fn read_saved(classroom: io.Folder) -> Text? {
  classroom.read_text(file) catch _ { none }
}

pub fn save(classroom: io.Folder, list: Str) {
  claim never uses files except [io.Folder.save]
  claim before io.Folder.save(_, path, _, _, _) { path == "handout.txt" }

  classroom.save(file, list)
}

// If a run is killed, the list from before it mustn't pass for its own.
pub fn mark_under_way(classroom: io.Folder) {
  save(classroom, "The laptops are being prepared, or the run was cut short.\n")
}

// Saves the handout and prints it, each even if the other fails. Returns whether both worked.
pub fn publish(classroom: io.Folder, list: Str) -> Bool {
  var is_published = true
  save(classroom, list) catch e {
    Log.line("cart: the handout wasn't saved: {e}")
    is_published = false
  }

  io.write_stdout(list) catch e {
    Log.line("cart: the handout wasn't printed: {e}")
    is_published = false
  }

  is_published
}
