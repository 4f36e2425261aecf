// Chooses a laptop for each student, so that as few bytes as possible have to be copied.
import graph
import ./names { Name }
import ./roster { Student }

const undocked_cost = 1 << 31

pub data Candidate {
  missing: Map<Name, Int>,  // how many bytes it lacks of each of the class's courses
  last_student: Name? = none,
  is_docked: Bool = true,
}

// Returns the position of each student's laptop. A student's own folder costs the same on any
// laptop, so only lessons count. Among equally cheap choices, students keep the laptops they had.
// No laptop outside the dock is chosen while a docked one is left over, since it may never come.
pub fn assign(students: [Student], laptops: [Candidate]) -> List<Size> {
  require students.size <= laptops.size
  claim result.size == students.size

  var bytes = List<Int>()
  for student in students {
    for candidate in laptops { bytes.push(bytes_to_copy(student, candidate)) }
  }

  // The solver's costs have 32 bits, so large courses are counted in larger units. One unit
  // outweighs all of the students' preferences together, and being outside the dock outweighs
  // any other cost of one student's.
  unit_cost = students.size + 1
  unit_size = (bytes.max() else 0) / (undocked_cost / unit_cost - 1) + 1
  var costs = List<u32>()
  for student in students {
    for candidate in laptops {
      preference = if candidate.last_student == student.name { 0 } else { 1 }
      absence = if candidate.is_docked { 0 } else { undocked_cost }
      costs.push(u32(absence + bytes[costs.size].ceil_div(unit_size) * unit_cost + preference))
    }
  }

  graph.min_cost_assignment(students.size, laptops.size, costs)
    .map(choice => Size(choice else panic("there are at least as many laptops as students")))
}

fn bytes_to_copy(student: Student, candidate: Candidate) -> Int {
  student.courses.sum(course => candidate.missing.get(course) else panic("the class takes it"))
}
