fn lacking(math: Int, art: Int, last_student: Name? = none) -> Candidate {
  Candidate { missing: Map<Name, Int>.of_pairs([("math", math), ("art", art)]), last_student }
}

fn taking(name: Name, take courses: List<Name>) -> Student { Student { name, courses } }

test "the first student doesn't take the laptop that the second needs more" {
  scale = each(1, 1_000_000_000_000)
  students = [taking("ann", ["math"]), taking("bob", ["math", "art"])]
  expect assign(students, [lacking(0, 0), lacking(scale, 9 * scale)]) == [1, 0]
}

test "students keep their laptops only if that copies no more" {
  students = [taking("ann", ["math"]), taking("bob", ["art"])]
  expect assign(students, [lacking(5, 5, "bob"), lacking(5, 5, "ann")]) == [1, 0]
  expect assign(students, [lacking(4, 5, "bob"), lacking(5, 5, "ann")]) == [0, 1]
}

test "a docked laptop is used first, by the student who loses least" {
  scale = each(1, 1_000_000_000_000)
  students = [taking("ann", ["math"]), taking("bob", ["art"])]
  elsewhere = Candidate { ..lacking(0, 9 * scale), is_docked: false }
  expect assign(students, [elsewhere, elsewhere, lacking(8 * scale, 9 * scale)])[1] == 2
  expect assign(students[..1], [elsewhere, lacking(9 * scale, 0)]) == [1]
}

test "an empty class needs no laptops" { expect assign([], []).is_empty() }

type Few<T> = List<T> where it.size <= 5

fn plain_cost(wants: (Bool, Bool), lacks: (u16, u16)) -> Int {
  (if wants.0 { Int(lacks.0) } else { 0 }) + (if wants.1 { Int(lacks.1) } else { 0 })
}

// Tries every way to hand the laptops out.
fn least_cost(wants: [(Bool, Bool)], lacks: [(u16, u16)]) -> Int {
  first = wants.first() else return 0
  var least = Int.max_value()
  for at, choice in lacks {
    var rest = copy lacks
    _ = rest.remove(at)
    least = min(least, plain_cost(first, choice) + least_cost(wants[1..], rest))
  }

  least
}

test "no other way to hand them out copies less" (all: Few<(Bool, Bool)>, lacks: Few<(u16, u16)>) {
  wants = all.first_items(lacks.size)
  var students = List<Student>()
  for at, (math, art) in wants {
    var courses = List<Name>()
    if math { courses.push("math") }
    if art { courses.push("art") }
    students.push(taking("s{at}", courses))
  }

  chosen = assign(students, lacks.map(((math, art)) => lacking(math, art, "s0")))
  expect Set.of(chosen).size == students.size
  var total = 0
  for student, choice in chosen { total += plain_cost(wants[student], lacks[choice]) }
  expect total == least_cost(wants, lacks)
}
