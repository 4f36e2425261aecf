test "reads what a spreadsheet writes" {
  text = "\u{feff}Unit, Student ,Courses\r\nB,\"Lee, Ann\", math ; art;math;\r\n,,\r\nC,bob,\r\n"
  expect parse(text) == [
    Student { name: "Lee, Ann", courses: ["math", "art"] },
    Student { name: "bob", courses: [] },
  ]
}

test "a class can be empty" { expect parse("student,courses\n").is_empty() }

test "says what's wrong, and where" {
  (text, why) = each(
    ("student\nann", "it has no column called courses"),
    ("student,courses\nann,art\nANN,math", "line 3: ANN is listed twice"),
    ("student,courses\n,art", "line 2: '' isn't a usable name"),
    ("student,courses\nann,../students", "line 2: '../students' isn't a usable name"),
  )
  expect parse(text) fails e and e.why == why
}

test "a damaged roster is read or refused" (position: u8, new_byte: u8?) {
  var input = copy "student,courses\n\"Lee, Ann\",math;art\nbob,\n".bytes
  index = Int(position) % input.size
  if new_byte is some(byte) { input[index] = byte } else { input.truncate(index) }
  students = parse(input.utf8_lossy()) catch _ { return }
  expect students.size <= 3
}

test "no folder and no laptop's record may have another spelling of a name" {
  students = [Student { name: "ann", courses: [] }]
  expect check_spelling(students, ["ann", "Bob"], ["ann", "bob"]) succeeds
  expect check_spelling(students, ["ann"], ["ANN"]) fails Invalid { .. }
  expect check_spelling(students, ["ANN", "ann"], []) fails Invalid { .. }
  expect check_spelling(students, ["bob"], ["ANN", "ann"]) fails Invalid { .. }
  expect check_spelling(students, ["ANN"], ["ann"]) fails Invalid { .. }
  expect check_spelling(students, [], ["ANN"]) fails Invalid { .. }
}
