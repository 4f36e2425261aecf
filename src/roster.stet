// The next class: a CSV file with the columns `student` and `courses`.
import csv
import unicode
import ./names { Name }

pub data Student { name: Name, courses: List<Name> }

pub data Invalid { why: Text }

pub Invalid is Shown {
  fn text(self) -> Text { "the roster can't be used: {@why}" }
}

// Returns the students in the roster's order. A student's courses have semicolons between them.
pub fn parse(text: Str) -> List<Student> {
  read_rows(text) catch csv.ParseError(e) { fail Invalid { why: "{e}" } }
}

pub fn check_spelling(students: [Student], folders: [Text], owners: [Text]) {
  for student in students {
    if misspelling(student.name, folders, owners) is some(why) { fail Invalid { why } }
  }
}

// Says if a name is another spelling of a stored folder's, such as Ann for ann. That student would
// otherwise be taken for a new one, or on a disk that ignores case, get the other's work.
// `owners` are the students who have a laptop, whose folders the next run may be the first to make.
pub fn misspelling(name: Name, folders: [Text], owners: [Text]) -> Text? {
  if other_spelling(folders, name) is some(folder) {
    return "{name} is spelled {folder} in the students' folder"
  }

  if other_spelling(owners, name) is some(owner) {
    return "{name} is spelled {owner} in the laptops' records"
  }

  none
}

fn other_spelling(known: [Text], name: Str) -> Text? {
  key = unicode.name_key(name)
  known.first_where(other => other != name and unicode.name_key(other) == key)
}

fn read_rows(text: Str) -> List<Student> {
  var rows = csv.named_reader(text, ',')
  rows.rename_columns(column => column.trim().lower_ascii())
  student_column = column_of(rows, "student")
  courses_column = column_of(rows, "courses")

  var students = List<Student>(), seen = Set<Text>()
  while rows.next() {
    // Spreadsheets write an empty row as a line of commas.
    if rows.row.all(cell => cell.is_blank()) { continue }

    name = name_in(rows.row[student_column], rows.line)
    if not seen.add(unicode.name_key(name)) {
      fail Invalid { why: "line {rows.line}: {name} is listed twice" }
    }

    var courses = List<Name>()
    for course in rows.row[courses_column].split(';') {
      if not course.is_blank() { _ = courses.push_unique(name_in(course, rows.line)) }
    }

    students.push(Student { name, courses })
  }

  students
}

fn column_of(rows: csv.Reader, title: Str) -> Size {
  rows.names.find(title) else fail Invalid { why: "it has no column called {title}" }
}

fn name_in(cell: Str, line: Int) -> Name {
  Name.of(unicode.trim(cell)) else fail Invalid { why: "line {line}: '{cell}' isn't a usable name" }
}
