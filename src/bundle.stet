// Works out which of the classroom's files a student's laptop should hold.
import cores
import io
import ./contents { Fingerprint }
import ./laptop
import ./names { Name }
import ./records { Origin }
import ./roster { Student }
import ./store { Area }

// A file in a course's or a student's folder. `name` is its path below that folder.
data Listed { name: Text, size: Int, fingerprint: Fingerprint }

// A file to put at `path` on a laptop, from `source` in the classroom.
pub data Item { path: Text, source: Text, size: Int, fingerprint: Fingerprint }

// The approved lessons of the courses that the class takes.
pub type Library { courses: Map<Name, List<Listed>> }

pub type Bundle { pub readonly student: Student, pub readonly items: List<Item> }
  claim every item in @items { may_have(@student, item.source) }
  claim every item in @items { records.can_come_from(item.path, item.source, @student.name) }

// A student may have the files in their own folder, and the lessons of their own courses.
pub spec fn may_have(student: Student, source: Str) -> Bool {
  source.starts_with("students/{student.name}/")
    or any course in student.courses { source.starts_with("lessons/{course}/") }
}

pub fn Library.empty() -> Library { Library { courses: Map() } }

pub fn Library.read(classroom: io.Folder, students: [Student]) -> Library {
  var courses = Map<Name, List<Listed>>()
  for course in courses_of(students) {
    courses[course] = list_files(classroom, "{laptop.lessons}/{course}")
  }

  Library { courses }
}

// Fails as `Library.read` would if a lesson can't be opened, but is quick however large they are.
pub fn check_lessons(classroom: io.Folder, students: [Student]) {
  for course in courses_of(students) {
    folder = "{laptop.lessons}/{course}"
    for file in files_below(classroom, folder) { _ = classroom.open("{folder}/{file.name}") }
  }
}

fn courses_of(students: [Student]) -> Set<Name> {
  Set.of(students.flat_map(student => student.courses))
}

// Returns the courses whose lessons are no longer as they were read, or can't be read now.
pub fn Library.changed_courses(self, classroom: io.Folder) -> List<Name> {
  @courses.filter_map((course, files) => {
    is_same = (list_files(classroom, "{laptop.lessons}/{course}") == files) catch _ { false }
    if is_same { none } else { course }
  })
}

// Returns, for each course, how many of its bytes a laptop with these lessons lacks.
pub fn Library.missing_bytes(self, held: Set<Text>) -> Map<Name, Int> {
  var missing = Map<Name, Int>()
  for course, files in @courses {
    missing[course] =
      files.sum(file => if held.has(lesson_path(course, file)) { 0 } else { file.size })
  }

  missing
}

fn Library.lessons_for(self, student: Student) -> List<Item> {
  claim every item in result { may_have(student, item.source) }
  claim every item in result { records.can_come_from(item.path, item.source, student.name) }

  var items = List<Item>()
  for course in student.courses {
    files = @courses.get(course) else panic("the library was read for this student's class")
    for file in files {
      path = lesson_path(course, file)
      prove path.starts_with("lessons/") and not path.starts_with("work/")
      items.push(file.item(path, path))
    }
  }

  items
}

// Call this after the student's work has been collected. A new student has no folder yet.
pub fn Bundle.read(classroom: io.Folder, library: Library, student: Student) -> Bundle {
  claim if succeeds { result.student == student }

  var items = library.lessons_for(student)
  folder = Area.work(student.name).folder()
  if classroom.exists(folder) {
    files = list_files(classroom, folder)
    paths = names.distinct_in_any_case(files.map(file => file.name))
    for at, file in files {
      items.push(file.item("{laptop.work}/{paths[at]}", "{folder}/{file.name}"))
    }
  }

  Bundle { student, items }
}

pub fn Bundle.origins(self) -> Map<Text, Origin> {
  claim every _, origin in result { may_have(@student, origin.source) }
  claim every path, origin in result { records.can_come_from(path, origin.source, @student.name) }

  Map.of(
    @items,
    item => (item.path, Origin { source: item.source, digest: item.fingerprint.digest }),
  )
}

fn lesson_path(course: Name, file: Listed) -> Text { "{laptop.lessons}/{course}/{file.name}" }

fn Listed.item(self, path: Str, source: Str) -> Item {
  Item { path, source, size: @size, fingerprint: @fingerprint }
}

// Fails at a link, which could lead to another student's files.
fn list_files(classroom: io.Folder, folder: Str) -> List<Listed> {
  cores.map(files_below(classroom, folder), file => Listed {
    name: file.name,
    size: file.stat.size,
    fingerprint: contents.fingerprint(classroom, "{folder}/{file.name}"),
  })
}

fn files_below(classroom: io.Folder, folder: Str) -> List<io.Entry> {
  classroom.walk(folder, enter: _ => true).filter(entry => entry.stat.kind is not :folder)
}
