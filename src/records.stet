// What the teacher's computer remembers about each laptop, in laptops/NAME.json. None of it is kept
// on the laptop, where a student could change it to send files to someone else's folder.
import io
import json { Json }
import ./contents { Digest }
import ./laptop { work }
import ./names { Name }
import ./store { Area }

const folder = "laptops"

pub type Stage =
  | idle       // Nobody has been given the laptop since it was last cleared.
  | in_use     // It may hold work that isn't stored yet.
  | collected  // Its work is stored, but may not have been erased.

// Where in the classroom a file was copied from, and what it held then.
pub data Origin { source: Text, digest: Digest }

pub data Record {
  stage: Stage = :idle,
  student: Name? = none,              // whoever it was last loaded for
  loaded: Map<Text, Origin> = Map(),  // what was last put on it, by its path there
  copying: List<Text> = [],           // what a load that didn't finish was copying, in order
}

pub Record is Json { is_saved = true }

pub data Damaged { path: Text, why: Text }

pub Damaged is Shown {
  fn text(self) -> Text { "{@path} is damaged: {@why}" }
}

// Changed work is stored back where it came from, so that has to be the student's own folder.
pub spec fn can_come_from(path: Str, source: Str, student: Name?) -> Bool {
  if path.starts_with("work/") {
    student is some(name) and source.starts_with("students/{name}/")
  } else {
    source.starts_with("lessons/")
  }
}

pub spec fn is_sound(record: Record) -> Bool {
  every path, origin in record.loaded { can_come_from(path, origin.source, record.student) }
}

fn path_of(laptop: Str) -> Text { "{folder}/{laptop}.json" }

// Returns where in the classroom the file at this path on the laptop is loaded from.
pub fn Record.source_area(self, path: Str) -> Area? {
  if path.starts_with("{work}/") { :work(try @student) } else { :lessons }
}

// Returns the student that the files on the laptop belong to.
pub fn Record.owner(self) -> Name? {
  if @stage is :idle { none } else { @student }
}

// Returns the student whose work may be on the laptop and nowhere else.
pub fn Record.uncollected(self) -> Name? {
  if @stage is :in_use { @student } else { none }
}

// Returns the student whose files may be on the laptop, if only from a load that didn't finish.
pub fn Record.holder(self) -> Name? {
  if @stage is :idle and @copying.is_empty() { none } else { @student }
}

// Returns the record for a laptop that's enrolled with this student's work on it, or none if that
// could make someone else's files theirs, or a torn copy their work. A new laptop has `Record {}`.
pub fn Record.enrolled_for(self, student: Name?) -> Record? {
  // Nobody's files change hands, and no work stops counting as uncollected.
  claim if result is some(record) and (@stage is not :idle or not @copying.is_empty()) {
    @student is none or (record.student == @student and identical(record.loaded, @loaded))
  }

  claim if result is some(record) and @stage is :in_use { record.stage is :in_use }

  // Any other laptop is accepted, and the student who was named is recorded.
  claim if student is none or (@stage is :idle and @copying.is_empty()) { result is not none }
  claim if result is some(record) and student is not none {
    record.stage is :in_use and record.student == student
  }

  if student is none { return self }
  if @owner() == student { return Record { ..self, stage: :in_use } }
  if @holder() is none { Record { stage: :in_use, student } } else { none }
}

pub fn is_enrolled(classroom: io.Folder, laptop: Str) -> Bool { classroom.exists(path_of(laptop)) }

pub fn load(classroom: io.Folder, laptop: Str) -> Record {
  claim if succeeds { is_sound(result) }
  claim if succeeds {
    any io.Folder.read(room, path, _) returned _ {
      room.name == classroom.name and path == "laptops/{laptop}.json"
    }
  }

  path = path_of(laptop)
  record = json.decode_saved<Record>(classroom.read(path)) catch json.Error(e) {
    fail Damaged { path: classroom.name_of(path), why: "{e}" }
  }

  for loaded_at, origin in record.loaded {
    if not (record.source_area(loaded_at) is some(area)
        and origin.source.starts_with("{area.folder()}/")) {
      fail Damaged {
        path: classroom.name_of(path),
        why: "{loaded_at} can't be from {origin.source}",
      }
    }
  }

  record
}

// Returns every laptop that has a record, even if it's retired, sorted by name.
pub fn load_all(classroom: io.Folder) -> List<(Name, Record)> {
  laptop_names(classroom).map(laptop => (laptop, load(classroom, laptop)))
}

pub fn owners_of(laptops: [(Name, Record)]) -> List<Text> {
  laptops.filter_map(((_, record)) => Text(try record.owner()))
}

pub fn laptop_names(classroom: io.Folder) -> List<Name> {
  if not classroom.exists(folder) { return [] }

  // This skips the hidden files that an interrupted save leaves.
  classroom.list_names(folder).filter_map(file => Name.of(try file.strip_suffix(".json")))
}

pub fn save(classroom: io.Folder, laptop: Str, record: Record) {
  proved require is_sound(record)
  claim never uses files except [io.Folder.make_folders, io.Folder.save]
  claim before io.Folder.save(_, path, _, _, durable) {
    path == "laptops/{laptop}.json" and durable
  }

  classroom.make_folders(folder)
  classroom.save(path_of(laptop), json.encode(record))
}
