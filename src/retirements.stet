// The laptops that are out of the cart, in retired.json. They're in one file, so that several are
// retired together or not at all. Each keeps its record, which says whose files may be on it.
import io
import json { Json }
import ./names { Name }
import ./records

const file = "retired.json"

data Retirements { laptops: List<Name> }

Retirements is Json { is_saved = true }

pub fn read(classroom: io.Folder) -> List<Name> {
  claim before io.Folder.read(room, path, _) {
    room.name == classroom.name and path == "retired.json"
  }

  saved = classroom.read(file) catch io.Error { reason: :missing, .. } { return [] }
  retirements = json.decode_saved<Retirements>(saved) catch json.Error(e) {
    fail records.Damaged { path: classroom.name_of(file), why: "{e}" }
  }

  retirements.laptops
}

pub fn save(classroom: io.Folder, laptops: [Name]) {
  claim never uses files except [io.Folder.save]
  claim before io.Folder.save(_, path, _, _, durable) { path == "retired.json" and durable }
  claim if succeeds {
    any io.Folder.save(room, _, _, _, _) returned _ { room.name == classroom.name }
  }

  classroom.save(file, json.encode(Retirements { laptops }))
}

// Undoes a save that failed, since one can fail after it has replaced the file.
pub fn restore(classroom: io.Folder, laptops: [Name]) {
  if read(classroom) != laptops { save(classroom, laptops) }
}
