// The command `retire`, which takes laptops out of the cart until they're enrolled again.
import io
import ./names { Name }
import ./records
import ./retirements

type Refusal =
  | not_enrolled(Name)
  | already_retired(Name)
  | not_saved(List<Name>, why: Text)
  | in_doubt(List<Name>, why: Text)

Refusal is Shown {
  fn text(self) -> Text {
    match self {
      :not_enrolled(name) => "{name} isn't enrolled"
      :already_retired(name) => "{name} is retired already"
      :not_saved(laptops, why) => "{laptops.join(", ")} couldn't be retired: {why}"
      :in_doubt(laptops, why) => "{laptops.join(", ")} may not be retired, so try again: {why}"
    }
  }
}

pub fn retire(classroom: io.Folder, laptops: [Name]) -> u8 {
  // Nothing is reported until all of the laptops are saved as retired.
  claim before Console.print(_) {
    last retirements.save(room, saved) returned _
      and room.name == classroom.name
      and every name in laptops { saved.has(name) }
  }

  // No laptop comes back, even when a failed save is undone, and nothing else is written.
  claim before retirements.save(_, saved) {
    any retirements.read(_) returned retired {
      every name in retired { saved.has(name) }
    }
  }

  claim never uses files except [files.read, io.Folder.sync, retirements.save]

  // A disk that ignores case would find L1's record for l1, so this goes by the listed names.
  enrolled = records.laptop_names(classroom)
  retired = retirements.read(classroom)
  leaving = Set.of(laptops).keys()
  var warnings = List<Text>()
  for name in leaving {
    if not enrolled.has(name) { fail Refusal.not_enrolled(name) }
    if retired.has(name) {
      classroom.sync()  // The run that retired it may have been killed before it synced.
      fail Refusal.already_retired(name)
    }

    if records.load(classroom, name).uncollected() is some(student) {
      warnings.push("cart: {name} may hold {student}'s work, which stays listed as uncollected")
    }
  }

  retirements.save(classroom, retired + leaving) catch e {
    retirements.restore(classroom, retired) catch _ { fail Refusal.in_doubt(leaving, why: "{e}") }

    fail Refusal.not_saved(leaving, why: "{e}")
  }

  for name in leaving { Console.print("{name} is retired") }
  for warning in warnings { io.print_error(warning) }
  0
}
