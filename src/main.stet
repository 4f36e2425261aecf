// The command line. README.md describes the commands and their exit codes.
import cli
import io
import system
import ./laptop
import ./names { Name }
import ./records { Record }

// Turns a cart of offline laptops around between classes.
type Command =
  | enroll(laptops: Laptops, Enroll)  // add docked laptops to the cart

type Laptops = List<Name> where it.size > 0

data Enroll {
  classroom: cli.File,  // the folder with the lessons and the students' work
  dock: cli.File,       // the folder where the laptops are mounted
  student: Name?,       // whose work is on the laptop now
}

Command is cli.Cli

Enroll is cli.Cli {
  classroom as "--classroom DIR", dock as "--dock DIR", student as "--student NAME"
}

type Refusal = nested_folders | already_running

Refusal is Shown {
  fn text(self) -> Text {
    match self {
      :nested_folders => "the classroom and the dock can't be inside one another"
      :already_running => "another run is using this classroom"
    }
  }
}

// Opens both folders, and keeps other runs out of the classroom until `work` ends.
fn with_folders<E>(
  classroom_path: Path,
  dock_path: Path,
  work: fn(io.Folder, io.Folder) -> u8 fails E,
) -> u8 {
  // A classroom on a laptop would be erased with it.
  if io.is_within(classroom_path, dock_path) or io.is_within(dock_path, classroom_path) {
    fail Refusal.nested_folders
  }

  classroom = io.Folder.open_to_edit(classroom_path)
  _lock = classroom.lock(0s) catch io.Error { reason: :busy, .. } { fail Refusal.already_running }
  work(classroom, io.Folder.open_to_edit(dock_path))
}

fn enroll(classroom: io.Folder, dock: io.Folder, laptops: [Name], student: Name?) -> u8 {
  for name in laptops {
    laptop.add_tag(dock.subfolder(name))
    if records.is_enrolled(classroom, name) {
      Console.print("{name} was already enrolled, and its record is unchanged")
    } else {
      stage: records.Stage = if student is none { :idle } else { :in_use }
      records.save(classroom, name, Record { stage, student })
      Console.print("{name} is enrolled")
    }
  }

  0
}

fn run(command: Command) -> u8 {
  match command {
    :enroll(laptops, options) => with_folders(
      options.classroom.path(),
      options.dock.path(),
      (classroom, dock) => enroll(classroom, dock, laptops, options.student),
    )
  }
}

fn main() -> u8 {
  command = cli.read<Command>("cart") catch e { return cli.report(e) }
  run(command) catch e { io.report(2, "cart: {system.unquoted_line("{e}")}") }
}
