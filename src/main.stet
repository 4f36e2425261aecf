// The command line, and the claims about the whole program. README.md describes the commands and
// their exit codes.
import cli
import io
import system
import ./cart { Cart }
import ./collect
import ./connections
import ./contents
import ./enrolling
import ./erase
import ./handout
import ./jobs
import ./journal
import ./laptop
import ./load
import ./names { Name }
import ./records
import ./retirements
import ./retiring
import ./schedule { Schedule }
import ./site { Limits }
import ./store
import ./turnaround
import ./up_to_date

// Only these three functions remove a file, and each has claims about when it may.
claim never uses io.Folder.remove except [erase.erase_file, erase.erase_blank, store.discard_draft]
claim never uses store.discard_draft except [store.keep]

// Files are erased only during a turnaround, which claims that their copies are in its classroom.
// That's the folder that the teacher named, and it isn't on a laptop.
claim never uses erase.erase_file except [connections.run]

claim before connections.run(site, _) {
  any cli.read<Command>(_, _, _, _, _) returned :prepare(_, options) | :resume(_, options) {
    was_opened(site.classroom, options.classroom.path())
      and was_opened(site.dock, options.dock.path())
      and io.is_within(options.classroom.path(), options.dock.path()) returned false
      and io.is_within(options.dock.path(), options.classroom.path()) returned false
  }
}

spec fn was_opened(folder: io.Folder, path: Path) -> Bool {
  any io.Folder.open_to_edit(opened_at) returned opened {
    opened_at == path and opened.name == folder.name
  }
}

// The limits are the ones that the teacher asked for.
claim before connections.run(site, plan) {
  any cli.read<Command>(_, _, _, _, _) returned :prepare(_, options) | :resume(_, options) {
    site.limits.connections == options.connections and plan.retries == options.retries
  }
}

// The run starts from the cart's schedule, which has just the classroom's retired laptops as such.
claim never uses Schedule.new except [Cart.first_schedule]

claim before connections.run(site, plan) {
  any retirements.read(room) returned retired {
    room.name == site.classroom.name
      and every slot in plan.slots { (slot.phase is :retired) == retired.has(slot.name) }
  }
}

// Nothing overwrites a file, apart from the saves of the program's records and of the handout.
claim never uses files except [
  files.read,
  io.Folder.open_to_edit,
  io.Folder.lock,
  io.Folder.sync,
  io.Folder.sync_all,
  io.Folder.make_folders,
  io.Folder.remove_folder_if_empty,
  io.Folder.remove,
  io.Folder.rename_new,
  io.Folder.swap,
  io.Folder.create_new,
  io.File.add,
  io.File.sync,
  io.File.close,
  records.save,
  journal.save,
  journal.save_withdrawal_file,
  retirements.save,
  handout.save,
]

// Only these put a file in the classroom or move one there, and `collect` claims where they may.
claim never uses io.Folder.rename_new except [store.keep, store.supersede]
claim never uses io.Folder.swap except [store.supersede]
claim never uses io.Folder.create_new except [contents.copy_new, load.mark_ready]
claim never uses contents.copy_new except [store.keep, load.load]
claim never uses store.keep except [collect.collect]
claim never uses store.supersede except [collect.store_file]
claim never uses collect.collect except [jobs.clear_laptop]

// One of these calls can make any number of syncs, which would look like a hung laptop.
claim never uses io.Folder.sync_tree
claim never uses io.Folder.sync_all except [contents.sync_in_batches]
claim never uses io.Folder.make_folders except [contents.make_folders, records.save, laptop.add_tag]

// A laptop's record only changes as it's enrolled, cleared or loaded.
claim never uses records.save except [
  enrolling.enroll,
  jobs.clear_laptop,
  load.load,
  load.hand_over,
]

// Only these change which laptops are retired, and each claims how.
claim never uses retirements.save except [enrolling.enroll, retiring.retire]

// A ready mark is only made after an inspection.
claim never uses load.mark_ready except [load.hand_over]
claim never uses laptop.ready_mark except [load.mark_ready]

// Only a load puts a laptop in the journal, and only the journal can renew its pass.
claim never uses journal.Current.note_ready except [journal.record_ready]
claim never uses journal.record_ready except [jobs.load_laptop]
claim never uses load.renew except [up_to_date.check]

// Turns a cart of offline laptops around between classes.
type Command =
  | enroll(laptops: Laptops, Enroll)    // add docked laptops to the cart, or bring them back
  | retire(laptops: Laptops, Retire)    // take laptops out of the cart until they're enrolled again
  | prepare(roster: cli.File, Prepare)  // collect the work, and load the laptops for a class
  | resume(roster: cli.File, Prepare)   // carry on from the last prepare, keeping ready laptops

type Laptops = List<Name> where it.size > 0

data Enroll {
  classroom: cli.File,  // the folder with the lessons and the students' work
  dock: cli.File,       // the folder where the laptops are mounted
  student: Name?,       // whose work is on the laptop now
}

data Retire {
  classroom: cli.File,  // the folder with the lessons and the students' work
}

type Connections = Int where it >= 1
type Patience = Duration where it > 0s, "has to be more than 0s"

data Prepare {
  classroom: cli.File,           // the folder with the lessons and the students' work
  dock: cli.File,                // the folder where the laptops are mounted
  connections: Connections = 4,  // how many laptops to work on at once
  retries: Size = 2,             // how many more tries a laptop gets after it fails
  patience: Patience = 20s,      // how long a laptop may be silent, or hold up the matching
  wait: Duration = 0s,           // how long to keep watching for laptops to be plugged in
}

fn Prepare.limits(self) -> Limits {
  Limits { connections: @connections, retries: @retries, patience: @patience, wait: @wait }
}

Command is cli.Cli
Retire is cli.Cli { classroom as "--classroom DIR" }
Prepare is cli.Cli { classroom as "--classroom DIR", dock as "--dock DIR" }

Enroll is cli.Cli {
  classroom as "--classroom DIR", dock as "--dock DIR", student as "--student NAME"
}

type Refusal = nested_folders | already_running

Refusal is Shown {
  fn text(self) -> Text {
    match self {
      :nested_folders => "the classroom and the dock can't be inside one another"
      :already_running => "another run is using this classroom"
    }
  }
}

// Opens the classroom, and keeps other runs out of it until `work` ends.
fn with_classroom<E>(path: Path, work: fn(io.Folder) -> u8 fails E) -> u8 {
  classroom = io.Folder.open_to_edit(path)
  _lock = classroom.lock(0s) catch io.Error { reason: :busy, .. } { fail Refusal.already_running }
  work(classroom)
}

// Like `with_classroom`, and opens the dock as well.
fn with_folders<E>(
  classroom_path: Path,
  dock_path: Path,
  work: fn(io.Folder, io.Folder) -> u8 fails E,
) -> u8 {
  // A classroom on a laptop would be erased with it.
  if io.is_within(classroom_path, dock_path) or io.is_within(dock_path, classroom_path) {
    fail Refusal.nested_folders
  }

  with_classroom(classroom_path, classroom => work(classroom, io.Folder.open_to_edit(dock_path)))
}

fn run(command: Command) -> u8 {
  match command {
    :enroll(laptops, options) => with_folders(
      options.classroom.path(),
      options.dock.path(),
      (classroom, dock) => enrolling.enroll(classroom, dock, laptops, options.student),
    )
    :retire(laptops, options) =>
      with_classroom(options.classroom.path(), classroom => retiring.retire(classroom, laptops))
    :prepare(roster_file, options) => with_folders(
      options.classroom.path(),
      options.dock.path(),
      (classroom, dock) => turnaround.prepare(
        classroom,
        dock,
        roster_file.path(),
        options.limits(),
      ),
    )
    :resume(roster_file, options) => with_folders(
      options.classroom.path(),
      options.dock.path(),
      (classroom, dock) => turnaround.resume(classroom, dock, roster_file.path(), options.limits()),
    )
  }
}

fn main() -> u8 {
  command = cli.read<Command>("cart") catch e { return cli.report(e) }
  run(command) catch e { io.report(2, "cart: {system.unquoted_line("{e}")}") }
}
