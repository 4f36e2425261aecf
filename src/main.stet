// The command line. README.md describes the commands and their exit codes.
import cli
import io
import semaphore { Semaphore }
import system
import tasks
import ./bundle { Library }
import ./cart { Cart }
import ./collect
import ./contents
import ./ctrl_c
import ./enrolling
import ./erase
import ./handout
import ./jobs
import ./journal { Journal }
import ./laptop
import ./load
import ./names { Name }
import ./records { Record }
import ./retirements
import ./retiring
import ./roster { Student }
import ./schedule { Schedule }
import ./site { Limits, Site }
import ./store
import ./connections
import ./up_to_date

// Only these three functions remove a file, and each has claims about when it may.
claim never uses io.Folder.remove except [erase.erase_file, erase.erase_blank, store.discard_draft]
claim never uses store.discard_draft except [store.keep]

// Files are erased only during a turnaround, which claims that their copies are in its classroom.
// That's the folder that the teacher named, and it isn't on a laptop.
claim never uses erase.erase_file except [connections.run]

claim before connections.run(site, _) {
  any cli.read<Command>(_, _, _, _, _) returned :prepare(_, options) | :resume(_, options) {
    was_opened(site.classroom, options.classroom.path())
      and was_opened(site.dock, options.dock.path())
      and io.is_within(options.classroom.path(), options.dock.path()) returned false
      and io.is_within(options.dock.path(), options.classroom.path()) returned false
  }
}

// The limits are the ones that the teacher asked for.
claim before connections.run(site, plan) {
  any cli.read<Command>(_, _, _, _, _) returned :prepare(_, options) | :resume(_, options) {
    site.limits.connections == options.connections and plan.retries == options.retries
  }
}

// The run starts from the cart's schedule, which has just the classroom's retired laptops as such.
claim never uses Schedule.new except [Cart.first_schedule]

claim before connections.run(site, plan) {
  any retirements.read(room) returned retired {
    room.name == site.classroom.name
      and every slot in plan.slots { (slot.phase is :retired) == retired.has(slot.name) }
  }
}

// Nothing overwrites a file, apart from the saves of the program's records and of the handout.
claim never uses files except [
  files.read,
  io.Folder.open_to_edit,
  io.Folder.lock,
  io.Folder.sync,
  io.Folder.sync_all,
  io.Folder.make_folders,
  io.Folder.remove_folder_if_empty,
  io.Folder.remove,
  io.Folder.rename_new,
  io.Folder.swap,
  io.Folder.create_new,
  io.File.add,
  io.File.sync,
  io.File.close,
  records.save,
  journal.save,
  journal.save_withdrawal_file,
  retirements.save,
  save_handout,
]

// Only these put a file in the classroom or move one there, and `collect` claims where they may.
claim never uses io.Folder.rename_new except [store.keep, store.supersede]
claim never uses io.Folder.swap except [store.supersede]
claim never uses io.Folder.create_new except [contents.copy_new, load.mark_ready]
claim never uses contents.copy_new except [store.keep, load.load]
claim never uses store.keep except [collect.collect]
claim never uses store.supersede except [collect.store_file]
claim never uses collect.collect except [jobs.clear_laptop]

// One of these calls can make any number of syncs, which would look like a hung laptop.
claim never uses io.Folder.sync_tree
claim never uses io.Folder.sync_all except [contents.sync_in_batches]
claim never uses io.Folder.make_folders except [contents.make_folders, records.save, laptop.add_tag]

// A laptop's record only changes as it's enrolled, cleared or loaded.
claim never uses records.save except [
  enrolling.enroll,
  jobs.clear_laptop,
  load.load,
  load.hand_over,
]

// Only these change which laptops are retired, and each claims how.
claim never uses retirements.save except [enrolling.enroll, retiring.retire]

// A ready mark is only made after an inspection.
claim never uses load.mark_ready except [load.hand_over]
claim never uses laptop.ready_mark except [load.mark_ready]

// Only a load puts a laptop in the journal, and only the journal can renew its pass.
claim never uses journal.Current.note_ready except [journal.record_ready]
claim never uses journal.record_ready except [jobs.load_laptop]
claim never uses load.renew except [up_to_date.check]

const handout_file = "handout.txt"

// If a run is killed, the list from before it mustn't pass for its own.
const under_way = "The laptops are being prepared, or the run was cut short.\n"

// Turns a cart of offline laptops around between classes.
type Command =
  | enroll(laptops: Laptops, Enroll)    // add docked laptops to the cart, or bring them back
  | retire(laptops: Laptops, Retire)    // take laptops out of the cart until they're enrolled again
  | prepare(roster: cli.File, Prepare)  // collect the work, and load the laptops for a class
  | resume(roster: cli.File, Prepare)   // carry on from the last prepare, keeping ready laptops

type Laptops = List<Name> where it.size > 0

data Enroll {
  classroom: cli.File,  // the folder with the lessons and the students' work
  dock: cli.File,       // the folder where the laptops are mounted
  student: Name?,       // whose work is on the laptop now
}

data Retire {
  classroom: cli.File,  // the folder with the lessons and the students' work
}

type Connections = Int where it >= 1
type Patience = Duration where it > 0s, "has to be more than 0s"

data Prepare {
  classroom: cli.File,           // the folder with the lessons and the students' work
  dock: cli.File,                // the folder where the laptops are mounted
  connections: Connections = 4,  // how many laptops to work on at once
  retries: Size = 2,             // how many more tries a laptop gets after it fails
  patience: Patience = 20s,      // how long a laptop may be silent, or hold up the matching
  wait: Duration = 0s,           // how long to keep watching for laptops to be plugged in
}

Command is cli.Cli
Retire is cli.Cli { classroom as "--classroom DIR" }
Prepare is cli.Cli { classroom as "--classroom DIR", dock as "--dock DIR" }

Enroll is cli.Cli {
  classroom as "--classroom DIR", dock as "--dock DIR", student as "--student NAME"
}

spec fn was_opened(folder: io.Folder, path: Path) -> Bool {
  any io.Folder.open_to_edit(opened_at) returned opened {
    opened_at == path and opened.name == folder.name
  }
}

type Refusal = nested_folders | already_running | no_turnaround

Refusal is Shown {
  fn text(self) -> Text {
    match self {
      :nested_folders => "the classroom and the dock can't be inside one another"
      :already_running => "another run is using this classroom"
      :no_turnaround => "there is no turnaround to resume, so run prepare"
    }
  }
}

// Opens the classroom, and keeps other runs out of it until `work` ends.
fn with_classroom<E>(path: Path, work: fn(io.Folder) -> u8 fails E) -> u8 {
  classroom = io.Folder.open_to_edit(path)
  _lock = classroom.lock(0s) catch io.Error { reason: :busy, .. } { fail Refusal.already_running }
  work(classroom)
}

// Like `with_classroom`, and opens the dock as well.
fn with_folders<E>(
  classroom_path: Path,
  dock_path: Path,
  work: fn(io.Folder, io.Folder) -> u8 fails E,
) -> u8 {
  // A classroom on a laptop would be erased with it.
  if io.is_within(classroom_path, dock_path) or io.is_within(dock_path, classroom_path) {
    fail Refusal.nested_folders
  }

  with_classroom(classroom_path, classroom => work(classroom, io.Folder.open_to_edit(dock_path)))
}

fn resume(classroom: io.Folder, dock: io.Folder, roster_file: Path, options: Prepare) -> u8 {
  earlier = journal.read(classroom) else fail Refusal.no_turnaround
  prepare(classroom, dock, roster_file, options, earlier)
}

// Carries on the `earlier` turnaround, or begins a new one if that's none.
fn prepare(
  classroom: io.Folder,
  dock: io.Folder,
  roster_file: Path,
  options: Prepare,
  earlier: Journal?,
) -> u8 {
  students = roster.parse(io.read_text(roster_file))
  ctrl_c.catch_during(() => turn_around(classroom, dock, students, options, earlier))
}

fn turn_around(
  classroom: io.Folder,
  dock: io.Folder,
  students: [Student],
  options: Prepare,
  earlier: Journal?,
) -> u8 {
  // A resumed run's handout is only written once its laptops have been checked a last time.
  claim before handout.text(_) {
    earlier is none or up_to_date.check_before_handout returned _
  }

  // Reading a file through can take minutes, so by then the last class's list has to be gone.
  claim before contents.fingerprint(_, _) {
    earlier is not none or (journal.save returned _ and save_handout returned _)
  }

  cart = Cart.read(classroom, students)
  limits = Limits {
    connections: options.connections,
    retries: options.retries,
    patience: options.patience,
    wait: options.wait,
  }

  so_far = earlier else Journal.new()
  with journal.Current = copy so_far, journal.Saving = Semaphore.new(1) {
    library = if earlier is none {
      begin_turnaround(classroom, students)
    } else {
      ctrl_c.uninterrupted(() => begin_resumed_run(classroom, students))
    }

    site = Site { classroom, dock, library, limits }
    kept = ctrl_c
      .uninterrupted(() => up_to_date.check_at_start(classroom, library, students))
      .filter(pass => not cart.retired.has(pass.laptop))

    var outcome = ctrl_c.stop_promptly(() => {
      var plan = cart.first_schedule(site, students)
      if earlier is not none {
        plan.resume(so_far)
        for pass in kept { plan.keep(pass, so_far.deliveries[pass.student.name].copied) }
      }

      connections.run(site, plan)
    })

    ctrl_c.uninterrupted(() => {
      is_recorded = record_findings(classroom, outcome)
      if earlier is not none {
        up_to_date.check_before_handout(classroom, dock, library, edit outcome)
      }

      if not publish(classroom, handout.text(outcome)) or not is_recorded { return 3 }
      if handout.is_all_well(outcome) { 0 } else { 1 }
    })
  }
}

// Ends the last turnaround and reads the lessons, or fails because of them and leaves it standing.
fn begin_turnaround(classroom: io.Folder, students: [Student]) -> Library {
  ctrl_c.uninterrupted(() => bundle.check_lessons(classroom, students))

  // These may be missing or damaged, and then there's nothing to lose.
  last_journal = journal.read(classroom) catch _ { none }
  last_handout: Text? = classroom.read_text(handout_file) catch _ { none }
  ctrl_c.uninterrupted(() => {
    journal.save(classroom)
    save_handout(classroom, under_way)
  })

  Library.read(classroom, students) catch e {
    // No laptop is worked on after Ctrl-C, so the handout needs no lessons.
    if tasks.is_canceled() { return Library.empty() }

    ctrl_c.uninterrupted(() => {
      if last_handout is some(text) { save_handout(classroom, text) }
      if last_journal is some(standing) { journal.overwrite(classroom, standing) }
    }) catch unsaved {
      Log.line("cart: the last turnaround couldn't be put back: {unsaved}")
    }

    fail e
  }
}

fn begin_resumed_run(classroom: io.Folder, students: [Student]) -> Library {
  library = Library.read(classroom, students)
  save_handout(classroom, under_way)
  library
}

// Returns whether the journal was saved.
fn record_findings(classroom: io.Folder, outcome: Schedule) -> Bool {
  journal.Current.note_findings(outcome.given_up(), outcome.notices)
  journal.save(classroom) catch e {
    Log.line("cart: this run's notices and failures weren't saved: {e}")
    return false
  }

  true
}

fn save_handout(classroom: io.Folder, text: Str) {
  claim never uses files except [io.Folder.save]
  claim before io.Folder.save(_, path, _, _, _) { path == "handout.txt" }

  classroom.save(handout_file, text)
}

// Saves the handout and prints it, each even if the other fails. Returns whether both worked.
fn publish(classroom: io.Folder, text: Str) -> Bool {
  var is_published = true
  save_handout(classroom, text) catch e {
    Log.line("cart: the handout wasn't saved: {e}")
    is_published = false
  }

  io.write_stdout(text) catch e {
    Log.line("cart: the handout wasn't printed: {e}")
    is_published = false
  }

  is_published
}

fn run(command: Command) -> u8 {
  match command {
    :enroll(laptops, options) => with_folders(
      options.classroom.path(),
      options.dock.path(),
      (classroom, dock) => enrolling.enroll(classroom, dock, laptops, options.student),
    )
    :retire(laptops, options) =>
      with_classroom(options.classroom.path(), classroom => retiring.retire(classroom, laptops))
    :prepare(roster_file, options) => with_folders(
      options.classroom.path(),
      options.dock.path(),
      (classroom, dock) => prepare(classroom, dock, roster_file.path(), options, none),
    )
    :resume(roster_file, options) => with_folders(
      options.classroom.path(),
      options.dock.path(),
      (classroom, dock) => resume(classroom, dock, roster_file.path(), options),
    )
  }
}

fn main() -> u8 {
  command = cli.read<Command>("cart") catch e { return cli.report(e) }
  run(command) catch e { io.report(2, "cart: {system.unquoted_line("{e}")}") }
}
