// The commands `prepare`, which begins a turnaround, and `resume`, which carries on the latest one.
// Each reads what it needs, has the connections work on the laptops, and ends with the handout.
import io
import semaphore { Semaphore }
import tasks
import ./bundle { Library }
import ./cart { Cart }
import ./connections
import ./contents
import ./ctrl_c
import ./handout
import ./journal { Journal }
import ./load { Pass }
import ./roster { Student }
import ./schedule { Schedule }
import ./site { Limits, Site }
import ./up_to_date

pub fn prepare(classroom: io.Folder, dock: io.Folder, roster_file: Path, limits: Limits) -> u8 {
  // Reading a file through can take minutes, so by then the last class's list has to be gone.
  claim before contents.fingerprint(_, _) { journal.save returned _ and handout.save returned _ }

  students = roster.parse(io.read_text(roster_file))
  ctrl_c.catch_during(() => {
    cart = Cart.read(classroom, students)
    with journal.Current = Journal.new(), journal.Saving = Semaphore.new(1) {
      previous = ctrl_c.uninterrupted(() => end_last_turnaround(classroom, students))
      library = read_lessons_or_put_back(classroom, students, previous)
      site = Site { classroom, dock, library, limits }

      ended = ctrl_c.stop_promptly(() => connections.run(site, cart.first_schedule(site, students)))

      ctrl_c.uninterrupted(() => {
        is_recorded = record_findings(classroom, ended)
        report(classroom, ended, is_recorded)
      })
    }
  })
}

pub fn resume(classroom: io.Folder, dock: io.Folder, roster_file: Path, limits: Limits) -> u8 {
  // The handout is only written once its laptops have been checked a last time.
  claim before handout.text(_) { up_to_date.check_before_handout returned _ }

  earlier = journal.read(classroom) else fail NoTurnaround {}
  students = roster.parse(io.read_text(roster_file))
  ctrl_c.catch_during(() => {
    cart = Cart.read(classroom, students)
    with journal.Current = copy earlier, journal.Saving = Semaphore.new(1) {
      (library, kept) = ctrl_c.uninterrupted(() => review_turnaround(classroom, cart, students))
      site = Site { classroom, dock, library, limits }

      var ended = ctrl_c.stop_promptly(() => {
        var plan = cart.first_schedule(site, students)
        plan.resume(earlier)
        for pass in kept {
          plan.keep(pass, earlier.deliveries[pass.student.name].copied)
        }

        connections.run(site, plan)
      })

      ctrl_c.uninterrupted(() => {
        is_recorded = record_findings(classroom, ended)
        up_to_date.check_before_handout(site, edit ended)
        report(classroom, ended, is_recorded)
      })
    }
  })
}

data NoTurnaround {}

NoTurnaround is Shown {
  fn text(self) -> Text { "there is no turnaround to resume, so run prepare" }
}

// What the last turnaround left. Either part may be missing or damaged, and is then nothing to
// lose.
data Previous { journal: Journal?, handout: Text? }

// Fails first, and leaves that turnaround standing, if one of the lessons can't be opened.
fn end_last_turnaround(classroom: io.Folder, students: [Student]) -> Previous {
  bundle.check_lessons(classroom, students)
  previous = Previous {
    journal: journal.read(classroom) catch _ { none },
    handout: handout.read_saved(classroom),
  }

  journal.save(classroom)
  handout.mark_under_way(classroom)
  previous
}

// A `prepare` that's refused because of a lesson leaves the last turnaround as it was.
fn read_lessons_or_put_back(
  classroom: io.Folder,
  students: [Student],
  previous: Previous,
) -> Library {
  Library.read(classroom, students) catch e {
    // No laptop is worked on after Ctrl-C, so the handout needs no lessons.
    if tasks.is_canceled() { return Library.empty() }

    ctrl_c.uninterrupted(() => {
      if previous.handout is some(text) { handout.save(classroom, text) }
      if previous.journal is some(standing) { journal.overwrite(classroom, standing) }
    }) catch unsaved {
      Log.line("cart: the last turnaround couldn't be put back: {unsaved}")
    }

    fail e
  }
}

// Returns the lessons as they are now, and a pass for each laptop that can be kept.
fn review_turnaround(
  classroom: io.Folder,
  cart: Cart,
  students: [Student],
) -> (Library, List<Pass>) {
  library = Library.read(classroom, students)
  handout.mark_under_way(classroom)
  passes = up_to_date.check_at_start(classroom, library, students)
  (library, passes.filter(pass => not cart.retired.has(pass.laptop)))
}

// Returns whether the journal was saved.
fn record_findings(classroom: io.Folder, ended: Schedule) -> Bool {
  journal.Current.note_findings(ended.given_up(), ended.notices)
  journal.save(classroom) catch e {
    Log.line("cart: this run's notices and failures weren't saved: {e}")
    return false
  }

  true
}

// Gives the teacher the handout, and returns the exit code.
fn report(classroom: io.Folder, ended: Schedule, is_recorded: Bool) -> u8 {
  if not handout.publish(classroom, handout.text(ended)) or not is_recorded { return 3 }
  if handout.is_all_well(ended) { 0 } else { 1 }
}
