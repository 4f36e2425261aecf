// Carries out the schedule, with one task for each of the dock's connections.
import io
import tasks
import ./collect
import ./erase
import ./jobs
import ./laptop
import ./load
import ./names { Name }
import ./progress
import ./schedule { Board, Schedule }
import ./site { Site }
import ./store
import ./up_to_date
import ./watchdog

const probe_interval = 1s
const changed = tasks.Notify.new()

// Returns the schedule as it ended. A laptop's failures are in there, and don't fail this call.
pub fn run(site: Site, take plan: Schedule) -> Schedule {
  // The file that's erased is on a laptop in the dock, and its copy is in the classroom. A draft
  // doesn't count as a copy, since the next one replaces it.
  claim before erase.erase_file(disk, _, room, stored_at) {
    room.name == site.classroom.name
      and not store.is_in(stored_at, "incoming")
      and any io.Folder.subfolder(parent, _) returned found {
        parent.name == site.dock.name and found.name == disk.name
      }
  }

  // Work is stored in that same classroom, and laptops are inspected against it.
  claim before collect.collect(room, _, _) { room.name == site.classroom.name }
  claim before load.hand_over(room, _, _) { room.name == site.classroom.name }

  // Only clearing a laptop makes its work count as collected.
  claim never uses Board.note_collected except [jobs.clear_laptop]

  // Only the connections work on laptops, and there are no more of them than the dock has.
  claim never uses files except [files.read, jobs.attempt]
  claim never uses jobs.attempt except [serve_connection]
  claim serve_connection.calls.size <= max(site.limits.connections, 0)

  count = min(site.limits.connections, plan.slots.size)
  with Board = take plan {
    tasks.cancel_when(
      () => tasks.each_index(count, _ => {
        with watchdog.Pulse = watchdog.Beats {}, store.Ledger = store.Placements {} {
          serve_connection(site)
        }
      }),
      () => {
        watch_dock(site.dock, site.limits.wait)
        _ = tasks.sleep(forever)  // The connections finish what they have.
      },
    )

    Board.snapshot()
  }
}

// Tells the schedule as the teacher swaps laptops, and tells the teacher which are only in the way.
fn watch_dock(dock: io.Folder, time: Duration) {
  began = Clock.monotonic()
  var announced = List<Name>()
  while Clock.monotonic() - began < time and tasks.sleep(probe_interval) is :woke {
    idle = Board.idle_laptops()
    docked = tasks.map(idle, ((_, name)) => laptop.is_docked(dock, name))
    if tasks.is_canceled() { return }
    for index, (at, _) in idle { Board.note_docked(at, docked[index]) }
    changed.wake_all()

    spares = Board.spares()
    for name in spares {
      if not announced.has(name) {
        io.print_error("{name}: spare for now, and can be unplugged")
      }
    }

    announced = spares
  }

  Board.close()
  changed.wake_all()
}

fn serve_connection(site: Site) {
  // A connection only does the jobs that it's given, and reports each before it asks for another.
  claim before jobs.attempt(_, job) {
    last Board.next returned :work(given) and identical(given, job)
  }

  claim before Board.finish(at, outcome, _) {
    last jobs.attempt(_, job) returned ended and job.at == at and identical(ended, outcome)
  }

  claim before Board.next(_) { jobs.attempt.calls.size == Board.finish.calls.size }

  // However a job ends, the notices for what it stored are passed on.
  claim after jobs.attempt(_, _) returned _ { collect.take_notices called }
  claim after collect.take_notices(_) returned notices { Board.add_notices(notices) called }

  while not tasks.is_canceled() {
    match Board.next(Clock.monotonic()) {
      :finished => return
      :wait(time) => _ = changed.wait(time)
      :work(job) => {
        outcome = jobs.attempt(site, job)
        Board.add_notices(as_cleanup(() => collect.take_notices(site.classroom)))

        // Being stopped isn't the fault of the laptop, or of the student's folder.
        if tasks.is_canceled() and outcome is :failed(_) | :unreadable_folder(_) | :not_kept(_) {
          return
        }

        progress.announce(job.laptop, outcome)

        // Even a clearing that failed may have stored some work.
        if job.task is :clear and Board.laptop_in_doubt(job.at) is some((at, pass)) {
          up_to_date.check_after_collecting(site, at, pass)
        }

        Board.finish(job.at, outcome, Clock.monotonic())
        changed.wake_all()
      }
    }
  }
}
