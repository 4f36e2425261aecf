// Carries out the schedule, with one task for each of the dock's connections.
import io
import tasks
import ./bundle { Library }
import ./collect
import ./erase
import ./jobs
import ./journal { Journal }
import ./laptop
import ./load { Pass }
import ./names { Name }
import ./progress
import ./records { Record }
import ./roster { Student }
import ./schedule { Board, Schedule, Slot, Stock }
import ./site { Limits, Site }
import ./store
import ./up_to_date
import ./watchdog

const probe_interval = 1s
const changed = tasks.Notify.new()

// Returns the schedule as it ended. A laptop's failures are in there, and don't fail this call.
// `earlier` is the turnaround to carry on, or none for a new one, and `kept` are its laptops that
// are up to date. Those of the `laptops` that are `retired` are left alone.
pub fn run(
  classroom: io.Folder,
  dock: io.Folder,
  library: Library,
  students: [Student],
  laptops: [(Name, Record)],
  limits: Limits,
  earlier: Journal? = none,
  kept: [Pass] = [],
  retired: [Name] = [],
) -> Schedule {
  // The file that's erased is on a laptop in the dock, and its copy is in the classroom. A draft
  // doesn't count as a copy, since the next one replaces it.
  claim before erase.erase_file(disk, _, room, stored_at) {
    room.name == classroom.name
      and not store.is_in(stored_at, "incoming")
      and any io.Folder.subfolder(parent, _) returned found {
        parent.name == dock.name and found.name == disk.name
      }
  }

  // Work is stored in that same classroom, and laptops are inspected against it.
  claim before collect.collect(room, _, _) { room.name == classroom.name }
  claim before load.hand_over(room, _, _) { room.name == classroom.name }

  // Every laptop that was handed out starts as uncollected, and only clearing it changes that.
  claim never uses Board.note_collected except [jobs.clear_laptop]
  claim before Schedule.new(_, slots, _, _, _, _) {
    slots.size == laptops.size and every at, (name, record) in laptops {
      slots[at].name == name
        and (record.stage is not :in_use or slots[at].uncollected == record.student)
    }
  }

  // Just the retired laptops start as retired, and the schedule gives those no job and no student.
  claim before Schedule.new(_, slots, _, _, _, _) {
    every slot in slots { (slot.phase is :retired) == retired.has(slot.name) }
  }

  // Only the connections work on laptops, and there are no more of them than the dock has.
  claim never uses files except [files.read, jobs.attempt]
  claim never uses jobs.attempt except [serve_connection]
  claim serve_connection.calls.size <= max(limits.connections, 0)
  claim before Schedule.new(_, _, retries, _, _, _) { retries == limits.retries }

  site = Site { classroom, dock, library, patience: limits.patience }

  // The handout says which laptops are in the dock, even if Ctrl-C has come already.
  docked = tasks.uncanceled(laptop.probe_time, () => {
    tasks.map(laptops, ((name, _)) => not retired.has(name) and laptop.is_docked(dock, name))
  })

  var slots = List<Slot>()
  for at, (name, record) in laptops {
    if retired.has(name) {
      slots.push(Slot.retired(name, record))
    } else {
      guess = Stock { missing: library.missing_bytes(Set.of(record.loaded.keys())) }
      slots.push(Slot.new(name, record, docked[at], guess))
    }
  }

  var plan = Schedule.new(
    copy students,
    slots,
    limits.retries,
    is_open: limits.wait > 0s,
    connections: limits.connections,
    patience: limits.patience,
  )

  if earlier is some(so_far) {
    plan.resume(so_far)
    for pass in kept { plan.keep(pass, so_far.deliveries[pass.student.name].copied) }
  }

  with Board = take plan {
    tasks.cancel_when(
      () => tasks.each_index(min(limits.connections, laptops.size), _ => {
        with watchdog.Pulse = watchdog.Beats {}, store.Ledger = store.Placements {} {
          serve_connection(site)
        }
      }),
      () => {
        watch_dock(dock, limits.wait)
        _ = tasks.sleep(forever)  // The connections finish what they have.
      },
    )

    Board.snapshot()
  }
}

// Tells the schedule as the teacher swaps laptops, and tells the teacher which are only in the way.
fn watch_dock(dock: io.Folder, time: Duration) {
  began = Clock.monotonic()
  var announced = List<Name>()
  while Clock.monotonic() - began < time and tasks.sleep(probe_interval) is :woke {
    idle = Board.idle_laptops()
    docked = tasks.map(idle, ((_, name)) => laptop.is_docked(dock, name))
    if tasks.is_canceled() { return }
    for index, (at, _) in idle { Board.note_docked(at, docked[index]) }
    changed.wake_all()

    spares = Board.spares()
    for name in spares {
      if not announced.has(name) {
        io.print_error("{name}: spare for now, and can be unplugged")
      }
    }

    announced = spares
  }

  Board.close()
  changed.wake_all()
}

fn serve_connection(site: Site) {
  // A connection only does the jobs that it's given, and reports each before it asks for another.
  claim before jobs.attempt(_, job) {
    last Board.next returned :work(given) and identical(given, job)
  }

  claim before Board.finish(at, outcome, _) {
    last jobs.attempt(_, job) returned ended and job.at == at and identical(ended, outcome)
  }

  claim before Board.next(_) { jobs.attempt.calls.size == Board.finish.calls.size }

  // However a job ends, the notices for what it stored are passed on.
  claim after jobs.attempt(_, _) returned _ { collect.take_notices called }
  claim after collect.take_notices(_) returned notices { Board.add_notices(notices) called }

  while not tasks.is_canceled() {
    match Board.next(Clock.monotonic()) {
      :finished => return
      :wait(time) => _ = changed.wait(time)
      :work(job) => {
        outcome = jobs.attempt(site, job)
        Board.add_notices(as_cleanup(() => collect.take_notices(site.classroom)))

        // Being stopped isn't the fault of the laptop, or of the student's folder.
        if tasks.is_canceled() and outcome is :failed(_) | :unreadable_folder(_) | :not_kept(_) {
          return
        }

        progress.announce(job.laptop, outcome)

        // Even a clearing that failed may have stored some work.
        if job.task is :clear and Board.laptop_in_doubt(job.at) is some((at, pass)) {
          up_to_date.check_after_collecting(site, at, pass)
        }

        Board.finish(job.at, outcome, Clock.monotonic())
        changed.wake_all()
      }
    }
  }
}
