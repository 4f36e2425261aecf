// The three jobs that a connection can do on a laptop: clear it, load it, or inspect it again.
import io
import tasks
import ./bundle { Bundle }
import ./collect
import ./erase
import ./journal
import ./laptop
import ./lesson_changes
import ./load
import ./names { Name }
import ./records { Record }
import ./roster { Student }
import ./schedule { Board, Job, Outcome, Stock }
import ./site { Site }
import ./store
import ./up_to_date
import ./watchdog

// Does one job, and returns how it ended.
pub fn attempt(site: Site, job: Job) -> Outcome {
  // A job gets one try. Unless a lesson was changed under it, its failure is never hidden from the
  // schedule, which limits the retries.
  claim clear_laptop.calls.size + load_laptop.calls.size + inspect_laptop.calls.size <= 1
  claim result is :failed(_)
    or is_excused(site, job, result)
    or (clear_laptop never failed and load_laptop never failed and inspect_laptop never failed)
  claim if job.task is :clear {
    result is :failed(_) or is_excused(site, job, result) or clear_laptop returned _
  }

  claim before load_laptop(_, name, student, _) {
    name == job.laptop and job.task is :load(meant, _) and meant == student
  }

  claim before inspect_laptop(_, name, student) {
    name == job.laptop and job.task is :inspect(meant) and meant == student
  }

  // A kept laptop isn't cleared or loaded by its inspection.
  claim if job.task is :inspect(_) { clear_laptop never called and load_laptop never called }

  lesson_changes.excuse(site.classroom, job.began, () => carry_out(site, job)) catch e {
    :failed("{e}")
  }
}

spec fn is_excused(site: Site, job: Job, outcome: Outcome) -> Bool {
  outcome is :lesson_changed(lesson)
    and any lesson_changes.is_changed_lesson(room, path, since) returned true {
      room.name == site.classroom.name and path == lesson and since == job.began
    }
}

// A laptop whose job fails can't be kept, whether or not the failure is then excused.
fn carry_out(site: Site, job: Job) -> Outcome {
  match job.task {
    :clear => clear_laptop(site, job)
    :load(student, held) => load_laptop(site, job.laptop, student, held)
    :inspect(student) => inspect_laptop(site, job.laptop, student)
  } catch e {
    // If this can't be saved now, it's tried again before the next clearing and as the run ends.
    if not tasks.is_canceled() {
      journal.record_withdrawal(site.classroom, job.laptop) catch _ {}
    }

    fail e
  }
}

fn clear_laptop(site: Site, job: Job) -> Outcome {
  // Whose files they are is decided by this laptop's own record, and its student doesn't change.
  claim before collect.collect(classroom, source, record) {
    classroom.name == site.classroom.name
      and source.name == job.laptop
      and is_disk_of(site, job.laptop, source.disk)
      and any records.load(_, name) returned saved {
        name == job.laptop and identical(saved, record)
      }
  }

  claim before records.save(_, name, record) {
    name == job.laptop and any records.load(_, _) returned saved { saved.student == record.student }
  }

  // A disk that's marked for someone else isn't the one that the record is about, and is left
  // alone.
  claim before collect.collect(_, source, record) {
    laptop.could_be_for(source.disk, record.student)
  }

  claim before erase.erase_ready_marks(disk) {
    any records.load(_, _) returned saved { laptop.could_be_for(disk, saved.student) }
  }

  // It can't be kept once its clearing has begun.
  claim before laptop.open(_, _, _) {
    any journal.record_withdrawal(room, name) returned _ {
      room.name == site.classroom.name and name == job.laptop
    }
  }

  // Its work only counts as collected, in this run or a later one, once all of it is stored.
  claim if succeeds { collect.collect returned _ }
  claim before Board.note_collected(at) { at == job.at and collect.collect returned _ }
  claim before records.save(_, _, record) { record.stage is :in_use or collect.collect returned _ }

  // A file is erased against the copy that was just stored and synced for it.
  claim before erase.erase_file(disk, path, classroom, stored_at) {
    classroom.name == site.classroom.name
      and not store.is_in(stored_at, "incoming")
      and is_disk_of(site, job.laptop, disk)
      and any collect.collect(_, _, _) returned collection {
        collection.copies.get(path) == stored_at
      }
  }

  // The ready mark is gone for good before the first file is.
  claim before erase.erase_file(disk, _, _, _) {
    any erase.erase_ready_marks(unmarked) returned _ { unmarked.name == disk.name }
  }

  // The laptop stays its student's until their files can't come back.
  claim before erase.erase_file(_, _, _, _) { erase.tidy never called }
  claim before records.save(_, _, record) { record.stage is not :idle or is_tidied(site, job) }
  claim if succeeds { is_tidied(site, job) }

  journal.record_withdrawal(site.classroom, job.laptop)
  record = records.load(site.classroom, job.laptop)
  collection = watchdog.watch(site.limits.patience, () => {
    source = laptop.open(site.dock, job.laptop, record.student)

    // A disk that has turned read-only can still be collected. The erasing reports this failure.
    erase.erase_ready_marks(source.disk) catch _ {}
    collect.collect(site.classroom, source, record)
  }) catch collect.Problem(problem) {
    if record.stage is :collected { list_as_uncollected(site, job, record) }
    fail problem
  }

  if record.stage is :in_use {
    records.save(site.classroom, job.laptop, Record { ..record, stage: :collected })
  }

  Board.note_collected(job.at)

  lessons = Set.of(collection.lessons)
  watchdog.watch(site.limits.patience, () => {
    source = laptop.open(site.dock, job.laptop, record.student)
    erase.erase_ready_marks(source.disk)
    for path, stored_at in collection.copies {
      erase.erase_file(source.disk, path, site.classroom, stored_at)
    }

    for path in erase.tidy(source.disk) {
      if not lessons.has(path) { fail Leftover { path } }
    }
  }) catch e {
    if e is store.Mismatch(_) | Leftover(_) { list_as_uncollected(site, job, record) }
    fail e
  }

  records.save(site.classroom, job.laptop, Record { ..record, stage: :idle, copying: [] })
  :cleared(Stock { missing: site.library.missing_bytes(lessons), lessons })
}

data Leftover { path: Text }

Leftover is Shown {
  fn text(self) -> Text { "{@path} appeared after it was collected" }
}

// For a laptop that counted as collected, and has a file that can't be matched with a copy.
fn list_as_uncollected(site: Site, job: Job, record: Record) {
  proved require records.is_sound(record)

  student = record.owner() else return
  Board.note_uncollected(job.at, student)
  records.save(site.classroom, job.laptop, Record { ..record, stage: :in_use })
}

// Whether this is the disk that was found in the dock under that name.
spec fn is_disk_of(site: Site, name: Str, disk: io.Folder) -> Bool {
  any io.Folder.subfolder(dock, docked_as) returned found {
    dock.name == site.dock.name and docked_as == name and found.name == disk.name
  }
}

spec fn is_tidied(site: Site, job: Job) -> Bool {
  any erase.tidy(disk) returned _ { is_disk_of(site, job.laptop, disk) }
}

fn load_laptop(site: Site, name: Name, student: Student, held: Set<Text>) -> Outcome {
  // Nothing is changed on the laptop once its inspection has begun.
  claim never uses files except [files.read, load.load, load.hand_over, journal.record_ready]
  claim before load.load(_, _, _, _) { load.hand_over never called }

  // Nothing is loaded onto a disk that's still marked for anyone.
  claim before load.load(_, target, _, _) { laptop.could_be_for(target.disk, none) }

  // It's only reported as loaded if the disk that's docked under its name passed, for this student.
  claim before load.hand_over(_, target, files) {
    files.student == student
      and is_disk_of(site, name, target.disk)
      and any load.load(_, loaded, _, _) returned _ { loaded.disk.name == target.disk.name }
  }

  claim if succeeds and result is :loaded(pass, _) {
    pass.laptop == name and any load.hand_over(_, _, _) returned given { given == pass }
  }

  // It's in the journal only if it passed, and before it's reported.
  claim before journal.record_ready(_, pass, _) {
    any load.hand_over(_, _, _) returned given { given == pass }
  }

  claim if succeeds and result is :loaded(pass, _) {
    any journal.record_ready(room, recorded, _) returned _ {
      room.name == site.classroom.name and recorded == pass
    }
  }

  files = Bundle.read(site.classroom, site.library, student) catch e {
    return :unreadable_folder("{e}")
  }

  (pass, copied) = watchdog.watch(site.limits.patience, () => {
    target = laptop.open(site.dock, name, none)
    bytes = load.load(site.classroom, target, files, held)
    (load.hand_over(site.classroom, target, files), bytes)
  })

  journal.record_ready(site.classroom, pass, copied)
  :loaded(pass, copied)
}

fn inspect_laptop(site: Site, name: Name, student: Student) -> Outcome {
  // Nothing is written to the laptop.
  claim never uses files except [files.read, journal.record_withdrawal]
  claim before journal.record_withdrawal(room, _) { room.name == site.classroom.name }

  // It's only still ready if the disk that's docked under its name passed, mark included.
  claim if succeeds and result is :still_ready(_) {
    any load.inspect(room, disk, files, is_marked) returned _ {
      is_marked
        and room.name == site.classroom.name
        and is_disk_of(site, name, disk)
        and files.student == student
    }
  }

  // Their work may have been collected from another laptop since this run began.
  (pass, files) = up_to_date.check(site.classroom, site.library, student)
    else return :not_kept(up_to_date.out_of_date)

  watchdog.watch(site.limits.patience, () => {
    target = laptop.open(site.dock, name, student.name)
    load.inspect(site.classroom, target.disk, files, is_marked: true)
  }) catch e {
    if e is not load.Finding(_) | store.Mismatch(_) | laptop.Stranger(_) { fail e }

    // If this can't be saved, the clearing that comes next tries again, and reports it.
    journal.record_withdrawal(site.classroom, name) catch _ {}
    return :not_kept("{e}")
  }

  :still_ready(pass)
}
