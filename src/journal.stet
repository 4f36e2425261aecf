// What the runs of the latest turnaround have done so far, in turnaround.json.
import io
import json { Json }
import semaphore { Semaphore }
import ./collect { Notice }
import ./erase
import ./load { Pass }
import ./names { Name }
import ./records

const file = "turnaround.json"

// A laptop that passed its inspection, and how many bytes its load copied.
pub data Delivery { laptop: Name, copied: Int }

// Why a laptop was given up on.
pub data Failure { tries: Int, problem: Text }

pub type Journal {
  // The one laptop that each student may keep, if it's still up to date.
  pub readonly deliveries: Map<Name, Delivery> = Map(),
  pub readonly were_ready: List<Name> = [],  // even if they can no longer be kept
  pub readonly given_up: Map<Name, Failure> = Map(),
  pub readonly notices: List<Notice> = [],
}

pub Journal is Json { is_saved = true }

pub fn Journal.new() -> Journal { Journal {} }

// The connections share one journal, and take turns to save it, so that an older state can't
// replace a newer one.
pub shared port Current = Journal { note_ready, withdraw, note_findings, snapshot }
pub shared port Saving = Semaphore

// This takes the place of any other laptop that the student was given.
pub fn Journal.note_ready(edit self, pass: Pass, copied: Int) {
  claim @deliveries.get(pass.student.name) == Delivery { laptop: pass.laptop, copied }
  claim @were_ready.has(pass.laptop)
  claim every other: Name {
    other == pass.student.name or @deliveries.get(other) == (old @deliveries).get(other)
  }

  @deliveries[pass.student.name] = Delivery { laptop: pass.laptop, copied }
  _ = @were_ready.push_unique(pass.laptop)
  _ = @given_up.swap_remove(pass.laptop)
}

// Keeps a laptop from being kept until it's loaded afresh. Returns whether it has ever been ready.
pub fn Journal.withdraw(edit self, laptop: Name) -> Bool {
  claim result == (old @were_ready).has(laptop) and @were_ready == old @were_ready
  claim every student: Name {
    before = (old @deliveries).get(student)
    @deliveries.get(student) == if before?.laptop == laptop { none } else { before }
  }

  @deliveries.retain((_, delivery) => delivery.laptop != laptop)
  @were_ready.has(laptop)
}

pub fn Journal.note_findings(
  edit self,
  take given_up: Map<Name, Failure>,
  take notices: List<Notice>,
) {
  @given_up = given_up
  @notices = notices
}

pub fn Journal.snapshot(self) -> Journal { self }

// A withdrawal that can't be saved in the journal is saved as this empty file, since even a full
// disk usually has room for one.
fn withdrawal_file(laptop: Name) -> Text { "{laptop}.withdrawn" }

pub fn save_withdrawal_file(classroom: io.Folder, laptop: Name) {
  claim never uses files except [io.Folder.save]
  claim before io.Folder.save(_, path, _, _, durable) { path == "{laptop}.withdrawn" and durable }

  as_cleanup(() => classroom.save(withdrawal_file(laptop), ""))
}

// Returns none if no turnaround is on record.
pub fn read(classroom: io.Folder) -> Journal? {
  saved = classroom.read(file) catch io.Error { reason: :missing, .. } { return none }
  var so_far = json.decode_saved<Journal>(saved) catch json.Error(e) {
    fail records.Damaged { path: classroom.name_of(file), why: "{e}" }
  }

  for delivery in so_far.deliveries.values() {
    if classroom.exists(withdrawal_file(delivery.laptop)) { _ = so_far.withdraw(delivery.laptop) }
  }

  so_far
}

// Saves the current journal, even after Ctrl-C.
pub fn save(classroom: io.Folder) {
  claim never uses files except [io.Folder.save]
  claim before io.Folder.save(_, path, _, _, durable) { path == "turnaround.json" and durable }

  as_cleanup(() => semaphore.with_permit(Saving, () => {
    classroom.save(file, json.encode(Current.snapshot()))
  }))
}

pub fn record_ready(classroom: io.Folder, pass: Pass, copied: Int) {
  claim never uses files except [erase.erase_blank, save]
  claim before erase.erase_blank(room, _) { room.name == classroom.name }
  claim before save(room) {
    room.name == classroom.name and Current.note_ready(pass, copied) called
  }

  claim if succeeds { save returned _ }

  as_cleanup(() => erase.erase_blank(classroom, withdrawal_file(pass.laptop)))
  Current.note_ready(pass, copied)
  save(classroom)
}

// This saves even if the laptop was withdrawn already, since that may not have reached the disk.
pub fn record_withdrawal(classroom: io.Folder, laptop: Name) {
  claim never uses files except [save, save_withdrawal_file]
  claim if succeeds { Current.withdraw(laptop) returned false or save returned _ }
  claim before save(room) {
    room.name == classroom.name and Current.withdraw(laptop) called
  }

  if not Current.withdraw(laptop) { return }
  save(classroom) catch e {
    save_withdrawal_file(classroom, laptop) catch _ {
      io.print_error("cart: it wasn't saved that {laptop} can't be kept, so run prepare next")
    }

    fail e
  }
}

// For a laptop that joins the cart, since the journal is about one that was deleted or retired.
pub fn forget(classroom: io.Folder, laptop: Name) {
  // A damaged journal can't be resumed anyway.
  var so_far = (read(classroom) catch records.Damaged(_) { none }) else return
  if not so_far.withdraw(laptop) and not so_far.given_up.has(laptop) { return }

  so_far.were_ready.retain(name => name != laptop)
  _ = so_far.given_up.swap_remove(laptop)
  overwrite(classroom, so_far)
}

// Saves this journal, and not the current one. No connection may be at work.
pub fn overwrite(classroom: io.Folder, take so_far: Journal) {
  with Current = take so_far, Saving = Semaphore.new(1) { save(classroom) }
}
