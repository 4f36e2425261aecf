// The matching's wait for the docked laptops. It's best done once they're all free, so it's held up
// while any is on its first try at being cleared or inspected.
//
// That costs nothing while every connection is busy. But once one has been idle for the whole of
// its patience, the laptops that are still holding things up count as slow, and it goes on without
// them.
import ./names { Name }
import ./schedule { Slot }

pub type Holdup {
  connections: Int,
  patience: Duration,
  idle_since: MonotonicTime? = none,  // since when a connection has been idle during this holdup
  slow: Set<Name> = Set(),            // Each stays slow until it's cleared or found still ready.
}

pub fn Holdup.new(connections: Int, patience: Duration) -> Holdup {
  Holdup { connections, patience }
}

pub fn Holdup.is_on(self, slots: [Slot]) -> Bool {
  slots.any(slot => slot.may_soon_be_free() and slot.failures == 0 and not @is_slow(slot))
}

pub fn Holdup.is_slow(self, slot: Slot) -> Bool { @slow.has(slot.name) }

pub fn Holdup.end_if_out_of_patience(edit self, slots: [Slot], now: MonotonicTime) {
  if @idle_since is some(since) and now - since >= @patience {
    @idle_since = none
    @slow = Set.of(slots.filter(slot => slot.may_soon_be_free()).map(slot => slot.name))
  }
}

// Records that a connection has nothing to do. Returns how much patience is left, if there's a
// holdup.
pub fn Holdup.note_idle(edit self, slots: [Slot], now: MonotonicTime) -> Duration? {
  if not @is_on(slots) { return none }
  since = @idle_since else now
  @idle_since = since
  @patience - (now - since)
}

// If the last idle connection has found a job, such as a retry, the next to be idle starts afresh.
pub fn Holdup.note_job_started(edit self, slots: [Slot]) {
  if slots.count(slot => slot.has_job()) >= @connections { @idle_since = none }
}

// If this ends the holdup, its idle time mustn't count against laptops that are docked later.
pub fn Holdup.note_job_ended(edit self, slots: [Slot], at: Size) {
  if slots[at].phase is :free | :to_load | :ready(_) { _ = @slow.swap_remove(slots[at].name) }
  if not @is_on(slots) { @idle_since = none }
}
