// Gives up on a laptop that has stopped answering, but not on one that's only slow.
import cores
import tasks

const tick = 250ms

// Each connection provides its own, so that one laptop's progress can't hide another's silence.
pub locked port Pulse = Beats { note, take_seen }

default Pulse = Beats {}

pub type Beats { pub is_seen: Bool = false }

fn Beats.note(edit self) { @is_seen = true }

fn Beats.take_seen(edit self) -> Bool { replace(edit @is_seen, false) }

pub data Stalled { patience: Duration }

pub Stalled is Shown {
  fn text(self) -> Text { "it didn't answer for {@patience}" }
}

// Any loop over a laptop's files, or the pieces of one, calls this on each pass.
pub fn note_progress() { Pulse.note() }

// Runs `work` with its file calls on other threads, so that a hung disk holds up no other laptop.
pub fn watch<R: Owned, E>(patience: Duration, work: concurrent fn() -> R fails E) -> R {
  tasks.cancel_when(
    () => cores.without_blocking(work),
    () => wait_for_silence(patience),
  ) catch cores.Interrupted(_) {
    fail Stalled { patience }
  }
}

// This counts ticks and not the time, so that a pause of the whole program isn't blamed on a
// laptop.
fn wait_for_silence(patience: Duration) {
  var silence = 0s
  while silence < patience and tasks.sleep(tick) is :woke {
    silence = if Pulse.take_seen() { 0s } else { silence + tick }
  }
}
