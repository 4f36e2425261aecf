// What Ctrl-C does to `prepare` and `resume`. SIGTERM and SIGHUP do the same.
//
// The teacher still needs a handout if the break ends first, so Ctrl-C cancels the command without
// ending the program. It cuts short two steps: the work on the laptops, and `prepare`'s reading of
// the lessons. The steps that a true handout depends on are `uninterrupted`.
//
// The signal is caught twice, one inside the other, because there are two time limits. The command
// as a whole has none, but the work on the laptops does.
import sockets
import tasks
import unix

const signals: [unix.SignalKind] = [:int, :term, :hup]

// There's no time limit, since the checks for a handout take as long as the lessons take to read.
// A second Ctrl-C still kills the program.
pub fn catch_during<E>(command: fn() -> u8 fails E) -> u8 {
  sockets.until_signal(signals, forever, command).0
}

// If `work` is still going 10 seconds after Ctrl-C, it's stuck, and the program is killed.
pub fn stop_promptly<R>(work: fn() -> R) -> R { sockets.until_signal(signals, 10s, work).0 }

// Runs `step` to its end, whether Ctrl-C comes before it or during it.
pub fn uninterrupted<R: Any, E>(step: fn() -> R fails E) -> R { tasks.uncanceled(forever, step) }
