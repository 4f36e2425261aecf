// A sweep runs its test again for each of a command's file operations, and meddles just before that
// one. It also checks that it went far enough, in case the command comes to make more of them.
import sim
import server/scenarios { CommandResult, HostProcess, start_command }
import ./commands { folders }

// A run can't answer Ctrl-C during these file operations, which open its folders and its roster.
pub const first_instant = 24

// How the command ended, when it was meddled with before the operation of this number.
pub data Swept { ran: CommandResult, operation: Int, is_last: Bool, was_in_time: Bool }

// The command has to make fewer than `up_to` operations.
pub fn sweep_whole_run(
  command: Str,
  from: Int = 1,
  up_to: Int,
  meddle: concurrent fn(HostProcess),
) -> Swept {
  sweep(command, from, up_to, last_answer: none, process => {
    meddle(process)
    true
  })
}

// `meddle` returns whether it was in time for what the test is about. By `up_to`, it mustn't be.
pub fn sweep_until_too_late(
  command: Str,
  up_to: Int,
  meddle: concurrent fn(HostProcess) -> Bool,
) -> Swept {
  sweep(command, 1, up_to, last_answer: false, meddle)
}

// There's no answer from `meddle` if the command ends before its turn.
fn sweep(
  command: Str,
  from: Int,
  up_to: Int,
  last_answer: Bool?,
  meddle: concurrent fn(HostProcess) -> Bool,
) -> Swept {
  operation = each(from..=up_to)
  process = start_command("{command} {folders}")
  (exit_code, answer) = sim.pause_at_file_operation(
    operation,
    1s,
    () => process.wait_for_exit(1h),
    _ => meddle(process),
  )
  if operation == up_to { expect answer == last_answer }

  ran = CommandResult {
    exit_code: exit_code else panic("the command ends"),
    stdout: process.stdout(),
    stderr: process.stderr(),
  }

  Swept { ran, operation, is_last: operation == up_to, was_in_time: answer == true }
}
