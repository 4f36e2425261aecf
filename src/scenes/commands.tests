// Helpers that run the commands, and read what they print.
import server/scenarios { CommandResult, read_file, run_command }
import ./disk { make_folder }

pub const folders = "--classroom room --dock dock"

pub fn run_enroll(arguments: Str) -> CommandResult { run_command("enroll {arguments} {folders}") }

pub fn run_prepare(arguments: Str) -> CommandResult { run_command("prepare {arguments} {folders}") }

pub fn run_resume(arguments: Str) -> CommandResult { run_command("resume {arguments} {folders}") }

pub fn run_retire(laptops: Str) -> CommandResult {
  run_command("retire {laptops} --classroom room")
}

pub fn refusal(message: Str) -> CommandResult {
  CommandResult { exit_code: 2, stderr: "cart: {message}\n" }
}

pub fn saved_handout() -> Text { read_file("room/handout.txt") else "" }

// Returns the student and the laptop of each row under "Hand out" that has one.
pub fn handed_out(handout: Str) -> List<(Text, Text)> {
  handout.cut_text("Work still").0.lines().filter_map(line => {
    [student, laptop, ..] = line.words().list() else return none
    if laptop is "L1" | "L2" | "L3" { (Text(student), Text(laptop)) } else { none }
  })
}

// Resumes with an empty dock, which shows what's on record, and returns the laptops that are kept.
pub fn kept_on_trust(roster_file: Str) -> List<Text> {
  make_folder("empty")
  ran = run_command("resume {roster_file} --classroom room --dock empty")
  expect ran.exit_code is 0 | 1
  handed_out(ran.stdout).map(((_, laptop)) => laptop)
}
