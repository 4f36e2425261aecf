// Lessons that are overwritten while a run is going.
import server/scenarios { main_host, read_file, start_command, wait, write_file }
import ./commands { folders, kept_on_trust, refusal, run_enroll, run_prepare, run_resume }
import ./disk { plug_in, texts_in, unplug }
import ./setups { with_machine }
import ./sweeps { sweep_whole_run }

test "a laptop that got a lesson while it was overwritten is kept only while that's the lesson"
    with scenarios {
  command = each("prepare", "resume")
  with_machine(() => {
    write_file("ann.csv", "student,courses\nann,math\n")
    expect run_enroll("L1").exit_code == 0
    unplug("L1")
    expect run_prepare("ann.csv").exit_code == 1
    process = start_command("{command} ann.csv --wait 1m --retries 0 {folders}")
    wait(2s)
    write_file("room/lessons/math/1", "keys")
    plug_in("L1")
    expect process.wait_for_exit(1m) == if command == "prepare" { 0 } else { 1 }
    expect not process.stderr().contains("failed") and texts_in("dock/L1/lessons") == ["keys"]

    unplug("L1")
    write_file("room/lessons/math/1", "sums")
    ran = run_resume("ann.csv")
    expect ran.exit_code == 1 and ran.stdout.contains("  L1  out of date, and not in the dock\n")

    write_file("room/lessons/math/1", "keys")
    expect run_resume("ann.csv").stdout.contains("  ann  L1\n")
  })
}

// L1 is about to lose an art lesson, keep a math one, and get another and Ann's essay.
fn before_a_load(scene: fn()) {
  with_machine(() => {
    write_file("ann.csv", "student,courses\nann,math\n")
    write_file("room/lessons/math/2", "fractions")
    write_file("room/students/ann/essay", "draft")
    write_file("dock/L1/lessons/art/1", "color wheel")
    write_file("dock/L1/lessons/math/1", "sums")
    expect run_enroll("L1").exit_code == 0
    scene()
  })
}

const sources: List<Text> = [
  "lessons/art/1", "lessons/math/1", "lessons/math/2", "students/ann/essay",
]

test "whenever a file is overwritten and later restored, only the right bytes are kept"
    with scenarios {
  set_time_limit(300s)
  source = "room/{sources[each(0..sources.size)]}"
  before_a_load(() => {
    approved = read_file(source) else panic("it was written")
    swept = sweep_whole_run("prepare ann.csv", up_to: 400, _ => write_file(source, "key"))

    // It shrank as it was first read.
    if swept.ran == refusal("\"{source}\": it's busy") { return }

    write_file(source, approved)
    is_right = texts_in("dock/L1") == ["", "sums", "fractions", "draft"]
    if swept.is_last { expect is_right }
    expect kept_on_trust("ann.csv").has("L1") == is_right
  })
}

test "whenever a lesson is overwritten, the laptop uses up no retry" with scenarios {
  set_time_limit(300s)
  lesson = each("art/1", "math/1", "math/2")
  before_a_load(() => {
    ran = sweep_whole_run("prepare ann.csv --retries 0", up_to: 400, _ => {
      write_file("room/lessons/{lesson}", "key")
    }).ran

    if ran == refusal("\"room/lessons/{lesson}\": it's busy") { return }
    expect ran.exit_code == 0 and not ran.stderr.contains("failed")
  })
}

test "an overwritten lesson excuses only one try, and only trouble with that lesson"
    with scenarios {
  lesson = each("1", "2")
  before_a_load(() => {
    expect run_enroll("L3 --student ann").exit_code == 0
    unplug("L3")

    // L1 is cleared and then waits, since Ann's work may still come on L3.
    process = start_command("prepare ann.csv --wait 10s --retries 0 {folders}")
    wait(5s)
    write_file("room/lessons/math/{lesson}", "too long for the laptop ".repeat(1000))
    write_file("dock/L1/lessons/math/1", "psst")
    if lesson == "1" { main_host().edit_disk(disk => disk.max_file_size = 4000) }
    expect process.wait_for_exit(1m) == 1 and process.stdout().contains("  L1  failed 1 time: ")
    expect process.stderr().count("L1: collected and cleared") == if lesson == "1" { 2 } else { 1 }
  })
}
