// The situations that scenes start from.
import server/scenarios { set_disk_fault, start_command, write_file }
import ../main { with_files }
import ./commands { folders, run_enroll, run_prepare }
import ./disk { make_folder, sync_everything, unplug }

// Three blank laptops are docked, and none is enrolled.
pub fn with_machine(scene: fn()) {
  files: [(Str, [u8])] = [
    ("room/lessons/math/1", "sums"),
    ("room/lessons/art/1", "color wheel"),
    ("am.csv", "student,courses\nann,math\nbob,art\n"),
    ("pm.csv", "student,courses\ncy,art\ndee,math\n"),
  ]
  with_files(files, () => {
    for path in ["dock", "dock/L1", "dock/L2", "dock/L3"] { make_folder(path) }
    scene()
  })
}

// Ann and Bob have just been given L1 and L2, which are still in the dock.
pub fn before_class(scene: fn()) {
  with_machine(() => {
    write_file("dock/L1/lessons/math/1", "sums")
    write_file("room/students/ann/essay", "draft")
    expect run_enroll("L1 L2").exit_code == 0
    expect run_prepare("am.csv").stdout.contains("  ann  L1\n  bob  L2\n")
    scene()
  })
}

// As `before_class`, and L3 holds this essay of Ann's. It's in the dock, and hasn't been collected.
pub fn with_late_work(essay: Str, scene: fn()) {
  before_class(() => {
    write_file("dock/L3/work/essay", essay)
    expect run_enroll("L3 --student ann").exit_code == 0
    scene()
  })
}

// The morning class has just ended. Ann has written an essay on L1, and Bob a poem on L2.
pub fn after_class(scene: fn()) {
  with_machine(() => {
    write_file("dock/L1/lessons/math/1", "sums")
    expect run_enroll("L1 L2").exit_code == 0
    expect run_prepare("am.csv").stdout.contains("  ann  L1\n  bob  L2\n")
    write_file("dock/L1/work/essay", "by ann")
    write_file("dock/L2/work/poem", "by bob")
    scene()
  })
}

// L1 was given up on, with Ann's essay still on it, and has been unplugged. Ann has L2.
pub fn after_a_failure(scene: fn()) {
  after_class(() => {
    write_file("ann.csv", "student,courses\nann,math\n")
    set_disk_fault(:stalled("dock/L1"))
    process = start_command("prepare ann.csv --retries 1 --patience 1s {folders}")
    expect process.wait_for_exit(1m) == 1
    set_disk_fault(:ok)
    unplug("L1")
    scene()
  })
}

// Ann's essay has diverged, Bob has revised his poem and left a letter, and the next class needs
// lessons moved. Only the laptops have the latest work.
pub fn before_a_busy_break(scene: fn()) {
  after_class(() => {
    expect run_prepare("am.csv").exit_code == 0
    write_file("dock/L1/work/essay", "ann's ending")
    write_file("room/students/ann/essay", "ann's marks")
    write_file("dock/L2/work/poem", "bob's new verse")
    write_file("dock/L2/letter", "bob's letter")
    write_file("room/students/cy/sketch", "cy's sketch")
    write_file("next.csv", "student,courses\nbob,math\ncy,math\n")

    // The power may fail, but not before the students' computers have saved all this.
    sync_everything()
    scene()
  })
}
