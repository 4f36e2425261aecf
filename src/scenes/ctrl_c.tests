// Ctrl-C stops the work, and still gives the teacher a true handout.
import server/scenarios { read_file, send_sigterm, set_disk_fault, start_command, wait }
import ./commands { folders, run_enroll, run_resume }
import ./disk { texts_in, unplug }
import ./setups { after_class, before_class, with_late_work }
import ./sweeps { first_instant, sweep_until_too_late, sweep_whole_run }

test "Ctrl-C still gives the teacher a list" with scenarios {
  after_class(() => {
    set_disk_fault(:stalled("dock/L1"))
    process = start_command("prepare pm.csv {folders}")
    wait(30s)
    process.signal(:int)
    expect process.wait_for_exit(1s) == 1
    expect process.stdout().contains("  cy   L2\n  dee  -   no laptop is ready\n")
    expect process.stdout().contains("uncollected\n  ann  on L1\n")
    expect process.stdout().contains("  L1  stopped before it was done\n")
    expect process.stderr()
      == "L2: collected and cleared\nL1: failed: it didn't answer for 20s\nL2: ready\n"
  })
}

test "Ctrl-C hands out no laptop that's yet to be inspected, and doesn't cost it its place"
    with scenarios {
  before_class(() => {
    set_disk_fault(:stalled("dock/L1"))
    process = start_command("resume am.csv {folders}")
    wait(5s)
    process.signal(:int)
    expect process.wait_for_exit(1s) == 1
    expect process.stdout().contains("  ann  -   no laptop is ready\n  bob  L2\n")
    expect process.stdout().contains("  L1  stopped before it was done\n")

    set_disk_fault(:ok)
    expect run_resume("am.csv --connections 1").stderr == "L1: still ready\nL2: still ready\n"
  })
}

test "after Ctrl-C, resume finishes checking the lessons, however long that takes" with scenarios {
  is_late = each(false, true)
  before_class(() => {
    expect run_enroll("L3 --student cy").exit_code == 0
    for name in ["L1", "L2", "L3"] { unplug(name) }
    if not is_late { set_disk_fault(:stalled("room/lessons/math/1")) }
    process = start_command("resume am.csv --wait 5s {folders}")
    wait(2s)
    if is_late { set_disk_fault(:stalled("room/lessons/math/1")) }
    wait(5s)
    process.signal(:int)
    wait(1m)
    set_disk_fault(:ok)
    expect process.wait_for_exit(3s) == 1 and process.stdout().contains("  ann  L1\n  bob  L2\n")
  })
}

test "wherever Ctrl-C comes, there's a handout, and after a prepare none of it is the last class's"
    with scenarios {
  set_time_limit(300s)
  command = each("prepare", "resume")
  before_class(() => {
    unplug("L1")
    ran = sweep_whole_run("{command} am.csv", from: first_instant + 1, up_to: 320, run => {
      run.signal(:int)
    }).ran

    expect ran.stdout.contains("To look at") and read_file("room/handout.txt") == ran.stdout
    expect ran.exit_code == if ran.stdout.starts_with("2 of 2") { 0 } else { 1 }

    for handout in [ran.stdout, run_resume("am.csv").stdout] {
      expect handout.contains("  ann  L1\n") == (command == "resume")
      expect handout.contains("  ann  on L1\n") == (command == "prepare")
      expect handout.contains("  L1  not in the dock\n") == (command == "prepare")
    }
  })
}

test "wherever Ctrl-C stops a collection, a kept laptop is handed out just if it's up to date"
    with scenarios {
  set_time_limit(300s)
  with_late_work("final", () => {
    unplug("L1")
    unplug("L2")
    swept = sweep_until_too_late("resume am.csv", up_to: 260, _ => {
      send_sigterm()
      not texts_in("room/students/ann").has("final")
    })

    if swept.operation <= first_instant { return }
    handout = swept.ran.stdout
    expect handout.contains("  bob  L2\n")
    expect handout.contains("  ann  L1") == not texts_in("room/students/ann").has("final")
  })
}
