// Which ready laptops `resume` keeps for their students.
import server/scenarios {
  read_file, remove_file, set_disk_fault, start_command, wait, wait_for, write_file,
}
import ./commands { folders, run_enroll, run_prepare, run_resume }
import ./disk { deny_access, files_in, move_folder, plug_in, read_only, set_mode, texts_in, unplug }
import ./setups { after_a_failure, before_class, with_late_work, with_machine }

test "ready laptops are kept, docked or not, and the handout is the same" with scenarios {
  before_class(() => {
    handout = read_file("room/handout.txt") else panic("prepare saves one")
    expect handout.starts_with("2 of 2 students ready, with 16 bytes copied")
    unplug("L2")
    set_mode("dock/L1", read_only)
    for _ in 0..2 {
      process = start_command("resume am.csv --wait 10m {folders}")
      expect process.wait_for_exit(1s) == 0
      expect process.stdout() == handout and process.stderr() == "L1: still ready\n"
    }

    expect run_prepare("am.csv").stdout.contains("  bob  on L2\n")
  })
}

test "a kept laptop is inspected each time that it arrives" with scenarios {
  before_class(() => {
    expect run_enroll("L3 --student cy").exit_code == 0
    unplug("L1")
    unplug("L2")
    unplug("L3")
    process = start_command("resume am.csv --wait 1m {folders}")
    wait(5s)
    plug_in("L1")
    wait(5s)
    expect process.stderr() == "L1: still ready\n"
    unplug("L1")
    write_file("L1/work/essay", "final")
    wait(5s)
    plug_in("L1")
    expect process.wait_for_exit(1m) == 1
    expect process.stdout().contains("  ann  L1\n  bob  L2\n")
    expect files_in("room/students/ann") == ["essay: final"]
  })
}

test "a docked laptop that differs in any way is loaded afresh, with no retry" with scenarios {
  before_class(() => {
    match each("work/essay", "work/poem", "lessons/math/1", "READY for bob.txt", "no mark") {
      "no mark" => remove_file("dock/L1/READY for ann.txt")
      path => write_file("dock/L1/{path}", if path.starts_with("READY") { "" } else { "new" })
    }

    was_written = texts_in("dock/L1").has("new")
    ran = run_resume("am.csv --retries 0")
    expect ran.exit_code == 0 and ran.stderr.contains("L1: collected and cleared\n")
    expect ran.stderr.contains("L1: ready\n") and not ran.stderr.contains("L1: still ready")
    expect (texts_in("room/students/ann") + texts_in("room/personal/ann")).has("new") == was_written
  })
}

test "a laptop that has failed, been found changed or been cleared is never kept" with scenarios {
  before_class(() => {
    write_file("bob.csv", "student,courses\nbob,art\n")
    trouble = each("error", "hang", "stranger", "cleared")
    match trouble {
      "error" => deny_access("dock/L1/work")
      "hang" => set_disk_fault(:stalled("dock/L1"))
      "stranger" => move_folder("dock/L1/READY for ann.txt", "dock/L1/READY for cy.txt")
      else => {}
    }

    // The run is killed before L1's retry, and so it's never given up on.
    process =
      start_command("resume {if trouble == "cleared" { "bob" } else { "am" }}.csv {folders}")
    wait_for(1m, () => process.stderr().contains("L1: "))
    process.signal(:kill)
    _ = process.wait_for_exit(1s)
    if trouble == "hang" { set_disk_fault(:ok) }
    unplug("L1")

    handout = run_resume("am.csv").stdout
    expect handout.contains("  ann  -   no laptop is ready\n  bob  L2\n")
    expect handout.contains("  L1  out of date, and not in the dock\n") == (trouble != "cleared")
    expect handout.contains("  ann  on L1\n") == (trouble != "cleared")
  })
}

// With no files to give Ann, the old record and the new one are alike.
test "a laptop that's enrolled with a new record isn't kept" with scenarios {
  with_machine(() => {
    write_file("ann.csv", "student,courses\nann,\n")
    expect run_enroll("L1").exit_code == 0
    expect run_prepare("ann.csv").exit_code == 0
    write_file("dock/L1/work/essay", "by ann")
    remove_file("room/laptops/L1.json")
    expect run_enroll("L1 --student ann").exit_code == 0
    unplug("L1")
    expect run_resume("ann.csv").stdout
      .contains("uncollected\n  ann  on L1\n\nDo not hand out\n  L1  not in the dock\n")
  })
}

test "a laptop whose record is gone isn't kept, and its student gets another" with scenarios {
  before_class(() => {
    remove_file("room/laptops/L1.json")
    expect run_enroll("L3").exit_code == 0
    ran = run_resume("am.csv")
    expect ran.exit_code == 0 and ran.stdout.contains("  ann  L3\n  bob  L2\n")
  })
}

test "a laptop that's out of date is kept again if that's undone before its student has another"
    with scenarios {
  has_spare = each(false, true)
  before_class(() => {
    unplug("L1")
    if has_spare { expect run_enroll("L3").exit_code == 0 }
    write_file("room/students/ann/essay", "marked")
    handout = run_resume("am.csv").stdout
    expect handout.contains("  ann  on L1\n")
    expect handout.contains("  L1  out of date, and not in the dock\n")

    write_file("room/students/ann/essay", "draft")
    if has_spare { unplug("L3") }
    expect run_resume("am.csv").stdout
      .contains(if has_spare { "  ann  -   no laptop is ready\n" } else { "  ann  L1\n" })
  })
}

test "a file that the teacher withdraws during the run isn't handed out" with scenarios {
  before_class(() => {
    expect run_enroll("L3 --student cy").exit_code == 0
    unplug("L1")
    unplug("L3")
    process = start_command("resume am.csv --wait 1m {folders}")
    wait(5s)
    move_folder(each<Path>("room/lessons/math", "room/lessons/math/1", "room/students/ann"), "gone")
    expect process.wait_for_exit(2m) == 1
    expect process.stdout().contains("  ann  -   no laptop is ready\n  bob  L2\n")
    expect process.stdout().contains("  L1  out of date, and not in the dock\n")
  })
}

test "work from another laptop puts a kept one out of date, if any of it is new" with scenarios {
  essay = each("draft", "final")
  with_late_work(essay, () => {
    ran = run_resume("am.csv --retries 0 --connections {each(1, 3)}")
    expect ran.exit_code == 0 and ran.stdout.contains("  ann  L1\n  bob  L2\n")
    expect ran.stderr.contains("L1: still ready\n") == (essay == "draft")
    expect texts_in("dock/L1/work").has(essay)
  })
}

test "work from another laptop puts one that was found still ready out of date, docked or not"
    with scenarios {
  is_unplugged = each(false, true)
  with_late_work("final", () => {
    unplug("L3")
    process = start_command("resume am.csv --wait 1m {folders}")
    wait(5500ms)
    expect process.stderr().contains("L1: still ready\n")
    if is_unplugged { unplug("L1") }
    plug_in("L3")
    expect process.wait_for_exit(2m) == if is_unplugged { 1 } else { 0 }
    expect process.stderr().contains("L1: not kept: it's out of date\n")
    expect process.stdout().contains("  L1  out of date, and not in the dock\n") == is_unplugged
    expect texts_in("dock/{if is_unplugged { "L3" } else { "L1" }}/work").has("final")
  })
}

test "work from another laptop puts one that was loaded in the same run out of date"
    with scenarios {
  after_a_failure(() => {
    write_file("ann.csv", "student,courses\nann,art\n")
    expect run_enroll("L3 --student cy").exit_code == 0
    unplug("L3")
    process = start_command("resume ann.csv --wait 1m {folders}")
    wait(5s)
    expect read_file("dock/L2/READY for ann.txt") is not none
    plug_in("L1")
    expect process.wait_for_exit(2m) == 1 and process.stdout().contains("Hand out\n  ann  L2\n")
    expect files_in("dock/L2/work") == ["essay: by ann"]
  })
}
