// Laptops that hang, give errors or are slow get their tries, and don't hold up the others.
import server/scenarios { main_host, read_file, set_disk_fault, start_command, wait, write_file }
import ./commands { folders, run_enroll, run_prepare, run_resume, saved_handout }
import ./disk { deny_access, files_in, plug_in, unplug }
import ./setups { after_a_failure, after_class, with_machine }

test "as many laptops are worked on at once as there are connections, and no more" with scenarios {
  (connections, rounds) = each((1, 3), (2, 2), (3, 1), (9, 1))
  with_machine(() => {
    expect run_enroll("L1 L2 L3").exit_code == 0

    // Each laptop hangs as its file is stored, and so takes up its connection for just 30 s.
    for name in ["L1", "L2", "L3"] { write_file("dock/{name}/file", name) }
    write_file("room/incoming/L1", "")
    set_disk_fault(:stalled("room/incoming"))
    began = Clock.monotonic()
    process = start_command(
      "prepare am.csv --connections {connections} --patience 30s --retries 0 {folders}"
    )
    expect process.wait_for_exit(5m) == 1
    expect (Clock.monotonic() - began).seconds() / 30 == rounds
  })
}

test "a hung laptop gets its retries, and doesn't hold up the others" with scenarios {
  after_class(() => {
    set_disk_fault(:stalled("dock/L1"))
    process = start_command("prepare pm.csv --patience 10s --retries 2 {folders}")
    wait(15s)
    expect read_file("dock/L2/READY for cy.txt") is not none
    expect process.wait_for_exit(25s) == 1

    handout = saved_handout()
    expect handout.contains("uncollected\n  ann  on L1\n")
    expect handout.contains("  L1  failed 3 times: it didn't answer for 10s\n")
    expect read_file("dock/L1/work/essay") == "by ann"
  })
}

test "a laptop that gives errors gets its retries, and isn't taken to be away" with scenarios {
  after_class(() => {
    deny_access("dock/L1/.cart")
    ran = run_prepare("pm.csv --retries 3")
    expect ran.stdout.contains("uncollected\n  ann  on L1\n")
    expect ran.stdout.contains("  L1  failed 4 times: ")
  })
}

test "a laptop that recovers is used" with scenarios {
  after_class(() => {
    set_disk_fault(:stalled("dock/L1"))
    process = start_command("prepare pm.csv --patience 10s {folders}")
    wait(15s)
    set_disk_fault(:ok)
    expect process.wait_for_exit(1m) == 0
    expect read_file("room/students/ann/essay") == "by ann"
    expect read_file("dock/L1/READY for dee.txt") is not none
  })
}

test "a laptop that was given up on keeps its row, and isn't waited for" with scenarios {
  after_a_failure(() => {
    for _ in 0..2 {
      process = start_command("resume ann.csv --wait 10m {folders}")
      expect process.wait_for_exit(5s) == 1
      expect process.stdout().contains("uncollected\n  ann  on L1\n")
      expect process.stdout().contains("  L1  failed 2 times: it didn't answer for 1s\n")
    }

    expect run_prepare("ann.csv").stdout.contains("  L1  not in the dock\n")
  })
}

test "a laptop that was given up on gets fresh retries later, and loses its row once it works"
    with scenarios {
  after_a_failure(() => {
    plug_in("L1")
    deny_access("dock/L1/.cart")
    expect run_resume("ann.csv").stdout.contains("  L1  failed 3 times: ")

    main_host().edit_disk(disk => disk.denied = [])
    write_file("none.csv", "student,courses\n")
    expect run_resume("none.csv --retries 0").exit_code == 0
    unplug("L1")
    ran = run_resume("none.csv")
    expect ran.exit_code == 0 and ran.stdout.contains("  L1  not in the dock\n")
  })
}

fn write_pages(folder: Str) {
  for page in 10..30 { write_file("{folder}/page {page}", "text {page}") }
}

// Has L1 take a second over each of these pages, so that it's slow but never silent for long.
fn slow_down_l1(first_page: Int, count: Int) {
  for page in first_page..first_page + count {
    set_disk_fault(:stalled("dock/L1/work/page {page}"))
    wait(1s)
  }
}

test "a slow laptop holds up only its own student, and uses up no retry" with scenarios {
  with_machine(() => {
    write_pages("dock/L1/work")
    expect run_enroll("L1 --student ann").exit_code == 0
    expect run_enroll("L2 L3").exit_code == 0
    write_file("next.csv", "student,courses\nann,math\nbob,art\ncy,art\n")
    process = start_command("prepare next.csv --patience 2s --retries 0 {folders}")
    slow_down_l1(10, 8)
    expect process.stderr().count(": ready") == 2 and not process.stderr().contains("L1")

    set_disk_fault(:ok)
    expect process.wait_for_exit(1m) == 0 and process.stdout().contains("  ann  L1\n")
    expect files_in("dock/L1/work").size == 20
  })
}

test "however a laptop is slow, idle connections wait for it just as long as their patience"
    with scenarios {
  connections = each(2, 3, 9)
  trouble = each("clearing", "inspection", "queue", "retries")
  is_l3_late = each(false, true)
  with_machine(() => {
    write_pages("room/students/ann")
    write_file("ann.csv", "student,courses\nann,math\n")
    write_file("next.csv", "student,courses\nann,math\nbob,art\ncy,art\n")
    expect run_enroll("L1").exit_code == 0
    expect run_prepare("ann.csv").exit_code == 0
    expect run_enroll("L2 L3").exit_code == 0
    if is_l3_late { unplug("L3") }

    // Another laptop of Ann's has to wait for its turn, or a stranger's keeps being retried.
    if trouble is "queue" | "retries" {
      write_file("dock/L4/READY for ann.txt", "")
      owner = if trouble == "queue" { "ann" } else { "dee" }
      expect run_enroll("L4 --student {owner}").exit_code == 0
    }

    command = if trouble == "inspection" { "resume" } else { "prepare" }
    process = start_command(
      "{command} next.csv --patience 5s --retries 9 --wait 1m --connections {connections} {folders}"
    )

    // With only two connections, each retry keeps the other one from being idle.
    slow_down_l1(10, 5)
    expect not process.stderr().contains("ready")
    if trouble == "retries" and connections == 2 {
      slow_down_l1(15, 8)
    } else {
      slow_down_l1(15, 1)
    }

    expect process.stderr().count(": ready") == if is_l3_late { 1 } else { 2 }

    // It isn't waited for a second time.
    if is_l3_late { plug_in("L3") }
    slow_down_l1(23, 2)
    expect process.stderr().count(": ready") == 2 and not process.stderr().contains("L1")

    process.signal(:int)
    expect process.wait_for_exit(1s) == 1
    expect process.stdout().starts_with("2 of 3") and process.stdout().contains("  ann  -  ")
  })
}
