// A laptop's files are stored under the right student, or the handout says that they weren't.
import server/scenarios { main_host, read_file, set_disk_fault, start_command, wait, write_file }
import ./commands { folders, run_prepare }
import ./disk {
  deny_access, files_in, make_folder, move_folder, plug_in, read_only, set_mode, try_to_write,
  unplug,
}
import ./setups { after_class }
import ./sweeps { sweep_until_too_late }

test "work on a laptop that never comes is listed, and is merged when it turns up" with scenarios {
  after_class(() => {
    // L1 leaves only an empty mount point.
    unplug("L1")
    make_folder("dock/L1")
    write_file("ann.csv", "student,courses\nann,art\n")
    ran = run_prepare("ann.csv --wait 5s")
    expect ran.exit_code == 1 and ran.stderr.contains("L2: spare for now")
    expect ran.stdout.contains("  ann  L2  without the work that's still on L1\n")
    expect ran.stdout.contains("uncollected\n  ann  on L1\n")

    write_file("dock/L2/work/essay", "started over")
    plug_in("L1")
    expect run_prepare("pm.csv").stdout.contains("students/ann/essay and students/ann/essay (2)\n")
    expect files_in("room/students/ann") == ["essay (2): started over", "essay: by ann"]
  })
}

test "work that's saved just after the laptop was listed is still its student's" with scenarios {
  after_class(() => {
    write_file("none.csv", "student,courses\n")
    write_file("room/incoming/L1", "")
    set_disk_fault(:stalled("room/incoming"))
    process = start_command("prepare none.csv {folders}")
    wait(5s)
    write_file("dock/L1/work/late", "ann's last word")
    set_disk_fault(:ok)
    expect process.wait_for_exit(1m) == 0
    expect files_in("room/students/ann") == ["essay: by ann", "late: ann's last word"]
    expect files_in("dock/L1") == ["lessons/math/1: sums"]
  })
}

test "whatever changes before the erasing ends, work with no copy is on the handout"
    with scenarios {
  set_time_limit(300s)
  path = each("dock/L1/work/essay", "dock/L1/work/late", "room/students/ann/essay")
  after_class(() => {
    write_file("none.csv", "student,courses\n")
    ran = sweep_until_too_late("prepare none.csv --connections 1 --retries 0", up_to: 180, _ => {
      read_file("dock/L1/work/essay") is not none and try_to_write(path, "changed")
    }).ran

    is_left = not files_in("dock/L1/work").is_empty()
    expect ran.stdout.contains("uncollected\n  ann  on L1\n") == is_left
    expect (ran.exit_code == 0) == not is_left

    expect run_prepare("none.csv").exit_code == 0
    expect files_in("room/unclaimed").is_empty()
  })
}

test "work on a laptop that can't be erased is still collected, and stays so" with scenarios {
  after_class(() => {
    set_mode("dock/L1", read_only)
    ran = run_prepare("pm.csv")
    expect ran.exit_code == 1 and ran.stdout.contains("  L1  failed 3 times: ")
    expect ran.stdout.contains("uncollected\n  (none)\n")
    expect files_in("room/students/ann") == ["essay: by ann"]

    // Its old mark can't be taken off, so it has to keep what that promises.
    expect files_in("dock/L1")
      == ["READY for ann.txt: ", "lessons/math/1: sums", "work/essay: by ann"]

    deny_access("dock/L1/.cart")
    expect run_prepare("pm.csv").stdout.contains("uncollected\n  (none)\n")
  })
}

test "a collected laptop is listed again if it turns out to hold work that can't be stored"
    with scenarios {
  after_class(() => {
    set_mode("dock/L1", read_only)
    expect run_prepare("pm.csv").stdout.contains("uncollected\n  (none)\n")

    write_file("dock/L1/work/novel", "and then ".repeat(1000))
    main_host().edit_disk(disk => disk.max_file_size = 4000)
    expect run_prepare("pm.csv").stdout.contains("uncollected\n  ann  on L1\n")
    deny_access("dock/L1/.cart")
    expect run_prepare("pm.csv").stdout.contains("uncollected\n  ann  on L1\n")
  })
}

test "a folder that can't be read doesn't keep the rest of the work from its student"
    with scenarios {
  after_class(() => {
    write_file("dock/L1/lost+found/1", "who knows")
    set_mode("dock/L1/lost+found", 0)
    write_file("ann.csv", "student,courses\nann,art\n")
    ran = run_prepare("ann.csv")
    expect files_in("dock/L2/work") == ["essay: by ann"]
    expect ran.exit_code == 1 and ran.stdout.contains("uncollected\n  ann  on L1\n")
    expect read_file("dock/L1/work/essay") == "by ann"
  })
}

test "what's written on a spare doesn't go to the student who had it last" with scenarios {
  after_class(() => {
    write_file("cy.csv", "student,courses\ncy,math\n")
    expect run_prepare("cy.csv").stdout.contains("  L2  spare, and cleared\n")
    write_file("dock/L2/work/poem", "by someone else")
    expect run_prepare("am.csv").stdout.contains("owner unknown:  unclaimed/L2\n")
    expect files_in("room/students/bob") == ["poem: by bob"]
    expect files_in("room/unclaimed") == ["L2/work/poem: by someone else"]
  })
}

test "work isn't stored under another student when a file has its folder's name" with scenarios {
  after_class(() => {
    write_file("room/students/ann", "a stray file")
    write_file("room/students/ann (2)/sums", "by the other ann")
    write_file("other.csv", "student,courses\nann (2),art\n")
    ran = run_prepare("other.csv")
    expect files_in("dock/L2/work") == ["sums: by the other ann"]
    expect ran.exit_code == 1 and ran.stdout.contains("uncollected\n  ann  on L1\n")
    expect read_file("dock/L1/work/essay") == "by ann"
  })
}

test "laptops that are mounted under each other's names are left as they are" with scenarios {
  after_class(() => {
    unplug("L1")
    move_folder("dock/L2", "dock/L1")
    move_folder("L1", "dock/L2")
    before = files_in("dock")
    ran = run_prepare("am.csv")
    expect files_in("room/students").is_empty() and files_in("dock") == before
    expect ran.exit_code == 1 and ran.stdout.contains("uncollected\n  ann  on L1\n  bob  on L2\n")
    expect ran.stdout.contains("L1  failed 3 times: it has the mark READY for bob.txt, which its")
  })
}
