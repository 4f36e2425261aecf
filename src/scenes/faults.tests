// Crashes, power cuts, and a classroom whose disk is full or failing.
import server/scenarios { main_host, read_file, set_disk_fault, start_command, wait, write_file }
import ./commands { folders, handed_out, kept_on_trust, run_prepare, run_resume, saved_handout }
import ./disk { cut_power, files_in, sync_everything }
import ./setups { after_class, before_a_busy_break, before_class, with_late_work }

test "a handout that can't be saved is still printed, and the old one is gone" with scenarios {
  after_class(() => {
    set_disk_fault(:stalled("dock/L1"))
    process = start_command("prepare pm.csv --retries 0 {folders}")
    wait(10s)
    main_host().edit_disk(disk => disk.free_bytes = 0)
    expect process.wait_for_exit(1m) == 3
    expect process.stdout().contains("uncollected\n  ann  on L1\n")
    expect read_file("room/handout.txt")
      == "The laptops are being prepared, or the run was cut short.\n"
  })
}

// A laptop that's pulled from the dock loses whatever wasn't synced, just as in a power cut.
test "what the handout says is still so after a power cut, on a spare laptop too" with scenarios {
  before_a_busy_break(() => {
    write_file("cy.csv", "student,courses\ncy,math\n")
    ran = run_prepare("cy.csv")
    expect ran.stdout.contains("  cy  L1\n") and ran.stdout.contains("  L2  spare, and cleared\n")
    room = files_in("room")

    cut_power(seed: each(0..3))
    expect files_in("room").filter(file => not file.starts_with("incoming/")) == room
    expect files_in("dock") == [
      "L1/READY for cy.txt: ",
      "L1/lessons/math/1: sums",
      "L1/work/sketch: cy's sketch",
      "L2/lessons/art/1: color wheel",
    ]
  })
}

// This goes by what each file says, and not by the program's records.
fn expect_no_harm() {
  everything = files_in("room").filter(file => not file.starts_with("incoming/")) + files_in("dock")
  for text in ["ann's ending", "ann's marks", "by bob", "bob's new verse", "bob's letter"] {
    expect everything.any(file => file.ends_with(": {text}"))
  }

  // The saved handout may be the morning's, but only while that's still true.
  for (student, laptop) in handed_out(saved_handout()) {
    expect read_file("dock/{laptop}/READY for {student}.txt") is not none
  }

  // The morning's marks are for laptops that haven't been touched yet.
  for files in [files_in("dock/L1"), files_in("dock/L2")] {
    if files.has("READY for cy.txt: ") {
      expect files == ["READY for cy.txt: ", "lessons/math/1: sums", "work/sketch: cy's sketch"]
    } else if files.has("READY for ann.txt: ") {
      expect files == ["READY for ann.txt: ", "lessons/math/1: sums", "work/essay: ann's ending"]
    } else if files.has("READY for bob.txt: ") and not files.has("letter: bob's letter") {
      // If his own laptop was given up on, Bob gets another with the poem that was stored.
      is_stored = files_in("room/students").has("bob/poem: bob's new verse")
      poem = if is_stored { "bob's new verse" } else { "by bob" }
      expect files == ["READY for bob.txt: ", "lessons/math/1: sums", "work/poem: {poem}"]
    }
  }
}

test "whatever fails, no work is lost or misplaced, and another run finishes the job"
    with scenarios {
  set_time_limit(300s)
  before_a_busy_break(() => {
    // The power may fail after the run, and take away a copy that Ctrl-C kept from being synced.
    (ran, at_the_end) = simulate(() => (run_prepare("next.csv"), files_in("room/students")))
    expect_no_harm()
    if ran.stdout.contains("To look at") {
      stored = files_in("room/students")
      expect ran.stdout.contains("two versions:") == at_the_end.has("ann/essay (2): ann's ending")
      expect stored.has("ann/essay (2): ann's ending") or ran.stdout.contains("  ann  on L1\n")
      expect stored.has("bob/poem: bob's new verse") or ran.stdout.contains("  bob  on L2\n")
    }

    expect run_prepare("next.csv").exit_code == 0
    expect_no_harm()
    expect files_in("room/personal") == ["bob/letter: bob's letter"]
    expect files_in("room/students") == [
      "ann/essay (2): ann's ending",
      "ann/essay: ann's marks",
      "bob/poem: bob's new verse",
      "cy/sketch: cy's sketch",
    ]
  })
}

test "whatever fails, a laptop that was reported ready is kept, and resume finishes the job"
    with scenarios {
  set_time_limit(300s)
  before_a_busy_break(() => {
    ran = simulate(() => run_prepare("next.csv"))
    kept = kept_on_trust("next.csv")
    expect_no_harm()
    for name in ["L1", "L2"] {
      expect kept.has(name) or not ran.stderr.contains("{name}: ready")
    }

    expect run_resume("next.csv").exit_code == 0
    expect_no_harm()
    expect files_in("room/students").has("ann/essay (2): ann's ending")
  })
}

const unsaved_warning = "cart: it wasn't saved that L2 can't be kept, so run prepare next\n"

test "a laptop that's found changed on a full disk isn't kept, and a dead disk is reported"
    with scenarios {
  is_dead = each(false, true)
  before_class(() => {
    write_file("dock/L2/work/poem", "by bob")
    set_disk_fault(:stalled("dock/L2"))
    process = start_command("resume am.csv {folders}")
    wait(5s)
    set_disk_fault(if is_dead { :error } else { :full })
    expect process.wait_for_exit(2m) == 3
    expect process.stderr().contains(unsaved_warning) == is_dead

    set_disk_fault(:ok)
    if not is_dead { expect kept_on_trust("am.csv") == ["L1"] }
  })
}

test "whatever fails in a resume, only laptops that are up to date are kept, and no work is lost"
    with scenarios {
  set_time_limit(300s)
  with_late_work("final", () => {
    write_file("dock/L2/work/poem", "by bob")
    sync_everything()
    ran = simulate(() => run_resume("am.csv"))
    kept = kept_on_trust("am.csv")
    for name in ["L1", "L2", "L3"] {
      news = ran.stderr.lines().last_where(line => line.starts_with("{name}: "))
      if news == "{name}: ready" { expect kept.has(name) }
    }

    // Bob's poem is trusted not to be there only until his laptop has been looked at, or if the
    // classroom's disk took no write at all and the teacher was told not to resume.
    was_seen = ran.stderr.replace("L2: not kept: it's out of date", "").contains("L2: ")
    is_trusted = not was_seen or ran.stderr.contains(unsaved_warning)
    for (student, name) in handed_out(saved_handout()) {
      expect read_file("dock/{name}/READY for {student}.txt") is not none
      if name == "L2" and is_trusted { continue }
      expect files_in("dock/{name}/work") == files_in("room/students/{student}")
    }

    expect run_resume("am.csv").exit_code == 0
    expect files_in("room/students")
      == ["ann/essay (2): final", "ann/essay: draft", "bob/poem: by bob"]
  })
}
