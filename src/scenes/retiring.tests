// Taking laptops out of the cart, and bringing them back.
import server/scenarios {
  CommandResult, main_host, read_file, remove_file, run_command, set_disk_fault, start_command,
  write_file,
}
import ./commands {
  folders, handed_out, kept_on_trust, refusal, run_enroll, run_prepare, run_resume, run_retire,
}
import ./disk { cut_power, files_in, files_on, make_folder, plug_in, sync_everything, unplug }
import ./setups { after_a_failure, after_class, before_class, with_machine }

test "if one laptop can't be retired, none is" with scenarios {
  (name, why) =
    each(("L9", "L9 isn't enrolled"), ("l2", "l2 isn't enrolled"), ("L3", "L3 is retired already"))
  before_class(() => {
    main_host().edit_disk(disk => disk.ignores_case = true)
    expect run_enroll("L3").exit_code == 0
    expect run_retire("L3 L3") == CommandResult { exit_code: 0, stdout: "L3 is retired\n" }
    before = files_in("room")
    expect run_retire("L1 {name} L2") == refusal(why)
    expect files_in("room") == before
  })
}

test "on a full disk nothing is retired, and the laptops are named" with scenarios {
  before_class(() => {
    main_host().edit_disk(disk => disk.free_bytes = 0)
    ran = run_retire("L1 L2")
    expect ran.exit_code == 2 and ran.stdout == ""
    expect ran.stderr.starts_with("cart: L1, L2 couldn't be retired: ")
    expect read_file("room/retired.json") is none
  })
}

test "a damaged list of retired laptops isn't taken for an empty one" with scenarios {
  before_class(() => {
    write_file("room/retired.json", each("\{", "\{}", ""))
    before = files_in("room") + files_in("dock")
    for ran in [run_prepare("pm.csv"), run_resume("pm.csv"), run_retire("L1")] {
      expect ran.exit_code == 2 and ran.stderr.contains("room/retired.json is damaged")
    }

    expect files_in("room") + files_in("dock") == before
  })
}

test "whatever fails, retire takes all of its laptops or none, and what it reported lasts"
    with scenarios {
  before_class(() => {
    ran = simulate(() => run_retire("L1 L2"))
    is_retried = each(false, true)
    if is_retried {
      again = run_retire("L2 L1")
      expect again.exit_code == 0 or again == refusal("L2 is retired already")
    }

    cut_power(seed: each(0..2))
    kept = kept_on_trust("am.csv")
    if is_retried or ran.stdout.contains("is retired") {
      expect kept.is_empty()
    } else if ran.exit_code == 2 and not ran.stderr.contains("L1, L2 may not be retired") {
      expect kept.size == 2
    } else {
      // It was killed, or the disk failed again as the save was being undone.
      expect kept.is_empty() or kept.size == 2
    }
  })
}

test "a retire loses nothing to a run that starts at the same time" with scenarios {
  other = each("retire L1 --classroom room", "retire L2 --classroom room", "enroll L3 {folders}")
  before_class(() => {
    expect run_enroll("L3").exit_code == 0 and run_retire("L3").exit_code == 0
    scenarios.check_concurrent("retire L1 --classroom room", other, busy: ["another run"])
  })
}

test "a retired laptop isn't kept, touched or waited for, and its student gets another"
    with scenarios {
  command = each("prepare", "resume")
  before_class(() => {
    expect run_enroll("L3").exit_code == 0
    expect run_retire("L1") == CommandResult {
      exit_code: 0,
      stdout: "L1 is retired\n",
      stderr: "cart: L1 may hold ann's work, which stays listed as uncollected\n",
    }

    before = files_on("L1")
    match each("docked", "away", "hung") {
      "away" => unplug("L1")
      "hung" => set_disk_fault(:stalled("dock/L1"), optional: true)  // Nothing should run into it.
      else => {}
    }

    process = start_command("{command} am.csv --wait 10m {folders}")
    expect process.wait_for_exit(1s) == 0
    expect process.stdout()
      .contains("Hand out\n  ann  L3  without the work that's still on L1\n  bob  L2\n")
    expect process.stdout().contains("uncollected\n  ann  on L1\n\nDo not hand out\n  (none)\n")
    expect process.stderr().contains("L2: still ready\n") == (command == "resume")
    expect not process.stderr().contains("L1") and files_on("L1") == before
  })
}

test "a retired laptop loses its failed row, and no longer counts against the exit code"
    with scenarios {
  after_a_failure(() => {
    expect run_retire("L1").exit_code == 0
    for _ in 0..2 {
      ran = run_resume("ann.csv")
      expect ran.exit_code == 0
      expect ran.stdout.contains("uncollected\n  ann  on L1\n\nDo not hand out\n  (none)\n")
    }
  })
}

test "a cart of retired laptops is refused as empty, unless there's work to list" with scenarios {
  is_collected = each(false, true)
  after_class(() => {
    write_file("none.csv", "student,courses\n")
    if is_collected { expect run_prepare("none.csv").exit_code == 0 }
    expect run_retire("L1 L2").exit_code == 0
    ran = run_command("{each("prepare", "resume")} am.csv --wait 10m {folders}")
    if is_collected {
      expect ran == refusal("no laptop is enrolled in this classroom")
    } else {
      expect ran.exit_code == 1 and handed_out(ran.stdout).is_empty()
      expect ran.stdout.contains("uncollected\n  ann  on L1\n  bob  on L2\n")
    }
  })
}

test "work on a retired laptop is still its student's when it comes back" with scenarios {
  after_class(() => {
    expect run_retire("L1 L2").exit_code == 0
    before = files_in("room")
    expect run_enroll("L1 --student bob")
      == refusal("L1 was retired with a student's files on it, so enroll it without --student")
    expect files_in("room") == before

    expect run_enroll(each("L1", "L1 --student ann")).stdout == "L1 is enrolled\n"
    expect run_prepare("pm.csv").stdout.contains("uncollected\n  bob  on L2\n")
    expect files_in("room/students") == ["ann/essay: by ann"]
  })
}

test "part of a load that's on a retired laptop can't be taken for anyone's work" with scenarios {
  with_machine(() => {
    expect run_enroll("L1").exit_code == 0
    write_file("room/students/ann/diary", "by ann")
    write_file("room/students/ann/film", "a long film ".repeat(1000))
    main_host().edit_disk(disk => disk.max_file_size = 4000)
    expect run_prepare("am.csv --retries 0").stdout.contains("  L1  failed 1 time: ")
    expect read_file("dock/L1/work/diary") == "by ann" and run_retire("L1").exit_code == 0
    expect run_enroll("L1 --student {each("ann", "bob")}")
      == refusal("L1 was retired with a student's files on it, so enroll it without --student")
  })
}

test "a retired laptop that was cleared can come back wiped, or with anyone's work" with scenarios {
  is_wiped = each(false, true)
  after_class(() => {
    write_file("none.csv", "student,courses\n")
    expect run_prepare("none.csv").exit_code == 0 and run_retire("L1").exit_code == 0
    unplug("L1")
    make_folder("dock/L1")
    if not is_wiped { write_file("dock/L1/work/sketch", "by cy") }
    expect run_enroll(if is_wiped { "L1" } else { "L1 --student cy" }).stdout == "L1 is enrolled\n"
    expect run_resume("pm.csv").exit_code == 0
    expect read_file("room/students/cy/sketch") == if is_wiped { none } else { "by cy" }
  })
}

test "an empty mount point can't stand in for a retired laptop that has work on it" with scenarios {
  after_class(() => {
    expect run_retire("L1").exit_code == 0
    unplug("L1")
    make_folder("dock/L1")
    ran = run_enroll("L1")
    expect ran.exit_code == 2 and ran.stderr.contains("Is it mounted?")
    expect run_prepare("pm.csv").stdout.contains("uncollected\n  ann  on L1\n")

    // The teacher knows that it was wiped.
    remove_file("room/laptops/L1.json")
    expect run_enroll("L1").stdout == "L1 is enrolled\n"
    expect run_resume("pm.csv").exit_code == 0
  })
}

test "a retired laptop that comes back isn't kept" with scenarios {
  before_class(() => {
    expect run_retire("L1").exit_code == 0
    expect run_enroll("L1").exit_code == 0
    expect kept_on_trust("am.csv") == ["L2"]
  })
}

test "a retired laptop that comes back doesn't have its old failed row" with scenarios {
  after_a_failure(() => {
    expect run_retire("L1").exit_code == 0
    plug_in("L1")
    expect run_enroll("L1").exit_code == 0
    unplug("L1")
    expect run_resume("ann.csv").stdout.contains("Do not hand out\n  L1  not in the dock\n")
  })
}

test "whatever fails as a laptop comes back, it isn't kept, and its work and the others stay put"
    with scenarios {
  after_class(() => {
    expect run_retire("L1 L2").exit_code == 0
    sync_everything()
    _ = simulate(() => run_enroll("L1"))
    expect kept_on_trust("am.csv").is_empty()

    expect run_enroll("L1").exit_code == 0
    expect handed_out(run_resume("am.csv").stdout) == [("ann", "L1")]
    expect files_in("room/students") == ["ann/essay: by ann"]
  })
}
