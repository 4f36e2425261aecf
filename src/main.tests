// These tests run the real main on a simulated machine. The ones here are about runs that are
// refused, and src/scenes has a file for each other subject.
import server/scenarios {
  read_file, remove_file, run_command, set_disk_fault, start_command, wait, write_file,
}
import ./scenes/commands { folders, refusal, run_enroll, run_prepare, run_resume, run_retire }
import ./scenes/disk { deny_access, files_in, make_folder, move_folder }
import ./scenes/setups { after_class, before_class, with_machine }
import ./scenes/sweeps { sweep_whole_run }

// Runs a scene on a machine that has the program, and starts with these files.
pub fn with_files(files: [(Str, [u8])], scene: fn()) {
  scenarios.run(main, autostart: false, files: files, scene)
}

test "the classroom can't be on a laptop" with scenarios {
  with_machine(() => {
    expect run_command("enroll L1 --classroom {each("dock/L1", "dock", ".")} --dock dock")
      == refusal("the classroom and the dock can't be inside one another")
  })
}

test "an empty cart is refused" with scenarios {
  with_machine(
    () => expect run_prepare("am.csv") == refusal("no laptop is enrolled in this classroom")
  )
}

test "a mistake in the roster or a record stops the run before any laptop is touched"
    with scenarios {
  after_class(() => {
    before = files_in("dock")
    write_file("typo.csv", "student,courses\ncy,maths\n")
    expect run_prepare("typo.csv") == refusal(`"room/lessons/maths": no such file or folder`)
    write_file("room/students/Cy/sketch", "by cy")
    expect run_prepare("pm.csv")
      == refusal("the roster can't be used: cy is spelled Cy in the students' folder")
    write_file("room/laptops/L2.json", "\{")
    expect run_prepare("am.csv").stderr.contains("room/laptops/L2.json is damaged")
    expect files_in("dock") == before
  })
}

test "a record that would send a student's edits to another folder is damaged" with scenarios {
  (from, to) = each(
    (`"ann"`, `"bob"`),
    ("students/ann/", "students/anna/"),
    ("students/ann/", "lessons/math/"),
    (`"source":"lessons/math/`, `"source":"students/bob/`),
  )
  after_class(() => {
    expect run_prepare("am.csv").exit_code == 0
    write_file("dock/L1/work/essay", "revised")
    record = read_file("room/laptops/L1.json") else panic("L1 is enrolled")
    write_file("room/laptops/L1.json", record.replace(from, to))
    ran = run_prepare("pm.csv")
    expect ran.exit_code == 2 and ran.stderr.contains("room/laptops/L1.json is damaged")
    expect ran.stderr.contains(" can't be from ")
    expect read_file("dock/L1/work/essay") == "revised"
  })
}

test "a second run is kept out while one is going" with scenarios {
  after_class(() => {
    set_disk_fault(:stalled("dock/L1"))
    _ = start_command("prepare pm.csv {folders}")
    wait(1s)
    expect run_command("{each("prepare am.csv", "resume am.csv", "enroll L3")} {folders}")
      == refusal("another run is using this classroom")
    expect run_retire("L2") == refusal("another run is using this classroom")
  })
}

test "with no turnaround on record, resume changes nothing" with scenarios {
  after_class(() => {
    remove_file("room/turnaround.json")  // This leaves the classroom as an older version did.
    before = files_in("room") + files_in("dock")
    expect run_prepare("missing.csv").exit_code == 2
    expect run_resume("pm.csv") == refusal("there is no turnaround to resume, so run prepare")
    expect files_in("room") + files_in("dock") == before
  })
}

test "a damaged journal can't be resumed, and prepare replaces it" with scenarios {
  after_class(() => {
    write_file("room/turnaround.json", "\{")
    ran = run_resume("pm.csv")
    expect ran.exit_code == 2 and ran.stderr.contains("room/turnaround.json is damaged")
    expect run_enroll("L3").exit_code == 0
    expect run_prepare("pm.csv").exit_code == 0 and run_resume("pm.csv").exit_code == 0
  })
}

test "whenever a lesson turns unreadable, a prepare that's refused leaves the turnaround alone"
    with scenarios {
  set_time_limit(300s)
  before_class(() => {
    move_folder("dock", "shelf")
    make_folder("dock")
    before = files_in("room")
    swept = sweep_whole_run("prepare am.csv", up_to: 120, _ => deny_access("room/lessons/art/1"))
    ran = swept.ran
    if swept.operation == 1 { expect ran.exit_code == 2 }
    if swept.is_last { expect ran.exit_code == 1 }
    if ran.exit_code == 2 { expect files_in("room") == before } else { expect ran.exit_code == 1 }
  })
}
