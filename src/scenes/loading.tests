// A laptop is handed out only if it holds just what its student may have.
import file_details
import server/scenarios { main_host, read_file, start_command, wait, write_file }
import ./commands { folders, run_enroll, run_prepare }
import ./disk { files_in, move_folder, unplug }
import ./setups { after_class, with_machine }

// L1 is cleared and then waits, since Ann's work may still come on L3. Meanwhile it's tampered
// with.
test "a laptop that fails its inspection isn't handed out until it has passed" with scenarios {
  planted = each("lessons/math/1", "lessons/math/answers", ".cart/note")
  retries = each(0, 1)
  with_machine(() => {
    write_file("dock/L1/lessons/math/1", "sums")
    write_file("ann.csv", "student,courses\nann,math\n")
    expect run_enroll("L1").exit_code == 0
    expect run_enroll("L3 --student ann").exit_code == 0
    unplug("L3")
    process = start_command("prepare ann.csv --wait 10s --retries {retries} {folders}")
    wait(5s)
    write_file("dock/L1/{planted}", "psst")
    expect process.wait_for_exit(1m) == 1

    if retries == 0 {
      why = if planted == "lessons/math/1" {
        "doesn't match its copy"
      } else {
        "shouldn't be on it"
      }

      expect process.stdout().contains("Hand out\n  ann  -  no laptop is ready\n")
      expect process.stdout().contains("Do not hand out\n  L1  failed 1 time: {planted} {why}\n")
      expect not process.stderr().contains("L1: ready")
      expect read_file("dock/L1/READY for ann.txt") is none
    } else {
      expect process.stdout().contains("Hand out\n  ann  L1  without the work")
      expect files_in("dock/L1") == ["READY for ann.txt: ", "lessons/math/1: sums"]
      expect files_in("room/unclaimed") == ["L1/{planted}: psst"]
    }
  })
}

test "a link in a student's folder costs them a laptop, and isn't the laptop's fault"
    with scenarios {
  after_class(() => {
    write_file("room/students/cy/sketch", "by cy")
    main_host().run_function(() => {
      file_details.make_symlink("../bob/poem", "room/students/cy/poem") catch e { panic("{e}") }
    })

    ran = run_prepare("pm.csv")
    expect ran.exit_code == 1 and ran.stdout.contains("  cy   -   their folder can't be read: ")
    expect ran.stdout.contains("  dee  L1\n") and ran.stdout.contains("  L2  spare, and cleared\n")
    expect files_in("dock/L2") == ["lessons/art/1: color wheel"]
  })
}

test "nobody's files are loaded onto another's laptop that takes a cleared one's place"
    with scenarios {
  after_class(() => {
    write_file("room/students/ann/diary", "by ann")
    write_file("ann.csv", "student,courses\nann,math\n")
    expect run_enroll("L3 --student ann").exit_code == 0
    unplug("L3")
    before = files_in("dock/L2")
    unplug("L2")

    // L1 is cleared and then waits, since more of Ann's work may come on L3.
    process = start_command("prepare ann.csv --wait 10s {folders}")
    wait(5500ms)
    unplug("L1")
    move_folder("L2", "dock/L1")
    expect process.wait_for_exit(1m) == 1
    expect files_in("dock/L1") == before
  })
}
