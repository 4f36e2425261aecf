// Adding laptops to the cart.
import server/scenarios { read_file, write_file }
import ./commands { refusal, run_enroll, run_prepare }
import ./disk { files_in, make_folder, move_folder, unplug }
import ./setups { after_class, with_machine }

test "enrolling a laptop twice doesn't forget whose work is on it" with scenarios {
  with_machine(() => {
    write_file("dock/L1/old.txt", "left behind")
    expect run_enroll("L1 --student ann").stdout == "L1 is enrolled\n"
    expect run_enroll("L1 --student bob").stdout
      == "L1 was already enrolled, and its record is unchanged\n"
    expect read_file("room/laptops/L1.json") is some(record) and record.contains("ann")
    expect read_file("dock/L1/old.txt") == "left behind"
  })
}

test "only a docked laptop can be enrolled" with scenarios {
  with_machine(() => {
    expect run_enroll("L4") == refusal(`"dock/L4": no such file or folder`)
    expect run_enroll("..").exit_code == 2
    expect read_file("room/laptops/L4.json") is none
  })
}

test "an empty mount point can't be enrolled in place of a laptop that's away" with scenarios {
  after_class(() => {
    unplug("L1")
    make_folder("dock/L1")
    enrolled = run_enroll("L1")
    expect run_prepare("pm.csv").stdout.contains("uncollected\n  ann  on L1\n")
    expect enrolled == refusal(
      "L1 is enrolled, but its folder in the dock is empty. Is it mounted? "
        + "If it has been wiped, delete its record and enroll it again"
    )
  })
}

test "a laptop that has lost its tag can be enrolled again, and keeps its student" with scenarios {
  after_class(() => {
    move_folder("dock/L1/.cart", "tag")
    expect run_prepare("pm.csv").stdout.contains("  L1  not in the dock\n")
    expect run_enroll("L1").exit_code == 0
    expect run_prepare("pm.csv").exit_code == 0
    expect files_in("room/students/ann") == ["essay: by ann"]
  })
}
