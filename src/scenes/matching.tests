// Which student gets which laptop, whether the laptops are all docked or take turns.
import server/scenarios {
  CommandResult, main_host, read_file, run_command, start_command, wait, write_file,
}
import ../main { with_files }
import ./commands { folders, run_enroll, run_prepare }
import ./disk { files_in, move_folder, plug_in, unplug }
import ./setups { after_class }

test "the next class gets the laptops that hold their courses" with scenarios {
  after_class(() => {
    write_file("room/students/cy/sketch", "by cy")
    write_file("dock/L2/letter", "dear mom")
    write_file("dock/L3/photo", "not one of the cart's")
    ran = run_prepare("pm.csv")
    expect ran.exit_code == 0 and read_file("room/handout.txt") == ran.stdout
    expect ran.stdout == """
      2 of 2 students ready, with 5 bytes copied to their laptops

      Hand out
        cy   L2
        dee  L1

      Work still uncollected
        (none)

      Do not hand out
        (none)

      To look at
        personal files:  personal/bob

      """
    expect files_in("dock") == [
      "L1/READY for dee.txt: ",
      "L1/lessons/math/1: sums",
      "L2/READY for cy.txt: ",
      "L2/lessons/art/1: color wheel",
      "L2/work/sketch: by cy",
      "L3/photo: not one of the cart's",
    ]
    expect files_in("room/students")
      == ["ann/essay: by ann", "bob/poem: by bob", "cy/sketch: by cy"]
    expect files_in("room/personal") == ["bob/letter: dear mom"]
  })
}

test "a student who stays on takes their latest work to another laptop" with scenarios {
  after_class(() => {
    write_file("swap.csv", "student,courses\nann,art\n")
    expect run_prepare("swap.csv --connections {each(1, 2)}").exit_code == 0
    expect files_in("dock/L2")
      == ["READY for ann.txt: ", "lessons/art/1: color wheel", "work/essay: by ann"]
    expect files_in("dock/L1") == ["lessons/math/1: sums"]
  })
}

test "laptops can take turns in a dock with one connection" with scenarios {
  after_class(() => {
    unplug("L2")
    process = start_command("prepare pm.csv --connections 1 --wait 10m {folders}")
    wait(5s)

    // Cy is first on the roster, but L2 is known to hold her course.
    expect process.stderr() == "L1: collected and cleared\nL1: ready\n"
    unplug("L1")
    plug_in("L2")
    expect process.wait_for_exit(5s) == 0
    expect process.stdout().starts_with("2 of 2 students ready, with 0 bytes copied")
    expect process.stdout().contains("  cy   L2\n  dee  L1\n")
  })
}

test "a student keeps their place while a laptop is awaited, whether or not it comes"
    with scenarios {
  is_coming = each(false, true)
  files: [(Str, [u8])] = [
    ("room/lessons/math/week1.txt", "2 + 2\n"),
    ("room/lessons/art/week1.txt", "Mix red and blue\n"),
    ("room/lessons/law/week1.txt", "Your rights\n"),
    ("b/L1/work/essay.txt", "My essay\n"),
    ("a/L2/lessons/law/week1.txt", "Your rights\n"),
    ("next.csv", "student,courses\nAnn,math\nBob,art\nCy,law\n"),
  ]
  with_files(files, () => {
    expect run_command("enroll L1 --student Ann --classroom room --dock b")
      == CommandResult { stdout: "L1 is enrolled\n" }
    expect run_command("enroll L2 --classroom room --dock a")
      == CommandResult { stdout: "L2 is enrolled\n" }

    process = start_command("prepare next.csv --wait 2s --classroom room --dock a")
    wait(500ms)
    if is_coming { move_folder("b/L1", "a/L1") }
    expect process.wait_for_exit(5s) == 1
    if is_coming {
      expect process.stdout().contains("  Ann  L1\n  Bob  L2\n  Cy   -   no laptop is ready\n")
      return
    }

    expect process.stdout() == """
      1 of 3 students ready, with 17 bytes copied to their laptops

      Hand out
        Ann  -   no laptop is ready
        Bob  L2
        Cy   -   no laptop is ready

      Work still uncollected
        Ann  on L1

      Do not hand out
        L1  not in the dock

      To look at
        (none)

      """
  })
}

test "a folder that's too big for any laptop doesn't use up those that are still to come"
    with scenarios {
  after_class(() => {
    expect run_enroll("L3").exit_code == 0
    write_file("room/students/cy/film", "a long film ".repeat(1000))
    main_host().edit_disk(disk => disk.max_file_size = 4000)
    write_file("next.csv", "student,courses\ncy,math\nann,art\nbob,art\n")
    unplug("L1")
    unplug("L2")
    process = start_command("prepare next.csv --retries 0 --wait 10m {folders}")
    for name in ["L1", "L2"] {
      wait(10s)
      plug_in(name)
    }

    expect process.wait_for_exit(1m) == 1
    expect process.stdout().contains("Hand out\n  ann  L1\n  bob  L2\n  cy   -")
  })
}
