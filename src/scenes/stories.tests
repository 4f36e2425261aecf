// The owner's worked examples, each with the whole of every handout.
import server/scenarios { CommandResult, read_file, run_command, write_file }
import ../main { with_files }
import ./commands { run_retire }
import ./disk { files_in }

// The docks a and b stand for two batches.
test "a turnaround in two batches, with a late student, a new lesson and a used laptop"
    with scenarios {
  files: [(Str, [u8])] = [
    ("room/lessons/math/week1.txt", "2 + 2\n"),
    ("room/lessons/art/week1.txt", "Mix red and blue\n"),
    ("room/lessons/law/week1.txt", "Your rights\n"),
    ("a/L1/lessons/math/week1.txt", "2 + 2\n"),
    ("a/L1/found.txt", "Whose?\n"),
    ("a/L2/lessons/law/week1.txt", "Your rights\n"),
    ("b/L3/work/essay.txt", "My essay\n"),
    ("first.csv", "student,courses\nAnn,math\nBob,art\n"),
    ("late.csv", "student,courses\nBob,art\nCy,law\nAnn,math\n"),
  ]
  with_files(files, () => {
    var ran = run_command("enroll L1 L2 --classroom room --dock a")
    expect ran.exit_code == 0 and ran.stdout == "L1 is enrolled\nL2 is enrolled\n"

    ran = run_command("enroll L3 --student Ann --classroom room --dock b")
    expect ran.exit_code == 0 and ran.stdout == "L3 is enrolled\n"

    ran = run_command("resume first.csv --classroom room --dock a")
    expect ran.exit_code == 2 and ran.stdout == ""
    expect ran.stderr.contains("prepare")

    ran = run_command("prepare first.csv --classroom room --dock a")
    expect ran.exit_code == 1 and ran.stdout == """
      2 of 2 students ready, with 17 bytes copied to their laptops

      Hand out
        Ann  L1  without the work that's still on L3
        Bob  L2

      Work still uncollected
        Ann  on L3

      Do not hand out
        L3  not in the dock

      To look at
        owner unknown:  unclaimed/L1

      """

    ran = run_command("resume late.csv --classroom room --dock b")
    expect ran.exit_code == 1 and ran.stdout == """
      2 of 3 students ready, with 29 bytes copied to their laptops

      Hand out
        Ann  -   no laptop is ready
        Bob  L2
        Cy   L3

      Work still uncollected
        Ann  on L1

      Do not hand out
        L1  out of date, and not in the dock

      To look at
        owner unknown:  unclaimed/L1

      """

    ran = run_command("resume late.csv --classroom room --dock a")
    expect ran.exit_code == 0 and ran.stdout == """
      3 of 3 students ready, with 38 bytes copied to their laptops

      Hand out
        Ann  L1
        Bob  L2
        Cy   L3

      Work still uncollected
        (none)

      Do not hand out
        (none)

      To look at
        owner unknown:  unclaimed/L1

      """
    expect ran.stderr.contains("L2: still ready")
    expect read_file("a/L1/work/essay.txt") == "My essay\n"

    write_file("a/L2/work/poem.txt", "A poem\n")
    write_file("room/lessons/law/week1.txt", "Your legal rights\n")
    ran = run_command("resume late.csv --classroom room --dock a")
    expect ran.exit_code == 1 and ran.stdout == """
      2 of 3 students ready, with 16 bytes copied to their laptops

      Hand out
        Ann  L1
        Bob  L2
        Cy   -   no laptop is ready

      Work still uncollected
        Cy  on L3

      Do not hand out
        L3  out of date, and not in the dock

      To look at
        owner unknown:  unclaimed/L1

      """
    expect read_file("room/students/Bob/poem.txt") == "A poem\n"

    ran = run_command("prepare late.csv --classroom room --dock b")
    expect ran.exit_code == 1 and ran.stdout == """
      1 of 3 students ready, with 18 bytes copied to their laptops

      Hand out
        Ann  -   no laptop is ready
        Bob  -   no laptop is ready
        Cy   L3

      Work still uncollected
        Ann  on L1
        Bob  on L2

      Do not hand out
        L1  not in the dock
        L2  not in the dock

      To look at
        (none)

      """
  })
}

test "laptops that failed, went missing or were spare are retired, and one comes back"
    with scenarios {
  files: [(Str, [u8])] = [
    ("room/lessons/math/week1.txt", "2 + 2\n"),
    ("room/lessons/art/week1.txt", "Mix red and blue\n"),
    ("room/lessons/law/week1.txt", "Your rights\n"),
    ("a/L1/lessons/math/week1.txt", "2 + 2\n"),
    ("a/L2/lessons/art/week1.txt", "Mix red and blue\n"),
    ("a/L3/READY for Zed.txt", ""),
    ("a/L4/found.txt", "Whose?\n"),
    ("b/L5/lessons/law/week1.txt", "Your rights\n"),
    ("first.csv", "student,courses\nAnn,math\nBob,art\n"),
    ("late.csv", "student,courses\nAnn,math\nBob,art\nCy,law\n"),
  ]
  with_files(files, () => {
    var ran = run_command("enroll L1 L2 L3 L4 --classroom room --dock a")
    expect ran.exit_code == 0
      and ran.stdout == "L1 is enrolled\nL2 is enrolled\nL3 is enrolled\nL4 is enrolled\n"

    ran = run_command("enroll L5 --classroom room --dock b")
    expect ran.exit_code == 0 and ran.stdout == "L5 is enrolled\n"

    ran = run_command("prepare first.csv --retries 0 --classroom room --dock a")
    expect ran.exit_code == 1 and ran.stdout == """
      2 of 2 students ready, with 0 bytes copied to their laptops

      Hand out
        Ann  L1
        Bob  L2

      Work still uncollected
        (none)

      Do not hand out
        L3  failed 1 time: it has the mark READY for Zed.txt, which its record doesn't explain
        L4  spare, and cleared
        L5  not in the dock

      To look at
        owner unknown:  unclaimed/L4

      """

    ran = run_retire("L3 L9")
    expect ran.exit_code == 2 and ran.stdout == ""
    expect ran.stderr.contains("L9")

    ran = run_retire("L5 L3 L4 L5")
    expect ran.exit_code == 0 and ran.stdout == "L5 is retired\nL3 is retired\nL4 is retired\n"

    ran = run_command("resume late.csv --wait 1m --classroom room --dock a")
    expect ran.exit_code == 1 and ran.stdout == """
      2 of 3 students ready, with 0 bytes copied to their laptops

      Hand out
        Ann  L1
        Bob  L2
        Cy   -   no laptop is ready

      Work still uncollected
        (none)

      Do not hand out
        (none)

      To look at
        owner unknown:  unclaimed/L4

      """
    expect ran.stderr.contains("still")

    ran = run_command("enroll L4 --classroom room --dock a")
    expect ran.exit_code == 0 and ran.stdout == "L4 is enrolled\n"

    ran = run_command("resume late.csv --classroom room --dock a")
    expect ran.exit_code == 0 and ran.stdout == """
      3 of 3 students ready, with 12 bytes copied to their laptops

      Hand out
        Ann  L1
        Bob  L2
        Cy   L4

      Work still uncollected
        (none)

      Do not hand out
        (none)

      To look at
        owner unknown:  unclaimed/L4

      """

    expect files_in("a/L3") == ["READY for Zed.txt: "]
    expect files_in("room/unclaimed") == ["L4/found.txt: Whose?\n"]
  })
}

test "two versions are reported though their laptop then fails, and after it's retired"
    with scenarios {
  files: [(Str, [u8])] = [
    ("room/lessons/math/week1.txt", "2 + 2\n"),
    ("room/students/Ann/essay.txt", "Teacher's version\n"),
    ("room/personal/Ann", "Not a folder\n"),
    ("a/L1/work/essay.txt", "Ann's version\n"),
    ("a/L1/diary.txt", "Diary\n"),
    ("a/L2/lessons/math/week1.txt", "2 + 2\n"),
    ("next.csv", "student,courses\nAnn,math\n"),
  ]
  with_files(files, () => {
    expect run_command("enroll L1 --student Ann --classroom room --dock a")
      == CommandResult { stdout: "L1 is enrolled\n" }
    expect run_command("enroll L2 --classroom room --dock a")
      == CommandResult { stdout: "L2 is enrolled\n" }

    var ran = run_command("prepare next.csv --retries 1 --classroom room --dock a")
    expect ran.exit_code == 1 and ran.stdout == """
      1 of 1 student ready, with 32 bytes copied to their laptops

      Hand out
        Ann  L2  without the work that's still on L1

      Work still uncollected
        Ann  on L1

      Do not hand out
        L1  failed 2 times: couldn't store diary.txt: "room/personal/Ann/diary.txt": it isn't a folder

      To look at
        two versions:  students/Ann/essay.txt and students/Ann/essay (2).txt

      """

    ran = run_retire("L1")
    expect ran.exit_code == 0 and ran.stdout == "L1 is retired\n" and ran.stderr.contains("Ann")

    ran = run_command("resume next.csv --classroom room --dock a")
    expect ran.exit_code == 0 and ran.stderr.contains("still")
    expect ran.stdout == """
      1 of 1 student ready, with 32 bytes copied to their laptops

      Hand out
        Ann  L2  without the work that's still on L1

      Work still uncollected
        Ann  on L1

      Do not hand out
        (none)

      To look at
        two versions:  students/Ann/essay.txt and students/Ann/essay (2).txt

      """
  })
}

test "Anna's mark doesn't pass for Ann's, through a typo, a resume, a second class and retirement"
    with scenarios {
  files: [(Str, [u8])] = [
    ("room/lessons/math/week1.txt", "2 + 2\n"),
    ("a/L1/READY for Anna.txt", ""),
    ("a/L1/work/essay.txt", "Anna's essay\n"),
    ("a/L2/work/poem.txt", "A poem\n"),
    ("a/L2/letter.txt", "Dear Mom\n"),
    ("b/stick/photo.txt", "Not a laptop\n"),
    ("next.csv", "student,courses\nBob,math\nAnn,math\n"),
    ("typo.csv", "student,courses\nBob,maths\n"),
    ("bob.csv", "student,courses\nBob,math\n"),
  ]
  with_files(files, () => {
    var ran = run_command("enroll L1 --student Ann --classroom room --dock a")
    expect ran.exit_code == 0 and ran.stdout == "L1 is enrolled\n"

    ran = run_command("enroll L1 L2 --student Bob --classroom room --dock a")
    expect ran.exit_code == 0
    expect ran.stdout == "L1 was already enrolled, and its record is unchanged\nL2 is enrolled\n"

    first_handout = """
      1 of 2 students ready, with 13 bytes copied to their laptops

      Hand out
        Ann  -   no laptop is ready
        Bob  L2

      Work still uncollected
        Ann  on L1

      Do not hand out
        L1  failed 1 time: it has the mark READY for Anna.txt, which its record doesn't explain

      To look at
        personal files:  personal/Bob

      """
    ran = run_command("prepare next.csv --retries 0 --classroom room --dock a")
    expect ran.exit_code == 1 and ran.stdout == first_handout
    expect not files_in("room").any(file => file.contains("Anna's essay"))
    expect files_in("a/L1") == ["READY for Anna.txt: ", "work/essay.txt: Anna's essay\n"]

    ran = run_command("prepare typo.csv --classroom room --dock a")
    expect ran.exit_code == 2 and ran.stdout == "" and ran.stderr.contains("maths")

    ran = run_command("resume next.csv --classroom room --dock b")
    expect ran.exit_code == 1 and ran.stdout == first_handout

    write_file("a/L2/work/poem.txt", "A longer poem\n")
    write_file("a/L2/lessons/math/week1.txt", "2 + 2 = 4\n")
    ran = run_command("prepare bob.csv --retries 0 --classroom room --dock a")
    expect ran.exit_code == 1 and ran.stdout == """
      1 of 1 student ready, with 20 bytes copied to their laptops

      Hand out
        Bob  L2

      Work still uncollected
        Ann  on L1

      Do not hand out
        L1  failed 1 time: it has the mark READY for Anna.txt, which its record doesn't explain

      To look at
        personal files:  personal/Bob

      """
    expect files_in("room/students") == ["Bob/poem.txt: A longer poem\n"]
    expect files_in("room/earlier") == ["students/Bob/poem.txt: A poem\n"]

    ran = run_retire("L1")
    expect ran.exit_code == 0 and ran.stdout == "L1 is retired\n" and ran.stderr.contains("Ann")

    ran = run_command("enroll L1 --student Anna --classroom room --dock a")
    expect ran.exit_code == 2 and ran.stdout == "" and ran.stderr.contains("retired")
  })
}
