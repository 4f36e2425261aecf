// Names that differ only in case, which some disks can't tell apart.
import server/scenarios { main_host, read_file, write_file }
import ./commands { refusal, run_enroll, run_prepare }
import ./disk { files_in, move_folder, texts_in }
import ./setups { after_class, with_machine }

// Ann's folder is only made during the run. On a disk that ignores case, it would be ANN's too.
test "a name can't be another spelling of one whose first work is still on a laptop"
    with scenarios {
  after_class(() => {
    main_host().edit_disk(disk => disk.ignores_case = true)
    write_file("next.csv", "student,courses\nANN,art\n")
    ran = run_prepare("next.csv")
    expect files_in("dock/L2/work") == ["poem: by bob"]
    expect ran == refusal("the roster can't be used: ANN is spelled ann in the laptops' records")
  })
}

test "a laptop can't be enrolled for another spelling of a student" with scenarios {
  after_class(() => {
    write_file("room/students/cy/sketch", "by cy")
    (name, why) = each(
      ("Cy", "Cy is spelled cy in the students' folder"),
      ("Ann", "Ann is spelled ann in the laptops' records"),
    )
    expect run_enroll("L3 --student {name}") == refusal(why)
    expect read_file("room/laptops/L3.json") is none
  })
}

test "respelling a student's folder doesn't cut them off from the work on their laptop"
    with scenarios {
  after_class(() => {
    write_file("room/students/Ann/notes", "by ann")
    write_file("next.csv", "student,courses\nAnn,art\n")
    expect run_prepare("next.csv")
      == refusal("the roster can't be used: Ann is spelled ann in the laptops' records")
  })
}

test "stored names that differ only in case each get their own edits back" with scenarios {
  after_class(() => {
    write_file("room/students/ann/Essay", "the first draft")
    expect run_prepare("am.csv").exit_code == 0
    expect files_in("dock/L1/work") == ["Essay: the first draft", "essay (2): by ann"]

    write_file("dock/L1/work/essay (2)", "revised")
    expect run_prepare("pm.csv").exit_code == 0
    expect files_in("room/students/ann") == ["Essay: the first draft", "essay: revised"]
  })
}

type Spelling = ann | aNN
type Mention = enroll(Spelling) | on_roster(Spelling) | off_roster | respell_folder(Spelling)
type Mentions = List<Mention> where it.size <= 6

test "however a student's name is typed, their laptop gets all of their work" (mentions: Mentions)
    with scenarios {
  with_machine(() => {
    expect run_enroll("L1").exit_code == 0
    var written = List<Text>()
    for number, mention in mentions {
      match mention {
        :enroll(spelling) => {
          write_file("dock/M{number}/work/{number}", "page {number}")
          ran = run_enroll("M{number} --student {spelling.name}")
          if ran.exit_code == 0 { written.push("page {number}") }
        }
        :on_roster(spelling) => {
          write_file("next.csv", "student,courses\n{spelling.name},\n")
          ran = run_prepare("next.csv")
          if ran.stderr.contains(" is spelled ") { continue }
          row = ran.stdout.lines().first_where(line => line.starts_with("  {spelling.name}  "))
          given = row?.words().last() else panic("the student has a laptop")
          expect texts_in("dock/{given}/work").sorted() == written
          write_file("dock/{given}/work/{number}", "page {number}")
          written.push("page {number}")
        }
        :off_roster => {
          write_file("next.csv", "student,courses\n")
          expect run_prepare("next.csv").exit_code == 0
        }
        :respell_folder(spelling) => {
          stored =
            Spelling.all.filter(other => not files_in("room/students/{other.name}").is_empty())
          if stored is [only] and only != spelling {
            move_folder("room/students/{only.name}", "room/students/{spelling.name}")
          }
        }
      }
    }
  })
}
