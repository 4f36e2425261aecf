// "To look at" has a row for just what was stored.
import server/scenarios { main_host, read_file, set_disk_fault, write_file }
import ./commands { run_enroll, run_prepare, run_resume }
import ./disk { files_in, try_to_write }
import ./setups { after_class, with_machine }
import ./sweeps { sweep_until_too_late, sweep_whole_run }

test "the handout has each of the turnaround's notices once, until the next prepare"
    with scenarios {
  after_class(() => {
    write_file("dock/L2/letter", "dear mom")
    expect run_prepare("am.csv").exit_code == 0
    write_file("dock/L1/letter", "dear dad")
    write_file("dock/L2/letter", "dear sis")
    for _ in 0..2 {
      expect run_resume("pm.csv").stdout
        .ends_with("at\n  personal files:  personal/ann\n  personal files:  personal/bob\n")
    }

    expect run_prepare("pm.csv").stdout.ends_with("To look at\n  (none)\n")
  })
}

// This goes by the files in the classroom.
fn expect_a_row_for_just_what_was_stored(handout: Str) {
  is_diverged = files_in("room/students/ann").size == 2
  expect handout.count("  students/ann/essay and students/ann/essay (2)\n") == Int(is_diverged)
  expect handout.count("two versions:") == Int(is_diverged)
  expect handout.count("personal files:") == Int(not files_in("room/personal").is_empty())
  expect handout.count("owner unknown:") == Int(not files_in("room/unclaimed").is_empty())
}

test "a file that's stored in the same place meanwhile isn't taken for the laptop's copy"
    with scenarios {
  after_class(() => {
    swept = sweep_until_too_late("prepare pm.csv --connections 1 --retries 0", up_to: 150, _ => {
      read_file("room/students/ann/essay") is none
        and try_to_write("room/students/ann/essay", "marked")
    })

    expect swept.ran.exit_code == 0
    expect_a_row_for_just_what_was_stored(swept.ran.stdout)
    expect files_in("room/students/ann")
      == if swept.was_in_time { ["essay (2): by ann", "essay: marked"] } else { ["essay: by ann"] }
  })
}

test "whatever cuts a collection short, the handout has a row for just what was stored"
    with scenarios {
  set_time_limit(300s)
  trouble = each("Ctrl-C", "error", "full", "hang")
  with_machine(() => {
    write_file("none.csv", "student,courses\n")
    write_file("room/students/ann/essay", "marked")
    for path in ["L1/letter", "L1/work/essay", "L2/found"] { write_file("dock/{path}", path) }
    expect run_enroll("L1 --student ann").exit_code == 0
    expect run_enroll("L2").exit_code == 0

    swept = sweep_whole_run("prepare none.csv --retries 0", up_to: 400, run => {
      match trouble {
        "Ctrl-C" => run.signal(:int)
        "error" => main_host().edit_disk(disk => disk.failing_calls = [0])
        "full" => main_host().edit_disk(disk => disk.free_bytes = 0)
        else => set_disk_fault(:stalled("dock/L1"), optional: true)
      }
    })

    expect_a_row_for_just_what_was_stored(swept.ran.stdout)
  })
}
