test "slow work isn't stopped while it makes progress, and silent work is" {
  (pause, is_stalled) = each((900ms, false), (2s, true))
  passes = watch(1s, () => {
    var done = 0
    while done < 20 and tasks.sleep(pause) is :woke {
      note_progress()
      done += 1
    }

    done
  }) catch Stalled(_) {
    0
  }

  expect passes == if is_stalled { 0 } else { 20 }
}
