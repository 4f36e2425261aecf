// These tests run the real main on a simulated machine.
import server/scenarios { CommandResult, read_file, run_command }

const folders = "--classroom room --dock dock"

fn with_machine(scene: fn()) {
  files: [(Str, [u8])] = [("room/lessons/math/1.txt", "sums"), ("dock/L1/old.txt", "left behind")]
  scenarios.run(main, autostart: false, files: files, scene)
}

fn refusal(message: Str) -> CommandResult {
  CommandResult { exit_code: 2, stderr: "cart: {message}\n" }
}

test "enrolling a laptop twice doesn't forget whose work is on it" with scenarios {
  with_machine(() => {
    expect run_command("enroll L1 --student ann {folders}").stdout == "L1 is enrolled\n"
    expect run_command("enroll L1 --student bob {folders}").stdout
      == "L1 was already enrolled, and its record is unchanged\n"
    expect read_file("room/laptops/L1.json") is some(record) and record.contains("ann")
    expect read_file("dock/L1/old.txt") == "left behind"
  })
}

test "only a docked laptop can be enrolled" with scenarios {
  with_machine(() => {
    expect run_command("enroll L2 {folders}") == refusal(`"dock/L2": no such file or folder`)
    expect run_command("enroll .. {folders}").exit_code == 2
    expect read_file("room/laptops/L2.json") is none
  })
}

test "the classroom can't be on a laptop" with scenarios {
  with_machine(() => {
    expect run_command("enroll L1 --classroom dock/L1 --dock dock")
      == refusal("the classroom and the dock can't be inside one another")
  })
}
