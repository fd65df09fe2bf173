// These tests run the real main on a simulated machine.
import server/scenarios { CommandResult, run_command, write_file }
import ./samples { bracket, mirrored_bracket, plate }

fn on_machine(scene: fn()) { scenarios.run(main, autostart: false, scene) }

fn compared(before: Str, after: Str) -> CommandResult {
  write_file("before", before)
  write_file("after", after)
  run_command("compare before after")
}

test "compare exits with 0 for the same part and 1 for a changed one" with scenarios {
  on_machine(() => {
    expect compared(bracket, mirrored_bracket) == CommandResult { stdout: "same\n" }
    expect compared(plate, "{plate}hole 20 10 6")
      == CommandResult { exit_code: 1, stdout: "changed\n- a 6 mm hole was added at (20, 10)\n" }
  })
}

test "compare exits with 2 for a file that it can't use" with scenarios {
  on_machine(() => {
    expect compared(plate, "line 0 0 5 0") == CommandResult {
      exit_code: 2,
      stderr: "partwatch: after: the outline doesn't close at (0, 0)\n",
    }

    expect run_command("compare before absent")
      == CommandResult { exit_code: 2, stderr: "partwatch: absent: no such file or folder\n" }
  })
}
