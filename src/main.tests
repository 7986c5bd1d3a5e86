// These tests run the real main on a simulated machine.
import server/scenarios { CommandResult, run_command }

test "the built-in helper answers each frame, and gives up at anything else" with scenarios {
  scenarios.run(main, autostart: false, () => {
    expect run_command("motors", input: "0 0 0 0 0\nfaster\n") == CommandResult {
      exit_code: 1,
      stdout: "0 x=0.00 y=0.00 heading=0\n",
      stderr: "robot: a frame is LEFT RIGHT UNTIL ARM UNTIL\n",
    }
  })
}
