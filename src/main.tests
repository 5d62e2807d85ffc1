// These tests run the real main on a simulated machine.
import server/scenarios { CommandResult, run_command }

test "init makes a vault, once" with scenarios {
  scenarios.run(main, autostart: false, () => {
    expect run_command("init --vault vault") == CommandResult {}
    expect run_command("init --vault vault")
      == CommandResult { exit_code: 1, stderr: "standin: vault isn't empty\n" }
    expect run_command("init").exit_code == 2
  })
}
