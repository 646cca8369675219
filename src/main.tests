// These tests run the real main on a simulated machine.
import server/scenarios { CommandResult, run_command }

fn with_tool(scene: fn()) { scenarios.run(main, autostart: false, scene) }

test "the built-in table is printed" with scenarios {
  with_tool(() => {
    expect run_command("--print-table") == CommandResult { stdout: waits.built_in_text }
  })
}
