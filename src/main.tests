// These tests run the real main on a simulated machine.
import exec { Script }
import server/scenarios { CommandResult, run_command }

fn with_tool(scene: fn()) { scenarios.run(main, autostart: false, scene) }

test "the built-in table is printed" with scenarios {
  with_tool(() => {
    expect run_command("table") == CommandResult { stdout: waits.built_in_text }
  })
}

test "the command runs once with its own options, and its exit code is kept" with scenarios {
  with_tool(() => {
    Exec.register("mail", Script { steps: [:sleep(1s)], code: 3 })
    expect run_command("run mail --help -x").exit_code == 3
    expect Exec.calls == [["mail", "--help", "-x"]]
  })
}

test "a wrong command line runs nothing" with scenarios {
  with_tool(() => {
    expect run_command(each("", "run", "table mail", "run --nonsense mail")).exit_code == 2
    expect Exec.calls.is_empty()
  })
}
