// How the real main saves a profile, on a simulated machine.
import exec { Script }
import server/scenarios {
  CommandResult, main_host, read_file, read_file_bytes, run_command, write_file,
}
import ./main { mail, with_tool }

with scenarios

test "a profile is saved, or else printed" {
  with_tool(() => {
    Exec.register("mail", mail)
    write_file("mine", "timer nap\n")
    expect run_command("run -t mine -o profile mail") == CommandResult { exit_code: 3 }
    expect read_file("profile") is some(saved) and saved.ends_with("100.0%     10.00s  [timer]\n")

    main_host().edit_disk(disk => { disk.free_bytes = 0 })
    run = run_command("run -o other mail")
    expect run.exit_code == 3 and run.stderr.starts_with("waiting: couldn't save the profile: ")
    expect run.stderr.ends_with("100.0%     10.00s  [unknown]\n")
  })
}

test "a profile comes after all that its file holds, on a line of its own" (log: List<u8>?) {
  with_tool(() => {
    Exec.register("mail", Script { steps: [:sleep(100ms)] })
    if log is some(bytes) { write_file("log", bytes) }
    for _ in 0..2 {
      var expected = read_file_bytes("log") else []
      if expected.size > 0 and not expected.ends_with("\n") { expected.push('\n') }
      expected.extend("Elapsed: 0.10s")
      expect run_command("run -o log mail") == CommandResult {}
      expect read_file_bytes("log")?.starts_with(expected) == true
    }
  })
}

test "a profile that doesn't fit is printed, and its file keeps what it held" (room: u8) {
  with_tool(() => {
    Exec.register("mail", Script { steps: [:sleep(100ms)], code: 3 })
    write_file("log", "yesterday\n")
    main_host().edit_disk(disk => { disk.free_bytes = room % 100 })
    run = run_command("run -o log mail")
    expect run.exit_code == 3 and run.stderr.ends_with("100.0%      0.10s  [unknown]\n")
    expect read_file("log")?.starts_with("yesterday\n") == true
  })
}
