// These tests run the real main on a simulated machine.
import exec { Script }
import server/scenarios { CommandResult, main_host, read_file, run_command, write_file }
import ./fake_proc { add_process, add_thread }

const job_pid = 4_000_001  // The simulated machine gives this ID to its first command's child.

const mail = Script { steps: [:sleep(10s)], code: 3 }

// In the machine's /proc, the job sleeps in a routine called nap.
fn with_tool(scene: fn()) {
  scenarios.run(main, autostart: false, () => {
    write_file("/proc/thread-self/wchan", "0")
    write_file("/proc/thread-self/children", "")
    main_host().edit_disk(disk => {
      add_process(edit disk, job_pid, "mail", parent: 1)
      add_thread(edit disk, job_pid, job_pid, "S", "nap")
    })

    scene()
  })
}

test "the built-in table is printed" with scenarios {
  with_tool(() => {
    expect run_command("table") == CommandResult { stdout: waits.built_in_text }
  })
}

test "the command runs once with its own options, and its exit code is kept" with scenarios {
  with_tool(() => {
    Exec.register("mail", mail)
    expect run_command("run mail --help -x").exit_code == 3
    expect Exec.calls == [["mail", "--help", "-x"]]
  })
}

test "a wrong command line runs nothing" with scenarios {
  with_tool(() => {
    expect run_command(
      each("", "run", "table mail", "run --nonsense mail", "run --every 0s mail")
    ).exit_code == 2
    expect Exec.calls.is_empty()
  })
}

test "the profile covers the whole run, whatever the time between samples" with scenarios {
  with_tool(() => {
    Exec.register("mail", mail)
    run = run_command("run --every {each("20ms", "3s", "1h")} mail")
    expect run.stdout == "" and run.stderr.starts_with("\nElapsed: 10.00s, from ")
    expect run.stderr.contains("100.0%     10.00s  mail\n100.0%     10.00s  └─ [unknown] nap\n")
  })
}

test "samples that fail are reported, and the job still finishes" with scenarios {
  with_tool(() => {
    Exec.register("mail", mail)
    write_file("/proc/{job_pid}/stat", "nonsense")
    run = run_command("run mail")
    expect run.exit_code == 3
    expect run.stderr.starts_with("waiting: some time wasn't sampled: a stat file in /proc isn't")
    expect run.stderr.contains("100.0%     10.00s  (not sampled)\n")
  })
}

test "a system that can't be sampled is refused before the job starts" with scenarios {
  with_tool(() => {
    main_host().edit_disk(disk => disk.denied.push("/proc/thread-self/wchan"))
    run = run_command("run mail")
    expect run.exit_code == 2 and run.stderr.contains("can't be sampled") and Exec.calls.is_empty()
  })
}

test "an edited table sorts a name that was unknown" with scenarios {
  with_tool(() => {
    Exec.register("mail", mail)
    write_file("mine", waits.built_in_text + "timer nap  # a short one\n")
    expect run_command("run --table mine mail").stderr.contains("└─ [timer] nap (a short one)\n")
  })
}

test "a table that can't be used is refused before the job starts" with scenarios {
  with_tool(() => {
    write_file("mine", "timer nap\ndisk nap\n")
    (options, message) = each(
      ("-t mine", "mine: line 2: this routine is already listed"),
      ("-t lost", "\"lost\": no such file or folder"),
      ("-t mine -o ./mine", "the profile would be saved over the table"),
    )

    expect run_command("run {options} mail")
      == CommandResult { exit_code: 2, stderr: "waiting: {message}\n" }
    expect Exec.calls.is_empty()
  })
}

test "a profile is saved, or else printed" with scenarios {
  with_tool(() => {
    Exec.register("mail", mail)
    write_file("mine", "timer nap\n")
    expect run_command("run -t mine -o profile mail") == CommandResult { exit_code: 3 }
    expect read_file("profile") is some(saved) and saved.ends_with("100.0%     10.00s  [timer]\n")

    main_host().edit_disk(disk => { disk.free_bytes = 0 })
    run = run_command("run -o other mail")
    expect run.exit_code == 3 and run.stderr.starts_with("waiting: couldn't save the profile: ")
    expect run.stderr.ends_with("100.0%     10.00s  [unknown]\n")
  })
}
