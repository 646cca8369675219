// What the real main does with its command line and its table, on a simulated machine.
import tasks
import server/scenarios {
  CommandResult, main_host, read_file, run_command, start_command, write_file,
}
import ./fake_proc { add_thread }
import ./main { commands, job_pid, mail, with_tool }
import ./scenes { on_disk }
import ./waits

with scenarios

test "a wrong command line runs nothing" {
  with_tool(() => {
    expect run_command(
      each("", "run", "table mail", "run --nonsense mail", "run --every 0s mail")
    ).exit_code == 2
    expect Exec.calls.is_empty()
  })
}

test "an edited table sorts a name that was unknown" {
  with_tool(() => {
    Exec.register("mail", mail)
    write_file("mine", waits.built_in_text + "timer nap  # a short one\n")
    expect run_command("run --table mine mail").stderr.contains("└─ [timer] nap (a short one)\n")
  })
}

test "a table that can't be used is refused before the job starts" {
  with_tool(() => {
    write_file("mine", "timer nap\ndisk nap\n")
    (options, message) = each(
      ("-t mine", "mine: line 2: this routine is already listed"),
      ("-t lost", "\"lost\": no such file or folder"),
      ("-t mine -o ./mine", "the profile would be saved over the table"),
    )

    expect run_command("run {options} mail")
      == CommandResult { exit_code: 2, stderr: "waiting: {message}\n" }
    expect Exec.calls.is_empty()
  })
}

test "small lines are left out of a profile that's printed or saved" {
  with_tool(() => {
    Exec.register("mail", mail)
    (option, is_listed) = each(
      ("", true),
      ("--min 0", true),
      ("--min 2.5%", true),
      ("--min 20", false),
      ("--min=20.0", false),
    )
    is_saved = each(false, true)
    tool = start_command("run {option} {if is_saved { "-o profile" } else { "" }} mail")
    _ = tasks.sleep(9s)
    main_host().edit_disk(disk => add_thread(edit disk, job_pid, job_pid, "S", on_disk))
    expect tool.wait_for_exit(1m) == 3

    text = if is_saved { read_file("profile") else "" } else { tool.stderr() }
    expect text.contains("100.0%     10.00s  mail\n") and text.contains("[unknown] nap\n")
    expect text.contains("[disk]") == is_listed
  })
}

test "a wrong percentage is refused before the job starts" {
  with_tool(() => {
    run = run_command("run --min {each("100.1", "0.25", "-1", "lots", "")} echo sent")
    expect run.exit_code == 2 and run.stderr.contains("--min") and Exec.calls.is_empty()
  })
}

test "--min is in the help, and after the command it's the command's own" {
  with_tool(() => {
    expect run_command("run --help").stdout.contains("--min PERCENT")
    Exec.register("mail", mail)
    run = run_command("run --min 0 mail --min lots")
    expect run.exit_code == 3 and run.stderr.contains("Elapsed")
    expect commands() == [["mail", "--min", "lots"]]
  })
}
