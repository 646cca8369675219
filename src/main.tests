// These tests run the real main on a simulated machine. So do those in options.tests, output.tests,
// sampler.tests and signals.tests, with the helpers here.
import exec { Script }
import sim
import server/scenarios { CommandResult, main_host, run_command, write_file }
import ./fake_proc { add_process, add_thread }

with scenarios

// The simulated machine gives these IDs to its first command's children.
const witness_pid = 4_000_001
pub const job_pid = 4_000_002

pub const mail = Script { steps: [:sleep(10s)], code: 3 }

// In the machine's /proc, the job sleeps in a routine called nap. Calls take no time, so that
// the elapsed time is exact even if the job ends while a sample is being read.
pub fn with_tool(scene: fn()) {
  sim.set_max_delay(0ms)
  scenarios.run(main, autostart: false, () => {
    write_file("/proc/thread-self/wchan", "0")
    write_file("/proc/thread-self/children", "")
    Exec.register("/usr/bin/env", Script { steps: [:stdout("\n"), :read_to_end] })
    main_host().edit_disk(disk => {
      add_process(edit disk, witness_pid, "sh", parent: 1)
      add_process(edit disk, job_pid, "mail", parent: 1)
      add_thread(edit disk, job_pid, job_pid, "S", "nap")
    })

    scene()
  })
}

// Returns what has been started, apart from the witness.
pub fn commands() -> List<List<Text>> { Exec.calls.filter(call => not call.has("/bin/sh")) }

test "the built-in table is printed" {
  with_tool(() => {
    expect run_command("table") == CommandResult { stdout: waits.built_in_text }
  })
}

test "the command runs once with its own options, and its exit code is kept" {
  with_tool(() => {
    Exec.register("mail", mail)
    expect run_command("run mail --help -x").exit_code == 3
    expect commands() == [["mail", "--help", "-x"]]
  })
}

test "a command that can't be started has a shell's exit code, and no profile" {
  with_tool(() => {
    Exec.only_scripts = true
    Exec.register("notes", Script { runnable: false })
    expect run_command("run mail")
      == CommandResult { exit_code: 127, stderr: "waiting: mail: command not found\n" }
    expect run_command("run notes") == CommandResult {
      exit_code: 126,
      stderr: "waiting: notes: not a program, or a script without #!\n",
    }
  })
}

test "samples that fail are reported, and the job still finishes" {
  with_tool(() => {
    Exec.register("mail", mail)
    write_file("/proc/{job_pid}/stat", "nonsense")
    run = run_command("run mail")
    expect run.exit_code == 3
    expect run.stderr.starts_with("waiting: some time wasn't sampled: a stat file in /proc isn't")
    expect run.stderr.contains("100.0%     10.00s  (not sampled)\n")
  })
}

test "a system that can't be sampled is refused before the job starts" {
  with_tool(() => {
    main_host().edit_disk(disk => disk.denied.push("/proc/thread-self/wchan"))
    run = run_command("run mail")
    expect run.exit_code == 2 and run.stderr.contains("can't be sampled") and Exec.calls.is_empty()
  })
}
