// Puts processes in a fake disk's /proc.
import system { FakeDisk }

pub fn add_process(edit disk: FakeDisk, pid: Int, name: Str, parent: Int) {
  fields = "S {parent} 1 1 0 -1 4194304 127 0 0 0 0 0 0 0 20 0 1 0 3415 2990080 405"
  disk.write_file("/proc/{pid}/stat", "{pid} ({name}) {fields}\n")
}

pub fn add_thread(
  edit disk: FakeDisk,
  pid: Int,
  id: Int,
  state: Str,
  wchan: Str,
  children: Str = "",
  sleeps: Int = 5,
) {
  folder = "/proc/{pid}/task/{id}"
  switches = "voluntary_ctxt_switches:\t{sleeps}\nnonvoluntary_ctxt_switches:\t2\n"
  disk.write_file("{folder}/status", "Name:\tState:\tZ\nState:\t{state} (words)\n{switches}")
  disk.write_file("{folder}/wchan", wchan)
  disk.write_file("{folder}/children", children)
}
