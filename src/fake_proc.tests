// Puts processes in a fake disk's /proc.
import system { FakeDisk }

pub fn add_process(edit disk: FakeDisk, pid: Int, name: Str, parent: Int) {
  fields = "S {parent} 1 1 0 -1 4194304 127 0 0 0 0 0 0 0 20 0 1 0 3415 2990080 405"
  disk.write_file("/proc/{pid}/stat", "{pid} ({name}) {fields}\n")
}

pub fn add_thread(
  edit disk: FakeDisk,
  pid: Int,
  id: Int,
  state: Str,
  wchan: Str,
  children: Str = "",
  sleeps: Int = 5,
) {
  folder = "/proc/{pid}/task/{id}"
  switches = "voluntary_ctxt_switches:\t{sleeps}\nnonvoluntary_ctxt_switches:\t2\n"
  disk.write_file("{folder}/status", "Name:\tState:\tZ\nState:\t{state} (words)\n{switches}")
  disk.write_file("{folder}/wchan", wchan)
  disk.write_file("{folder}/children", children)
}

// A row of /proc/net/tcp or a list like it. Its endpoints are as the kernel writes them.
pub fn socket_row(inode: Int, peer: Str, local: Str = "00000000:1F90") -> Text {
  "   0: {local} {peer} 01 00000000:00000000 00:00000000 00000000  1000        0 {inode} 1 0 100\n"
}

pub fn socket_list(rows: [Text]) -> Text {
  heading = "  sl  local_address rem_address st tx_queue rx_queue tr tm->when retrnsmt uid inode\n"
  heading + rows.join("")
}
