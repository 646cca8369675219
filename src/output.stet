// Writes the profile and the profiler's messages. Any file may be one of the job's logs, so
// nothing that's in one is removed or overwritten.
import io
import system
import unix

// This isn't `io.append_lines`, which waits for a lock that the job's script may hold, and cuts the
// file back after a failure.
fn open_at_end(path: Path) -> io.File {
  match FileControl.open_append(:path(path), 0o666) {
    :ok(handle) => io.File.of(handle, path.display())
    :failed(reason) => fail io.error(path, reason)
  }
}

// A file that can only be written may end anywhere.
fn could_end_mid_line(path: Path) -> Bool {
  found = (io.stat(path) catch _ { none }) else return false
  if found.kind != :file or found.size == 0 { return false }
  last = io.open(path).read_exact(found.size - 1, 1) catch _ { return true }
  last?.ends_with("\n") != true
}

// A standard stream keeps its own place in its file, which the job may have written past. Opening
// it this way makes it append from then on, for the script that shares it too, and needs no
// permission.
fn move_to_end(stream: Path) {
  {
    if io.stat(stream)?.kind == :file { _ = open_at_end(stream) }
  } catch _ {}
}

pub fn warn(message: Str) {
  move_to_end("/dev/stderr")
  if could_end_mid_line("/dev/stderr") { io.print_error("") }
  Log.line("waiting: {system.unquoted_line(message)}")
}

// The job's own output, or the terminal's ^C, may have left a line unfinished.
fn print_profile(text: Str) {
  move_to_end("/dev/stderr")
  io.print_error("\n{text.trim_end()}")
}

fn add_to(path: Path, text: Str) {
  file = open_at_end(path)
  if FileControl.append(file.handle, text) is :failed(reason) { fail file.error(reason) }
  if file.stat().kind == :file { file.sync() }
}

fn save_profile(text: Str, path: Path) {
  found = io.stat(path) else return add_to(path, text)
  lines = if could_end_mid_line(path) { "\n{text}" } else { copy text }
  if io.is_same_file(path, "/dev/stdout") {
    move_to_end("/dev/stdout")
    return io.write_stdout(lines)
  }

  if io.is_same_file(path, "/dev/stderr") { return print_profile(text) }
  if found.kind == :file { return add_to(path, lines) }

  // This opens a pipe or a terminal, but not a device such as /dev/null.
  match Disk.open(:path(path), :to_stream, :default) {
    :ok(stream) => io.File.of(stream, path.display()).write_at(0, text)
    :failed(:invalid) if found.kind == :char_device => add_to(path, text)
    :failed(reason) => fail io.error(path, reason)
  }
}

// The job may have taken an hour, and may not be safe to repeat, so its profile is never dropped.
pub fn deliver(text: Str, out: Path?) {
  path = out else return print_profile(text)
  save_profile(text, path) catch e {
    warn("couldn't save the profile: {e}")
    print_profile(text)
  }
}
