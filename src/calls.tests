import ./fake_proc { call_line }

// These numbers are from the kernel's unistd.h for each processor.
test "a call has its own number on each processor" {
  (x86_64, aarch64, call): (Int, Int, TargetCall) = each(
    (0, 63, :transfer([3])),
    (42, 203, :transfer([3])),
    (288, 242, :transfer([3])),
    (40, 71, :transfer([3, 4])),
    (275, 76, :transfer([3, 5])),
    (281, 22, :epoll(3)),
    (74, 82, :transfer([3])),
    (326, 285, :transfer([3, 5])),
    (73, 32, :lock(3)),
    (271, 73, :poll(PollArray { address: 3, count: 4 })),
    (270, 72, :select(SelectSets { addresses: [4, 5], count: 3 })),
  )
  expect parse_for_targets(call_line("{x86_64} 0x3 0x4 0x5"), "nap", :x86_64) == call
  expect parse_for_targets(call_line("{aarch64} 0x3 0x4 0x5"), "nap", :aarch64) == call
}

test "no two calls share a number" {
  on = each(Processor.all)
  numbers = Syscall.all.filter_map(call => call.number(on))
  expect Set.of(numbers).size == numbers.size
}

// On x86-64, 202 is futex. On ARM64 it's accept.
expect parse_for_targets(call_line("202 0x3"), "nap", :x86_64) is none

expect parse_for_targets(call_line("0 0x100000003"), "nap", :x86_64) == :transfer([3])

expect parse_for_targets(call_line("0 0x3", stack: "0xffc01000"), "nap", :x86_64) is none

expect parse_for_targets(call_line("-1"), "nap", :x86_64) is none
expect parse_for_targets("running\n", "nap", :x86_64) is none

test "any bytes are a call, or are skipped" (line: List<u8>, on: Processor) {
  _ = (parse_for_pipes(line, "do_poll"), parse_for_targets(line, "do_poll", on))
}

test "a call that was restarted is a poll only in a poll's routine" {
  line = call_line("219 0x1000 0x2")
  expect parse_for_targets(line, "do_sys_poll", :x86_64)
    == :poll(PollArray { address: 0x1000, count: 2 })
  expect parse_for_targets(line, "do_nanosleep", :x86_64) is none
  expect parse_for_pipes(line, "do_sys_poll") == :poll(PollArray { address: 0x1000, count: 2 })
  expect parse_for_pipes(line, "do_nanosleep") is none
}

test "fcntl asks for a lock only by the commands that wait for one" {
  (command, call): (Str, TargetCall?) = each(("7", :lock(3)), ("26", :lock(3)), ("4", none))
  expect parse_for_targets(call_line("72 0x3 0x{command}"), "fcntl_setlk", :x86_64) == call
}

test "a call on a pipe is known by either processor's number, at the end that its routine names" {
  (x86_64, aarch64, read_at, written_at): (Int, Int, Int?, Int?) = each(
    (0, 63, 3, none),     // read
    (19, 65, 3, none),    // readv
    (327, 286, 3, none),  // preadv2
    (1, 64, none, 3),     // write
    (20, 66, none, 3),    // writev
    (328, 287, none, 3),  // pwritev2
    (40, 71, none, 3),    // sendfile
    (275, 76, 3, 5),      // splice
    (276, 77, 3, 4),      // tee
    (278, 75, 3, 3),      // vmsplice
  )
  line = call_line("{each(x86_64, aarch64)} 0x3 0x4 0x5")
  expect parse_for_pipes(line, "pipe_read") == read_at.map(at => PipeCall.transfer(at, :reading))
  expect parse_for_pipes(line, "pipe_write")
    == written_at.map(at => PipeCall.transfer(at, :writing))
}

test "no two calls on a pipe or in a poll share a number, even on different processors" {
  on_pipes =
    Syscall.all.filter(call => call.form == :poll or (call.pipe_in else call.pipe_out) is not none)
  numbers = on_pipes.flat_map(call => Processor.all.filter_map(on => call.number(on)))
  expect Set.of(numbers).size == numbers.size
}

test "tee and vmsplice have no target" {
  (number, on): (Int, Processor) =
    each((276, :x86_64), (278, :x86_64), (77, :aarch64), (75, :aarch64))
  expect parse_for_targets(call_line("{number} 0x3 0x4 0x5"), "nap", on) is none
}

// A 32-bit program isn't told apart here, as it is for a target.
expect parse_for_pipes(call_line("0 0x3", stack: "0xffc01000"), "pipe_read")
  == :transfer(3, :reading)
