fn line_of(call: Str, stack: Str = "0x7ffc00001000") -> Text { "{call} {stack} 0x7f0020\n" }

// These numbers are from the kernel's unistd.h for each processor.
test "a call has its own number on each processor" {
  (x86_64, aarch64, request): (Int, Int, Request) = each(
    (0, 63, :transfer([3])),
    (42, 203, :transfer([3])),
    (288, 242, :transfer([3])),
    (40, 71, :transfer([3, 4])),
    (275, 76, :transfer([3, 5])),
    (281, 22, :epoll(3)),
    (74, 82, :transfer([3])),
    (326, 285, :transfer([3, 5])),
    (73, 32, :lock(3)),
    (271, 73, :poll(PollArray { address: 3, count: 4 })),
    (270, 72, :select(SelectSets { addresses: [4, 5], count: 3 })),
  )
  expect parse(line_of("{x86_64} 0x3 0x4 0x5 0x0 0x0 0x0"), "nap", :x86_64) == request
  expect parse(line_of("{aarch64} 0x3 0x4 0x5 0x0 0x0 0x0"), "nap", :aarch64) == request
}

test "no two calls share a number" {
  on = each(Processor.all)
  numbers = Syscall.all.filter_map(call => call.number(on))
  expect Set.of(numbers).size == numbers.size
}

// On x86-64, 202 is futex. On ARM64 it's accept.
expect parse(line_of("202 0x3 0x0 0x0 0x0 0x0 0x0"), "nap", :x86_64) is none

expect parse(line_of("0 0x100000003 0x0 0x0 0x0 0x0 0x0"), "nap", :x86_64) == :transfer([3])
expect parse(line_of("0 0x3 0x0 0x0 0x0 0x0 0x0", stack: "0xffc01000"), "nap", :x86_64) is none
expect parse(line_of("-1"), "nap", :x86_64) is none
expect parse("running\n", "nap", :x86_64) is none

test "any bytes are a request, or are skipped" (line: List<u8>, on: Processor) {
  _ = parse(line, "do_poll", on)
}

test "a call that was restarted is a poll only in a poll's routine" {
  line = line_of("219 0x1000 0x2 0x0 0x0 0x0 0x0")
  expect parse(line, "do_sys_poll", :x86_64) == :poll(PollArray { address: 0x1000, count: 2 })
  expect parse(line, "do_nanosleep", :x86_64) is none
}

test "fcntl asks for a lock only by the commands that wait for one" {
  (command, request): (Str, Request?) = each(("7", :lock(3)), ("26", :lock(3)), ("4", none))
  expect parse(line_of("72 0x3 0x{command} 0x0 0x0 0x0 0x0"), "fcntl_setlk", :x86_64) == request
}
