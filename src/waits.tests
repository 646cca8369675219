table usual_routine(kind: Kind) -> Str {
  :disk  => "jbd2_log_wait_commit"
  :pipe  => "anon_pipe_read"
  :lock  => "locks_lock_inode_wait"
  :timer => "hrtimer_nanosleep"
  :child => "do_wait"
  else   => "wait_woken"
}

// No routine's name shows by itself that its socket is a TCP or UDP one.
test "the built-in table has every kind of wait but the network" {
  kind = each(Kind.all.filter(kind => kind.can_be_listed and kind != :network))
  expect built_in().look_up(usual_routine(kind)).kind == kind
}

// The kernel names a routine after the part of it that the routine is in. These words come from
// those parts, and not from the table, so a line with the wrong kind disagrees with them.
const words_by_label: List<(Text, Text)> = [
  ("disk", "folio page filemap io_schedule blk_ rq_qos bio dio buffer mmb_ wb_"),
  ("disk", "jbd2 transaction write_access xlog xfs btrfs commit nfs rpc"),
  ("pipe", "pipe fifo partner"),
  ("lock", "lock_inode setlk lock_file semtimedop rwsem"),
  ("parking", "futex"),
  ("timer", "nanosleep nsleep timerfd"),
  ("child", "do_wait wait4 clone fork sigsuspend"),
  ("unknown", "woken sk_ inet skb unix poll select"),
]

test "each line of the built-in table has the kind that its routine's name suggests" {
  (name, entry) = each(built_in().entries.map((name, entry) => (copy name, copy entry)))
  suggested = words_by_label.first_where(((_, words)) => words.words().any(w => name.contains(w)))
  expect suggested?.0 == if entry.is_parking { "parking" } else { entry.kind.name }
}

test "the built-in table has a line for each of those parts of the kernel" {
  word = each(words_by_label.flat_map(((_, words)) => words.words().map(word => copy word)))
  expect built_in().entries.any((name, _) => name.contains(word))
}

test "only a whole name matches" {
  name = each("do_wait_intr", "do_wai", "DO_WAIT", "0", "")
  expect built_in().look_up(name) == Entry { kind: :unknown }
}

test "a table may have comments, remarks, tabs and Windows' line ends" {
  parsed = parse("\u{feff}# mine\r\n\r\n  disk\tzil_commit # ZFS # pool \r\ntimer nap")
  expect parsed.entries.size == 2
  expect parsed.look_up("zil_commit") == Entry { kind: :disk, remark: "ZFS # pool" }
  expect parsed.look_up("nap") == Entry { kind: :timer }
}

expect parse("parking bay").look_up("bay") == Entry { kind: :lock, is_parking: true }
expect parse("network sk_wait_data").look_up("sk_wait_data") == Entry { kind: :network }
expect parse("").look_up("do_wait").kind == :unknown
expect parse("\ndisk") fails InvalidLine { line_number: 2, problem: :not_two_words }
expect parse("disk a b") fails InvalidLine { line_number: 1, problem: :not_two_words }
expect parse("dsik a") fails InvalidLine { line_number: 1, problem: :bad_kind }
expect parse("running a") fails InvalidLine { line_number: 1, problem: :bad_kind }
expect parse("disk 0") fails InvalidLine { line_number: 1, problem: :bad_name }
expect parse("disk ext4_*") fails InvalidLine { line_number: 1, problem: :bad_name }
expect parse("disk a\npipe a") fails InvalidLine { line_number: 2, problem: :repeated_name }

test "any text is a table or is refused by a line that it has" (text: Text) {
  _ = parse(text) catch e {
    expect 1 <= e.line_number <= text.lines().size
    return
  }
}
