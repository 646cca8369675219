table usual_routine(kind: Kind) -> Str {
  :disk  => "jbd2_log_wait_commit"
  :pipe  => "anon_pipe_read"
  :lock  => "locks_lock_inode_wait"
  :timer => "hrtimer_nanosleep"
  :child => "do_wait"
  else   => "wait_woken"
}

test "the built-in table has every kind of wait" {
  kind = each(Kind.all.filter(kind => kind.can_be_listed))
  expect built_in().look_up(usual_routine(kind)).kind == kind
}

test "only a whole name matches" {
  name = each("do_wait_intr", "do_wai", "DO_WAIT", "0", "")
  expect built_in().look_up(name) == Entry { kind: :unknown }
}

test "a table may have comments, remarks, tabs and Windows' line ends" {
  parsed = parse("\u{feff}# mine\r\n\r\n  disk\tzil_commit # ZFS # pool \r\ntimer nap")
  expect parsed.entries.size == 2
  expect parsed.look_up("zil_commit") == Entry { kind: :disk, remark: "ZFS # pool" }
  expect parsed.look_up("nap") == Entry { kind: :timer }
}

expect parse("parking bay").look_up("bay") == Entry { kind: :lock, is_parking: true }
expect parse("").look_up("do_wait").kind == :unknown
expect parse("\ndisk") fails InvalidLine { line_number: 2, problem: :not_two_words }
expect parse("disk a b") fails InvalidLine { line_number: 1, problem: :not_two_words }
expect parse("dsik a") fails InvalidLine { line_number: 1, problem: :bad_kind }
expect parse("running a") fails InvalidLine { line_number: 1, problem: :bad_kind }
expect parse("disk 0") fails InvalidLine { line_number: 1, problem: :bad_name }
expect parse("disk ext4_*") fails InvalidLine { line_number: 1, problem: :bad_name }
expect parse("disk a\npipe a") fails InvalidLine { line_number: 2, problem: :repeated_name }

test "any text is a table or is refused by a line that it has" (text: Text) {
  _ = parse(text) catch e {
    expect 1 <= e.line_number <= text.lines().size
    return
  }
}
