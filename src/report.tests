import ./sample { Sample, State, Thread }
import ./scenes {
  asleep, asleep_on, on_child, on_disk, on_file_lock, on_futex, on_pipe, on_socket, on_timer,
  process, running, span,
}
import ./targets { Target }

fn printed(samples: [Sample], shows_targets: Bool = false, min_permille: Size = 0) -> Text {
  names = waits.parse(waits.built_in_text + "network on_the_wire")
  render(profile.build(samples, names), samples.size, names, shows_targets, min_permille)
}

test "a profile is a tree, and then the totals by kind" {
  shell = process("mail.sh", [asleep(1, on_child)])
  samples = [
    span(100_000, []),
    span(400_000, [process("mail.sh", [running(1)])]),
    span(6_000_000, [shell, process("sleep", [asleep(2, on_timer)], parent: 0)]),
    span(2_000_000, [shell, process("send", [asleep(3, "wait_woken")], parent: 0)]),
    span(1_000_000, [shell, process("send", [asleep(3, none)], parent: 0)]),
    span(500_000, [shell, process("send", [asleep(3, on_disk)], parent: 0)]),
  ]

  expect printed(samples) == """
    Elapsed: 10.00s, from 6 samples

    By program:
     99.0%      9.90s  mail.sh
     60.0%      6.00s  ├─ sleep
     60.0%      6.00s  │  └─ [timer] hrtimer_nanosleep
     35.0%      3.50s  ├─ send
     30.0%      3.00s  │  ├─ [unknown]
     20.0%      2.00s  │  │  ├─ wait_woken (often the network or a terminal)
     10.0%      1.00s  │  │  └─ (name hidden)
      5.0%      0.50s  │  └─ [disk] submit_bio_wait
      4.0%      0.40s  └─ [running]
      1.0%      0.10s  (not sampled)

    By kind of wait:
     60.0%      6.00s  [timer]
     31.0%      3.10s  [unknown]
      5.0%      0.50s  [disk]
      4.0%      0.40s  [running]

    """
}

test "spare threads are folded into their program's line" {
  pool = [asleep(1, on_child), asleep(2, on_futex), asleep(3, on_pipe), asleep(4, on_futex)]
  child = process("cat", [running(5)], parent: 0)
  text = printed([span(5, [process("app", pool[..2])]), span(95, [process("app", pool), child])])
  expect text.contains("s  app  (+ 3 spare threads: 1 pipe, 2 lock)\n")
  expect text.contains("─ cat\n") and not text.contains("[lock]") and not text.contains("[pipe]")
}

test "a program's name can't add a line or control the terminal" {
  text = printed([span(10, [process("a\nb\u{1b}[2J", [running(1)])])])
  expect text.contains("a\u{fffd}b\u{fffd}[2J\n")
}

expect printed([span(0, [])]).starts_with("Elapsed: 0.00s, from 1 sample\n")

// A printed line, without its joints. Its numbers are in units of their last digits.
data Row { depth: Int, amount: Amount, label: Text }

fn row_on(line: Str) -> Row {
  numbers =
    line.words().filter_map(word => word.trim_chars(ascii_set("%s")).replace(".", "").to_int())
  drawing = line.cut_text("s  ").1 else panic("a label follows the numbers")
  bare = drawing.replace("│", " ").replace("├─", "  ").replace("└─", "  ")
  label = bare.trim_start()
  amount = Amount { permille: numbers[0], centiseconds: numbers[1] }
  Row { depth: (bare.size - label.size) / 3, amount, label }
}

const by_program = 1
const by_kind = 2

// Returns the lines of one of a report's two trees, without its heading.
fn tree_in(text: Str, section: Size) -> List<Str> {
  copy text.split_text("\n\n").list()[section].lines()[1..]
}

fn rows_in(text: Str, section: Size) -> List<Row> { tree_in(text, section).map(row_on) }

fn rows_below(rows: [Row], at: Size) -> [Row] {
  later = rows[at + 1..]
  later[..later.find_where(row => row.depth <= rows[at].depth) else later.size]
}

fn total_of(rows: [Row]) -> Amount {
  Amount {
    permille: rows.sum(row => row.amount.permille),
    centiseconds: rows.sum(row => row.amount.centiseconds),
  }
}

// Returns each row's numbers by its path, such as "ann/bob/[disk]".
fn amounts_by_path(rows: [Row]) -> Map<Text, Amount> {
  var path = List<Text>(), amounts = Map<Text, Amount>()
  for row in rows {
    path.truncate(row.depth)
    path.push(row.label.words().first() else panic("each line has a label"))
    expect not amounts.has(path.join("/"))
    amounts[path.join("/")] = row.amount
  }

  amounts
}

type Name = ann | bob | cy
data Drawn { name: Name, routine: u8, micros: u32 }

test "the printed lines add up, and each program gets its own time" (drawn: List<Drawn>) {
  routines = [on_child, on_disk, on_pipe, on_timer]
  var samples: List<Sample> = [span(1, [])]
  for next in drawn {
    samples.push(span(next.micros, [
      process(next.name.name, [asleep(1, routines[next.routine % 4])]),
    ]))
  }

  elapsed = samples.sum(interval => interval.micros)
  whole = Amount { permille: 1000, centiseconds: (elapsed + 5000) / 10_000 }
  text = printed(samples)
  tree = rows_in(text, by_program)
  expect total_of(tree.filter(row => row.depth == 0)) == whole
  expect total_of(tree.filter(row => row.label.contains("[") or row.label == "(not sampled)"))
    == whole
  expect total_of(rows_in(text, by_kind)) == whole

  for name in Name.all {
    micros = drawn.filter(next => next.name == name).sum(next => Int(next.micros))
    shown = total_of(tree.filter(row => row.label == name.name))
    expect (shown.permille * elapsed - micros * 1000).abs() < elapsed
  }
}

// The last of these programs sleeps, and each of the others waits for the next.
data Chain { names: Lineage, wait: Kind, micros: u32 }
type Lineage = List<Name> where 1 <= it.size <= 3

test "every line of the tree is in its place, with its own time" (chains: List<Chain>) {
  routines = Map.of_pairs([
    (Kind.disk, on_disk),
    (Kind.pipe, on_pipe),
    (Kind.timer, on_timer),
    (Kind.child, on_child),
    (Kind.lock, on_futex),
    (Kind.network, "on_the_wire"),
  ])
  var samples = List<Sample>(), expected = Map<Text, Int>(), expected_by_kind = Map<Text, Int>()
  for chain in chains {
    last = chain.names.size - 1
    micros = Int(chain.micros) + 1
    state: State = match chain.wait {
      :running => :running
      :stopped => :stopped
      else => :sleeping
    }

    samples.push(span(micros, List.filled_by(last + 1, at => {
      thread = if at < last {
        asleep(at, on_child)
      } else {
        Thread { id: at, state, routine: routines.get(chain.wait) }
      }

      process(chain.names[at].name, [thread], parent: Size.of(at - 1))
    })))

    var path: List<Text> = chain.names.map(name => copy name.name)
    path.dedup()
    path.push("[{chain.wait.name}]")
    for end in 1..=path.size { expected.get_or_insert(path[..end].join("/"), 0) += micros }
    expected_by_kind.get_or_insert("[{chain.wait.name}]", 0) += micros
  }

  elapsed = samples.sum(interval => interval.micros)
  text = printed(samples)
  for (section, times) in [(by_program, expected), (by_kind, expected_by_kind)] {
    shown = amounts_by_path(rows_in(text, section))
    expect Set.of(shown.keys()) == Set.of(times.keys())
    for path, amount in shown {
      // The elapsed time is rounded, and so is each level down to this line.
      roundings = path.count("/") + 2
      expect (amount.permille * elapsed - times[path] * 1000).abs() < roundings * elapsed
      expect (amount.centiseconds * 10_000 - times[path]).abs() < roundings * 10_000
    }
  }
}

fn wait_in(name: Str, micros: Size, routine: Str, target: Target?) -> Sample {
  span(micros, [process(name, [asleep_on(1, routine, target)])])
}

test "each kind branches into its targets, summed over all programs" {
  samples = [
    wait_in("send", 150_000, on_timer, none),
    wait_in("send", 30_000, "on_the_wire", none),
    wait_in("fetch", 690_000, "do_sys_poll", :sockets(["[2001:db8::5]:443"])),
    wait_in("fetch", 600_000, "do_sys_poll", :sockets(["192.0.2.7:25"])),
    wait_in("send", 1_200_000, on_socket, :sockets(["192.0.2.7:25"])),
    wait_in("send", 330_000, on_file_lock, :locked_file("/srv/club/list.lock")),
  ]

  expect printed(samples, shows_targets: true).cut_text("By kind of wait:\n").1 == """
     84.0%      2.52s  [network]
     60.0%      1.80s  ├─ 192.0.2.7:25
     23.0%      0.69s  ├─ [2001:db8::5]:443
      1.0%      0.03s  └─ (not identified)
     11.0%      0.33s  [lock]
     11.0%      0.33s  └─ /srv/club/list.lock
      5.0%      0.15s  [timer]

    """
}

test "time that wasn't sampled isn't identified" {
  samples = [span(750_000, []), wait_in("app", 250_000, "do_select", :sockets_or_else(["port 80"]))]
  expect printed(samples, shows_targets: true).ends_with("""
    100.0%      1.00s  [unknown]
     75.0%      0.75s  ├─ (not identified)
     25.0%      0.25s  └─ port 80 or something else

    """)
}

test "a target that got no time adds no lines" {
  samples = [wait_in("app", 0, on_disk, :used_file("/list")), wait_in("app", 9, on_disk, none)]
  expect printed(samples, shows_targets: true) == printed(samples)
}

test "an idle thread that counts for several names all of their servers" {
  (ports, target): (List<Int>, Str) = each(
    ([2526, 2525], "127.0.0.1:2525, 127.0.0.1:2526"),
    ([2526, 2526, 2526, 2525], "127.0.0.1:2525, 127.0.0.1:2526"),
    ([2525, 2526, 2527, 2528], "many peers"),
  )
  readers = List.filled_by(ports.size, at => {
    asleep_on(2 + at, on_socket, :sockets(["127.0.0.1:{ports[at]}"]))
  })

  text = printed([span(3_000_000, [process("app", [asleep(1, on_futex)] + readers)])], true)
  expect text.ends_with("100.0%      3.00s  [network]\n100.0%      3.00s  └─ {target}\n")
}

// A thread that sleeps for the whole run, on these ports and perhaps on something else.
data Sleeper { routine: SocketRoutine, ports: Ports, has_others: Bool }
type Ports = List<u8> where it.size <= 4
type Sleepers = List<Sleeper> where 1 <= it.size <= 6
type SocketRoutine = wait_woken | do_select | on_the_wire

fn Sleeper.peers(self) -> List<Text> { @ports.map(port => "port {port % 6}") }

fn Sleeper.is_on_network(self) -> Bool {
  @routine == :on_the_wire or (@ports.size > 0 and not @has_others)
}

fn Sleeper.thread(self, id: Int) -> Thread {
  names = targets.condensed(@peers())
  target: Target = if @has_others { :sockets_or_else(names) } else { :sockets(names) }
  asleep_on(id, @routine.name, if @ports.is_empty() { none } else { target })
}

// A plain model of the target of a thread that counts for all of these: their different peers in
// order, or "many peers" above three. One whose target has no place under its kind adds nothing.
fn joint_target(sleepers: [Sleeper]) -> Text? {
  named =
    sleepers.filter(one => one.ports.size > 0 and not (one.has_others and one.is_on_network()))
  var names = named.flat_map(one => one.peers()).sorted()
  names.dedup()
  if names.is_empty() { return none }
  target = if names.size > 3 { "many peers" } else { names.join(", ") }
  if named.any(one => one.has_others) { "{target} or something else" } else { target }
}

fn targets_in(text: Str) -> Set<Text> {
  rows = rows_in(text, by_kind).filter(row => row.depth == 1)
  Set.of(rows.map(row => copy row.label).filter(label => label != "(not identified)"))
}

test "idle threads' targets are joined by routine and kind, unless a thread is working" (
  sleepers: Sleepers,
) {
  idle = List.filled_by(sleepers.size, at => sleepers[at].thread(2 + at))
  expected = SocketRoutine.all.filter_map(routine => {
    group = sleepers.filter(one => one.routine == routine)
    is_network = (try group.first()).is_on_network()
    joint_target(group.filter(one => one.is_on_network() == is_network))
  })

  samples = [span(1_000_000, [process("app", [asleep(1, on_futex)] + idle)])]
  text = printed(samples, shows_targets: true)
  expect targets_in(text) == Set.of(expected)
  expect text.lines()
      .filter(line => not targets_in(text).any(target => line.ends_with(target)))
      .filter(line => not line.ends_with("(not identified)"))
    == printed(samples).lines()

  worker = asleep_on(1, on_socket, :sockets(["192.0.2.7:25"]))
  busy = [span(1_000_000, [process("app", [worker] + idle)])]
  expect targets_in(printed(busy, shows_targets: true)).keys() == ["192.0.2.7:25"]
}

test "a file's name can't add a line or control the terminal" {
  text = printed([wait_in("app", 10, on_disk, :used_file("/a\nb\u{1b}[2J"))], shows_targets: true)
  expect text.ends_with("└─ /a\u{fffd}b\u{fffd}[2J\n")
}

// Lengths are 0 to 3 of a unit, so that ties are common.
data Targeted { name: Name, is_on_disk: Bool, file: Name?, units: u8 }

test "a kind's targets add up to its line, and move no other" (drawn: List<Targeted>, unit: u32) {
  var samples = List<Sample>(), unnamed = List<Sample>(), expected = Map<Text, Int>()
  for next in drawn {
    micros = Int(next.units % 4) * Int(unit)
    (kind, routine) = if next.is_on_disk { ("disk", on_disk) } else { ("lock", on_file_lock) }
    target = next.file.map(file => {
      if next.is_on_disk { Target.used_file(file.name) } else { Target.locked_file(file.name) }
    })

    samples.push(wait_in(next.name.name, micros, routine, target))
    unnamed.push(wait_in(next.name.name, micros, routine, none))
    if micros > 0 and next.file is some(file) {
      expected.get_or_insert("[{kind}]/{file.name}", 0) += micros
    }
  }

  text = printed(samples, shows_targets: true)
  kind_lines = tree_in(text, by_kind).filter(line => not line.contains("─")).map(line => "{line}\n")
  above = text.cut_text("By kind of wait:\n").0
  expect "{above}By kind of wait:\n{kind_lines.join("")}" == printed(unnamed)
  expect printed(samples) == printed(unnamed)

  elapsed = samples.sum(interval => interval.micros)
  rows = rows_in(text, by_kind)
  shown = amounts_by_path(rows)
  for path, micros in expected {
    expect (shown[path].permille * elapsed - micros * 1000).abs() < 2 * elapsed
  }

  for at, kind in rows {
    if kind.depth > 0 { continue }
    below = rows_below(rows, at)
    expect below.is_empty() == not expected.any((path, _) => path.starts_with(kind.label))
    if below.size > 0 { expect total_of(below) == kind.amount }
  }
}

test "small lines are left out, and the line above still counts their time" {
  shell = process("mail.sh", [asleep(1, on_child)])
  sweeper = process("sweeper", [asleep(4, on_child)], parent: 0)
  spare = asleep(3, on_futex)
  samples = [
    span(100_000, []),
    span(400_000, [process("mail.sh", [running(1)])]),
    span(7_000_000, [shell, process("send", [asleep(2, "wait_woken"), spare], parent: 0)]),
    span(900_000, [shell, process("send", [asleep(2, none), spare], parent: 0)]),
    span(1_000_000, [shell, process("send", [asleep(2, on_disk), spare], parent: 0)]),
    span(600_000, [shell, sweeper, process("helper", [asleep(5, on_timer)], parent: 1)]),
  ]

  expect printed(samples, min_permille: 100) == """
    Elapsed: 10.00s, from 6 samples

    By program:
     99.0%      9.90s  mail.sh
     89.0%      8.90s  └─ send  (+ 1 spare thread: 1 lock)
     79.0%      7.90s     ├─ [unknown]
     70.0%      7.00s     │  └─ wait_woken (often the network or a terminal)
     10.0%      1.00s     └─ [disk] submit_bio_wait
      1.0%      0.10s  (1 small line)

    By kind of wait:
     80.0%      8.00s  [unknown]
     10.0%      1.00s  [disk]
     10.0%      1.00s  (2 small lines)

    """
}

test "200 small targets take one line, so that their kind still adds up" {
  var samples =
    List.filled_by(200, at => wait_in("send", 30_000, on_socket, :sockets(["port {at}"])))
  samples.push(wait_in("send", 4_000_000, on_socket, :sockets(["192.0.2.7:25"])))
  expect printed(samples, shows_targets: true, min_permille: 10).ends_with("""
    By kind of wait:
    100.0%     10.00s  [network]
     40.0%      4.00s  ├─ 192.0.2.7:25
     60.0%      6.00s  └─ (200 small lines)

    """)
}

test "a line is small by the percentage that it shows, wherever it comes" {
  samples = Name.all.map(name => wait_in(name.name, 1_000_000, on_timer, none))
  expect printed(samples, min_permille: 333) == printed(samples)
  expect printed(samples, min_permille: 334).contains("""
    By program:
     33.4%      1.00s  bob
     33.4%      1.00s  └─ [timer] hrtimer_nanosleep
     66.6%      2.00s  (2 small lines)

    """)
}

test "small lines that show no time leave no line behind" {
  (micros, ending) = each(
    (4_000, "100.0%    100.00s  [timer]\n"),
    (10_000, "100.0%    100.00s  [timer]\n  0.0%      0.01s  (1 small line)\n"),
  )
  samples = [wait_in("app", 100_000_000, on_timer, none), wait_in("app", micros, on_disk, none)]
  expect printed(samples, min_permille: 1).ends_with(ending)
}

// Whether the branch at this depth has another line among the rows that follow.
fn goes_on(later: [Row], depth: Int) -> Bool {
  later.first_where(row => row.depth <= depth)?.depth == depth
}

fn redrawn(rows: [Row]) -> List<Text> {
  List.filled_by(rows.size, at => {
    row = rows[at]
    var joints = ""
    for depth in 1..=row.depth {
      joints.add(match (depth == row.depth, goes_on(rows[at + 1..], depth)) {
        (true, true) => "├─ "
        (true, false) => "└─ "
        (false, true) => "│  "
        (false, false) => "   "
      })
    }

    "{row.amount.text()}  {joints}{row.label}"
  })
}

// Lengths are 0 to 3 of a unit, so that ties are common, and some are far shorter than the rest.
data Stretch { names: Lineage, wait: u8, file: Name?, units: u8, is_brief: Bool }

fn Stretch.sample(self, unit: u32) -> Sample {
  micros = Int(@units % 4) * Int(unit) / if @is_brief { 500 } else { 1 }
  routines: List<Str?> = [on_disk, "io_schedule", on_timer, "nap", none]
  if @wait % 6 == 5 { return span(micros, []) }
  last = asleep_on(9, routines[@wait % 6], @file.map(file => Target.used_file(file.name)))
  span(micros, List.filled_by(@names.size, at => {
    thread = if at < @names.size - 1 { asleep(at, on_child) } else { copy last }
    process(@names[at].name, [thread], parent: Size.of(at - 1))
  }))
}

test "only the small lines go, and the sums and joints still fit" (
  drawn: List<Stretch>,
  unit: u32,
  pick: u16,
) {
  samples = drawn.map(next => next.sample(unit))
  shows_targets = each(false, true)
  full = printed(samples, shows_targets)

  // The least is just what some line shows, or just above that.
  shown = (rows_in(full, by_program) + rows_in(full, by_kind)).map(row => row.amount.permille)
  picked = if shown.is_empty() { 0 } else { shown[Int(pick) % shown.size] }
  least = picked + each(0, 1)
  text = printed(samples, shows_targets, min_permille: least)
  sections = text.split_text("\n\n").list()
  expect sections.size == 3 and sections[0] == full.cut_text("\n\n").0

  for section in [by_program, by_kind] {
    all_rows = rows_in(full, section)
    rows = rows_in(text, section)
    expect rows.filter(row => not row.label.contains("small line"))
      == all_rows.filter(row => row.amount.permille >= least)
    expect tree_in(text, section).join("\n") == redrawn(rows).join("\n")
    expect total_of(rows.filter(row => row.depth == 0))
      == total_of(all_rows.filter(row => row.depth == 0))

    for at, row in rows {
      if row.label.contains("small line") {
        expect row.depth == 0 or section == by_kind
        expect not goes_on(rows[at + 1..], row.depth) and row.amount != total_of([])
      }

      // Only a disk has targets here.
      if section == by_kind and row.label == "[disk]" and all_rows.any(other => other.depth == 1) {
        expect total_of(rows_below(rows, at)) == row.amount
      }
    }
  }
}
