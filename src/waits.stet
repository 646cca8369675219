// The table that sorts the names of kernel routines into kinds of wait.

pub const built_in_text: Str = embed "waits.txt"

// What a thread's time is spent on. The last two come from its state, and not from the table.
pub table Kind | can_be_listed: Bool = true {
  disk
  pipe
  lock
  timer
  child
  network
  unknown
  running      | false
  stopped      | false
}

pub data Entry {
  kind: Kind,
  remark: Text = "",
  is_parking: Bool = false,  // it's a lock in which threads also wait to be given work
} where kind == :lock or not is_parking

pub type Table { entries: Map<Text, Entry> }

pub table Problem | message: Str {
  not_two_words   | "expected a kind and a routine's name"
  bad_kind        | "the kind has to be disk, pipe, lock, parking, timer, child, network or unknown"
  bad_name        | "a name has only letters, digits and underscores, and doesn't begin with a digit"
  repeated_name   | "this routine is already listed"
}

pub data InvalidLine { line_number: Int, problem: Problem }

// This also keeps out "0", which the kernel gives in place of a name that it hides.
fn is_routine_name(word: Str) -> Bool {
  first = word.get(0) else return false
  not first.is_digit() and word.bytes.all(c => c.is_letter() or c.is_digit() or c == '_')
}

fn Table.add_line(edit self, line: Str) {
  (rule, remark) = line.cut('#')
  if rule.is_blank() { return }
  [label, name] = rule.words().list() else fail Problem.not_two_words
  is_parking = label == "parking"
  kind = if is_parking { Kind.lock } else { Kind.from_name(label) else fail Problem.bad_kind }
  if not kind.can_be_listed { fail Problem.bad_kind }
  if not is_routine_name(name) { fail Problem.bad_name }
  if @entries.has(name) { fail Problem.repeated_name }
  @entries[name] = Entry { kind, remark: (remark else "").trim(), is_parking }
}

pub fn parse(text: Str) -> Table {
  var parsed = Table { entries: Map() }
  for index, line in text.trim_prefix("\u{feff}").lines() {
    parsed.add_line(line) catch problem { fail InvalidLine { line_number: index + 1, problem } }
  }

  parsed
}

pub fn built_in() -> Table {
  parse(built_in_text) catch _ { panic("the built-in table is valid") }
}

pub fn Table.lists(self, routine: Str) -> Bool { @entries.has(routine) }

pub spec fn Table.kind_of(self, routine: Text?) -> Kind {
  if routine is some(name) and @lists(name) { @entries[name].kind } else { :unknown }
}

// `routine` is none if the kernel hid the name.
pub fn Table.look_up(self, routine: Str?) -> Entry {
  // A hidden or unfamiliar name is never guessed at, and a listed one gets the table's kind.
  claim if routine is some(name) and @lists(name) {
    result == @entries[name]
  } else {
    result.kind == :unknown and not result.is_parking
  }

  name = routine else return Entry { kind: :unknown }
  @entries.get(name) else Entry { kind: :unknown }
}
