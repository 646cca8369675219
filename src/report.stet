// Prints a profile as a tree.
import printf
import ./profile { Place, Profile }
import ./sample { Subject }
import ./shares
import ./waits { Kind, Table }

type Label =
  | program(name: Text, spare: List<Kind>)
  | kind(Kind)
  | routine(Text?)
  | target(Subject?)
  | not_sampled

// Spare threads take no time, but their kinds are named in case one of them was the real wait.
fn folded(spare: [Kind]) -> Text {
  counts = Kind.all
    .filter(kind => spare.has(kind))
    .map(kind => "{spare.count(of => of == kind).with_commas()} {kind.name}")
  "(+ {spare.size.with_noun("spare thread", "spare threads")}: {counts.join(", ")})"
}

fn Label.text(self, names: Table) -> Text {
  text = match self {
    :program(name, spare) => if spare.is_empty() { copy name } else { "{name}  {folded(spare)}" }
    :kind(kind) => "[{kind.name}]"
    :routine(none) => "(name hidden)"
    :routine(some(name)) => {
      remark = names.look_up(name).remark
      if remark.is_empty() { copy name } else { "{name} ({remark})" }
    }
    :target(none) => "(not identified)"
    :target(some(:sockets(name) | :locked_file(name) | :used_file(name))) => copy name
    :target(some(:sockets_or_else(name))) => "{name} or something else"
    :not_sampled => "(not sampled)"
  }

  printf.replace_control_chars(text)
}

data Leaf { path: List<Label>, micros: Size }
data Node { label: Label, micros: Size, children: List<Node> }

fn path_to(place: Place, spare: Map<List<Text>, List<Kind>>) -> List<Label> {
  if place.programs.is_empty() { return [:not_sampled] }
  var path = List<Label>()
  for at, name in place.programs {
    path.push(:program(name, spare.get(place.programs[..at + 1]) else []))
  }

  path.push(:kind(place.wait.kind))
  if place.wait.kind is not :running | :stopped { path.push(:routine(place.wait.routine)) }
  path
}

// A kind with no target at all has no lines below it.
fn leaves_by_target(times: Map<Place, Size>) -> List<Leaf> {
  named = times.filter((place, micros) => place.wait.target is not none and micros > 0)
  kinds = Set.of(named.map((place, _) => place.wait.kind))
  times.map((place, micros) => {
    var path: List<Label> = [:kind(place.wait.kind)]
    if kinds.has(place.wait.kind) { path.push(:target(place.wait.target)) }
    Leaf { path, micros }
  })
}

// Returns the nodes at `depth` above these leaves, largest first. Ties are in the order of their
// first leaves, even ones with no time, so dividing a leaf by its targets moves no line.
fn branches(take leaves: List<Leaf>, depth: Size) -> List<Node> {
  var groups = Map<Label, List<Leaf>>()
  for leaf in take leaves {
    if depth < leaf.path.size {
      label = copy leaf.path[depth]
      groups.get_or_insert(label, []).push(leaf)
    }
  }

  var nodes = List<Node>()
  for label, group in take groups {
    micros = group.sum(leaf => leaf.micros)
    if micros > 0 {
      nodes.push(Node { label, micros, children: branches(group, depth + 1) })
    }
  }

  nodes.sort_by(node => -node.micros)
  nodes
}

// The two numbers that a line prints, in units of their last digits.
data Amount { permille: Size, centiseconds: Size }

fn Amount.text(self) -> Text {
  percent = "{@permille / 10}.{@permille % 10}%"
  "{percent.pad_start(6)} {seconds(@centiseconds).pad_start(10)}"
}

fn seconds(centiseconds: Size) -> Text {
  "{centiseconds / 100}.{(centiseconds % 100).zero_pad(2)}s"
}

// Rounding each line by itself would give lines that don't add up.
fn Amount.divide(self, nodes: [Node]) -> List<Amount> {
  require nodes.sum(node => node.micros) > 0
  claim result.size == nodes.size
  claim result.sum(part => part.permille) == @permille
  claim result.sum(part => part.centiseconds) == @centiseconds

  weights = nodes.map(node => node.micros)
  permilles = shares.apportion(@permille, weights)
  times = shares.apportion(@centiseconds, weights)
  List.filled_by(nodes.size, at => Amount { permille: permilles[at], centiseconds: times[at] })
}

// `indent` is none at the top level, whose lines aren't joined.
fn draw(nodes: [Node], whole: Amount, indent: Str?, names: Table) -> Text {
  if nodes.is_empty() { return "" }
  var lines = ""
  for at, amount in whole.divide(nodes) {
    node = nodes[at]
    (joint, below) = match indent {
      none => ("", "")
      some(above) if at == nodes.size - 1 => ("{above}└─ ", "{above}   ")
      some(above) => ("{above}├─ ", "{above}│  ")
    }

    lines.add("{amount.text()}  {joint}{node.label.text(names)}")
    if node.children is [only] and only.label is :routine(_) {
      lines.add(" {only.label.text(names)}\n")
    } else {
      lines.add("\n{draw(node.children, amount, below, names)}")
    }
  }

  lines
}

pub fn render(measured: Profile, sample_count: Size, names: Table, shows_targets: Bool) -> Text {
  times = measured.micros_by_place
  whole = Amount { permille: 1000, centiseconds: (times.values().sum() + 5000) / 10_000 }
  spare = measured.spare_threads()
  by_program = times.map((place, micros) => Leaf { path: path_to(place, spare), micros })
  by_kind = if shows_targets {
    leaves_by_target(times)
  } else {
    times.map((place, micros) => Leaf { path: [:kind(place.wait.kind)], micros })
  }

  "Elapsed: {seconds(whole.centiseconds)}, from {sample_count.with_noun("sample", "samples")}\n"
    + "\nBy program:\n{draw(branches(by_program, 0), whole, none, names)}"
    + "\nBy kind of wait:\n{draw(branches(by_kind, 0), whole, none, names)}"
}
