// Prints a profile as a tree.
import printf
import ./profile { Place, Profile }
import ./shares
import ./waits { Kind, Table }

type Label =
  | program(name: Text, spare: List<Kind>)
  | kind(Kind)
  | routine(Text?)
  | target(Text?)
  | not_sampled

// Spare threads take no time, but their kinds are named in case one of them was the real wait.
fn folded(spare: [Kind]) -> Text {
  counts = Kind.all
    .filter(kind => spare.has(kind))
    .map(kind => "{spare.count(of => of == kind).with_commas()} {kind.name}")
  "(+ {spare.size.with_noun("spare thread", "spare threads")}: {counts.join(", ")})"
}

fn Label.text(self, names: Table) -> Text {
  text = match self {
    :program(name, spare) => if spare.is_empty() { copy name } else { "{name}  {folded(spare)}" }
    :kind(kind) => "[{kind.name}]"
    :routine(none) => "(name hidden)"
    :routine(some(name)) => {
      remark = names.look_up(name).remark
      if remark.is_empty() { copy name } else { "{name} ({remark})" }
    }
    :target(none) => "(not identified)"
    :target(some(name)) => copy name
    :not_sampled => "(not sampled)"
  }

  printf.replace_control_chars(text)
}

data Leaf { path: List<Label>, micros: Size }
data Node { label: Label, micros: Size, children: List<Node> }

fn path_to(place: Place, spare: Map<List<Text>, List<Kind>>) -> List<Label> {
  if place.programs.is_empty() { return [:not_sampled] }
  var path = List<Label>()
  for at, name in place.programs {
    path.push(:program(name, spare.get(place.programs[..at + 1]) else []))
  }

  path.push(:kind(place.wait.kind))
  if place.wait.kind is not :running | :stopped { path.push(:routine(place.wait.routine)) }
  path
}

// A kind with no target at all has no lines below it.
fn leaves_by_target(times: Map<Place, Size>) -> List<Leaf> {
  named = times.filter((place, micros) => place.wait.target is not none and micros > 0)
  kinds = Set.of(named.map((place, _) => place.wait.kind))
  times.map((place, micros) => {
    var path: List<Label> = [:kind(place.wait.kind)]
    if kinds.has(place.wait.kind) {
      path.push(:target(place.wait.target.map(target => target.wording())))
    }

    Leaf { path, micros }
  })
}

// Returns the nodes at `depth` above these leaves, largest first. Ties are in the order of their
// first leaves, even ones with no time, so dividing a leaf by its targets moves no line.
fn branches(take leaves: List<Leaf>, depth: Size) -> List<Node> {
  var groups = Map<Label, List<Leaf>>()
  for leaf in take leaves {
    if depth < leaf.path.size {
      label = copy leaf.path[depth]
      groups.get_or_insert(label, []).push(leaf)
    }
  }

  var nodes = List<Node>()
  for label, group in take groups {
    micros = group.sum(leaf => leaf.micros)
    if micros > 0 {
      nodes.push(Node { label, micros, children: branches(group, depth + 1) })
    }
  }

  nodes.sort_by(node => -node.micros)
  nodes
}

// The two numbers that a line prints, in units of their last digits.
data Amount { permille: Size, centiseconds: Size }

fn Amount.text(self) -> Text {
  percent = "{@permille / 10}.{@permille % 10}%"
  "{percent.pad_start(6)} {seconds(@centiseconds).pad_start(10)}"
}

fn seconds(centiseconds: Size) -> Text {
  "{centiseconds / 100}.{(centiseconds % 100).zero_pad(2)}s"
}

// Rounding each line by itself would give lines that don't add up.
fn Amount.divide(self, nodes: [Node]) -> List<Amount> {
  require nodes.sum(node => node.micros) > 0
  claim result.size == nodes.size
  claim result.sum(part => part.permille) == @permille
  claim result.sum(part => part.centiseconds) == @centiseconds

  // So all that's below a small line is small too.
  claim every part in result { part.permille <= @permille }

  weights = nodes.map(node => node.micros)
  permilles = shares.apportion(@permille, weights)
  times = shares.apportion(@centiseconds, weights)
  List.filled_by(nodes.size, at => Amount { permille: permilles[at], centiseconds: times[at] })
}

// What a line stands for: the node at this position in its branch, or this many small ones.
type Content = node(Size) | small(Size)
data Line { content: Content, amount: Amount }

// The lines for those nodes before `end` that aren't small.
spec fn not_small(amounts: [Amount], end: Int, min_permille: Int) -> List<Line> {
  range_list(0, end)
    .filter(at => not (amounts[at].permille < min_permille))
    .map(at => Line { content: :node(at), amount: amounts[at] })
}

// Chooses a branch's lines, given each node's amount. If they have to add up, the small ones leave
// their sum behind.
fn lines_of(amounts: [Amount], min_permille: Size, must_add_up: Bool) -> List<Line> {
  // The nodes that are listed are just those that aren't small, in order, with their own numbers.
  claim result.filter(line => line.content is :node(_))
    == not_small(amounts, amounts.size, min_permille)

  // No time is lost or counted twice.
  claim if must_add_up {
    result.sum(line => line.amount.permille) == amounts.sum(part => part.permille)
      and result.sum(line => line.amount.centiseconds) == amounts.sum(part => part.centiseconds)
  }

  // No line is added unless it's needed.
  claim if not must_add_up or amounts.all(part => part.permille >= min_permille) {
    result.all(line => line.content is :node(_))
  }

  var lines = List<Line>(), left_out = Amount { permille: 0, centiseconds: 0 }
  for at, amount in amounts {
    invariant lines == not_small(amounts, at, min_permille)
    invariant lines.sum(line => line.amount.permille) + left_out.permille
      == amounts[..at].sum(part => part.permille)
    invariant lines.sum(line => line.amount.centiseconds) + left_out.centiseconds
      == amounts[..at].sum(part => part.centiseconds)

    if amount.permille >= min_permille {
      lines.push(Line { content: :node(at), amount })
    } else {
      left_out.permille += amount.permille
      left_out.centiseconds += amount.centiseconds
    }
  }

  if must_add_up and (left_out.permille > 0 or left_out.centiseconds > 0) {
    lines.push(Line { content: :small(amounts.size - lines.size), amount: left_out })
  }

  lines
}

// `indent` is none at the top level, whose lines aren't joined.
fn draw(nodes: [Node], whole: Amount, indent: Str?, names: Table, min_permille: Size) -> Text {
  if nodes.is_empty() { return "" }

  // The top level adds up to the elapsed time, and a kind's targets to its line.
  must_add_up = indent is none or nodes[0].label is :target(_)
  lines = lines_of(whole.divide(nodes), min_permille, must_add_up)
  var text = ""
  for at, line in lines {
    (joint, below) = match indent {
      none => ("", "")
      some(above) if at == lines.size - 1 => ("{above}└─ ", "{above}   ")
      some(above) => ("{above}├─ ", "{above}│  ")
    }

    text.add("{line.amount.text()}  {joint}")
    match line.content {
      :small(count) => text.add("({count.with_noun("small line", "small lines")})\n")
      :node(position) => {
        node = nodes[position]
        text.add(node.label.text(names))
        if node.children is [only] and only.label is :routine(_) {
          text.add(" {only.label.text(names)}\n")
        } else {
          text.add("\n{draw(node.children, line.amount, below, names, min_permille)}")
        }
      }
    }
  }

  text
}

// A line that would show less than `min_permille` is left out.
pub fn render(
  measured: Profile,
  sample_count: Size,
  names: Table,
  shows_targets: Bool,
  min_permille: Size,
) -> Text {
  times = measured.micros_by_place
  whole = Amount { permille: 1000, centiseconds: (times.values().sum() + 5000) / 10_000 }
  spare = measured.spare_threads()
  by_program = times.map((place, micros) => Leaf { path: path_to(place, spare), micros })
  by_kind = if shows_targets {
    leaves_by_target(times)
  } else {
    times.map((place, micros) => Leaf { path: [:kind(place.wait.kind)], micros })
  }

  "Elapsed: {seconds(whole.centiseconds)}, from {sample_count.with_noun("sample", "samples")}\n"
    + "\nBy program:\n{draw(branches(by_program, 0), whole, none, names, min_permille)}"
    + "\nBy kind of wait:\n{draw(branches(by_kind, 0), whole, none, names, min_permille)}"
}
