// Works out which assignments each read of a variable can see (its reaching definitions). The
// caller walks the code in the order that it runs, and reports its reads, writes and jumps.
import graph { Dominators, Graph }
import ./ancestors { Forest }
import ./syntax { Variable }

// A value, such as an expression's, as numbered in the graph of values.
pub type Node = Size

// Code that runs straight through, with no jump into it or out of it.
type Stretch {
  follows: List<StretchId>,
  starts_function: Bool = false,
  last_writes: Map<Variable, Node> = Map(),
  // For a catch or a finally, the writes after any of which it may be entered.
  interrupted_writes: Map<Variable, List<Node>> = Map(),
  // For the top of a loop, the variables that the loop writes.
  loop_writes: Set<Variable> = Set(),
}

pub type StretchId = index of Tracker.stretches

type Write { variable: Variable, node: Node, stretch: StretchId }
type Read { variable: Variable, node: Node, stretch: StretchId, write_in_stretch: Node? }

pub type Tracker { stretches: List<Stretch> = [], reads: List<Read> = [], writes: List<Write> = [] }

pub fn Tracker.new() -> Tracker { Tracker {} }

pub fn Tracker.here(self) -> StretchId { StretchId(@stretches.size - 1) }

pub fn Tracker.start_function(edit self) {
  @stretches.push(Stretch { follows: [], starts_function: true })
}

// Starts code that runs after any one of these. With none, it's never reached.
pub fn Tracker.start_after(edit self, take follows: List<StretchId>) {
  @stretches.push(Stretch { follows })
}

// Ends a loop. Loops have to nest, and be entered only at their start.
pub fn Tracker.jump_back_to(edit self, start: StretchId) {
  @stretches[start].follows.push(@here())
  first = @writes.partition_point(write => write.stretch < start)
  @stretches[start].loop_writes = Set.of(@writes[first..].map(write => write.variable))
}

pub type Attempt { before: StretchId, first_write: Size }

pub fn Tracker.start_attempt(edit self) -> Attempt {
  attempt = Attempt { before: @here(), first_write: @writes.size }
  @start_after([attempt.before])
  attempt
}

// Starts code that can be entered from any point since the attempt began.
pub fn Tracker.start_handler(edit self, attempt: Attempt) {
  var handler = Stretch { follows: [attempt.before] }
  for write in @writes[attempt.first_write..] {
    handler.interrupted_writes.get_or_insert(write.variable, []).push(write.node)
  }

  @stretches.push(handler)
}

pub fn Tracker.write(edit self, variable: Variable, node: Node) {
  @stretches[@here()].last_writes[variable] = node
  @writes.push(Write { variable, node, stretch: @here() })
}

pub fn Tracker.read(edit self, variable: Variable, node: Node) {
  stretch = @here()
  @reads.push(Read { variable, node, stretch, write_in_stretch: stretch.last_writes.get(variable) })
}

// Each copy is from a value to one that may be the same. `interrupted` has the writes that may be
// read by way of a catch or a finally, whatever comes after them.
pub data Links { copies: List<(Node, Node)> = [], node_count: Size, interrupted: Set<Node> = Set() }

// Links writes to reads, through new nodes that are numbered from `node_count`. A read that may
// come before any write is linked to `unknown`. A shared variable can change during any call, so
// each of its reads sees all of its writes.
pub fn Tracker.link(self, shared: Set<Variable>, unknown: Node, node_count: Size) -> Links {
  var linker = Linker { links: Links { node_count }, unknown, shortcuts: @shortcuts() }
  for write in @writes {
    if shared.has(write.variable) {
      linker.add_copy(write.node, linker.merge(write.variable, none))
    }
  }

  for use in @reads {
    source = if shared.has(use.variable) {
      linker.merge(use.variable, none)
    } else {
      use.write_in_stretch else @at_start(edit linker, use.variable, use.stretch)
    }

    linker.add_copy(source, use.node)
  }

  while linker.unlinked.pop() is some((merge, node)) { @link_merge(edit linker, merge, node) }
  take linker.links
}

// What lets a search skip the code that doesn't write its variable. Going back a stretch at a time
// would find the same, but take a node for each pair of a variable and a stretch.
type Shortcuts {
  dominators: Dominators,
  tree: Forest,                        // of the dominators
  changes: Map<Variable, List<Size>>,  // the stretches that it may change in or on the way into
}

fn Tracker.shortcuts(self) -> Shortcuts {
  dominators = @dominators()
  var tree = Forest.new(), changes = Map<Variable, List<Size>>()
  for index, stretch in @stretches {
    tree.add(if stretch.starts_function { none } else { dominators.immediate_dominator(index) })
    for variable in stretch.last_writes.keys()
        + stretch.interrupted_writes.keys()
        + stretch.loop_writes.keys() {
      changes.get_or_insert(variable, []).push(index)
    }
  }

  Shortcuts { dominators, tree, changes }
}

fn Tracker.dominators(self) -> Dominators {
  caller = @stretches.size
  var jumps = List<(Int, Int)>()
  for index, stretch in @stretches {
    if stretch.starts_function { jumps.push((caller, index)) }
    for earlier in stretch.follows { jumps.push((Int(earlier), index)) }
  }

  control = Graph.from_edges(caller + 1, jumps) else panic("each jump is between two stretches")
  control.dominators(caller)
}

// All that a variable may hold at the start of a stretch, or with none, at any time.
type Merge { variable: Variable, stretch: StretchId? }

type Linker {
  links: Links,
  unknown: Node,
  shortcuts: Shortcuts,
  merges: Map<Merge, Node> = Map(),
  unlinked: List<(Merge, Node)> = [],
}

fn Linker.add_copy(edit self, from: Node, to: Node) { @links.copies.push((from, to)) }

fn Linker.merge(edit self, variable: Variable, stretch: StretchId?) -> Node {
  merge = Merge { variable, stretch }
  if @merges.get(merge) is some(known) { return known }
  node = @links.node_count
  @links.node_count += 1
  @merges[merge] = node
  @unlinked.push((merge, node))
  node
}

fn Tracker.link_merge(self, edit linker: Linker, merge: Merge, node: Node) {
  stretch = merge.stretch else return linker.add_copy(linker.unknown, node)
  if stretch.starts_function { linker.add_copy(linker.unknown, node) }
  for earlier in stretch.follows {
    source = @at_end(edit linker, merge.variable, earlier)
    linker.add_copy(source, node)
  }

  if stretch.interrupted_writes.get(merge.variable) is some(writes) {
    for write in writes { linker.add_copy(write, node) }
    linker.links.interrupted.extend(writes)
  }
}

// Returns the node for a variable's value at the start of a stretch. That's its value at any point
// since its last change that every way here passes.
fn Tracker.at_start(self, edit linker: Linker, variable: Variable, stretch: StretchId) -> Node {
  if stretch.loop_writes.has(variable) or stretch.interrupted_writes.has(variable) {
    return linker.merge(variable, stretch)
  }

  var unchanged_from: Size = 0
  if linker.shortcuts.last_change(variable, before: Int(stretch)) is some(change) {
    if linker.shortcuts.dominators.dominates(change, Int(stretch)) {
      return @at_end(edit linker, variable, StretchId(change))
    }

    unchanged_from = change + 1
  }

  linker.merge(variable, StretchId(linker.shortcuts.tree.farthest(Int(stretch), unchanged_from)))
}

fn Tracker.at_end(self, edit linker: Linker, variable: Variable, stretch: StretchId) -> Node {
  stretch.last_writes.get(variable) else @at_start(edit linker, variable, stretch)
}

fn Shortcuts.last_change(self, variable: Variable, before: Size) -> Size? {
  changes = try @changes.get(variable)
  changes[..changes.partition_point(change => change < before)].last()
}
