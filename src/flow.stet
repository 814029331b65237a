// The graph of where a program's values go. Each expression is the node with its own number.
import ./code_strings
import ./functions { Functions, Listing }
import ./reach
import ./slots { Slots }
import ./syntax {
  Assignment, BlockId, Branch, Case, ExprId, FileId, Function, Handler, Loop, Operator, Program,
  ScopeId, Statement, Variable,
}
import ./variables { Links, Node, StretchId, Tracker }
import ./globals

part flow_back_doors, flow_builtins, flow_expressions, flow_slots, flow_statements

pub type EdgeKind =
  | copied     // the same value
  | glued      // it becomes a piece of a longer text
  | contained  // it's put in a list or a record
  | derived    // it goes into something that we can't see through, and may come out
  | relayed    // it's put in a field or passed to a function, and comes out here

// The ways that a text becomes all or part of another value, by variables alone or by any route.
pub const direct: List<EdgeKind> = [:copied, :glued, :contained]
pub const direct_or_relayed: List<EdgeKind> = [:copied, :glued, :contained, :relayed]

pub data Edge { from: Node, to: Node, kind: EdgeKind }

// The uses that may depend on a string's exact text.
pub type UseKind =
  | compared
  | key
  | evaluated(code_strings.Runner)
  | inspected
  | computed
  | deleted
  | returned
  | stored
  | passed
  | translated

// A handover is how a listed function's body would get its argument to the screen or the log. It
// sets a named field, or calls a global function and ignores the result.
pub data Use { value: ExprId, kind: UseKind, is_handover: Bool = false }

pub data Flow {
  node_count: Size,
  unknown: Node,      // stands for any value that no assignment accounts for
  translation: Node,  // stands for a run of the translation call
  first_run: Node,
  shared: Set<Variable>,
  interrupted: Set<Node> = Set(),  // the assignments that a catch or a finally may let be read
  edges: List<Edge> = [],
  uses: List<Use> = [],
  displayed: List<Node> = [],
  translations: Set<ExprId> = Set(),  // the translation calls that are already in the sources
  // If there are back doors to variables, this has just the copies that are made without them.
  by_name: Frozen<Flow>? = none,
}

pub fn node(id: ExprId) -> Node { Int(id) }

pub fn Flow.is_translation(self, id: ExprId) -> Bool { @translations.has(id) }

// Returns the node that stands for a run of a function. It's relayed to the runs of its callers.
pub fn Flow.run_of(self, function: ScopeId) -> Node { @first_run + Int(function) }

// For each node, returns the index of the nearest goal that it reaches by these kinds of edge.
pub fn Flow.nearest(self, goals: [Node], along: [EdgeKind]) -> List<Size?> {
  claim result.size == @node_count
  claim every goal in goals {
    every path: List<Edge>, from: Node {
      if @leads(path, along, from, goal) { reach.is_found(result, from) }
    }
  } by {
    found_along(self, result, path, along, from, goal)
  }

  var sources = List.filled(@node_count, List<Node>())
  for at, edge in @edges {
    invariant every done in @edges[..at] {
      if along.has(done.kind) { done.to < sources.size and sources[done.to].has(done.from) }
    }

    if along.has(edge.kind) { sources[edge.to].push(edge.from) }
  }

  reach.nearest_goals(sources, goals)
}

// Whether the value at `from` gets to `to` by this path, which has only these kinds of edge.
pub spec fn Flow.leads(self, path: [Edge], along: [EdgeKind], from: Node, to: Node) -> Bool {
  first = path.first() else return from == to
  @edges.has(first)
    and along.has(first.kind)
    and first.from == from
    and @leads(path[1..], along, first.to, to)
}

proof fn found_along(
  flow: Flow,
  nearest: [Size?],
  path: [Edge],
  along: [EdgeKind],
  from: Node,
  to: Node,
) {
  require every edge in flow.edges {
    if along.has(edge.kind) and reach.is_found(nearest, edge.to) {
      reach.is_found(nearest, edge.from)
    }
  }

  claim if flow.leads(path, along, from, to) and reach.is_found(nearest, to) {
    reach.is_found(nearest, from)
  }

  if path.first() is some(first) { found_along(flow, nearest, path[1..], along, first.to, to) }
}

// Returns the graph in which nothing gets to the `dropped` nodes.
pub fn Flow.without(self, dropped: Set<Node>) -> Flow {
  Flow { ..self, edges: @edges.filter(edge => not dropped.has(edge.to)) }
}

// For each node, returns whether it may reach the screen once the `dropped` nodes are gone.
pub fn Flow.shown_without(self, dropped: Set<Node>) -> List<Bool> {
  @without(dropped)
    .nearest(@displayed, along: [:copied, :glued, :contained, :derived])
    .map(goal => goal is not none)
}

// For each node, returns whether the value of one of the sources may get into it.
pub fn Flow.reached_from(self, sources: [Node]) -> List<Bool> {
  backward = @edges.map(edge => Edge { ..edge, from: edge.to, to: edge.from })
  Flow { ..self, edges: backward }.nearest(sources, along: direct_or_relayed)
    .map(source => source is not none)
}

type Tracer {
  program: read Program,
  functions: read Functions,
  reassigned: globals.Reassigned,
  flow: Flow,
  variables: Tracker = Tracker.new(),
  slots: Slots = Slots {},
  function: Node? = none,  // the one whose body is being traced
  // The `break` and `continue` statements whose targets haven't been reached yet.
  exits: List<StretchId> = [],
  next_rounds: List<StretchId> = [],
  // The reads and writes that are made through a back door.
  shared_reads: List<(Variable, Node)> = [],
  shared_writes: List<(Variable, Node)> = [],
  // The values that are read as `window[k]`, those that are assigned to it, and all that it may be.
  picked: List<Node> = [],
  assigned: List<Node> = [],
  globals: List<Node> = [],
  arguments: Map<Node, Arguments> = Map(),     // for each function that uses them
  unreached: Map<ScopeId, Set<Text>> = Map(),  // the variables that no `eval` has reached yet
}

pub fn trace_values(program: Program, functions: Functions) -> Flow {
  unknown = program.exprs.size
  translation = unknown + 1
  first_run = translation + 1
  var tracer = Tracer {
    program,
    functions,
    reassigned: globals.reassigned(program),
    flow: Flow {
      node_count: first_run + program.scopes.size,
      unknown,
      translation,
      first_run,
      shared: shared_variables(program),
    },
  }

  tracer.run_translation()
  for file in program.files {
    tracer.variables.start_function()
    tracer.block(file.body)
  }

  tracer.reach_any_global()
  tracer.open_back_doors()
  tracer.flow.add_variables(tracer.variables)
  tracer.mix_copied_globals()

  var flow = take tracer.flow
  flow.add_slots(take tracer.slots)
  flow
}

fn Flow.add_variables(edit self, tracker: Tracker) {
  @add(tracker.link(@shared, @unknown, @node_count), :copied)
}

fn Flow.add_slots(edit self, take accesses: Slots) {
  @add(accesses.link(@known_copies(), @node_count), :relayed)
}

fn Flow.add(edit self, links: Links, kind: EdgeKind) {
  for (from, to) in links.copies { @edges.push(Edge { from, to, kind }) }
  @interrupted.add_all(links.interrupted)
  @node_count = links.node_count
}

// Two values aren't taken to be the same just because nothing is known of either.
fn Flow.known_copies(self) -> List<(Node, Node)> {
  @edges
    .filter(edge => edge.kind is :copied and edge.from != @unknown)
    .map(edge => (edge.from, edge.to))
}

// Returns the variables that are used outside their own function, or by several files.
fn shared_variables(program: Program) -> Set<Variable> {
  var shared = Set<Variable>(), first_files = Map<Variable, FileId>()
  for id: ExprId, expr in program.exprs {
    variable = program.variable(id) else continue
    is_captured = variable.scope.function != expr.scope.function
    if is_captured or first_files.get_or_insert(variable, expr.file) != expr.file {
      shared.add(variable)
    }
  }

  shared
}

fn Tracer.link(edit self, from: ExprId, to: ExprId, kind: EdgeKind) {
  @flow.edges.push(Edge { from: node(from), to: node(to), kind })
}

fn Tracer.mark(edit self, value: ExprId, kind: UseKind, is_handover: Bool = false) {
  @flow.uses.push(Use { value, kind, is_handover })
}
