// What's known about each expression's value before the program runs.
import ./copying { Copies }
import ./flow { Flow, node }
import ./syntax { ExprId, Program }
import ./variables { Node }

// Each case allows more values than the one before it.
type Value =
  | unreached
  | literal(ExprId)
  | plain  // a string, a number or the like, whose text can't change
  | anything

pub type Values { by_node: List<Value> }

pub fn Values.is_plain(self, id: ExprId) -> Bool { @by_node[node(id)] is not :anything }

// Returns the one string literal that's the expression's value on every path, if there is one.
pub fn Values.literal(self, id: ExprId) -> ExprId? {
  :literal(literal) = @by_node[node(id)] else return none
  literal
}

pub fn Values.copies(self, program: Program) -> Copies {
  var found = Copies()
  for id: ExprId, expr in program.exprs {
    if expr.kind is :name(_) and @literal(id) is some(literal) { found[id] = literal }
  }

  found
}

// A read in `phrase_copies` has its literal, in place of all that the graph says it may be.
pub fn infer(program: Program, graph: Flow, phrase_copies: Copies = Map()) -> Values {
  var by_node = List.filled(graph.node_count, Value.unreached)
  by_node[graph.unknown] = :anything
  for id: ExprId, _ in program.exprs { by_node[node(id)] = made_by(program, graph, id) }
  for id, literal in phrase_copies { by_node[node(id)] = :literal(literal) }

  settled = Set.of(phrase_copies.keys().map(node))
  var targets = List.filled(graph.node_count, List<Node>())
  for edge in graph.edges {
    if edge.kind is not :copied or settled.has(edge.to) { continue }
    targets[edge.from].push(edge.to)
    by_node[edge.to] = :unreached
  }

  var changed = List.filled_by(graph.node_count, index => index)
  while changed.pop() is some(from) {
    for to in targets[from] {
      widened = either(by_node[from], by_node[to])
      if widened != by_node[to] { changed.push(to) }
      by_node[to] = widened
    }
  }

  Values { by_node }
}

// The value of an expression that doesn't just pass another's on.
fn made_by(program: Program, graph: Flow, id: ExprId) -> Value {
  match id.kind {
    :string(_) => :literal(id)
    :scalar | :no_value | :sum(_) | :operation(_, _) | :assign(_, _, _) => :plain
    :call(_, _) if graph.is_translation(id) => :plain
    else => :anything
  }
}

fn either(a: Value, b: Value) -> Value {
  if a == b or b is :unreached { return a }
  if a is :unreached { return b }
  if a is :anything or b is :anything { :anything } else { :plain }
}
