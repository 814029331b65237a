// Works out how early each piece of code may run, as the sources are loaded one after another.
import graph { Graph }
import ./code_strings
import ./flow { Flow, node }
import ./syntax { ExprId, Program, ScopeId, Statement, Variable, global_scope }
import ./variables { Node }
import ./globals

// The number of the expression, outside any function, that loading has got to.
pub type Time = Size

// A function with no first run only runs once all of the sources are loaded, if it ever does.
pub type Loading { definitions: Map<ScopeId, ExprId>, first_runs: Map<ScopeId, Time> }

// A function can't run until it's been used, and then only during a call. The calls that `Flow`
// follows wouldn't do here, since they leave out a handler that's stored for the toolkit to call.
// If `strings_may_call`, code in a string uses the functions that it names, and `eval` uses them
// all.
pub fn Loading.new(program: Program, values: Flow, strings_may_call: Bool = false) -> Loading {
  var definitions = Map<ScopeId, ExprId>()
  for id: ExprId, expr in program.exprs {
    if expr.kind is :function(function) { definitions[function.scope] = id }
  }

  // What a function uses counts as used as soon as the function is.
  var edges = List<(Int, Int)>(), outer_uses = List<Int>()
  for used in uses(program, values) {
    match definitions.get(used.scope.function) {
      some(user) => edges.push((node(used), node(user)))
      none => outer_uses.push(node(used))
    }
  }

  outer_uses.sort()

  // allow(slow-guard): it's one pass over the uses in a run.
  first_uses = with_values(program, values, edges, strings_may_call).first_goal(outer_uses)
  calls = call_times(program)
  var first_runs = Map<ScopeId, Time>()
  for scope, function in definitions {
    first = first_uses[node(function)] else continue
    next_call = calls.get(calls.partition_point(call => call < outer_uses[first])) else continue
    first_runs[scope] = next_call
  }

  Loading { definitions, first_runs }
}

// `later` is outside any function or loop.
pub fn Loading.may_run_before(self, program: Program, id: ExprId, later: ExprId) -> Bool {
  if @is_only_reached_past(program, id, later) { return false }
  id.scope.function == global_scope
    or (@first_runs.get(id.scope.function) is some(time) and time < Int(later))
}

// Whether the code comes after `earlier`, and isn't in a function that's there from the start.
pub fn Loading.is_only_reached_past(self, program: Program, id: ExprId, earlier: ExprId) -> Bool {
  var outermost = id
  while @definitions.get(outermost.scope.function) is some(outer) { outermost = outer }
  Int(id) > Int(earlier) and not is_hoisted(program, outermost)
}

// A named function that's used as a value isn't, and has a scope of its own for its name.
pub fn is_hoisted(program: Program, id: ExprId) -> Bool {
  program.exprs[id].kind is :function(function)
    and function.name is not none
    and function.scope.parent == id.scope
}

// Returns the values that are called, or that go where code may get at them to call them. One
// that's written in a record can only be got at through the record.
fn uses(program: Program, values: Flow) -> List<ExprId> {
  var found = values.uses
    .filter(use => use.kind is not :stored or use.value.kind is :assign(_, _, _))
    .map(use => use.value)
  for expr in program.exprs {
    if expr.kind is :call(_, arguments) { found.extend(arguments) }  // even a listed function's
  }

  found
}

// Adds an edge from each value to those that it may be or be inside.
fn with_values(
  program: Program,
  values: Flow,
  take others: List<(Int, Int)>,
  strings_may_call: Bool,
) -> Graph {
  var edges = others
  runners = Set.of(
    values.uses
      .filter(use => strings_may_call and use.kind is :evaluated(_))
      .map(use => node(use.value))
  )
  for edge in values.edges {
    if edge.kind is :copied | :contained or runners.has(edge.to) {
      edges.push((edge.from, edge.to))
    }
  }

  // No assignment gives a function to its own name, so each such name gets a new node.
  any_global = values.node_count
  any_function = any_global + 1
  var names = Map<Variable, Node>()
  for id: ExprId, _ in program.exprs {
    if id.kind is :function(_) { edges.push((node(id), any_function)) }
    variable = program.defined_variable(id) else continue
    edges.push((node(id), names.get_or_insert(variable, any_function + 1 + names.size)))
    if variable.scope == global_scope { edges.push((node(id), any_global)) }
  }

  for id: ExprId, _ in program.exprs {
    if globals.may_be_any(program, id) { edges.push((any_global, node(id))) }
    if globals.spelled_variable(program, id) is some(variable)
        and names.get(variable) is some(name) {
      edges.push((name, node(id)))
    }

    if strings_may_call
        and id.kind is :call(callee, _)
        and code_strings.run_by(program, id) is some(code) {
      match code.reach {
        :all_in_scope => edges.push((any_function, node(callee)))
        :globals(words) => for word in words {
          if names.get(syntax.global(word)) is some(name) { edges.push((name, node(callee))) }
        }
      }
    }
  }

  Graph.from_edges(any_function + 1 + names.size, edges)
    else panic("each edge is between two nodes")
}

// Returns the times at which a call may be made, in order.
fn call_times(program: Program) -> List<Time> {
  var times = List<Time>()
  for time, expr in program.exprs {
    if expr.kind is :call(_, _) { times.push(time) }
  }

  // From its end, a loop may go back to any of its calls.
  for block in program.blocks {
    times.extend(block.statements.filter_map(statement => end_of_loop(program, statement)))
  }

  times.filter(time => program.exprs[time].scope.function == global_scope).sorted()
}

fn end_of_loop(program: Program, statement: Statement) -> Time? {
  match statement {
    :repeat(repetition) if repetition.runs_body_first => Int(try repetition.condition)
    :repeat(repetition) => Size.of(program.blocks[repetition.body].end - 1)
    :for_each(_, _, body) => Size.of(program.blocks[body].end - 1)
    else => none
  }
}
