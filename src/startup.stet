// Finds the code that may run before the sources have defined the translation call.
import ./flow { Flow }
import ./loading { Loading, Time }
import ./syntax { ExprId, FileId, Program, ScopeId, global_scope }
import ./globals

// Returns those of the expressions that may.
pub fn before_translator(
  program: Program,
  graph: Flow,
  translator: Str,
  ids: [ExprId],
) -> Set<ExprId> {
  ready = ready_time(program, translator) else return Set()

  // No part of a source runs until it's loaded, even if an earlier one names its functions.
  loaded = ids.filter(id => start_of(program, id.file) < ready)
  if loaded.is_empty() { return Set() }
  order = Loading(program, graph, strings_may_call: true)
  Set.of(loaded.filter(id => order.may_run_before(program, id, ExprId(ready))))
}

// Returns none if the sources don't define the name. If nothing defines `ui.tr`, it comes with
// `ui`.
fn ready_time(program: Program, name: Str) -> Time? {
  wanted = globals.shortest_spelling(program, name, global_scope)
  found = program.ids().filter(id => defines(program, id, wanted))
  last = found.last() else {
    (object, some(_)) = wanted.cut_last('.') else return none
    return ready_time(program, object)
  }

  // One that's inside another statement may be skipped, and leave it to a later one.
  certain = Set.of(
    program.files
      .flat_map(file => program.blocks[file.body].statements)
      .flat_map(statement => match statement {
        :evaluate(id) => [id]
        :declare(assignments, _) => assignments
        else => []
      })
  )

  found.filter(id => certain.has(id)).map(id => time_of(program, id)).min()
    else time_of(program, last)
}

fn defines(program: Program, id: ExprId, wanted: Str) -> Bool {
  if program.defined_variable(id) is some(variable) { return variable == syntax.global(wanted) }
  :assign(:set, target, _) = id.kind else return false
  name = globals.dotted_name(program, target)
  if name == wanted { return not program.is_local(name, id.scope) }
  globals.shortest_spelling(program, name, id.scope) == wanted
}

// A definition inside a function is taken to be made as soon as the outermost function is.
fn time_of(program: Program, definition: ExprId) -> Time {
  var time = Int(definition)
  while program.exprs[time].scope.function != global_scope { time += 1 }
  is_there_from_start =
    program.exprs[time].scope == global_scope and loading.is_hoisted(program, ExprId(time))
  if is_there_from_start { start_of(program, definition.file) } else { time }
}

fn start_of(program: Program, file: FileId) -> Time {
  program.exprs.partition_point(expr => expr.file < file)
}
