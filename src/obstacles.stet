// Finds the places where the translation call can't be made.
import ./flow { Flow }
import ./globals
import ./startup
import ./syntax { ExprId, Program }

pub type Obstacle =
  | translator_hidden  // its name means something else there
  | run_by_translator  // it would call itself without end
  | before_translator  // it may not be defined yet

// For each expression, returns why the translation call can't be made where it is.
pub fn find(program: Program, graph: Flow, translator: Str, ids: [ExprId]) -> List<Obstacle?> {
  // Old code may well have a `tr` that's a table's row.
  is_reassigned = globals.reassigned(program).by_name.has(translator)
  in_translation = graph.nearest([graph.translation], along: [:relayed])
  early = startup.before_translator(program, graph, translator, ids)
  ids.map(id => {
    scope = program.exprs[id].scope
    if is_reassigned or program.is_local(translator, scope) {
      some(Obstacle.translator_hidden)
    } else if in_translation[graph.run_of(scope.function)] is not none {
      some(Obstacle.run_by_translator)
    } else if early.has(id) {
      some(Obstacle.before_translator)
    } else {
      none
    }
  })
}
