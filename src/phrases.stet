// Finds the stock phrases that are kept in globals, as in `var CANT = "Could not ";`. A variable
// that functions share may hold any value that it's ever given, but a phrase is only given one.
import ./copying { Copies }
import ./flow { Flow }
import ./loading { Loading, Time }
import ./syntax { BlockId, ExprId, FileId, Program, Variable, global_scope }
import ./globals

// A read that's `too_early` would be a copy, but may come before its phrase is set.
pub data Reads { copies: Copies = Map(), too_early: Copies = Map() }

pub fn find(program: Program, graph: Flow) -> Reads {
  declared = declarations(program, graph.shared)
  phrases = never_changed(program, declared)
  if phrases.is_empty() { return Reads {} }

  order = Loading(program, graph)
  certain_blocks = Set.of(program.files.flat_map(file => always_run(program, file.body)))
  stops = first_stops(program)
  var reads = Reads {}
  for id: ExprId, _ in program.exprs {
    variable = program.variable(id) else continue
    phrase = phrases.get(variable) else continue
    if declared.has(id) { continue }

    follows_stop = stops.get(phrase.literal.file) is some(stop) and stop < Int(phrase.literal)
    is_set = if certain_blocks.has(phrase.block) and not follows_stop {
      not order.may_run_before(program, id, phrase.literal)
    } else {
      Int(id) < program.blocks[phrase.block].end
        and order.is_only_reached_past(program, id, phrase.literal)
    }

    if is_set { reads.copies[id] = phrase.literal } else { reads.too_early[id] = phrase.literal }
  }

  reads
}

// Returns a block, and those inside it that no condition, loop or `try` can skip.
fn always_run(program: Program, block: BlockId) -> List<BlockId> {
  var found: List<BlockId> = [block]
  for statement in block.statements {
    if statement is :block(inner) { found.append(always_run(program, inner)) }
  }

  found
}

// Returns where each source first has a `throw` outside any function, if another source is then
// loaded without the rest of this one.
fn first_stops(program: Program) -> Map<FileId, Time> {
  var stops = Map<FileId, Time>()
  for block in program.blocks {
    for statement in block.statements {
      :throw(some(thrown)) = statement else continue
      if thrown.scope.function == global_scope and Int(thrown.file) + 1 < program.files.size {
        edit stop = stops.get_or_insert(thrown.file, Int(thrown))
        stop = min(stop, Int(thrown))
      }
    }
  }

  stops
}

type Declaration { variable: Variable, literal: ExprId, block: BlockId }

// Returns those that could make a phrase, by their targets. `values` already knows where a variable
// that isn't shared has its literal.
fn declarations(program: Program, shared: Set<Variable>) -> Map<ExprId, Declaration> {
  var found = Map<ExprId, Declaration>()
  for block: BlockId, _ in program.blocks {
    for statement in block.statements {
      :declare(assignments, _) = statement else continue
      for assignment in assignments {
        :assign(:set, target, value) = assignment.kind else continue
        literal = program.without_parentheses(value)
        if literal.scope.function == global_scope
            and literal.kind is :string(text)
            and copying.is_fragment(text)
            and program.variable(target) is some(variable)
            and variable.scope.names.has(variable.name)
            and shared.has(variable) {
          found[target] = Declaration { variable, literal, block }
        }
      }
    }
  }

  found
}

// Returns the first declaration of each variable that's never given any other text.
fn never_changed(
  program: Program,
  declared: Map<ExprId, Declaration>,
) -> Map<Variable, Declaration> {
  var first = Map<Variable, Declaration>(), changed = Set<Variable>()
  for next in declared.values().sorted_by(declaration => Int(declaration.literal)) {
    literal = first.get_or_insert(next.variable, next).literal
    if literal.kind != next.literal.kind { changed.add(next.variable) }
  }

  if first.is_empty() { return first }
  targets = program.targets(_ => true).filter(target => not declared.has(target))
  changed.extend(targets.filter_map(target => globals.spelled_variable(program, target)))
  if targets.any(target => globals.may_be_any(program, target)) {
    changed.extend(first.keys().filter(variable => variable.scope == global_scope))
  }

  for id: ExprId, _ in program.exprs {
    if program.defined_variable(id) is some(variable) { changed.add(variable) }
  }

  first.retain((variable, _) => not changed.has(variable))
  first
}
