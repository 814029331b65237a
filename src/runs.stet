// Finds statements in a row that build up one variable, as in `m = "Copied "; m += count;`.
import ./flow { Flow, node }
import ./syntax { ExprId, Program, Statement, Variable }

// `operands` are what the assignment gives to its variable, or adds to it. If it adds, `extends` is
// its read of the earlier text.
pub data Step {
  assignment: ExprId,
  variable: Variable,
  value: ExprId,
  operands: List<ExprId>,
  extends: ExprId?,
}

// In a run, nothing sees a step's result but the next step, so they could be one statement.
pub fn find(program: Program, graph: Flow) -> List<List<Step>> {
  var runs = List<List<Step>>()
  for block in program.blocks {
    var run = List<Step>()
    for statement in block.statements {
      step = as_step(program, statement)
      continues = statement is :evaluate(_)
        and step is some(adding)
        and run.last() is some(last)
        and only_adds_to(program, adding, last.variable)
        and not graph.shared.has(last.variable)
        and not graph.interrupted.has(node(last.assignment))
      if not continues { finish(edit run, edit runs) }
      if step is some(next) { run.push(next) }
    }

    finish(edit run, edit runs)
  }

  runs
}

// Another read would see the unfinished text. Another assignment could be moved into the variable's
// own `let`, where it's an error.
fn only_adds_to(program: Program, step: Step, variable: Variable) -> Bool {
  step.variable == variable
    and step.extends is not none
    and not step.operands.any(id => program.mentions(id, variable))
}

fn finish(edit run: List<Step>, edit runs: List<List<Step>>) {
  if run.size > 1 { runs.push(run) }
  run.clear()
}

fn as_step(program: Program, statement: Statement) -> Step? {
  assignment = match statement {
    :evaluate(expr) => expr
    :declare(assignments) => try assignments.last()
    else => return none
  }

  :assign(how, target, value) = assignment.kind else return none
  variable = try program.variable(target)
  match how {
    :compute => none
    // `let m;` has no value for a sentence to take the place of.
    :set if value.span == assignment.span => none
    :append => Step { assignment, variable, value, operands: [value], extends: target }
    // `m = m + a + b` adds two operands.
    :set if value.kind is :sum(operands) and program.variable(operands[0]) == variable => {
      Step { assignment, variable, value, operands: operands[1..], extends: operands[0] }
    }
    :set => Step { assignment, variable, value, operands: [value], extends: none }
  }
}
