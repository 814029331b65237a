// Finds statements in a row that build up one variable, as in `m = "Copied "; m += count;`.
import ./flow { Flow, node }
import ./source { Span }
import ./syntax { BlockId, ExprId, Program, Statement, Variable }

// `operands` are what the assignment gives to its variable, or adds to it. If it adds, `extends` is
// its read of the earlier text.
pub data Step {
  assignment: ExprId,
  variable: Variable,
  value: ExprId,
  operands: List<ExprId>,
  extends: ExprId?,
  test: Test? = none,
  tail: Span? = none,  // the names that its statement goes on to declare
}

// The `if` statement that a step is the first branch of.
pub data Test { condition: ExprId, otherwise: Step?, end: Size }

// Returns the step, and its `else` if it has one.
pub fn Step.branches(self) -> List<Step> {
  if @test is some(test) and test.otherwise is some(other) { [self, other] } else { [self] }
}

// Returns all that the step's statement works out, apart from the earlier text.
pub fn Step.code(self) -> List<ExprId> {
  operands = @branches().flat_map(branch => branch.operands)
  if @test is some(test) { [test.condition] + operands } else { operands }
}

// In a run, nothing sees a step's result but the next step, so they could be one statement.
pub fn find(program: Program, graph: Flow) -> List<List<Step>> {
  var runs = List<List<Step>>()
  for block in program.blocks {
    var run = List<Step>()
    for statement in block.statements {
      step = as_step(program, statement)
      continues = statement is not :declare(_, _)
        and step is some(adding)
        and run.last() is some(last)
        and only_adds_to(program, adding, last.variable)
        and not graph.shared.has(last.variable)
        and not graph.interrupted.has(node(last.assignment))
      if not continues { finish(edit run, edit runs) }
      if step is some(next) { run.push(next) }
    }

    finish(edit run, edit runs)
  }

  runs
}

// Cuts the runs around each step that can't be joined, and after each that ends a line. A report
// that's built a line at a time is best translated a line at a time.
pub fn lines(
  all: [List<Step>],
  may_join: fn(Step) -> Bool,
  ends_line: fn(ExprId) -> Bool,
) -> List<[Step]> {
  var found = List<[Step]>()
  for run in all {
    for steps in run.split_where(step => not may_join(step)) {
      var start = 0
      for index, step in steps {
        if index + 1 == steps.size or step.branches().any(branch => ends_line(branch.value)) {
          found.push(steps[start..index + 1])
          start = index + 1
        }
      }
    }
  }

  found
}

// Another read would see the unfinished text. Another assignment could be moved into the variable's
// own `let`, where it's an error.
fn only_adds_to(program: Program, step: Step, variable: Variable) -> Bool {
  step.branches().all(branch => branch.variable == variable and branch.extends is not none)
    and not step.code().any(id => program.mentions(id, variable))
}

fn finish(edit run: List<Step>, edit runs: List<List<Step>>) {
  if run.size > 1 { runs.push(run) }
  run.clear()
}

fn as_step(program: Program, statement: Statement) -> Step? {
  assignment = match statement {
    :evaluate(expr) => expr
    :declare(assignments, tail) => {
      return Step { ..try as_step(program, :evaluate(try assignments.last())), tail }
    }
    :branch([branch], otherwise, end) => {
      other: Step? = if otherwise is some(block) { try only_step(program, block) } else { none }
      test = Test { condition: branch.condition, otherwise: other, end }
      return Step { ..try only_step(program, branch.body), test }
    }
    else => return none
  }

  :assign(how, target, value) = assignment.kind else return none
  variable = try program.variable(target)
  match how {
    :compute | :delete => none
    // `let m;` has no value for a sentence to take the place of.
    :set if value.kind is :no_value => none
    :append => Step { assignment, variable, value, operands: [value], extends: target }
    // `m = m + a + b` adds two operands.
    :set if value.kind is :sum(operands) and program.variable(operands[0]) == variable => {
      Step { assignment, variable, value, operands: operands[1..], extends: operands[0] }
    }
    :set => Step { assignment, variable, value, operands: [value], extends: none }
  }
}

fn only_step(program: Program, block: BlockId) -> Step? {
  if block.statements is [:evaluate(expr)] { as_step(program, :evaluate(expr)) } else { none }
}
