part of flow

fn Tracer.block(edit self, block: BlockId) {
  for statement in block.statements { @statement(statement) }
}

fn Tracer.statement(edit self, statement: Statement) {
  match statement {
    :evaluate(expr) if expr.kind is :call(callee, arguments) =>
      @call(expr, callee, arguments, is_statement: true)
    :evaluate(expr) => @visit(expr)
    :declare(assignments, _) => for assignment in assignments { @visit(assignment) }
    :block(block) => @block(block)
    :branch(branches, otherwise, _) => @branch(branches, otherwise)
    :repeat(repetition) => @repeat(repetition, none)
    :for_each(target, collection, body) => {
      @look_inside(collection, target)
      @slots.get(node(collection), :contents, node(target))
      @repeat(Loop { condition: none, body }, target)
    }
    :switch(subject, cases) => @switch(subject, cases)
    :attempt(body, on_error, cleanup) => @attempt(body, on_error, cleanup)
    :leave(value) => {
      if value is some(returned) {
        @visit_as(returned, :returned)
        @put_result(returned)
      }

      @variables.start_after([])
    }
    :throw(value) => {
      if value is some(thrown) {
        @visit_as(thrown, :returned)
        @slots.put(none, :thrown, node(thrown))
      }

      @variables.start_after([])
    }
    :exit_loop => {
      @exits.push(@variables.here())
      @variables.start_after([])
    }
    :next_round => {
      @next_rounds.push(@variables.here())
      @variables.start_after([])
    }
  }
}

fn Tracer.branch(edit self, branches: [Branch], otherwise: BlockId?) {
  var ends = List<StretchId>()
  for branch in branches {
    @visit(branch.condition)
    tested = @variables.here()
    @variables.start_after([tested])
    @block(branch.body)
    ends.push(@variables.here())
    @variables.start_after([tested])
  }

  if otherwise is some(block) { @block(block) }
  @variables.start_after(ends + [@variables.here()])
}

// `item` is the variable that a for-in or for-of loop sets in each round.
fn Tracer.repeat(edit self, repetition: Loop, item: ExprId?) {
  outer_exits = @exits.size
  outer_rounds = @next_rounds.size
  @variables.start_after([@variables.here()])
  top = @variables.here()
  if not repetition.runs_body_first { @test_loop(repetition.condition) }
  if item is some(name) { @bind(name) }
  @block(repetition.body)

  @variables.start_after(@next_rounds.split_off(outer_rounds) + [@variables.here()])
  for step in repetition.steps { @visit(step) }
  if repetition.runs_body_first { @test_loop(repetition.condition) }
  @variables.jump_back_to(top)
  @variables.start_after(@exits.split_off(outer_exits))
}

fn Tracer.test_loop(edit self, condition: ExprId?) {
  if condition is some(tested) { @visit(tested) }
  @exits.push(@variables.here())
  @variables.start_after([@variables.here()])
}

fn Tracer.switch(edit self, subject: ExprId, cases: [Case]) {
  outer_exits = @exits.size
  @visit_as(subject, :compared)
  var tests = List<StretchId>()
  for case in cases {
    if case.label is some(label) { @visit_as(label, :compared) }
    tests.push(@variables.here())
    @variables.start_after([@variables.here()])
  }

  unmatched = @variables.here()
  if cases.all(case => case.label is not none) { @exits.push(unmatched) }
  @variables.start_after([])
  for index, case in cases {
    falling_through = @variables.here()
    @variables.start_after([
      falling_through,
      if case.label is none { unmatched } else { tests[index] },
    ])
    @block(case.body)
  }

  @variables.start_after(@exits.split_off(outer_exits) + [@variables.here()])
}

fn Tracer.attempt(edit self, body: BlockId, on_error: Handler?, cleanup: BlockId?) {
  outer_exits = @exits.size
  outer_rounds = @next_rounds.size
  attempt = @variables.start_attempt()
  @block(body)
  if on_error is some(handler) {
    succeeded = @variables.here()
    @variables.start_handler(attempt)
    for parameter in handler.parameters {
      @bind(parameter)
      @slots.get(none, :thrown, node(parameter))
    }

    @block(handler.body)
    @variables.start_after([succeeded, @variables.here()])
  }

  if cleanup is some(block) {
    @variables.start_handler(attempt)
    @block(block)

    // A jump out of the attempt goes through its cleanup.
    if @exits.size > outer_exits { @exits.push(@variables.here()) }
    if @next_rounds.size > outer_rounds { @next_rounds.push(@variables.here()) }
    @variables.start_after([@variables.here()])
  }
}
