part of flow

fn Tracer.visit(edit self, id: ExprId) {
  match id.kind {
    :string(_) | :scalar => {}
    :name(name) => @variables.read(@program.resolve(name, id.scope), node(id))
    :group(inner) => @visit_into(inner, id, :copied)
    :sum(operands) => for operand in operands { @visit_into(operand, id, :glued) }
    :operation(operator, operands) => @operation(id, operator, operands)
    :choice(condition, if_true, if_false) => @choice(id, condition, [if_true, if_false])
    :assign(assignment, target, value) => @assign(id, assignment, target, value)
    :field(container, _) => @look_inside(container, id)
    :item(container, key) => {
      @look_inside(container, id)
      @visit_as(key, :key)
    }
    :call(callee, arguments) => @call(id, callee, arguments)
    :list(items) => for item in items { @visit_into(item, id, :contained) }
    :record(entries) => for entry in entries {
      @visit_as(entry.key, :key)
      @visit_into(entry.value, id, :contained)
      @mark(entry.value, :stored)
      @name_if_function(entry.value, entry.key)
    }
    :function(function) => @function(function)
  }
}

fn Tracer.visit_into(edit self, id: ExprId, outer: ExprId, kind: EdgeKind) {
  @visit(id)
  @link(id, outer, kind)
}

fn Tracer.visit_as(edit self, id: ExprId, kind: UseKind) {
  @visit(id)
  @mark(id, kind)
}

// There are no types to say whether it's a list or a string whose letters are counted or searched.
fn Tracer.look_inside(edit self, container: ExprId, found: ExprId) {
  @visit_into(container, found, :derived)
  @mark(container, :inspected)
}

fn Tracer.operation(edit self, id: ExprId, operator: Operator, operands: [ExprId]) {
  match operator {
    :comparison => for operand in operands { @visit_as(operand, :compared) }
    :arithmetic => for operand in operands { @visit_as(operand, :computed) }
    :negation => @visit(operands[0])
    :has_key => {
      @visit_as(operands[0], :key)
      @visit_as(operands[1], :inspected)
    }
    :either => {
      @visit_into(operands[0], id, :copied)
      skipped = @variables.here()
      @variables.start_after([skipped])
      @visit_into(operands[1], id, :copied)
      @variables.start_after([skipped, @variables.here()])
    }
  }
}

fn Tracer.choice(edit self, id: ExprId, condition: ExprId, outcomes: [ExprId]) {
  @visit(condition)
  tested = @variables.here()
  var ends = List<StretchId>()
  for outcome in outcomes {
    @variables.start_after([tested])
    @visit_into(outcome, id, :copied)
    ends.push(@variables.here())
  }

  @variables.start_after(ends)
}

fn Tracer.assign(edit self, id: ExprId, assignment: Assignment, target: ExprId, value: ExprId) {
  variable = @program.variable(target)
  match assignment {
    :append => for operand in [target, value] { @visit_into(operand, id, :glued) }
    :compute => for operand in [target, value] { @visit_as(operand, :computed) }
    :set => {
      if variable is none { @visit(target) }
      @visit_into(value, id, :copied)
      @name_if_function(value, target)
    }
  }

  if variable is some(assigned) { @variables.write(assigned, node(id)) } else { @mark(id, :stored) }
}

fn Tracer.call(edit self, id: ExprId, callee: ExprId, arguments: [ExprId]) {
  @visit_into(callee, id, :derived)
  @mark(callee, :passed)
  name = @program.dotted_name(callee)
  listing = @functions.find(name)
  for index, argument in arguments {
    @visit(argument)
    role = if listing is some(listed) and listed.covers(index) { some(listed.role) } else { none }
    match role {
      some(:display) => {
        @flow.displayed.push(node(argument))
        @enter(argument, name, index)
      }
      some(:logging) => @enter(argument, name, index)
      some(:keys) => @mark(argument, :key)
      some(:translate) if index == 0 => @mark(argument, :translated)
      some(:translate) => @link(argument, id, :glued)
      none => {
        @mark(argument, :passed)
        @link(argument, id, :derived)
      }
    }
  }
}

// A listed function may compare its argument, so that's followed into every function of its name.
fn Tracer.enter(edit self, argument: ExprId, function_name: Str, index: Size) {
  to = @parameter(function_name, index)
  @flow.edges.push(Edge { from: node(argument), to, kind: :entered })
}

fn Tracer.name_if_function(edit self, value: ExprId, place: ExprId) {
  if value.kind is :function(function) { @name_function(function, @program.dotted_name(place)) }
}

fn Tracer.name_function(edit self, function: Function, name: Str) {
  for index, parameter in function.parameters {
    from = @parameter(name, index)
    @flow.edges.push(Edge { from, to: node(parameter), kind: :entered })
  }
}

// Only the name's last word counts, since we can't tell which object a method is called on.
fn Tracer.parameter(edit self, function_name: Str, index: Size) -> Node {
  (whole, method) = function_name.cut_last('.')
  key: (Text, Size) = (method else whole, index)
  if @parameters.get(key) is some(known) { return known }
  @parameters[key] = @flow.node_count
  @flow.node_count += 1
  @flow.node_count - 1
}

fn Tracer.function(edit self, function: Function) {
  if function.name is some(name) { @name_function(function, name) }
  outside = @variables.here()
  @variables.start_function()
  for parameter in function.parameters { @bind(parameter) }
  @block(function.body)
  @variables.start_after([outside])
}

fn Tracer.bind(edit self, name: ExprId) {
  variable = @program.variable(name) else panic("the parser only binds names")
  @variables.write(variable, node(name))
}
