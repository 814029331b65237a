part of flow

fn Tracer.visit(edit self, id: ExprId) {
  match id.kind {
    :string(_) | :scalar | :no_value => {}
    :name(name) => {
      @variables.read(@program.resolve(name, id.scope), node(id))
      @get_implicit(name, id)
    }
    :group(inner) => @visit_into(inner, id, :copied)
    :sum(operands) => for operand in operands { @visit_into(operand, id, :glued) }
    :operation(operator, operands) => @operation(id, operator, operands)
    :choice(condition, if_true, if_false) => @choice(id, condition, [if_true, if_false])
    :assign(assignment, target, value) => @assign(id, assignment, target, value)
    :field(container, name) => {
      @look_inside(container, id)
      @get_member(container, name, id)
    }
    :item(container, key) => {
      @visit_item(id, container, key)
      @get_member(container, @program.field_name(key), id)
    }
    :call(callee, arguments) => @call(id, callee, arguments, is_statement: false)
    :list(items) => for item in items {
      @visit_into(item, id, :contained)
      @put_member(id, none, item)
    }
    :record(entries) => for entry in entries {
      @visit_as(entry.key, :key)
      @visit_into(entry.value, id, :contained)
      @store(id, entry.key, entry.value)
    }
    :function(function) => @visit_function(id, function)
  }
}

fn Tracer.visit_into(edit self, id: ExprId, outer: ExprId, kind: EdgeKind) {
  @visit(id)
  @link(id, outer, kind)
}

fn Tracer.visit_as(edit self, id: ExprId, kind: UseKind) {
  @visit(id)
  @mark(id, kind)
}

// There are no types to say whether it's a list or a string whose letters are counted or searched.
fn Tracer.look_inside(edit self, container: ExprId, found: ExprId) {
  @visit_into(container, found, :derived)
  @mark(container, :inspected)
}

fn Tracer.visit_item(edit self, id: ExprId, container: ExprId, key: ExprId) {
  @look_inside(container, id)
  @visit_as(key, :key)
}

fn Tracer.operation(edit self, id: ExprId, operator: Operator, operands: [ExprId]) {
  match operator {
    :comparison => for operand in operands { @visit_as(operand, :compared) }
    :arithmetic => for operand in operands { @visit_as(operand, :computed) }
    :probe => @visit(operands[0])
    :has_key => {
      @visit_as(operands[0], :key)
      @visit_as(operands[1], :inspected)
    }
    :either => {
      @visit_into(operands[0], id, :copied)
      skipped = @variables.here()
      @variables.start_after([skipped])
      @visit_into(operands[1], id, :copied)
      @variables.start_after([skipped, @variables.here()])
    }
  }
}

fn Tracer.choice(edit self, id: ExprId, condition: ExprId, outcomes: [ExprId]) {
  @visit(condition)
  tested = @variables.here()
  var ends = List<StretchId>()
  for outcome in outcomes {
    @variables.start_after([tested])
    @visit_into(outcome, id, :copied)
    ends.push(@variables.here())
  }

  @variables.start_after(ends)
}

fn Tracer.assign(edit self, id: ExprId, assignment: Assignment, target: ExprId, value: ExprId) {
  match assignment {
    :append => for operand in [target, value] { @visit_into(operand, id, :glued) }
    :compute => for operand in [target, value] { @visit_as(operand, :computed) }
    :delete => @visit_as(target, :deleted)
    :set => {
      if target.kind is :item(container, key) { @visit_item(target, container, key) }
      @visit_into(value, id, :copied)
    }
  }

  if target.kind is :item(container, key) {
    @store(container, key, id)
  } else {
    variable = @program.variable(target) else panic("a target is a name or an item")
    @variables.write(variable, node(id))
    if value.kind is :function(_) { @slots.put(none, :function(variable.name), node(value)) }
  }
}

fn Tracer.store(edit self, container: ExprId, key: ExprId, value: ExprId) {
  name = @program.field_name(key)
  @mark(value, :stored, is_handover: name is not none)
  @put_member(container, name, value)
}

fn Tracer.call(edit self, id: ExprId, callee: ExprId, arguments: [ExprId], is_statement: Bool) {
  @visit_into(callee, id, :derived)
  @mark(callee, :passed)
  if code_strings.run_by(@program, id) is some(code) { @run_code(callee, code) }
  name = globals.dotted_name(@program, callee)
  listing = @functions.of_callee(@program, callee)
  is_handover = is_statement and listing is none and @is_global_function(callee)
  for index, argument in arguments {
    @visit(argument)
    role = if listing is some(listed) and listed.covers(index) { some(listed.role) } else { none }
    match role {
      some(:display) => @flow.displayed.push(node(argument))
      some(:logging) => {}
      some(:keys) => @mark(argument, :key)
      some(:translate) if index == 0 => @mark(argument, :translated)
      some(:translate) => @link(argument, id, :glued)
      none => {
        @mark(argument, :passed, is_handover)
        @link(argument, id, :derived)
      }
    }
  }

  method = name.cut_last('.').1 else ""
  if @receiver(callee) is some(object) { @call_builtin(id, object, method, arguments) }
  if listing is none and list_method(method) is none {
    // `f.call(o)` gives the result of f, where `f.bind(o)` gives a function that calls it.
    @call_back(id, if method is "call" | "apply" { none } else { @receiver(callee) }, arguments)
  }

  // The translation call has to look at its inserts, and is trusted only to fill them in.
  if listing?.role is some(:translate) {
    @flow.translations.add(id)
  } else {
    @enter(id, callee, name, arguments)
  }
}

// A method may look its argument up in its object, as `seen.has(x)` does, and a variable may hold
// a function that we've lost sight of.
fn Tracer.is_global_function(self, callee: ExprId) -> Bool {
  @program.variable(callee) is some(variable)
    and variable.scope == syntax.global_scope
    and not @reassigned.by_name.has(variable.name)
    and not @reassigned.may_be_any
}

fn Tracer.visit_function(edit self, id: ExprId, function: Function) {
  if function.name is some(name) { @slots.put(none, :function(name), node(id)) }
  @slots.put(node(id), :run, @flow.run_of(function.scope))
  outside = @variables.here()
  outer_function = replace(edit @function, node(id))
  @variables.start_function()
  for index, parameter in function.parameters {
    @bind(parameter)
    @slots.get(node(id), :argument(index), node(parameter))
    @slots.get(node(id), :any_argument, node(parameter))
  }

  @block(function.body)
  @function = outer_function
  @variables.start_after([outside])
}

fn Tracer.bind(edit self, name: ExprId) {
  variable = @program.variable(name) else panic("the parser only binds names")
  @variables.write(variable, node(name))
}
