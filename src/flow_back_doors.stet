// The ways to reach a variable other than by its bare name. Such a variable counts as shared, so no
// text is copied from it unless it's a phrase, and the statements that build it up aren't joined.
part of flow

fn Tracer.read_shared(edit self, variable: Variable, value: Node) {
  @shared_reads.push((variable, value))
}

fn Tracer.write_shared(edit self, variable: Variable, value: Node) {
  @shared_writes.push((variable, value))
}

fn Tracer.open_back_doors(edit self) {
  if @shared_reads.is_empty() and @shared_writes.is_empty() { return }

  var by_name = copy @flow
  by_name.add_variables(@variables)
  @flow.by_name = Frozen.of(by_name)

  for (variable, value) in @shared_reads {
    @flow.shared.add(variable)
    @variables.read(variable, value)
  }

  for (variable, value) in @shared_writes {
    @flow.shared.add(variable)
    @variables.write(variable, value)
  }
}

// `window` may be an ordinary object too, so this returns the node that's to get its member. With
// no name that's a new one, which keeps all of the object's members from counting as picked.
fn Tracer.read_global(edit self, name: Str?, value: Node) -> Node {
  if name is some(known) {
    @read_shared(syntax.global(known), value)
    @slots.get(none, :function(known), value)
    return value
  }

  @picked.push(value)
  @new_global()
}

// Returns the node to put in the member, for the same reason.
fn Tracer.write_global(edit self, name: Str?, value: Node) -> Node {
  if name is some(known) {
    @write_shared(syntax.global(known), value)
    return value
  }

  @assigned.push(value)
  @new_global()
}

fn Tracer.new_global(edit self) -> Node {
  value = @new_node()
  @globals.push(value)
  value
}

// Lets each `window[k]` read or assign every global. These edges aren't copies, which would make
// one object of all the globals.
fn Tracer.reach_any_global(edit self) {
  if @picked.is_empty() and @assigned.is_empty() { return }

  for name in globals.all_names(@program) {
    value = @new_global()
    _ = @read_global(name, value)
    _ = @write_global(name, value)
  }

  @link_all(@assigned, @globals, :contained)
  @link_all(@globals, @picked, :contained)
  @slots.give_role(@globals + @picked + @assigned, :global)
  @slots.give_role(@picked, :picked)
  @slots.give_role(@assigned, :assigned)

  // Two globals may be assigned one object, so what's put in either may come out of the other.
  if @assigned.first() is some(object) {
    for slot in [slots.Slot.contents, slots.Slot.elements] {
      @slots.put(object, slot, @new_from(object, slot))
    }
  }
}

// After `window[a] = window[b]`, any global may be any other.
fn Tracer.mix_copied_globals(edit self) {
  if @picked.is_empty() or @assigned.is_empty() { return }

  var trial = copy @flow
  trial.add_slots(@slots)
  nearest = trial.nearest(@assigned, along: [:copied, :relayed])
  if @picked.any(value => nearest[value] is not none) { @slots.give_role(@globals, :picked) }
}

// What may be read from a function's `arguments`, and what's assigned to its items.
type Arguments { item: Node, assigned: Node }

fn Tracer.arguments_of(edit self, function: Node) -> Arguments {
  if @arguments.get(function) is some(known) { return known }
  arguments = Arguments { item: @new_from(function, :arguments), assigned: @new_node() }
  @arguments[function] = arguments
  @slots.get(function, :any_argument, arguments.item)

  :function(definition) = @program.exprs[function].kind else panic("only a function has a body")
  for parameter in definition.parameters {
    variable = @program.variable(parameter) else panic("a parameter is a name")
    @read_shared(variable, arguments.item)
    @write_shared(variable, arguments.assigned)
  }

  arguments
}

fn Tracer.read_arguments(edit self, function: Node, list: Node) {
  item = @arguments_of(function).item
  @flow.edges.push(Edge { from: item, to: list, kind: :contained })
  @put_items(list, [item])

  // Reading the slot puts any object that's stored in the list in the parameters' group.
  _ = @new_from(list, :elements)
}

fn Tracer.write_arguments(edit self, container: ExprId, value: Node) {
  :name("arguments") = @program.without_parentheses(container).kind else return
  function = @function else return
  assigned = @arguments_of(function).assigned
  @flow.edges.push(Edge { from: value, to: assigned, kind: :copied })
}

// Code in a string may compare or assign each variable that it can reach.
fn Tracer.run_code(edit self, callee: ExprId, code: code_strings.Code) {
  @mark(callee, :evaluated(code.runner))
  match code.reach {
    :all_in_scope => @reach_all_in_scope(callee)
    :globals(names) => @reach_globals(callee, names)
  }
}

fn Tracer.reach_all_in_scope(edit self, callee: ExprId) {
  var values = List<Node>(), next: ScopeId? = callee.scope
  if @function is some(function) { values.push(@arguments_of(function).item) }
  while next is some(scope) {
    for name in @newly_reached(scope, from: callee.scope) {
      value = @new_node()
      @read_shared(Variable { scope, name }, value)
      values.push(value)
    }

    next = scope.parent
  }

  @link_all(values, [node(callee)], :relayed)
}

fn Tracer.reach_globals(edit self, callee: ExprId, names: Set<Text>) {
  for name in names {
    value = @new_node()
    @read_shared(syntax.global(name), value)
    @flow.edges.push(Edge { from: value, to: node(callee), kind: :relayed })
  }
}

// One `eval` is enough to hold a variable, so each is only returned once. A global that's shadowed
// can still be reached through `window`.
fn Tracer.newly_reached(edit self, scope: ScopeId, from: ScopeId) -> List<Text> {
  program = @program
  is_global = scope == syntax.global_scope
  edit names = @unreached.get_or_insert_by(scope, () => if is_global {
    globals.all_names(program)
  } else {
    program.scopes[scope].names
  })

  reached = names.keys().filter(name => is_global or program.resolve(name, from).scope == scope)
  for name in reached { _ = names.swap_remove(name) }
  reached
}

// Goes through one new node, to avoid an edge for each pair.
fn Tracer.link_all(edit self, sources: [Node], targets: [Node], kind: EdgeKind) {
  middle = @new_node()
  for from in sources { @flow.edges.push(Edge { from, to: middle, kind }) }
  for to in targets { @flow.edges.push(Edge { from: middle, to, kind }) }
}
