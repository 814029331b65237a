// How fields, items and calls use slots.
part of flow

// A field is matched by its name alone, since the toolkit may give out one object twice, as in
// `byId("a").text`. With no name, the key is only known at run time, and may be any field's.
fn Tracer.put_member(edit self, container: ExprId, name: Str?, value: ExprId) {
  @inherit(container, name, value)
  is_window = globals.is_window(@program, container)
  member = if is_window { @write_global(name, node(value)) } else { node(value) }
  if name is none { @write_arguments(container, node(value)) }
  @slots.put(node(container), :contents, member)
  match name {
    some(known) => @slots.put(none, :field(known), member)
    none => {
      @slots.put(node(container), if is_window { :window_items } else { :items }, member)
      @slots.put(node(container), :elements, member)
    }
  }
}

fn Tracer.get_member(edit self, container: ExprId, name: Str?, value: ExprId) {
  @inherit(container, name, value)
  is_window = globals.is_window(@program, container)
  member = if is_window { @read_global(name, node(value)) } else { node(value) }
  known = name else return @slots.get(node(container), :contents, member)
  @slots.get(none, :field(known), member)
  @slots.get(node(container), :items, member)
  if not is_window { @slots.get(node(container), :window_items, member) }
}

// A function's prototype counts as the same object as those that `new` makes from it.
fn Tracer.inherit(edit self, function: ExprId, name: Str?, value: ExprId) {
  if name == "prototype" { @slots.put(node(function), :result, node(value)) }
}

// Follows a call into every function that it may be a call of.
fn Tracer.enter(edit self, call: ExprId, callee: ExprId, name: Str, arguments: [ExprId]) {
  for index, argument in arguments {
    @slots.put(node(callee), :argument(index), node(argument))
    @slots.put(node(callee), :arguments, node(argument))
  }

  @run(callee)
  @slots.get(node(callee), :result, node(call))
  if @receiver(callee) is some(object) { @slots.put(node(callee), :receiver, node(object)) }

  // A function may be defined as `alert` and called as `window.alert`, or the other way round.
  (_, method) = name.cut_last('.')
  @slots.get(none, if method is some(last) { :function(last) } else { :field(name) }, node(callee))
}

// The toolkit may call a function that it's given, with the other arguments as `later(f, x)` does,
// or with those that the result is called with, as `f.bind(o)` does.
fn Tracer.call_back(edit self, call: ExprId, receiver: ExprId?, arguments: [ExprId]) {
  forwarded = @new_from(node(call), :arguments)
  @slots.get(node(call), :forwarded, forwarded)
  passed = @new_node()
  for from in arguments.map(node) + [forwarded] {
    @flow.edges.push(Edge { from, to: passed, kind: :relayed })
  }

  wrapped_run = @new_node()
  @slots.put(node(call), :wrapped_run, wrapped_run)

  var functions = arguments.filter(argument => argument.kind is not :string(_) | :scalar | :sum(_))
  if receiver is some(object) { functions.push(object) }
  for function in functions {
    @slots.put(node(function), :any_argument, passed)
    @slots.put(node(function), :forwarded, forwarded)
    @slots.get(node(function), :run, wrapped_run)
    @slots.get(node(function), :wrapped_run, wrapped_run)
    @may_run(function)
  }
}

// What's called is certainly a function, so it may be a wrapper too.
fn Tracer.run(edit self, callee: ExprId) {
  @may_run(callee)
  @slots.get(node(callee), :wrapped_run, @flow.run_of(callee.scope.function))
}

fn Tracer.may_run(edit self, function: ExprId) {
  @slots.get(node(function), :run, @flow.run_of(function.scope.function))
}

// Finds the translation call's definition by its last word, since nothing may call it yet.
fn Tracer.run_translation(edit self) {
  name = @functions.translator.cut_last('.').1 else @functions.translator
  callee = @new_node()
  @slots.get(none, :function(name), callee)
  @slots.get(none, :field(name), callee)
  @slots.get(callee, :run, @flow.translation)
}

fn Tracer.receiver(self, callee: ExprId) -> ExprId? {
  match @program.without_parentheses(callee).kind {
    :field(object, _) | :item(object, _) => object
    else => none
  }
}

fn Tracer.new_node(edit self) -> Node {
  @flow.node_count += 1
  @flow.node_count - 1
}

// Returns a new node for what's in a slot.
fn Tracer.new_from(edit self, owner: Node, take slot: slots.Slot) -> Node {
  value = @new_node()
  @slots.get(owner, slot, value)
  value
}

// Gives a name the values that no assignment does.
fn Tracer.get_implicit(edit self, name: Str, id: ExprId) {
  @slots.get(none, :function(name), node(id))
  function = @function else return
  if name == "arguments" {
    @read_arguments(function, node(id))
  } else if name == "this" {
    @slots.get(function, :receiver, node(id))
    @put_result(id)  // It's the result of a call with `new`.
  }
}

fn Tracer.put_result(edit self, value: ExprId) {
  if @function is some(function) { @slots.put(function, :result, node(value)) }
}
