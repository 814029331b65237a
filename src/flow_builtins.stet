// How the language's own methods hand objects and functions on. There are no types, so a method of
// the toolkit's that has one of these names counts too.
part of flow

type ListMethod =
  | adds      // puts its arguments in the list
  | joins     // gives a list with its arguments too, or their items
  | keeps     // gives a list of the same items, or none of them
  | picks     // gives an item
  | maps      // gives a list of its function's results
  | flattens  // gives a list of the items or its function's results, or of their items
  | folds     // gives its function's result, and passes that to the function again

table list_method(name: Str) -> ListMethod? {
  "push" or "unshift" or "splice" or "fill"  => :adds
  "concat"                                   => :joins
  "slice" or "filter" or "sort" or "reverse" => :keeps
  "forEach" or "some" or "every"             => :keeps
  "findIndex" or "findLastIndex"             => :keeps
  "find" or "findLast"                       => :picks
  "pop" or "shift" or "at"                   => :picks
  "map"                                      => :maps
  "flat" or "flatMap"                        => :flattens
  "reduce" or "reduceRight"                  => :folds
  else                                       => none
}

fn Tracer.call_builtin(edit self, call: ExprId, object: ExprId, name: Str, arguments: [ExprId]) {
  if list_method(name) is some(method) {
    @call_list_method(node(call), node(object), method, arguments.map(node))
  } else if name is "call" | "apply" | "bind" {
    @call_function_method(node(call), node(object), name, arguments.map(node))
    @run(object)
  } else {
    return
  }

  for argument in arguments { @may_run(argument) }
}

fn Tracer.call_list_method(
  edit self,
  call: Node,
  list: Node,
  method: ListMethod,
  arguments: [Node],
) {
  item = @new_from(list, :elements)
  returned = @new_node()
  if method is not :adds | :joins and arguments.first() is some(function) {
    for position in 0..2 { @slots.put(function, :argument(position), item) }  // `sort` passes two.
    @slots.put(function, :argument(if method is :folds { 3 } else { 2 }), list)
    if arguments.get(1) is some(receiver) { @slots.put(function, :receiver, receiver) }
    @slots.get(function, :result, returned)
  }

  match method {
    :adds => {
      @put_items(list, arguments)
      @put_items(call, [item])  // `splice` gives the items that it removes.
    }
    :joins => {
      @put_items(call, [item])
      @put_flattened(call, arguments)
    }
    :keeps => @put_items(call, [item])
    :picks => @relay(item, call)
    :maps => @put_items(call, [returned])
    :flattens => @put_flattened(call, [item, returned])
    :folds => {
      for total in [item, returned] { @relay(total, call) }
      if arguments.get(1) is some(start) { @relay(start, call) }
      if arguments.first() is some(function) { @slots.put(function, :argument(0), call) }
    }
  }
}

fn Tracer.put_items(edit self, list: Node, items: [Node]) {
  for item in items {
    @slots.put(list, :elements, item)
    @slots.put(list, :contents, item)
  }
}

fn Tracer.put_flattened(edit self, list: Node, values: [Node]) {
  for value in values {
    inner = @new_from(value, :elements)
    @put_items(list, [value, inner])
  }
}

fn Tracer.call_function_method(
  edit self,
  call: Node,
  function: Node,
  name: Str,
  arguments: [Node],
) {
  for index, argument in arguments {
    passed = if name == "apply" and index > 0 { @new_from(argument, :elements) } else { argument }
    @slots.put(function, if index == 0 { :receiver } else { :any_argument }, passed)
  }

  if name == "bind" { @relay(function, call) } else { @slots.get(function, :result, call) }
}

// Says that a call's result may be this very value.
fn Tracer.relay(edit self, value: Node, call: Node) {
  method = @new_node()
  @slots.put(method, :result, value)
  @slots.get(method, :result, call)
}
