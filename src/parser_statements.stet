part of parser

// Reads statements up to the end of a block, a case or the file.
fn Parser.statements(edit self) -> BlockId {
  var statements = List<Statement>()
  while @token().kind is not :end and @spelling() is not "}" | "case" | "default" {
    statements.push(@statement())
  }

  @add_block(statements)
}

fn Parser.block(edit self) -> BlockId {
  @need("\{")
  @open_scope()
  block = @statements()
  @close_scope()
  @need("}")
  block
}

// Reads the body of an `if` or a loop, which needn't have braces.
fn Parser.body(edit self) -> BlockId {
  if @spelling() == "\{" { return @block() }
  statement = @statement()
  @add_block([statement])
}

fn Parser.statement(edit self) -> Statement {
  max_depth 1000

  if @spelling() == "\{" { return :block(@block()) }
  if @spelling() == "function" { return @function_declaration() }
  if @eat("if") { return @if_statement() }
  if @eat("for") { return @for_statement() }
  if @eat("switch") { return @switch_statement() }
  if @eat("try") { return @try_statement() }
  if @eat("while") {
    condition = @parenthesized()
    return :repeat(Loop { condition, body: @body() })
  }

  statement = @before_semicolon()
  @need(";")
  statement
}

fn Parser.before_semicolon(edit self) -> Statement {
  if @eat("break") { return :exit_loop }
  if @eat("continue") { return :next_round }

  // JavaScript ends a `return` at a line break, so what's on the next line isn't its value.
  if @eat("return") {
    return :leave(if @starts_line() { none } else { @optional_expression() })
  }

  if @eat("throw") { return :throw(@optional_expression()) }
  if @eat("do") {
    body = @body()
    @need("while")
    return :repeat(Loop { condition: @parenthesized(), body, runs_body_first: true })
  }

  if @is_at_declaration() { return @declaration() }
  if @optional_expression() is some(expr) { :evaluate(expr) } else { :block(@add_block([])) }
}

fn Parser.optional_expression(edit self) -> ExprId? {
  if @spelling() == ";" { none } else { @expression() }
}

fn Parser.parenthesized(edit self) -> ExprId {
  @need("(")
  inner = @expression()
  @need(")")
  inner
}

fn Parser.is_at_declaration(self) -> Bool { @spelling() is "var" | "let" | "const" }

// It has an assignment for each variable that gets a value. A `let` always starts afresh, while a
// `var` with no value keeps the one that it had.
fn Parser.declaration(edit self) -> Statement {
  is_var = @word() == "var"
  var assignments = List<ExprId>()
  loop {
    start = @offset()
    target = @declared_name(is_var)
    if @eat("=") {
      value = @expression()
      assignments.push(@add(start, :assign(:set, target, value)))
    } else if not is_var {
      assignments.push(@add_without_value(start, :set, target))
    }

    if not @eat(",") { break }
  }

  last = assignments.last() else return :declare([], none)
  end = @program.exprs[last].span.end
  tail: Span? = if end < @end_of_last() { Span { start: end, end: @offset() } } else { none }
  :declare(assignments, tail)
}

// A `var` belongs to its whole function, and any other name to its block.
fn Parser.declared_name(edit self, is_var: Bool = false) -> ExprId {
  start = @offset()
  name = @word()
  @program.scopes[if is_var { @scope.function } else { @scope }].names.add(name)
  @add(start, :name(name))
}

fn Parser.if_statement(edit self) -> Statement {
  var branches = List<Branch>()
  loop {
    condition = @parenthesized()
    branches.push(Branch { condition, body: @body() })
    if not @eat("else") { return :branch(branches, none, @end_of_last()) }
    if not @eat("if") { return :branch(branches, @body(), @end_of_last()) }
  }
}

fn Parser.for_statement(edit self) -> Statement {
  @need("(")
  @open_scope()
  after_name = @tokens.get(@at + if @is_at_declaration() { 2 } else { 1 })
  is_for_each = after_name is some(token) and token.span.of(@text) is "in" | "of"
  statement = if is_for_each { @for_each() } else { @counting_loop() }
  @close_scope()
  statement
}

fn Parser.for_each(edit self) -> Statement {
  start = @offset()
  target = if @is_at_declaration() {
    @declared_name(is_var: @word() == "var")
  } else {
    @add(start, :name(@word()))
  }

  @at += 1
  collection = @expression()
  @need(")")
  :for_each(target, collection, @body())
}

fn Parser.counting_loop(edit self) -> Statement {
  var statements = List<Statement>()
  if @is_at_declaration() {
    statements.push(@statement())
  } else {
    statements.push(:declare(@expressions_until(";"), none))
  }

  condition = @optional_expression()
  @need(";")
  steps = @expressions_until(")")
  statements.push(:repeat(Loop { condition, steps, body: @body() }))
  :block(@add_block(statements))
}

fn Parser.switch_statement(edit self) -> Statement {
  subject = @parenthesized()
  @need("\{")
  @open_scope()
  var cases = List<Case>()
  while not @eat("}") {
    var label: ExprId? = none
    if not @eat("default") {
      @need("case")
      label = @expression()
    }

    @need(":")
    cases.push(Case { label, body: @statements() })
  }

  @close_scope()
  :switch(subject, cases)
}

fn Parser.try_statement(edit self) -> Statement {
  body = @block()
  var on_error: Handler? = none
  if @eat("catch") {
    @open_scope()
    parameters = if @spelling() == "(" { @parameters() } else { List<ExprId>() }
    on_error = Handler { parameters, body: @block() }
    @close_scope()
  }

  :attempt(body, on_error, if @eat("finally") { @block() } else { none })
}

fn Parser.function_declaration(edit self) -> Statement {
  start = @offset()
  @need("function")
  name = @word()
  @program.scopes[@scope.function].names.add(name)
  :evaluate(@add(start, @function(name)))
}

// The name of a function that's used as a value is only seen inside it.
fn Parser.function_expression(edit self) -> ExprKind {
  if @spelling() == "(" { return @function(none) }
  @open_scope()
  name = @word()
  @program.scopes[@scope].names.add(name)
  function = @function(name)
  @close_scope()
  function
}

fn Parser.function(edit self, take name: Text?) -> ExprKind {
  @open_scope(is_function: true)
  @program.scopes[@scope].names.add("arguments")
  function = Function { name, scope: @scope, parameters: @parameters(), body: @block() }
  @close_scope()
  :function(function)
}

fn Parser.parameters(edit self) -> List<ExprId> {
  @need("(")
  var parameters = List<ExprId>()
  while @spelling() != ")" {
    parameters.push(@declared_name())
    if not @eat(",") { break }
  }

  @need(")")
  parameters
}

fn Parser.open_scope(edit self, is_function: Bool = false) {
  id = ScopeId(@program.scopes.size)
  function = if is_function { id } else { @scope.function }
  @program.scopes.push(Scope { parent: @scope, function })
  @scope = id
}

fn Parser.close_scope(edit self) {
  @scope = @scope.parent else panic("a scope is only closed after it's opened")
}
