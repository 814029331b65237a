part of parser

// The higher the precedence, the tighter an operator binds.
table binary_operator(spelling: Str) -> (Int, Operator)? {
  "||"                                       => (1, :either)
  "&&"                                       => (2, :either)
  "|"                                        => (3, :arithmetic)
  "^"                                        => (4, :arithmetic)
  "&"                                        => (5, :arithmetic)
  "==" or "!=" or "===" or "!=="             => (6, :comparison)
  "<" or "<=" or ">" or ">=" or "instanceof" => (7, :comparison)
  "in"                                       => (7, :has_key)
  "<<" or ">>" or ">>>"                      => (8, :arithmetic)
  "+" or "-"                                 => (9, :arithmetic)
  "*" or "/" or "%"                          => (10, :arithmetic)
  else                                       => none
}

table assignment_operator(spelling: Str) -> Assignment? {
  "="                          => :set
  "+="                         => :append
  "-=" or "*=" or "/=" or "%=" => :compute
  "&=" or "|=" or "^="         => :compute
  "<<=" or ">>=" or ">>>="     => :compute
  else                         => none
}

fn Parser.expression(edit self) -> ExprId {
  max_depth 1000

  start = @offset()
  left = @binary(0)
  if @eat("?") {
    if_true = @expression()
    @need(":")
    if_false = @expression()
    return @add(start, :choice(left, if_true, if_false))
  }

  assignment = assignment_operator(@spelling()) else return left
  @make_target(left)
  @at += 1
  value = @expression()
  @add(start, :assign(assignment, left, value))
}

// `table.Save = …` makes a key just as `table["Save"] = …` does, so it's turned into that.
fn Parser.make_target(edit self, target: ExprId) {
  expr = copy @program.exprs[target]
  match expr.kind {
    :name(_) | :item(_, _) => {}
    :field(container, name) => {
      key = @add(expr.span.start, :string(name))
      @program.exprs[target].kind = :item(container, key)
    }
    else => fail @error("only a variable, a field or an item can be assigned to")
  }
}

fn Parser.binary(edit self, min_precedence: Int) -> ExprId {
  max_depth 1000

  start = @offset()
  var left = @unary()
  while binary_operator(@spelling()) is some((precedence, operator))
      and precedence >= min_precedence {
    var operands: List<ExprId> = [left]
    if @spelling() == "+" {
      while @eat("+") { operands.push(@binary(precedence + 1)) }
      left = @add(start, :sum(operands))
    } else {
      @at += 1
      operands.push(@binary(precedence + 1))
      left = @add(start, :operation(operator, operands))
    }
  }

  left
}

fn Parser.unary(edit self) -> ExprId {
  max_depth 1000

  start = @offset()
  if @spelling() is not "!" | "-" | "+" | "~" | "typeof" | "delete" | "++" | "--" {
    return @postfix()
  }

  operator = copy @spelling()
  @at += 1
  operand = @unary()
  match operator {
    "++" | "--" => @add_step(start, :compute, operand)
    "delete" => @add_step(start, :delete, operand)
    "!" | "typeof" => @add(start, :operation(:probe, [operand]))
    else => @add(start, :operation(:arithmetic, [operand]))
  }
}

// `++`, `--` and `delete` are read as assignments, since they too change their operand.
fn Parser.add_step(edit self, start: Size, how: Assignment, target: ExprId) -> ExprId {
  @make_target(target)
  @add_without_value(start, how, target)
}

fn Parser.add_without_value(edit self, start: Size, how: Assignment, target: ExprId) -> ExprId {
  nothing = @add(start, :no_value)
  @add(start, :assign(how, target, nothing))
}

fn Parser.postfix(edit self) -> ExprId {
  start = @offset()
  var left = @operand()
  loop {
    if @member(start, left) is some(member) {
      left = member
    } else if @eat("(") {
      arguments = @expressions_until(")")
      left = @add(start, :call(left, arguments))
    } else if @eat("++") or @eat("--") {
      return @add_step(start, :compute, left)
    } else {
      return left
    }
  }
}

fn Parser.member(edit self, start: Size, container: ExprId) -> ExprId? {
  if @eat(".") {
    name = @word()
    return @add(start, :field(container, name))
  }

  if not @eat("[") { return none }
  key = @expression()
  @need("]")
  @add(start, :item(container, key))
}

// `new ui.Dialog(…)` is read as a call of ui.Dialog, and ends with its first arguments.
fn Parser.operand(edit self) -> ExprId {
  max_depth 1000

  start = @offset()
  if not @eat("new") {
    kind = @primary()
    return @add(start, kind)
  }

  var callee = @operand()
  while @member(start, callee) is some(member) { callee = member }
  arguments = if @eat("(") { @expressions_until(")") } else { List<ExprId>() }
  @add(start, :call(callee, arguments))
}

fn Parser.primary(edit self) -> ExprKind {
  if @eat("true") or @eat("false") or @eat("null") { return :scalar }
  if @eat("[") { return :list(@expressions_until("]")) }
  if @eat("\{") { return :record(@entries()) }
  if @eat("function") { return @function_expression() }
  if @spelling() == "(" { return :group(@parenthesized()) }

  kind: ExprKind = match @token().kind {
    :string(text) => :string(text)
    :number => :scalar
    :word => :name(@spelling())
    :symbol | :comment | :end => fail @error("expected an expression")
  }

  @at += 1
  kind
}

fn Parser.expressions_until(edit self, closer: Str) -> List<ExprId> {
  var found = List<ExprId>()
  while @spelling() != closer {
    found.push(@expression())
    if not @eat(",") { break }
  }

  @need(closer)
  found
}

// A bare key is read as a string, since that's how it's looked up.
fn Parser.entries(edit self) -> List<Entry> {
  var found = List<Entry>()
  while @spelling() != "}" {
    start = @offset()
    name: Text = match @token().kind {
      :string(text) => text
      :word | :number => @spelling()
      :symbol | :comment | :end => fail @error("expected a key")
    }

    @at += 1
    key = @add(start, :string(name))
    @need(":")
    found.push(Entry { key, value: @expression() })
    if not @eat(",") { break }
  }

  @need("}")
  found
}
