// The syntax tree. It tells expressions apart only by what they can do with a string.
import ./source { Source, Span }

// All the sources of one run, since they share their global variables.
pub data Program {
  files: List<File> = [],
  exprs: List<Expr> = [],
  blocks: List<Block> = [],
  scopes: List<Scope> = [Scope { parent: none, function: global_scope }],
}

pub type FileId = index of Program.files
pub type ExprId = index of Program.exprs
pub type BlockId = index of Program.blocks
pub type ScopeId = index of Program.scopes

pub const global_scope = ScopeId(0)

pub data File { source: Source, comments: List<Span>, body: BlockId }

// An expression comes right after those that are inside it, in `Program.exprs`.
pub data Expr { kind: ExprKind, file: FileId, scope: ScopeId, span: Span }

pub type ExprKind =
  | string(Text)
  | scalar    // a number, true, false or null
  | no_value  // the right side of an assignment that has none: `let m;`, `++`, `--` or `delete`
  | name(Text)
  | group(ExprId)      // in parentheses
  | sum(List<ExprId>)  // a whole chain of +
  | operation(Operator, List<ExprId>)
  | choice(condition: ExprId, if_true: ExprId, if_false: ExprId)
  | assign(Assignment, target: ExprId, value: ExprId)
  | field(ExprId, Text)
  | item(container: ExprId, key: ExprId)
  | call(callee: ExprId, arguments: List<ExprId>)
  | list(List<ExprId>)
  | record(List<Entry>)
  | function(Function)

pub type Operator =
  | either  // && and ||, which give one of their operands
  | comparison
  | has_key
  | probe  // ! and typeof, whose answers don't depend on a string's words
  | arithmetic

pub type Assignment = set | append | compute | delete
pub data Entry { key: ExprId, value: ExprId }
pub data Function { name: Text?, scope: ScopeId, parameters: List<ExprId>, body: BlockId }

// `end` is the number of expressions that come before the block's end.
pub data Block { statements: List<Statement>, end: Size }

pub type Statement =
  | evaluate(ExprId)
  // The assignments of a declaration, or the start of a `for`. `tail` is the `, b` of
  // `var a = 1, b`.
  | declare(List<ExprId>, tail: Span?)
  | block(BlockId)
  | branch(List<Branch>, otherwise: BlockId?, end: Size)
  | repeat(Loop)
  | for_each(target: ExprId, collection: ExprId, body: BlockId)
  | switch(subject: ExprId, List<Case>)
  | attempt(body: BlockId, on_error: Handler?, cleanup: BlockId?)
  | leave(ExprId?)  // return
  | throw(ExprId?)
  | exit_loop
  | next_round

pub data Branch { condition: ExprId, body: BlockId }
pub data Handler { parameters: List<ExprId>, body: BlockId }
pub data Case { label: ExprId?, body: BlockId }

pub data Loop {
  condition: ExprId?,
  steps: List<ExprId> = [],
  body: BlockId,
  runs_body_first: Bool = false,
}

// `function` is the outermost scope of the function that this one is in.
pub data Scope { parent: ScopeId?, function: ScopeId, names: Set<Text> = Set() }

pub data Variable { scope: ScopeId, name: Text }

pub fn global(name: Str) -> Variable { Variable { scope: global_scope, name } }

pub fn Program.ids(self) -> List<ExprId> { List.filled_by(@exprs.size, index => ExprId(index)) }

// Returns what a name means in a scope. A name that's never declared is global.
pub fn Program.resolve(self, name: Str, from: ScopeId) -> Variable {
  var scope = from
  while not scope.names.has(name) and scope.parent is some(parent) { scope = parent }
  Variable { scope, name }
}

// Returns none unless the expression is just a name.
pub fn Program.variable(self, id: ExprId) -> Variable? {
  :name(name) = id.kind else return none
  @resolve(name, id.scope)
}

// Returns the f of `function f() {}`.
pub fn Program.defined_variable(self, id: ExprId) -> Variable? {
  :function(function) = id.kind else return none
  @resolve(try function.name, try function.scope.parent)
}

// Whether the first word of a name such as `tr` or `ui.tr` is a local variable in a scope.
pub fn Program.is_local(self, name: Str, scope: ScopeId) -> Bool {
  @resolve(name.cut('.').0, scope).scope != global_scope
}

// Returns what's assigned to by a loop, or by an assignment whose value is wanted.
pub fn Program.targets(self, is_wanted: fn(ExprId) -> Bool) -> List<ExprId> {
  var targets = List<ExprId>()
  for expr in @exprs {
    if expr.kind is :assign(_, target, value) and is_wanted(value) { targets.push(target) }
  }

  for block in @blocks {
    for statement in block.statements {
      if statement is :for_each(target, _, _) { targets.push(target) }
    }
  }

  targets
}

// Returns the o and the m of `o.m` or `o["m"]`.
pub fn Program.member(self, id: ExprId) -> (ExprId, Str)? {
  match @exprs[id].kind {
    :field(container, name) => (container, name)
    :item(container, key) => (container, try @field_name(key))
    else => none
  }
}

// Returns none if the key is only known at run time, or may be a list's index.
pub fn Program.field_name(self, key: ExprId) -> Str? {
  :string(name) = @exprs[key].kind else return none
  if name.get(0) is some('0'..='9') { none } else { name }
}

pub fn Program.text_of(self, literal: ExprId) -> Str {
  :string(text) = @exprs[literal].kind else panic("only a string literal has a text")
  text
}

pub fn Program.without_parentheses(self, id: ExprId) -> ExprId {
  if id.kind is :group(inner) { @without_parentheses(inner) } else { id }
}

// Returns the expression itself, unless it's a sum.
pub fn Program.last_operand(self, id: ExprId) -> ExprId {
  if id.kind is :sum(operands) { @last_operand(operands[operands.size - 1]) } else { id }
}

// Returns the branches of a `?:`, without their parentheses. Any other expression has none.
pub fn Program.branches(self, id: ExprId) -> List<ExprId> {
  :choice(_, if_true, if_false) = id.kind else return []
  [@without_parentheses(if_true), @without_parentheses(if_false)]
}

// Returns the span from the first of some expressions to the last.
pub fn Program.span_of(self, ids: [ExprId]) -> Span {
  Span { start: ids[0].span.start, end: ids[ids.size - 1].span.end }
}

// Whether the expression has a call in it, or an assignment to a field, an item or a variable
// that's shared. An object's toString may read such a variable.
pub fn Program.may_change_objects(self, id: ExprId, shared: Set<Variable>) -> Bool {
  for inner in reverse @exprs[..Int(id) + 1] {
    if not @is_within(inner, id) { return false }
    if inner.kind is :call(_, _) { return true }
    :assign(_, target, _) = inner.kind else continue
    variable = @variable(target) else return true
    if shared.has(variable) { return true }
  }

  false
}

// Whether the expression reads or assigns the variable.
pub fn Program.mentions(self, id: ExprId, variable: Variable) -> Bool {
  @has(
    id,
    inner => inner.kind is :name(name) and name == variable.name and @variable(inner) == variable,
  )
}

// Whether the expression has a call, `new`, an assignment, `++`, `--` or `delete` in it.
pub fn Program.acts(self, id: ExprId) -> Bool {
  @has(id, inner => inner.kind is :call(_, _) | :assign(_, _, _))
}

// Whether the expression, or any that's inside it, is wanted.
pub fn Program.has(self, id: ExprId, is_wanted: fn(ExprId) -> Bool) -> Bool {
  for index in reverse 0..Int(id) + 1 {
    if not @is_within(@exprs[index], id) { return false }
    if is_wanted(ExprId(index)) { return true }
  }

  false
}

fn Program.is_within(self, earlier: Expr, id: ExprId) -> Bool {
  earlier.file == id.file and earlier.span.start >= id.span.start
}
