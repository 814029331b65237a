// Recognizes a global by its spelling: `m`, `window.m`, `this["m"]` and so on.
import ./syntax { ExprId, Program, ScopeId, Variable, global_scope }

// The one rule for the global object: a name such as this.window spells it if each of its words
// does. It goes by spelling, since old code often passes `window` to a function as a parameter of
// that name.
fn is_window_word(program: Program, word: Str, is_first: Bool, scope: ScopeId) -> Bool {
  word is "window" | "globalThis"
    or (word == "this" and is_first and scope.function == global_scope)
}

// Whether the expression is the global object.
pub fn is_window(program: Program, expr: ExprId) -> Bool {
  var id = program.without_parentheses(expr)
  while program.member(id) is some((container, name)) {
    if not is_window_word(program, name, is_first: false, scope: id.scope) { return false }
    id = program.without_parentheses(container)
  }

  id.kind is :name(first) and is_window_word(program, first, is_first: true, scope: id.scope)
}

// The lists of functions give names as text. This returns such a name, and what's left of it after
// each `window.` at its start.
pub fn spellings(program: Program, name: Str, scope: ScopeId) -> List<Str> {
  var found: List<Str> = [name]
  while found[found.size - 1].cut('.') is (word, some(rest))
      and is_window_word(program, word, is_first: found.size == 1, scope: scope) {
    found.push(rest)
  }

  found
}

pub fn shortest_spelling(program: Program, name: Str, scope: ScopeId) -> Text {
  spellings(program, name, scope).last() else panic("a name is one of its own spellings")
}

// Returns a name such as ui.pane.setText, with a ? for any part that's only known at run time.
pub fn dotted_name(program: Program, id: ExprId) -> Text {
  match id.kind {
    :name(name) | :string(name) => name
    :field(container, name) => "{dotted_name(program, container)}.{name}"
    :item(container, key) if key.kind is :string(name) => "{dotted_name(program, container)}.{name}"
    :group(inner) if is_window(program, inner) => dotted_name(program, inner)
    else => "?"
  }
}

// Returns the m of `m`, `window.m` or `window["m"]`. A bare name may be a local's.
pub fn spelled_name(program: Program, id: ExprId) -> Str? {
  if program.exprs[id].kind is :name(bare) { return bare }
  (container, name) = try program.member(id)
  if is_window(program, container) { name } else { none }
}

// Returns the variable that the expression spells out, as `m` and `window.m` do.
pub fn spelled_variable(program: Program, id: ExprId) -> Variable? {
  program.variable(id) else spelled_name(program, id).map(syntax.global)
}

// Whether the expression may be any global, as `window[k]` may.
pub fn may_be_any(program: Program, id: ExprId) -> Bool {
  id.kind is :item(container, key)
    and program.field_name(key) is none
    and is_window(program, container)
}

// Returns the name of each global variable that the sources declare or use.
pub fn all_names(program: Program) -> Set<Text> {
  program.scopes[global_scope].names.union(named_by(program, program.ids()))
}

// The globals that are ever given anything but a function's definition. After `window[k] = v`, any
// of them may be.
pub data Reassigned { by_name: Set<Text>, may_be_any: Bool }

pub fn reassigned(program: Program) -> Reassigned {
  targets = program.targets(value => value.kind is not :function(_))
  Reassigned {
    by_name: named_by(program, targets),
    may_be_any: targets.any(target => may_be_any(program, target)),
  }
}

fn named_by(program: Program, ids: [ExprId]) -> Set<Text> {
  var names = Set<Text>()
  for id in ids {
    variable = spelled_variable(program, id) else continue
    if variable.scope == global_scope { names.add(variable.name) }
  }

  names
}
