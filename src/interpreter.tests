// Runs sources, so that tests can compare what they do before and after they're rewritten. It
// shares no code with the command.
import ./reader { Expr, Function, Statement }

// A text records whether some of it came out of `tr`, and which of its words didn't.
type Marked { text: Text, is_translated: Bool = false, bare_words: List<Text> = [] }

type Value =
  | number(Int)
  | text(Marked)
  | list  // the global `list`, whose text each call of `next` changes
  | window
  | object(ObjectId)
  | function(Frozen<Function>, ScopeId)

// For `arguments`, `parameters` has the variable that each key stands for.
type Object {
  is_list: Bool,
  members: Map<Text, Value> = Map(),
  parameters: Map<Text, (Text, ScopeId)> = Map(),
}

// `undeclared` has the names whose `let` hasn't run yet.
type Scope { parent: ScopeId?, values: Map<Text, Value> = Map(), undeclared: Set<Text> = Set() }
type ObjectId = index of Machine.objects
type ScopeId = index of Machine.scopes

type Jump = exit_loop | next_round | returned(Value) | thrown(Value) | out_of_fuel

pub data Observed {
  calls: List<Text> = [],
  examined_a_translation: Bool = false,
  translated_too_early: Bool = false,  // before the sources' own `tr` was defined
  bare_words_shown: List<Text> = [],
  templates: List<Text> = [],  // that `tr` was called with
}

type Machine {
  scopes: List<Scope> = [Scope { parent: none }],
  objects: List<Object> = [],
  list_size: Int = 0,
  label: Value = :number(0),  // what `setText` was last given
  lacked_tr: Bool = false,    // at a call that the command added
  rounds: Int = 0,
  entries: Int = 0,
  observed: Observed = Observed {},
}

const global = ScopeId(0)

// A file is stopped after this many rounds of loops or calls of its functions, since each may
// double a text.
const max_rounds = 6
const max_entries = 12

// Runs the files one after another. The toolkit has given them two objects, `o` and `pane`.
pub fn observe(files: [Text]) -> Observed {
  var machine = Machine {}
  machine.set("list", :list, global)
  for name in ["window", "globalThis", "this"] { machine.set(name, :window, global) }
  for name in ["o", "pane"] {
    machine.set(name, machine.new_object(is_list: false), global)
  }

  for text in files {
    machine.rounds = 0
    machine.entries = 0
    machine.run_all(reader.read_source(text), global) catch jump {
      machine.observed.calls.push(if jump is :out_of_fuel { "out of fuel" } else { "ended" })
    }
  }

  defines_tr = machine.evaluate(:name("tr"), global) is :function(_, _)
  Observed { ..machine.observed, translated_too_early: defines_tr and machine.lacked_tr }
}

fn Machine.new_scope(edit self, parent: ScopeId) -> ScopeId {
  @scopes.push(Scope { parent })
  ScopeId(@scopes.size - 1)
}

fn Machine.owner(self, name: Str, from: ScopeId) -> ScopeId {
  var scope = from
  while not scope.values.has(name) and scope.parent is some(parent) { scope = parent }
  scope
}

fn Machine.set(edit self, name: Str, take value: Value, scope: ScopeId) {
  @scopes[@owner(name, scope)].values[name] = value
}

fn Machine.hoist(edit self, statements: [Statement], scope: ScopeId) {
  for statement in statements {
    if statement is :let(name, _) {
      @scopes[scope].values[name] = :number(0)
      @scopes[scope].undeclared.add(name)
    }

    if statement is :define(name, function) { @set(name, :function(function, scope), scope) }
  }
}

fn Machine.run_all(edit self, statements: [Statement], scope: ScopeId) {
  @hoist(statements, scope)
  for statement in statements { @run(statement, scope) }
}

fn Machine.run(edit self, statement: Statement, scope: ScopeId) {
  match statement {
    :run(expr) => _ = @evaluate(expr, scope)
    :let(name, value) => {
      @set(name, @evaluate(value, scope), scope)
      _ = @scopes[scope].undeclared.swap_remove(name)
    }
    :define(_, _) => {}
    :block(statements) => @run_all(statements, @new_scope(scope))
    :branch(condition, yes, no) => @run(if @holds(condition, scope) { yes } else { no }, scope)
    :repeat(skips_first_test, condition, step, body) => {
      var is_skipped = skips_first_test
      while (replace(edit is_skipped, false) or @holds(condition, scope)) and @round(body, scope) {
        _ = @evaluate(step, scope)
      }
    }
    :for_of(name, collection, body) => for item in @items(@evaluate(collection, scope)) {
      @set(name, item, scope)
      if not @round(body, scope) { break }
    }
    :switch(subject, cases) => @switch(subject, cases, scope) catch :exit_loop {}
    :attempt(body, on_error, cleanup) => {
      @attempt(body, on_error, scope) catch jump {
        if jump is not :out_of_fuel { @run(cleanup, scope) }
        fail jump
      }

      @run(cleanup, scope)
    }
    :jump("break", _) => fail Jump.exit_loop
    :jump("continue", _) => fail Jump.next_round
    :jump("return", value) => fail Jump.returned(out_of_sight(@evaluate(value, scope)))
    :jump(_, value) => fail Jump.thrown(out_of_sight(@evaluate(value, scope)))
  }
}

// Returns whether the loop goes on.
fn Machine.round(edit self, body: Statement, scope: ScopeId) -> Bool {
  @rounds += 1
  if @rounds > max_rounds { fail Jump.out_of_fuel }
  @run(body, scope) catch jump {
    if jump is not :exit_loop | :next_round { fail jump }
    return jump is :next_round
  }

  true
}

fn Machine.switch(edit self, subject: Expr, cases: [(Expr?, List<Statement>)], scope: ScopeId) {
  wanted = @examine(@evaluate(subject, scope))
  var start = cases.find_where(case => case.0 is none) else cases.size
  for index, case in cases {
    if case.0 is some(label) and @examine(@evaluate(label, scope)) == wanted {
      start = index
      break
    }
  }

  for case in cases[start..] { @run_all(case.1, scope) }
}

fn Machine.attempt(edit self, body: Statement, on_error: [(Text, Statement)], scope: ScopeId) {
  @run(body, scope) catch :thrown(value) {
    [(name, handler)] = on_error else fail Jump.thrown(value)
    inner = @new_scope(scope)
    @scopes[inner].values[name] = value
    @run(handler, inner)
  }
}

fn Machine.holds(edit self, condition: Expr, scope: ScopeId) -> Bool {
  is_true(@evaluate(condition, scope))
}

fn is_true(value: Value) -> Bool { value is not :number(0) | :text(Marked { text: "", .. }) }

fn truth(holds: Bool) -> Value {
  :number(if holds { 1 } else { 0 })
}

// The command doesn't promise to find words that get to the screen through a field, a parameter or
// a result.
fn out_of_sight(value: Value) -> Value {
  if value is :text(marked) { :text(Marked { ..marked, bare_words: [] }) } else { value }
}

fn Machine.evaluate(edit self, expr: Expr, scope: ScopeId) -> Value {
  match expr {
    :text(text) => :text(Marked { text, bare_words: words_of(text) })
    :number(number) => :number(number)
    :name(name) => @scopes[@owner(name, scope)].values.get(name) else :number(0)
    :prefix("!", operand) => truth(not @holds(operand, scope))
    :prefix(_, operand) => @combine("-", :number(0), @evaluate(operand, scope))
    :infix(operator, left, right) => {
      first = @evaluate(left, scope)
      if operator is not "||" | "&&" { return @combine(operator, first, @evaluate(right, scope)) }
      if is_true(first) == (operator == "||") { first } else { @evaluate(right, scope) }
    }
    :choice(condition, yes, no) => @evaluate(if @holds(condition, scope) { yes } else { no }, scope)
    :assign(operator, target, value) => @assign(operator, target, value, scope)
    :increment(target) => @combine("-", @assign("-", target, :number(-1), scope), :number(1))
    :member(container, key) => {
      object = @evaluate(container, scope)
      @member(object, @examine(@evaluate(key, scope)))
    }
    :call(callee, arguments) => @call(callee, arguments, scope)
    :list(items) => @new_list(items.map(item => @evaluate(item, scope)))
    :record(entries) => {
      record = @new_object(is_list: false)
      for (key, value) in entries { @store(record, key, @evaluate(value, scope)) }
      record
    }
    :function(function) => :function(function, scope)
  }
}

// In generated programs, a word is a w and three digits, or "same".
fn words_of(text: Str) -> List<Text> {
  if text == "same" { return [text] }
  at = text.find('w') else return []
  [text[at..].first_bytes(4)]
}

// Any operator but + examines its operands. In arithmetic, a text counts as its size.
fn Machine.combine(edit self, operator: Str, left: Value, right: Value) -> Value {
  if operator == "+" {
    if left is :number(a) and right is :number(b) { return :number(a +% b) }
    return :text(glue(@as_text(left), @as_text(right)))
  }

  (a, b) = (@examine(left), @examine(right))
  (x, y) = (a.to_int() else a.size, b.to_int() else b.size)
  match operator {
    "==" => truth(a == b)
    "<" => truth(a < b)
    "in" => truth(right is :object(id) and id.members.has(a))
    "-" => :number(x -% y)
    "*" => :number(x *% y)
    else => panic("no test runs {operator}")
  }
}

fn Machine.examine(edit self, value: Value) -> Text {
  marked = @as_text(value)
  if marked.is_translated { @observed.examined_a_translation = true }
  marked.text
}

fn glue(a: Marked, b: Marked) -> Marked {
  Marked {
    text: a.text + b.text,
    is_translated: a.is_translated or b.is_translated,
    bare_words: a.bare_words + b.bare_words,
  }
}

// A list's text leaves out lists that are nested deeply, since one may be inside itself.
fn Machine.as_text(edit self, value: Value, depth: Int = 2) -> Marked {
  match value {
    :text(marked) => marked
    :number(number) => Marked { text: "{number}" }
    :list => Marked { text: "[{@list_size}]" }
    :object(id) if id.is_list and depth > 0 => {
      var joined = Marked { text: "" }
      for item in @members(id) { joined = glue(joined, @as_text(item, depth - 1)) }
      joined
    }
    :object(id) if id.members.get("toString") is some(:function(method, outer)) =>
      @as_text(@enter(method, outer, value, []))
    :window | :object(_) | :function(_, _) => Marked { text: "()" }
  }
}

fn Machine.new_object(edit self, is_list: Bool) -> Value {
  @objects.push(Object { is_list })
  :object(ObjectId(@objects.size - 1))
}

fn Machine.new_list(edit self, items: [Value]) -> Value {
  members = Map.of_pairs(List.filled_by(items.size, index => ("{index}", items[index])))
  @objects.push(Object { is_list: true, members })
  :object(ObjectId(@objects.size - 1))
}

fn Machine.store(edit self, container: Value, key: Str, value: Value) {
  if container is :window { @set(key, value, global) }
  if container is :object(id) and (not id.is_list or key.to_int() is not none) {
    @objects[id].members[key] = out_of_sight(value)
    if id.parameters.get(key) is some((name, scope)) { @set(name, value, scope) }
  }
}

fn Machine.member(edit self, container: Value, key: Str) -> Value {
  if container is :window { return @evaluate(:name(key), global) }
  :object(id) = container else return :number(@examine(container).size)
  if id.parameters.get(key) is some((name, scope)) { return @evaluate(:name(name), scope) }
  out_of_sight(id.members.get(key) else :number(0))
}

fn Machine.members(self, id: ObjectId) -> List<Value> {
  id.members.map((key, value) => {
    if id.parameters.get(key) is some((name, scope)) { scope.values[name] } else { value }
  })
}

fn Machine.items(edit self, collection: Value) -> List<Value> {
  :object(id) = collection else return [:number(@examine(collection).size)]
  @members(id).map(out_of_sight)
}

fn Machine.assign(edit self, operator: Str, target: Expr, operand: Expr, scope: ScopeId) -> Value {
  if target is :member(container, key) {
    object = @evaluate(container, scope)
    name = @examine(@evaluate(key, scope))
    value = @update(operator, @member(object, name), operand, scope)
    @store(object, name, value)
    return value
  }

  :name(name) = target else panic("a target is a name or a member")
  value = @update(operator, @evaluate(target, scope), operand, scope)
  if @owner(name, scope).undeclared.has(name) { fail Jump.thrown(:number(0)) }
  @set(name, value, scope)
  value
}

fn Machine.update(edit self, operator: Str, was: Value, operand: Expr, scope: ScopeId) -> Value {
  value = @evaluate(operand, scope)
  if operator.is_empty() { value } else { @combine(operator, was, value) }
}

// Every call but that of `tr` is recorded by its last word. Calling what isn't a function is
// calling the toolkit.
fn Machine.call(edit self, callee: Expr, arguments: [Expr], scope: ScopeId) -> Value {
  var this = Value.number(0), function = Value.number(0), name = ""
  if callee is :member(container, key) {
    this = @evaluate(container, scope)
    name = @examine(@evaluate(key, scope))
    function = @member(this, name)
  } else {
    if callee is :name(word) { name = word }
    function = @evaluate(callee, scope)
  }

  values = arguments.map(argument => @evaluate(argument, scope))
  texts = values.map(value => @as_text(value))
  if name == "tr" {
    @observed.templates.push(texts[0].text)
    if function is not :function(_, _) and not texts[0].text.starts_with("old") {
      @lacked_tr = true
    }

    return :text(translate(texts[0].text, texts[1..]))
  }

  @observed.calls.push("{name}{texts.map(marked => marked.text)}")
  if name is "show" | "setText" { @observed.bare_words_shown.extend(texts[0].bare_words) }
  if name == "label" { @observed.bare_words_shown.extend(texts[1].bare_words) }
  if function is :function(defined, outer) { return @enter(defined, outer, this, values) }
  match name {
    "crash" => fail Jump.thrown(:number(0))
    "eval" if callee is :name(_) => @run_all(reader.read_source(texts[0].text), scope)
    "eval" if this is :window => @run_all(reader.read_source(texts[0].text), global)
    // A timer may fire at any time, and a new function be called, so their code is run at once.
    "setTimeout" | "setInterval" | "Function" if callee is :name(_) or this is :window => {
      code = texts[if name == "Function" { texts.size - 1 } else { 0 }]
      @run_all(reader.read_source(code.text), global)
    }
    "setText" => @label = values[0]
    "getText" => return @label
    "bind" => return this
    "once" => return values[0]
    "later" if values[0] is :function(defined, outer) =>
      _ = @enter(defined, outer, this, values[1..])
    "next" => @list_size += 1
    "setting" | "equals" | "has" => for value in values { _ = @examine(value) }
    else => {}
  }

  :number(@list_size % 3)
}

fn Machine.enter(
  edit self,
  function: Function,
  outer: ScopeId,
  this: Value,
  arguments: [Value],
) -> Value {
  @entries += 1
  if @entries > max_entries { fail Jump.out_of_fuel }

  var values = Map<Text, Value>()
  values["this"] = this
  values["arguments"] = @new_list(arguments.map(out_of_sight))
  for name in function.vars { values[name] = :number(0) }
  for index, name in function.parameters {
    values[name] = out_of_sight(arguments.get(index) else :number(0))
  }

  scope = @new_scope(outer)
  some(:object(list)) = values.get("arguments") else panic("no test has a variable of that name")
  for index, name in function.parameters.first_items(arguments.size) {
    @objects[list].parameters["{index}"] = (name, scope)
  }

  @scopes[scope].values = values
  @run_all(function.body, scope) catch :returned(value) { return value }
  :number(0)
}

// A template that starts with "old" was in the sources already, so it's none of the command's
// doing.
fn translate(template: Str, values: [Marked]) -> Marked {
  var filled = Marked { text: "", is_translated: not template.starts_with("old") }, rest = template
  while rest.find_in(braces) is some(at) {
    filled.text.add(rest[..at])
    if rest.get(at + 1) == rest[at] {
      filled.text.add(rest[at..at + 1])
      rest = rest[at + 2..]
    } else {
      expect rest[at] == '{'
      (number, some(after)) = rest[at + 1..].cut('}') else panic("a placeholder isn't closed")
      filled = glue(filled, values[number.to_int() else panic("a placeholder isn't a number")])
      rest = after
    }
  }

  filled.text.add(rest)
  filled
}

const braces = ascii_set("\{}")

test "it notices each kind of harm" {
  expect observe([`show(1 + 1 + "a" + list + next());`]).calls == ["next[]", `show["2a[0]1"]`]
  expect observe([`show(tr("{{{0}{1}", list, next()));`]).calls == ["next[]", `show["{[1]1"]`]
  expect observe([`show(tr("w000{0}", "w001"));`]).bare_words_shown == ["w001"]
  expect observe([`show(tr("w000{0}", ": ")); log("w001");`]).bare_words_shown == []
}

test "it notices a translation before the sources have defined the call" {
  expect observe([`tr("a");`, `function tr() { }`]).translated_too_early
  expect observe([`tr("a"); var tr = function () { };`]).translated_too_early
  expect not observe([`tr("a"); function tr() { }`]).translated_too_early
}

test "it notices a translation that's examined, by any route" {
  use = each(
    "m + 1 == 1;",
    "keys[m];",
    "switch (1) \{ case m: }",
    "m.length;",
    "pane.setText(m); pane.getText() == 1;",
    `(function (n) { eval("n == 1;"); })(m);`,
    `(function (m) { setTimeout("m == 1;", 9); })(1);`,
    `Function("n", "keys[m];");`,
    "function f(a, b) \{ a = m; arguments[1] = arguments[0]; b == 1; } f(1, 1);",
    "window.n = this.m; n == 1;",
    "[m] < 1;",
    "o.x = m; for (v of o) v in o;",
    "function f() \{ setting(arguments[0]); } f(m);",
    "try \{ throw m; } catch (e) \{ -e; }",
  )
  expect observe([`m = tr("a");`, use]).examined_a_translation
  expect not observe([`m = tr("old");`, use]).examined_a_translation
}

test "it runs statements as JavaScript does" {
  (text, calls) = each(
    (`for (i = 0; i < 3; i++) { if (i == 1) continue; f(i); }`, `f["0"] f["2"]`),
    (`do { f(1); break; } while (f(2));`, `f["1"]`),
    (
      `switch (2) { case 1: f(1); default: f(2); case 3: f(3); break; case 4: f(4); }`,
      `f["2"] f["3"]`,
    ),
    (`f(g(1)); function g(x) { try { return x; } finally { f(2); } }`, `g["1"] f["2"] f["1"]`),
    (
      `a = 1; function g() { { var a = 2; let b = 3; } f(a, b); } g(); f(a);`,
      `g[] f["2", "0"] f["1"]`,
    ),
    (`o.x = 1; o.g = function () { f(this.x += 2 * 3 - 1); }; o.g();`, `g[] f["6"]`),
  )
  expect observe([text]).calls.join(" ") == calls
}
