// Runs a source, so that tests can compare what it does before and after it's rewritten. It shares
// only the parser with the command.
import ./samples
import ./syntax { Assignment, BlockId, ExprId, Loop, Operator, Program, Statement, Variable }

// A text records whether some of it came out of `tr`, and whether it has words that didn't.
type Marked { text: Text, is_translated: Bool = false, has_bare_words: Bool = false }

// `list` is the one object, and each call of `next` changes its text.
type Value = number(Int) | text(Marked) | list | function(BlockId)

type Jump = exit_loop | next_round | thrown | out_of_fuel

pub data Observed {
  calls: List<Text> = [],
  examined_a_translation: Bool = false,
  showed_bare_words: Bool = false,
}

type Machine {
  program: read Program,
  variables: Map<Variable, Value> = Map(),
  list_size: Int = 0,
  rounds: Int = 0,
  observed: Observed = Observed {},
}

// Loops are stopped after this many rounds in all, since one may double a text each time.
const max_rounds = 6

pub fn observe(text: Str) -> Observed {
  program = samples.program([text])
  var machine = Machine { program }
  machine.block(program.files[0].body) catch jump { machine.observed.calls.push(jump.name) }
  machine.observed
}

fn Machine.block(edit self, block: BlockId) {
  for statement in block.statements { @statement(statement) }
}

fn Machine.statement(edit self, statement: Statement) {
  match statement {
    :evaluate(expr) => _ = @evaluate(expr)
    :declare(assignments) => for assignment in assignments { _ = @evaluate(assignment) }
    :block(block) => @block(block)
    :branch(branches, otherwise) => {
      for branch in branches {
        if is_true(@evaluate(branch.condition)) { return @block(branch.body) }
      }

      if otherwise is some(block) { @block(block) }
    }
    :repeat(repetition) => @repeat(repetition) catch :exit_loop {}
    :attempt(body, some(on_error), none) => @block(body) catch :thrown { @block(on_error) }
    :exit_loop => fail Jump.exit_loop
    :next_round => fail Jump.next_round
    else => panic("no test runs this kind of statement")
  }
}

fn Machine.repeat(edit self, repetition: Loop) {
  condition = repetition.condition else panic("tests only run while loops")
  while is_true(@evaluate(condition)) {
    @rounds += 1
    if @rounds > max_rounds { fail Jump.out_of_fuel }
    @block(repetition.body) catch :next_round {}
  }
}

fn is_true(value: Value) -> Bool { value is not :number(0) | :text(Marked { text: "", .. }) }

fn Machine.evaluate(edit self, id: ExprId) -> Value {
  match id.kind {
    :string(text) =>
      :text(Marked { text, has_bare_words: text.bytes.any(byte => byte.is_letter()) })
    :scalar => :number(1)
    :name("list") => :list
    :name(name) => @variables.get(@program.resolve(name, id.scope)) else :number(0)
    :group(inner) => @evaluate(inner)
    :sum(operands) => {
      var total = @evaluate(operands[0])
      for operand in operands[1..] { total = @plus(total, operand) }
      total
    }
    :operation(operator, operands) => @operation(operator, operands[0], operands[1])
    :choice(condition, yes, no) => @evaluate(if is_true(@evaluate(condition)) { yes } else { no })
    :assign(how, target, value) => @assign(how, target, value)
    :item(_, key) => :number(@examine(key).size % 2)
    :call(callee, arguments) => @call(callee, arguments)
    :function(function) => :function(function.body)
    else => panic("no test runs this kind of expression")
  }
}

// Tests only use || and ==.
fn Machine.operation(edit self, operator: Operator, left: ExprId, right: ExprId) -> Value {
  if operator is :comparison {
    return :number(if @examine(left) == @examine(right) { 1 } else { 0 })
  }

  first = @evaluate(left)
  if is_true(first) { first } else { @evaluate(right) }
}

fn Machine.examine(edit self, id: ExprId) -> Text {
  marked = @as_text(@evaluate(id))
  if marked.is_translated { @observed.examined_a_translation = true }
  marked.text
}

fn Machine.plus(edit self, left: Value, operand: ExprId) -> Value {
  right = @evaluate(operand)
  if left is :number(a) and right is :number(b) { return :number(a + b) }
  :text(glue(@as_text(left), @as_text(right)))
}

fn glue(a: Marked, b: Marked) -> Marked {
  Marked {
    text: a.text + b.text,
    is_translated: a.is_translated or b.is_translated,
    has_bare_words: a.has_bare_words or b.has_bare_words,
  }
}

fn Machine.as_text(self, value: Value) -> Marked {
  match value {
    :text(marked) => marked
    :number(number) => Marked { text: "{number}" }
    :list => Marked { text: "[{@list_size}]" }
    :function(_) => Marked { text: "()" }
  }
}

fn Machine.assign(edit self, how: Assignment, target: ExprId, operand: ExprId) -> Value {
  value = if how is :set { @evaluate(operand) } else { @plus(@evaluate(target), operand) }
  @variables[@program.variable(target) else panic("tests only assign to names")] = value
  value
}

fn Machine.call(edit self, callee: ExprId, arguments: [ExprId]) -> Value {
  if @evaluate(callee) is :function(body) { @block(body) }
  name = callee.span.of(callee.file.source.text)
  values = arguments.map(argument => @evaluate(argument))
  texts = values.map(value => @as_text(value))
  if name == "tr" { return :text(translate(texts[0].text, texts[1..])) }

  @observed.calls.push("{name}{texts.map(marked => marked.text)}")
  if name == "show" and texts[0].has_bare_words { @observed.showed_bare_words = true }
  if name == "crash" { fail Jump.thrown }
  if name == "next" { @list_size += 1 }
  :number(@list_size % 3)
}

fn translate(template: Str, values: [Marked]) -> Marked {
  var filled = Marked { text: "", is_translated: true }, rest = template
  while not rest.is_empty() {
    is_doubled = rest.starts_with(`{{`) or rest.starts_with(`}}`)
    if rest.starts_with(`{`) and not is_doubled {
      (number, some(after)) = rest[1..].cut('}') else panic("a placeholder isn't closed")
      filled = glue(filled, values[number.to_int() else panic("a placeholder isn't a number")])
      rest = after
    } else {
      expect is_doubled or not rest.starts_with("}")
      filled.text.add(rest[..1])
      rest = rest[if is_doubled { 2 } else { 1 }..]
    }
  }

  filled
}

test "it notices each kind of harm" {
  expect observe(`show(1 + 1 + "a" + list + next());`).calls == ["next[]", `show["2a[0]1"]`]
  expect observe(`show(tr("{{{0}{1}", list, next()));`).calls == ["next[]", `show["{[1]1"]`]
  expect observe(each(`m = tr("a") + 1; m == 1;`, `keys[tr("a")];`)).examined_a_translation
  expect observe(`show(tr("a{0}", "b"));`).showed_bare_words
  expect not observe(`show(tr("a{0}", ": ")); log("b");`).showed_bare_words
}
