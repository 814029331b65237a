fn parse(text: Str) -> Program { add_file(Program {}, Source { name: "a.js", text }) }

fn outlines(program: Program, ids: [ExprId]) -> Text {
  ids.map(id => outline(program, id)).join(" ")
}

fn outline(program: Program, id: ExprId) -> Text {
  match id.kind {
    :string(text) => "'{text}'"
    :scalar => "#"
    :name(name) => name
    :group(inner) => "({outline(program, inner)})"
    :sum(operands) => "sum({outlines(program, operands)})"
    :operation(operator, operands) => "{operator.name}({outlines(program, operands)})"
    :choice(condition, yes, no) => "choice({outlines(program, [condition, yes, no])})"
    :assign(how, target, value) => "{how.name}({outlines(program, [target, value])})"
    :field(container, name) => "{outline(program, container)}.{name}"
    :item(container, key) => "{outline(program, container)}[{outline(program, key)}]"
    :call(callee, arguments) => "{outline(program, callee)}({outlines(program, arguments)})"
    :list(items) => "[{outlines(program, items)}]"
    :record(entries) =>
      "record({entries.map(entry => outlines(program, [entry.key, entry.value])).join(" ")})"
  }
}

fn shape(expression: Str) -> Text {
  program = parse("{expression};")
  outline(program, ExprId(program.exprs.size - 1))
}

test "a chain of + is one sum, up to a -" {
  expect shape(`"a" + b * 2 + (c + d)`) == "sum('a' arithmetic(b #) (sum(c d)))"
  expect shape("a + b - c + d") == "sum(arithmetic(sum(a b) c) d)"
}

test "operators bind as they do in C" {
  expect shape("a = b += c || !d == e + f ? g : h in i")
    == "set(a append(b choice(either(c comparison(negation(d) sum(e f))) g has_key(h i))))"
}

test "calls, fields, lists and records" {
  expect shape(`new ui.Box([a, 1,], {b: c, "d e": null})[n++].f()`)
    == "ui.Box([a #] record('b' c 'd e' #))[compute(n #)].f()"
}

test "a field that's assigned to is a key" { expect shape("a.b.c = d") == "set(a.b['c'] d)" }

test "a mistake has its line and column" {
  expect parse("f(a;") fails scan.ParseError { message: "expected `)`", line: 1, column: 4, .. }
  expect parse("a +\n;") fails scan.ParseError { message: "expected an expression", line: 2, .. }
  expect parse("f() = 1;") fails scan.ParseError { column: 5, .. }
}

test "nesting that would overflow the stack is refused" {
  expect parse(each("(", "[", "!", "a=", "a?", "f(").repeat(50_000)) fails scan.ParseError {
    message: "this is nested too deeply",
    ..,
  }
}
