import ./reader

fn parse(text: Str) -> Program { add_file(Program {}, Source { name: "a.js", text }) }

fn outlines(program: Program, ids: [ExprId]) -> Text {
  ids.map(id => outline(program, id)).join(" ")
}

fn outline(program: Program, id: ExprId) -> Text {
  match id.kind {
    :string(text) => "'{text}'"
    :scalar => "#"
    :no_value => "_"
    :name(name) => name
    :group(inner) => "({outline(program, inner)})"
    :sum(operands) => "sum({outlines(program, operands)})"
    :operation(operator, operands) => "{operator.name}({outlines(program, operands)})"
    :choice(condition, yes, no) => "choice({outlines(program, [condition, yes, no])})"
    :assign(how, target, value) => "{how.name}({outlines(program, [target, value])})"
    :field(container, name) => "{outline(program, container)}.{name}"
    :item(container, key) => "{outline(program, container)}[{outline(program, key)}]"
    :call(callee, arguments) => "{outline(program, callee)}({outlines(program, arguments)})"
    :function(function) => "function({outlines(program, function.parameters)})"
    :list(items) => "[{outlines(program, items)}]"
    :record(entries) =>
      "record({entries.map(entry => outlines(program, [entry.key, entry.value])).join(" ")})"
  }
}

fn shape(expression: Str) -> Text {
  program = parse("{expression};")
  outline(program, ExprId(program.exprs.size - 1))
}

test "a chain of + is one sum, up to a -" {
  expect shape(`"a" + b * 2 + (c + d)`) == "sum('a' arithmetic(b #) (sum(c d)))"
  expect shape("a + b - c + d") == "sum(arithmetic(sum(a b) c) d)"
}

test "operators bind as they do in C" {
  expect shape("a = b += c || !d == e + f ? g : h in i")
    == "set(a append(b choice(either(c comparison(probe(d) sum(e f))) g has_key(h i))))"
}

// Puts parentheses around each operation, as the parser found it.
fn with_parentheses(text: Str) -> Text {
  spans = parse(text).exprs
    .filter(expr => expr.kind is :sum(_) | :operation(_, _) | :choice(_, _, _) | :assign(_, _, _))
    .map(expr => expr.span)
  var grouped = ""
  for at in 0..text.size {
    grouped.add(")".repeat(spans.count(span => span.end == at)))
    grouped.add("(".repeat(spans.count(span => span.start == at)))
    grouped.add(text[at..at + 1])
  }

  grouped
}

const operators: List<Text> = [
  "||", "&&", "|", "^", "&", "==", "!=", "===", "!==", "<", "<=", ">", ">=", "in", "<<", ">>", "+",
  "-", "*", "/", "%", "? x :", "? x = y :", "+ -", "+ !", "- typeof", "* +", "++ +", ".f(x) +",
]

test "any three operators are grouped as the tests' own reader groups them" {
  for first in operators + ["=", "+=", "-="] {
    for second in operators {
      for third in operators {
        text = "a {first} b {second} c {third} d;"
        expect reader.read_source(with_parentheses(text)) == reader.read_source(text)
      }
    }
  }
}

test "calls, fields, lists and records" {
  expect shape(`new ui.Box([a, 1,], {b: c, "d e": null})[n++].f()`)
    == "ui.Box([a #] record('b' c 'd e' #))[compute(n _)].f()"
}

test "`new` is a call, even with no arguments" { expect shape("new ui.Box") == "ui.Box()" }

test "`new` ends with its first arguments" {
  expect shape("new Box(a).title = new new Maker()().b") == "set(Box(a)['title'] Maker()().b)"
}

test "a field that's assigned to is a key" { expect shape("a.b.c = d") == "set(a.b['c'] d)" }

test "an assignment with no right side says so" {
  expect shape("let m") == "set(m _)" and shape("let m = 1") == "set(m #)"
  expect shape("--n") == "compute(n _)" and shape("n -= 1") == "compute(n #)"
  expect shape("delete n") == "delete(n _)"
}

test "a mistake has its line and column" {
  expect parse("f(a;") fails scan.ParseError { message: "expected `)`", line: 1, column: 4, .. }
  expect parse("a +\n;") fails scan.ParseError { message: "expected an expression", line: 2, .. }
  expect parse("f() = 1;") fails scan.ParseError { column: 5, .. }
}

test "nesting that would overflow the stack is refused" {
  expect parse(
    each("(", "[", "!", "a=", "a?", "f(", "\{", "if(a)", "a||", "a.", "new ").repeat(50_000)
  ) fails scan.ParseError { message: "this is nested too deeply", .. }
}

test "every kind of statement" {
  program = parse("""
    function f(a, b) \{ return; }
    var a = 1, b;
    if (a) f(); else if (b) \{ } else throw a;
    while (a) break;
    do \{ continue; } while (a);
    for (var i = 0; i < 9; i++, a--) ;
    for (const k in a) \{ }
    switch (a) \{ case 1: default: f(); }
    try \{ } catch (e) \{ } finally \{ }
    """)

  expect program.blocks[program.files[0].body].statements is [
    :evaluate(_),
    :declare([_], some(_)),
    :branch([_, _], some(_), _),
    :repeat(_),
    :repeat(_),
    :block(_),
    :for_each(_, _, _),
    :switch(_, [_, _]),
    :attempt(_, some(_), some(_)),
  ]
}

test "syntax that isn't understood is refused, and not skipped" {
  expect parse(
    each(
      "f() }",
      "f(); }",
      "a = 1\nb = 2;",
      "f(x => x);",
      "f(/a/);",
      `class A {}`,
      "a: f();",
      "for (",
    )
  ) fails scan.ParseError { .. }
}

// Each space is between two tokens.
const spaced_out = `function f ( a , b ) { var c = a + b , d ; let e = [ c , { x : - 1 } ] ; `
  + `if ( a ) return ; else if ( b ) return c = "A" ; else return ( e . x ) [ 0 ] ( 1 ) ; `
  + `while ( a ) { break ; } do continue ; while ( ! a ) ; for ( c of e ) return - c ; `
  + `switch ( a ) { case 1 : return f ( ) ; default : return a ? b : function ( ) { } ; } `
  + `try { return [ a ] ; } catch ( g ) { return { x : g } ; } finally { return 1 ; } }`

test "a gap between two tokens is refused just where JavaScript would then read other code" {
  gap = each(
    "\n",
    "\r",
    "\r\n",
    "\t\x0c",
    " /* a */ ",
    " // a\n",
    " /* \n */ ",
    "/*\r*/",
    " /* a */\n/* b */ ",
    " /* \u{2028} */ ",
    " /* \u{2029} */ ",
  )
  for at, byte in spaced_out.bytes {
    if byte != ' ' { continue }
    text = spaced_out[..at] + gap + spaced_out[at + 1..]
    var refusal: Text? = none
    _ = parse(text) catch error { refusal = error.message }
    expected: Text? = if reader.split(text) == reader.split(spaced_out) {
      none
    } else {
      "expected `;`"
    }

    expect (text, refusal) == (text, expected)
  }
}

// Numbers the variables named x in the order that they appear, and gives each x its number.
fn meanings_of_x(text: Str) -> List<Int> {
  program = parse(text)
  var numbers = Map<syntax.Variable, Int>(), meanings = List<Int>()
  for id: ExprId, _ in program.exprs {
    if program.variable(id) is some(variable) and variable.name == "x" {
      meanings.push(numbers.get_or_insert(variable, numbers.size))
    }
  }

  meanings
}

test "a var belongs to its function, and a let to its block" {
  expect meanings_of_x(`x; function f() { x; { var x; } x; } x;`) == [0, 1, 1, 1, 0]
  expect meanings_of_x(`function f(x) { { let x; x; } x; g(function () { x; }); }`)
    == [0, 1, 1, 0, 0]
  expect meanings_of_x(`x; try { } catch (x) { x; } for (let x of y) x; x;`) == [0, 1, 1, 2, 2, 0]
}

test "the name of a function that's used as a value is only seen inside it" {
  expect meanings_of_x(`x; f(function x() { x; }); x;`) == [0, 1, 0]
}
