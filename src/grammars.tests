// Generates programs from patterns, in which V is a variable, W a new word, A an atom, E an
// expression and S statements. For listed functions that have a body, D is a definition, H a way to
// handle the parameter x, X a value that may have x in it and L a later look at where it went.
// G is the global object, C a condition and N the names in a declaration. A capital that follows a
// small letter, as in toString, stands for itself.
import random

pub data Grammar {
  atoms: List<Text>,
  expressions: List<Text>,
  statements: List<Text>,
  conditions: List<Text> = [],
}

// Few kinds of code, so that the ways of building up a sentence often meet.
pub const gluing = Grammar { atoms, expressions, statements }

pub const whole_language = Grammar {
  atoms: atoms + more_atoms,
  expressions: expressions + more_expressions,
  statements: statements + more_statements,
}

// For programs that start with one message, and go on adding to it. Every `?:` and `if` is a
// choice, nothing acts, and the conditions are on p, q and r.
pub const one_message = Grammar {
  atoms: [`"W"`, `"W "`, `""`, `": "`, `"W" + x`, `x + ""`, `(x + y + "")`],
  expressions: ["A", "E + E", `(C ? "W" + E : E)`, `(C ? E : E + "W")`, `(C ? "" : C ? E : "W")`],
  statements: [
    "m += E;",
    "m += x;",
    `if (C) m += "W" + E;`,
    `if (C) { m = m + E; } else { m += E + "W"; }`,
  ],
  conditions: ["p", "(p)", "q", "r == 1", "r==/* kept */1"],
}

// For programs that start with `other("same");`, so that many branches are held by their words.
pub const choosing = Grammar {
  atoms: atoms + [`"same"`, `"same"`, `"W"`, `""`, `"same\n"`, "(V /* kept */ || 1)"],
  expressions: expressions + choosing_expressions + choosing_expressions,
  statements: statements + choosing_statements + choosing_statements,
  conditions: [
    "i", "i", "!i", "!i", "j", "k", "V", "i /* kept */ < 1", "next()", "i++", "!show(A)",
  ],
}

const choosing_expressions: List<Text> = [
  `A + (C ? "W" : A)`,
  `(C ? "same" : "") + A`,
  `list + (C ? ": " + next() : "W" + A) + A`,
  `A + (i = !i) + (C ? "W" : "")`,
  `(C ? "" + E : E + "same") + E`,
  `E + (C ? "W" + A : C ? "" : ": " + A + "same")`,
  `(C ? "same" : "") + (C ? A : "same") + (C ? "" : "same") + (C ? "" : A)`,
  `"W" + (C ? (C ? "W" : "" + E) : A) + A`,
]

const choosing_statements: List<Text> = [
  "i = !i;",
  "if (C) a += A;",
  `a = E; if (C) a += "W"; a += E;`,
  `a = A; a += A; if (C) a += "same"; a += E; if (C) a += "same"; show(a);`,
  `a += A; if (C) { a += E; } else { a = a + A + "same"; } a += A;`,
  `{ let a = A; if (C) a += "" + E; /* kept */ else a += "same"; if (C) a += A; show(a); }`,
  `if (C) { S } a = A; if (C) a += "W" + A + next(); a += A;`,
]

pub const declaring = Grammar {
  ..choosing,
  statements: choosing.statements + declaring_statements + declaring_statements,
}

const declaring_statements: List<Text> = [
  "var N;",
  "var a = E, N; a += E;",
  "var a = A, N; a += A; a += E; show(a);",
  "var N, a = A, N; a += E || E;",
  `var a = A, N; if (C) a += "W"; S`,
  `var a = "W", N; if (C) { a += E; } else { a += "W"; } a += A;`,
  "a = A; var N; a += A;",
  `a = A; if (C) { var N; a += "W"; }`,
  "a = A; function g(b) \{ } a += A;",
  "for (var a = A, N; next(); a += A) a += A;",
]

const declarators: List<Text> = ["V", "V", "V, V", "V = A", "/* kept */ V", "V // kept\n"]

// For programs that declare p and q as phrases. They may declare s too, or change any of them.
pub const phrasing = Grammar {
  atoms: atoms + ["p", "p", "p", "p", "q", "q", "(q)", "s", "s"],
  expressions: expressions + choosing_expressions,
  statements: statements
    + choosing_statements
    + phrasing_statements
    + phrasing_statements
    + phrase_changes,
  conditions: choosing.conditions,
}

const phrasing_statements: List<Text> = [
  `show(p + A + "W");`,
  "show(E + q + s);",
  `var s = ": ";`,
  `if (C) { var s = " W"; S }`,
  `try { S var s = "W "; S } catch (e) { }`,
  "g();",
  "h(A);",
  "G.g();",
  "later(g);",
  "o.run = g;",
  `o = {run: function () { S }};`,
  "o.run();",
  `(function (p) { S var q = A; })(A);`,
  `{ let p = A; f = function () { S }; S }`,
]

const phrase_changes: List<Text> = [
  "p = A;",
  "G.p += A;",
  `G["" + "p"] = function () { };`,
  `for (p of [1]) { S }`,
  `try { crash(); } catch (p) { S }`,
]

// For when those programs' functions are called, even from strings. No text is added to itself,
// since a function that called itself in each of three files could then fill the memory.
pub const starting = Grammar {
  ..phrasing,
  expressions: ["A", "A + A", `A + (C ? "W" : "")`],
  statements: phrasing_statements + starting_statements,
}

const starting_statements: List<Text> = [
  "V = A;",
  "show(E);",
  `a = "W"; a += p; show(a);`,
  "f();",
  `while (next()) { S }`,
  `eval("g();");`,
  `setTimeout("h(1);", 9);`,
  `Function("o.run(); f();");`,
]

// For programs that start with `counter`, whose text changes with a variable.
pub const counting = Grammar { atoms: atoms + counting_atoms, expressions, statements }

pub const counter = `counter = {toString: function () { return "" + i; }};`

const counting_atoms: List<Text> = [
  "counter", "counter", "[counter]", "i++", "(i = i + 2)", "(i += 3)",
]

pub const named_globals = with_other_names([`G.V`, `G["V"]`])
pub const picked_globals = with_other_names([`G["" + "V"]`])
pub const parameters = with_other_names(["arguments[0]", "arguments[1]"])

pub const evaluating = Grammar { atoms, expressions, statements: statements + eval_statements }

const eval_statements: List<Text> = [
  `eval("V == 1; V = 2;");`,
  `a += A + !G.eval("log(V); keys[V]; V = list;");`,
  `(function (a) { var b = A; S show(b); })(A);`,
  `{ let a = A; let c = A; S show(a + c); }`,
]

// For programs that give code to a timer or to `Function`, in which p may be a phrase.
pub const timing = Grammar {
  atoms: atoms + ["p", "p"],
  expressions,
  statements: statements + eval_statements[2..] + timer_statements,
}

const timer_statements: List<Text> = [
  `setTimeout("V == 1;", 9);`,
  `G.setTimeout("other(" + 1 + ");\nkeys[V];", 9);`,
  `setInterval("V = 2;", 9);`,
  `G["setInterval"](("other(1);" + (next() ? "p = 2;" : "V += 1;")), 9);`,
  `Function("x", "p += x; window.V < 1;");`,
  `a += A + !G.Function("V = list;");`,
]

// The gluing programs, with other ways to spell a variable.
fn with_other_names(names: [Str]) -> Grammar {
  uses = ["@ = E;", "@ = A;", "@ += A;", "@ == 1;", "keys[@];", "show(@);", "a += (@ = A);"]
  Grammar {
    atoms: atoms + names.map(name => copy name),
    expressions,
    statements: statements + names.flat_map(name => uses.map(use => use.replace("@", name))),
  }
}

const global_objects: List<Text> = ["window", "globalThis", "this", "(window)", "this.window"]

const variables: List<Text> = ["a", "a", "a", "b", "b", "c"]

const atoms: List<Text> = [
  "V",
  "V",
  "V",
  "1",
  "list",
  "next()",
  `"W"`,
  `"W "`,
  `' W"'`,
  `"{0}W"`,
  `"W\n"`,
  `": "`,
  `""`,
  `"same"`,
  "/* kept */ V",
]

const expressions: List<Text> = [
  "A",
  "A",
  "A",
  "A + A",
  "A + A + A",
  "E + E",
  "(E) + (E)",
  "A + (E) + A",
  "E // kept\n + A",
  "(next() ? E : E)",
  "(E || E)",
  "(V = E)",
  "list + (A + next()) + A",
  "(V += E)",
  `tr("old W{0}", E)`,
]

const statements: List<Text> = [
  "V = E;",
  "V = A;",
  "var V = E;",
  "V += E;",
  "V += A;",
  "a = a + E;",
  "a = A; a += A; a += E;",
  "V = next() ? E : E;",
  "V += E || E;",
  "a = list; log(1); a += A; a += next();",
  "show(E);",
  "show(V);",
  "show(V + A);",
  "log(E);",
  "V == A;",
  "keys[V];",
  "other(A);",
  `if (next()) { S } else { S }`,
  `while (next()) { S }`,
  `{ let b = A; S }`,
  `while (next()) { S if (next()) break; S }`,
  `while (next()) { S if (next()) continue; S }`,
  `try { S a += A + crash(); } catch (e) { S }`,
  `f = function () { show(V); V = A; }; S a += A + f();`,
]

const more_atoms: List<Text> = [
  "V",
  `"W"`,
  `"W "`,
  "o.x",
  `'\'W\\n\t'`,
  `"\xe9W\u007b\r\/"`,
  `"é\"W}\ud83d\ude00\b\f"`,
]

const more_expressions: List<Text> = [
  "A + A",
  "A + 1 - 1 + A",
  "1 - 1 + A + A",
  "A + 2 * 3 + -1 + A",
  "A + i++ + A + i",
  "(E && E)",
  "(A + A || A + A)",
  "(next() ? A : A + A)",
  "(A + A < A + A)",
  "A + !V + A",
  "A + [A, A]",
  "A + g(A) + A",
  "A + (o.x = A)",
  "A + r + (r[0] = A)",
]

const more_statements: List<Text> = [
  "V = A; V += A;",
  "var V = A;",
  `{ let a = A; a += E; a = a + E; show(a); }`,
  "pane.setText(E);",
  "label(A, E);",
  "setting(V);",
  "V in o;",
  "V.length;",
  "o.x = E;",
  "o.x += A;",
  "r = [A]; show(A + r + (r[0] = 2));",
  `o = {x: A};`,
  `if (next()) { S } else if (next()) { S }`,
  `if (next()) V = A; else V += A;`,
  `do { S } while (next());`,
  `do { S if (next()) continue; S if (next()) break; S } while (next() && V);`,
  `for (var i = 0; i < 2; i++) { S }`,
  `for (V = A; next(); V += A) { S if (next()) continue; S }`,
  `for (V of [1, A]) { S }`,
  `switch (next()) { case 0: S break; case 1: S default: S }`,
  `switch (next()) { default: S case 1: S break; case (V = A) && 2: S }`,
  `switch (V) { case A: S }`,
  `while (next()) { switch (next()) { case 0: S continue; case 1: S break; } S }`,
  `try { S if (next()) throw A; S } catch (b) { S } finally { S }`,
  `try { try { S a += A + crash(); } finally { S } } catch (e) { S }`,
  `while (next()) { try { S if (next()) break; S if (next()) continue; } finally { S } S }`,
  `while (next()) { try { if (next()) break; } finally { a = A; } a = A; }`,
  `while (next()) { try { if (next()) continue; } finally { a = A; } a = A; }`,
  `do { S } while ((V = A) && next());`,
  `function g(a) { var b = A; var c = A; S if (next()) return A; S } g(A);`,
  `(function (a, b, c) { try { S if (next()) return; S } finally { S } S })(A, list);`,
  `(function () { var a = A; var b = A; f = function () { S }; S })(); S f();`,
]

const definitions: List<Text> = [
  `function show(x) { H H }`,
  `function show(x) { H H }`,
  `function show() { var x = arguments[0]; H }`,
  `show = function (x) { H H };`,
  `function real(x) { H H } show = next() ? real : draw;`,
  `function make() { return function (x) { H H }; } show = make();`,
  `function real(x) { H H } show = real.bind(o);`,
  `show = once(function (x) { H H });`,
  `all = [function (x) { H H }]; show = all[0];`,
  `pane.setText = function (x) { H H }; function show(x) { pane.setText(X); }`,
  `key = "setText"; pane[key] = function (x) { H H }; function show(x) { pane.setText(X); }`,
  `function label(y, x) { H H } function show(x) { label(1, X); }`,
  `function log(x) { H H } function show(x) { log(X); }`,
]

const handlings: List<Text> = [
  "draw(X);",
  "draw(X);",
  "y = X;",
  "y += X;",
  "o.last = X;",
  "o.last = X;",
  "pane.last += X;",
  "this.last = X;",
  `p = {last: X};`,
  `draw({last: X});`,
  "helper(X);",
  "helper(X);",
  "second(1, X);",
  "later(second, 1, X);",
  `later(function () { var x = arguments[0]; keys[x]; }, X);`,
  "o.pass(X);",
  "callback(X);",
  "o[1] = X;",
  "r = [1]; r[0] = X;",
  "keys[X];",
  "seen.has(X);",
  "if (equals(X, 1)) draw(1);",
  "if (next()) return X;",
  `try { throw X; } catch (y) { keys[y]; }`,
]

const carriers: List<Text> = ["x", "x", "x", "x", "y", "x + 1", "(x || 1)", "[x]", "arguments[0]"]

const looks: List<Text> = [
  "log(o.last);",
  "o.first == 1;",
  "y == 1;",
  "r == 1;",
  "o.last == 1;",
  "p.last == 1;",
  `setting(pane["last"]);`,
  "o[last] == 1;",
  "p[last] == 1;",
  "o[1] == 1;",
  "for (q of pane) keys[q];",
  "q = [o]; q[0][last] == 1;",
  "pane.other = o; pane.other[last] == 1;",
  "function look(q) \{ q[last] == 1; } look(o);",
  "function look() \{ arguments[0][last] == 1; } look(o);",
  "function get() \{ return o; } get()[last] == 1;",
  "o.look = function () \{ this[last] == 1; }; o.look();",
]

// A listed function, and the functions that it may hand its argument on to.
pub const listed_function = """
  D
  function helper(x) \{ H }
  function second(y, x) \{ H }
  o.pass = function (x) \{ H };
  callback = function (x) \{ H };
  """

pub type Generator { grammar: read Grammar, rng: random.Rng }

pub fn Generator.new(grammar: Grammar, seed: Int) -> Generator {
  Generator { grammar, rng: random.new(seed) }
}

pub fn Generator.expand(edit self, pattern: Str, depth: Int) -> Text {
  var text = "", previous: Char = ' '
  for char in pattern.chars {
    is_in_word = replace(edit previous, char) is 'a'..='z'
    match char {
      _ if is_in_word => text.push_char(char)
      'V' => text.add(@one_of(variables, depth))
      'W' => text.add("w{@rng.below(1000).zero_pad(3)}")
      'A' => text.add(@one_of(@grammar.atoms, depth))
      'E' => text.add(@one_of(if depth > 0 { @grammar.expressions } else { @grammar.atoms }, depth))
      'S' => for _ in 0..depth { text.add(@one_of(@grammar.statements, depth) + "\n") }
      'C' => text.add(@one_of(@grammar.conditions, depth))
      'N' => text.add(@one_of(declarators, depth))
      'G' => text.add(@one_of(global_objects, depth))
      'D' => text.add(@one_of(definitions, depth))
      'H' => text.add(@one_of(handlings, depth))
      'X' => text.add(@one_of(carriers, depth))
      'L' => text.add(@one_of(looks, depth))
      else => text.push_char(char)
    }
  }

  text
}

fn Generator.one_of(edit self, patterns: [Text], depth: Int) -> Text {
  @expand(patterns[@rng.below(patterns.size)], depth - 1)
}
