import ./samples

// Wraps every sentence, wherever it goes.
fn wrapped(text: Str) -> Text {
  sample = samples.traced([text])
  all = sentences.find(sample.analysis())
  apply(text, all.flat_map(sentence => wrap(sample.program, sentence, "tr")))
}

test "a sentence becomes one call, and the code around it is untouched" {
  expect wrapped(`f( 'Hi' ) ;  // "no"`) == `f( tr('Hi') ) ;  // "no"`
  expect wrapped(`f("Copied "+(n-1) + ' of "' + all);`) == `f(tr("Copied {0} of \"{1}", n-1, all));`
  expect wrapped(`n + " {files\u007d";`) == `tr("{0} {{files}}", n);`
}

test "sentences nest" {
  expect wrapped(`(a + "x" || b) + "y" + (c ? "z" : "w" + d);`)
    == `tr("{0}y{1}", tr("{0}x", a) || b, c ? tr("z") : tr("w{0}", d));`
}

test "a value that's passed as text keeps its grouping" {
  expect wrapped(`"a" + b + (c || d) + f();`) == `tr("a{0}{1}{2}", "" + b, "" + (c || d), f());`
}

test "comments are kept, with the line breaks that end them" {
  newline = each("\n", "\r\n", "\r")
  before = ["\"a\" /* 1 */ + b + // 2", "  \"c\" + d +", "\te + // 3", " /* 4 */ \"f\";"]
  after = [`tr("a{0}c{1}{2}f", /* 1 */ b, // 2`, "  d, e // 3", " /* 4 */);"]
  expect wrapped(before.join(newline)) == after.join(newline)
}

// The same, but splits each message that has choices.
fn split_up(text: Str) -> Text {
  sample = samples.traced([text])
  chosen = splits.find(sample.analysis()).map(attempt => attempt.split)
  apply(text, wrap_each(sample.program, candidates.find(sample.analysis(), Map(), chosen), "tr"))
}

test "each outcome is a call of its own, and inner choices get parentheses" {
  expect split_up(`f((a>1 ? 'A' + x : b ? "{B" : 'C') + y);`)
    == `f(a>1 ? tr('A{0}{1}', x, y) : (b ? tr("{{B{0}", y) : tr('C{0}', y)));`
}

test "a split message only gets parentheses as an operand" {
  (around, grouping) = each(
    ("x || @;", "(@)"),
    ("@ && x;", "(@)"),
    ("x || (@);", "@"),
    ("x = y ? @ : z;", "@"),
    ("x += [@];", "@"),
  )
  expect split_up(around.replace("@", `"A" + (c ? "b" : "")`))
    == around.replace("@", grouping.replace("@", `c ? tr("Ab") : tr("A")`))
}

test "an outcome with no letters isn't wrapped, and is still text" {
  (before, after) = each(
    (`"" + (c ? "A" : "")`, `""`),
    (`x + (c ? "A" : "")`, `"" + x`),
    (`x + (c ? "A" : "") + y`, `"" + x + y`),
    (`x + y + (c ? "A" : "") + (z - 1)`, `"" + (x + y) + (z - 1)`),
    (`x + (c ? "A" : "{") + "}" + y + f()`, `x + "{}" + y + f()`),
    (`x + (c ? "A" : ": " + f())`, `(x + (": " + f()))`),
  )
  expect split_up("{before};").ends_with(") : {after};")
}

test "messages inside a split one are wrapped in its copy of their code" {
  expect split_up(`"A" + (f("B") ? "C" + g("D" + (d ? "e" : "f")) : "G" + ("H" || x));`)
    == `f(tr("B")) ? tr("AC{0}", g(d ? tr("De") : tr("Df"))) : tr("AG{0}", tr("H") || x);`
}

test "a split message keeps each comment once" {
  before =
    `"A" /* 1 */ + (a /* 2 */ > 1 ? "b" // 3@  : "c") + [x, // 4@ y] + (a > /* 5 */ 1 ? "d" : "");`
  after =
    `a /* 2 */ > 1 ? tr("Ab{0}d", [x, // 4@ y]) : tr("Ac{0}", [x, y]) /* 1 */ // 3@   /* 5 */;`
  newline = each("\n", "\r\n")
  expect split_up(before.replace("@", newline)) == after.replace("@", newline)
}
