import ./flow
import ./samples
import ./values

// Wraps every sentence, wherever it goes.
fn wrapped(text: Str) -> Text {
  program = samples.program([text])
  graph = flow.trace_values(program, samples.lists())
  all = sentences.find(program, graph, values.infer(program, samples.lists(), graph))
  apply(text, all.flat_map(sentence => wrap(program, sentence, "tr")))
}

test "a sentence becomes one call, and the code around it is untouched" {
  expect wrapped(`f( 'Hi' ) ;  // "no"`) == `f( tr('Hi') ) ;  // "no"`
  expect wrapped(`f("Copied "+(n-1) + ' of "' + all);`) == `f(tr("Copied {0} of \"{1}", n-1, all));`
  expect wrapped(`n + " {files\u007d";`) == `tr("{0} {{files}}", n);`
}

test "sentences nest" {
  expect wrapped(`(a + "x" || b) + "y" + (c ? "z" : "w" + d);`)
    == `tr("{0}y{1}", tr("{0}x", a) || b, c ? tr("z") : tr("w{0}", d));`
}

test "a value that's passed as text keeps its grouping" {
  expect wrapped(`"a" + b + (c || d) + f();`) == `tr("a{0}{1}{2}", "" + b, "" + (c || d), f());`
}

test "comments are kept, with the line breaks that end them" {
  newline = each("\n", "\r\n", "\r")
  before = ["\"a\" /* 1 */ + b + // 2", "  \"c\" + d +", "\te + // 3", " /* 4 */ \"f\";"]
  after = [`tr("a{0}c{1}{2}f", /* 1 */ b, // 2`, "  d, e // 3", " /* 4 */);"]
  expect wrapped(before.join(newline)) == after.join(newline)
}
