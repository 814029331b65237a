import ./samples

// Returns the global that the last expression with this code spells out, by the tree and by its
// dotted name.
fn readings(around: Str, code: Str) -> (Text?, Text) {
  text = around.replace("@", code)
  program = samples.program([text])
  id = program.ids().last_where(next => program.exprs[next].span.of(text) == code)
    else panic("no {code}")
  by_tree = spelled_variable(program, id).map(variable => copy variable.name)
  (by_tree, shortest_spelling(program, dotted_name(program, id), program.exprs[id].scope))
}

test "an expression and its dotted name agree on what the global object is" {
  around = each("@;", `{ @; }`, `function f(window) { @; }`)
  code = each("m", "window.m", `globalThis["m"]`, "(window.window).globalThis.m")
  expect readings(around, code) is (some("m"), "m")

  other = each("self.m", "o.window.m", "window.this.m")
  expect readings(around, other) is (none, name) and name != "m"
}

test "`this` is only the global object outside any function" {
  expect readings(`{ @; }`, "this.window.m") is (some("m"), "m")
  expect readings(`function f() { @; }`, "this.m") is (none, "this.m")
}
