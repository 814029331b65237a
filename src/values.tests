import ./samples

// Describes what the program's one call of `show` is given.
fn shown_value(text: Str) -> Text {
  sample = samples.traced([text])
  values = sample.analysis().values
  shown = ExprId(sample.graph.displayed[0])
  if values.literal(shown) is some(literal) { return sample.program.exprs[literal].span.of(text) }
  if values.is_plain(shown) { "plain" } else { "anything" }
}

test "a variable is a literal only if it is on every path" {
  expect shown_value(`var a = "A", b = a; while (c) { if (d) return; } show(b);`) == `"A"`
  expect shown_value(`var a = "A"; while (c) { show(a); a = "B"; }`) == "plain"
  expect shown_value(`if (c) { var a = "A"; } show(a);`) == "anything"
  expect shown_value(`var a = "A"; function f() { show(a); }`) == "anything"
}

test "numbers and texts are plain, but what comes from elsewhere may not be" {
  expect shown_value(`var n = 0; while (c) n++; show(d ? n : a + b || tr("x"));`) == "plain"
  expect shown_value(each(`show(c ? 1 : f());`, `function f(a) { show(a); }`, `show(1 && []);`))
    == "anything"
}
