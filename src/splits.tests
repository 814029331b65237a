import ./samples { outline }

// Returns the outcomes with a | between them, or why the message isn't split.
fn outcomes(text: Str) -> Text {
  attempts = find(samples.traced([text]).analysis())
  each_split = attempts.map(tried => match tried.refusal {
    some(refusal) => refusal.name
    none => tried.split.outcomes.map(outcome => outline(outcome, text)).join("|")
  })

  each_split.join("; ")
}

test "a message has an outcome for each way through its choices, with the first outermost" {
  expect outcomes(`(a ? "A" : "B" + x) + " " + (b ? y + "C" : "");`) == "A <y>C|A |B<x> <y>C|B<x> "
  expect outcomes(`x + y + (a ? "A" : b ? ("B") : "");`) == "<x + y>A|<x + y>B|<x + y>"
  expect outcomes(`m = a ? "A" : "B"; m += x;`) == "A<x>|B<x>"
}

test "a `?:` is no choice unless it's glued, its branches are text and one has letters" {
  text = each(
    `f(a ? "A" : "B");`,
    `"A" + (a ? x : "B");`,
    `"A" + (a ? "B" : x + y);`,
    `"A" + (a ? "!" : x + "?");`,
    `"A" + (a ? "B" : b ? "!" : "?");`,
    `x = a ? "B" : "C"; "A" + x;`,
  )
  expect outcomes(text) == ""
}

test "conditions that are spelled alike are tested once, unless something acts" {
  expect outcomes(`(n == 1 ? "A" : "B") + x + ((n/* c */==1) ? "a" : "b");`) == "A<x>a|B<x>b"
  expect outcomes(`(n == "a b" ? "A" : "B") + (n == "ab" ? "a" : "b");`) == "Aa|Ab|Ba|Bb"
  expect outcomes(`(f() ? "A" : "B") + (f() ? "a" : "b");`) == "Aa|Ab|Ba|Bb"
  expect outcomes(`(a ? (f() ? "A" : "B") : "C") + (a ? "a" : "b");`) == "Aa|Ab|Ba|Bb|Cb"
}

test "a condition isn't moved before an insert if either of them acts" {
  act = each("f()", "new F", "(y = 1)", "y++", "--y", "delete o.y")
  text = each(`x + (@ ? "A" : "B");`, `(a ? "A" + @ : "B") + (a ? "a" : "b");`)
  expect outcomes(text.replace("@", act)) == "order_matters"
  expect outcomes(`"A" + (a ? "B" + x : f() ? "C" : "D") + g();`)
    == `AB<"" + x><g()>|AC<g()>|AD<g()>`
}

test "there may be eight outcomes, but not nine" {
  three = `(a ? "A" : "") + (b ? "B" : "") + (c ? "C" : "")`
  expect outcomes("{three};") == "ABC|AB|AC|A|BC|B|C|"
  expect outcomes(`"" + (d ? "D" : @);`.replace("@", three)) == "too_many"
}

test "a function isn't written out twice" {
  expect outcomes(`(a ? "A" : "B") + f(function () {});`) == "repeats_function"
  expect outcomes(`(a ? "A" : "B") + (f(function () {}) ? "a" : "b");`) == "repeats_function"
  expect outcomes(`"" + (a ? "A" + f(function () {}) : "B");`) == `A<f(function () {})>|B`
}

test "a value before a choice is turned to text when it was before" {
  expect outcomes(`list + (a ? "A" + f() : "B");`) == "<list>A<f()>|<list>B"
  expect outcomes(`list + (a ? "A" : "B") + f();`) == `<"" + list>A<f()>|<"" + list>B<f()>`
  expect outcomes(`list + (a ? "A" + f() : "B") + f();`) == "changes_value"
}

test "a branch that's never taken is left out, unless it has the only letters" {
  expect outcomes(`"" + (a ? (a ? "A" : "B" + x) : "C");`) == "A|C"
  expect outcomes(`"" + (a ? (a ? "" : "B") : "");`) == "drops_code"
}
