import ./samples { outline }

// Returns the sentences with a | between them.
fn found(text: Str) -> Text {
  find(samples.traced([text]).analysis()).map(sentence => outline(sentence, text)).join("|")
}

test "a sum is one sentence, even through parentheses" {
  expect found(`"Copied " + (n) + (" of " + (total + " files")) + ".";`)
    == "Copied <n> of <total> files."
}

test "what may be added as numbers stays together" {
  expect found(`a + b + " and " + c + d + (e + f);`) == "<a + b> and <c><d><e + f>"
  expect found(`"x" + (a + b + "y"); a + b;`) == "x<a + b>y"
}

test "a string inside an insert is a sentence of its own" {
  expect found(`"It's " + (c ? "on" : f("a" + b));`) == `It's <c ? "on" : f("a" + b)>|on|a<b>`
}

test "a value that a later insert might change is turned to text first" {
  expect found(`"a" + list + n * 2 + (b || c) + list.pop() + list;`)
    == `a<"" + list><n * 2><"" + (b || c)><list.pop()><list>`
  expect found(`"a" + list + (list[0] = 1);`) == `a<"" + list><list[0] = 1>`
  expect found(`"a" + list + delete list[0];`) == `a<"" + list><delete list[0]>`
  expect found(`"a" + n + n++;`) == "a<n><n++>"
}

test "a value that's only turned to text after a change isn't moved before it" {
  expect found(`list + ("a" + list.pop()) + "b";`) == `<list + ("a" + list.pop())>b|a<list.pop()>`
}
