// Runs generated programs before and after they're rewritten, to test the rules in NOTES.md.
import random
import ./interpreter { observe }
import ./samples
import ./source { Source }
import ./wrapper { Outcome }

// In these patterns, V is a variable, W a new word, A an atom, E an expression and S statements.
const variables: List<Text> = ["a", "a", "a", "b", "b", "c"]

const atoms: List<Text> = [
  "V",
  "V",
  "V",
  "1",
  "list",
  "next()",
  `"W"`,
  `"W "`,
  `' W"'`,
  `"{0}W"`,
  `"W\n"`,
  `": "`,
  `""`,
  `"same"`,
  "/* kept */ V",
]

const expressions: List<Text> = [
  "A",
  "A",
  "A",
  "A + A",
  "A + A + A",
  "E + E",
  "(E) + (E)",
  "A + (E) + A",
  "E // kept\n + A",
  "(next() ? E : E)",
  "(E || E)",
  "(V = E)",
  "list + (A + next()) + A",
  "(V += E)",
  `tr("old W{0}", E)`,
]

const statements: List<Text> = [
  "V = E;",
  "V = A;",
  "var V = E;",
  "V += E;",
  "V += A;",
  "a = a + E;",
  "a = A; a += A; a += E;",
  "V = next() ? E : E;",
  "V += E || E;",
  "a = list; log(1); a += A; a += next();",
  "show(E);",
  "show(V);",
  "show(V + A);",
  "log(E);",
  "V == A;",
  "keys[V];",
  "other(A);",
  `if (next()) { S } else { S }`,
  `while (next()) { S }`,
  `{ let b = A; S }`,
  `while (next()) { S if (next()) break; S }`,
  `while (next()) { S if (next()) continue; S }`,
  `try { S a += A + crash(); } catch (e) { S }`,
  `f = function () { show(V); V = A; }; S a += A + f();`,
]

fn expand(pattern: Str, edit rng: random.Rng, depth: Int) -> Text {
  var text = ""
  for char in pattern.chars {
    match char {
      'V' => text.add(one_of(variables, edit rng, depth))
      'W' => text.add("w{rng.below(1000).zero_pad(3)}")
      'A' => text.add(one_of(atoms, edit rng, depth))
      'E' => text.add(one_of(if depth > 0 { expressions } else { atoms }, edit rng, depth))
      'S' => for _ in 0..depth { text.add(one_of(statements, edit rng, depth) + "\n") }
      else => text.push_char(char)
    }
  }

  text
}

fn one_of(patterns: [Text], edit rng: random.Rng, depth: Int) -> Text {
  expand(patterns[rng.below(patterns.size)], edit rng, depth - 1)
}

fn rewrite(text: Str) -> Outcome {
  wrapper.wrap_all([Source { name: "a.js", text }], samples.lists())
}

fn broken_rule(text: Str, outcome: Outcome) -> Str? {
  rewritten = outcome.texts[0]
  before = observe([text])
  after = observe([rewritten])
  if after.calls != before.calls { return "its texts or its calls changed" }
  if after.examined_a_translation { return "a translation is compared or used as a key" }
  report = outcome.report.left.join("\n")
  if after.bare_words_shown.any(word => not report.contains(word)) {
    return "shown words were neither wrapped nor reported"
  }

  if rewritten.count("kept") != text.count("kept") { return "its comments changed" }
  if rewrite(rewritten).texts[0] != rewritten { return "a second run changed it" }
  none
}

test "generated programs keep every rule" {
  set_time_limit(120s)
  var wrapped = 0, left = 0
  for seed in 0..10_000 {
    var rng = random.new(seed)
    text = expand("S S show(a);", edit rng, depth: 1 + seed % 3)
    outcome = rewrite(text)
    if broken_rule(text, outcome) is some(rule) {
      panic("{rule}:\n{text}\nbecame\n{outcome.texts[0]}")
    }

    wrapped += outcome.wrapped
    left += outcome.report.left.size
  }

  // The programs have plenty of both.
  expect wrapped > 10_000 and left > 1000
}
