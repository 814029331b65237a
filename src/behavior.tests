// Runs generated programs before and after they're rewritten, to test the rules in NOTES.md.
import ./grammars { Generator, Grammar }
import ./interpreter { observe }
import ./reader
import ./samples { run_all }
import ./wrapper { Outcome }

fn broken_rule(texts: [Text], outcome: Outcome) -> Str? {
  rewritten = outcome.texts
  before = observe(texts)
  after = observe(rewritten)
  if after.calls != before.calls { return "its texts or its calls changed" }
  if after.examined_a_translation { return "a translation is compared or used as a key" }
  if after.translated_too_early { return "it calls `tr` before that's defined" }
  report = outcome.report.left.join("\n")
  if after.bare_words_shown.any(word => not report.contains(word)) {
    return "shown words were neither wrapped nor reported"
  }

  if rewritten.map(text => text.count("kept")) != texts.map(text => text.count("kept")) {
    return "its comments changed"
  }

  if rewritten.map(text => reader.declared_names(text))
      != texts.map(text => reader.declared_names(text)) {
    return "its declarations changed"
  }

  if run_all(rewritten).texts != rewritten { return "a second run changed it" }
  none
}

type Totals { wrapped: Int = 0, left: Int = 0, copies: Int = 0 }

// Each program has a file for each of the patterns.
fn check_programs(grammar: Grammar, patterns: [Text], count: Int) -> Totals {
  var totals = Totals {}
  for seed in 0..count {
    var generator = Generator(grammar, seed)
    texts = patterns.map(pattern => generator.expand(pattern, depth: 1 + seed % 3))
    outcome = run_all(texts)
    if broken_rule(texts, outcome) is some(rule) {
      panic("{rule}:\n{texts.join("\n----\n")}\nbecame\n{outcome.texts.join("\n----\n")}")
    }

    totals.wrapped += outcome.wrapped
    totals.left += outcome.report.left.size
    totals.copies += outcome.report.notes.count(note => note.contains("has a copy"))
  }

  totals
}

test "programs that glue text keep every rule" {
  set_time_limit(120s)
  totals = check_programs(grammars.gluing, ["S S show(a);"], count: 10_000)

  // The programs have plenty of both.
  expect totals.wrapped > 10_000 and totals.left > 1000
}

test "programs with every kind of statement keep every rule" {
  set_time_limit(120s)
  totals = check_programs(grammars.whole_language, ["S S show(a);"], count: 10_000)
  expect totals.wrapped > 10_000 and totals.left > 1000
}

test "programs with many choices keep every rule" {
  set_time_limit(120s)
  totals =
    check_programs(grammars.choosing, [`other("same", "same\n"); S S show(a);`], count: 10_000)
  expect totals.wrapped > 10_000 and totals.left > 1000
}

test "programs that declare names in and around their messages keep every rule" {
  set_time_limit(120s)
  function = `(function () { var a, N; S S show(a); })(); show(b + c);`
  totals = check_programs(grammars.declaring, [each("S S show(a);", function)], count: 3000)
  expect totals.wrapped > 3000 and totals.left > 100
}

test "whichever way its conditions go, a message shows one sentence, and each can be shown" {
  set_time_limit(120s)
  for seed in 0..1500 {
    var generator = Generator(grammars.one_message, seed)
    text = generator.expand(`m = "W" + E; S show(m);`, depth: 1 + seed % 3)
    rewritten = run_all([text]).texts[0]
    var used = Set<Text>()
    for ways in 0..8 {
      start = "x = 1; y = 2; p = {ways % 2}; q = {ways / 2 % 2}; r = {ways / 4};"
      after = observe([start, rewritten])
      expect after.calls == observe([start, text]).calls
      expect after.templates.size == 1 and after.bare_words_shown == []
      used.add(after.templates[0])
    }

    for call in rewritten.split_text(`tr("`)[1..] { expect used.has(call.cut('"').0) }
  }
}

test "programs with phrases in globals keep every rule" {
  set_time_limit(120s)
  functions = `function g() { show(p + A + q + s); } function h(a) { S }`
  files: List<Text> = each(
    [`S var p = "W "; S let q = " W"; S g(); h(1); o.run(); ` + functions],
    [`other("same"); S ` + functions, `var p = "W "; var q = " - ";`, "S g(); h(1); f();"],
  )
  totals = check_programs(grammars.phrasing, files, count: 3000)
  expect totals.copies > 3000 and totals.left > 1000
}

test "programs that define the translation call part way through keep every rule" {
  set_time_limit(120s)
  definition = each(
    `function tr(t) { return t; }`,
    `var tr = function (t) { return t; };`,
    `(function () { window.tr = function (t) { return t; }; })();`,
  )
  files: List<Text> = [
    `var p = "W "; S function g() { show(p + A + "W"); } function h(a) { S } S`,
    "S {definition} S g(); h(1);",
    "S o.run(); f();",
  ]

  totals = check_programs(grammars.starting, files, count: 2000)
  expect totals.wrapped > 1200 and totals.left > 1200 and totals.copies > 500
}

test "each copy of a phrase has a note that says where it came from" {
  grammar = Grammar {
    ..grammars.one_message,
    atoms: grammars.one_message.atoms + [`p + ""`, `q + x`],
  }

  for seed in 0..500 {
    var generator = Generator(grammar, seed)
    text = generator.expand(`function f() { var m = x + q + E; S show(m); }`, depth: 1 + seed % 3)
    outcome = run_all(["var p = \"phrase \";\nvar q = \" # \";", text])
    for (words, place) in [("phrase", "a.js:1:9"), ("#", "a.js:2:9")] {
      expect outcome.texts[1].count(words) == outcome.report.notes.count(note => {
        note.trim_suffix(", which may now be unused").ends_with("copy of the text at {place}")
      })
    }
  }
}

test "programs with an object that works out its own text keep every rule" {
  set_time_limit(120s)
  totals = check_programs(grammars.counting, [grammars.counter + "S S show(a);"], count: 5000)
  expect totals.wrapped > 5000 and totals.left > 300
}

test "programs in two files keep every rule" {
  set_time_limit(120s)
  totals = check_programs(grammars.whole_language, ["S show(a);", "S show(b);"], count: 3000)
  expect totals.wrapped > 3000 and totals.left > 300
}

test "programs that define their listed functions keep every rule" {
  set_time_limit(120s)
  caller = `last = "last"; a = "W" + A; show(a); L show(a); L`
  files: List<Text> = each([grammars.listed_function + caller], [grammars.listed_function, caller])
  totals = check_programs(grammars.gluing, files, count: 10_000)
  expect totals.wrapped > 1000 and totals.left > 1000
}

test "programs that reach globals through `window` keep every rule" {
  set_time_limit(120s)
  grammar = each(grammars.named_globals, grammars.picked_globals)
  totals = check_programs(grammar, ["S S show(a);"], count: 10_000)
  expect totals.wrapped > 3000 and totals.left > 1000
}

test "programs that reach parameters through `arguments` keep every rule" {
  set_time_limit(120s)
  function = `(function (a, b) { var c = 1; S S show(a); })(1, list);`
  totals = check_programs(grammars.parameters, [function], count: 20_000)
  expect totals.wrapped > 3000 and totals.left > 1000
}

test "programs that call `eval` keep every rule" {
  set_time_limit(120s)
  totals = check_programs(grammars.evaluating, ["S S show(a);"], count: 5000)
  expect totals.wrapped > 3000 and totals.left > 1000
}

test "programs that give code to a timer or to `Function` keep every rule" {
  set_time_limit(120s)
  files: List<Text> = [`var p = "W "; S S show(a);`, `function g() { show(p + b + "W"); } g();`]
  totals = check_programs(grammars.timing, files, count: 4000)
  expect totals.wrapped > 4000 and totals.left > 1000 and totals.copies > 1000
}

// Each makes the whole label one message, with letters of its own.
const labels: List<Text> = [
  `pane.setText(A + " W");`,
  `pane.setText("W " + (E));`,
  `pane.setText(A + "W" + A + ": " + A);`,
  `var m = (E) + 1; m += " W"; m += 1; pane.setText(m);`,
  `var p = "W "; pane.setText(p + A); show(p + A + "W");`,
  `function label(y, x) { pane.setText(x + " W"); } label(1, E);`,
]

test "programs that compare a label with the text that it really gets keep every rule" {
  set_time_limit(120s)
  use = each(`pane.getText() == @;`, `var key = @; setting(key); setting(pane.getText());`)
  var wrapped = 0
  for seed in 0..3000 {
    var generator = Generator(grammars.gluing, seed)
    start = generator.expand("S " + labels[seed % labels.size], depth: 1 + seed / labels.size % 2)
    call = observe([start]).calls.first_where(made => made.starts_with("setText")) else continue
    text = start + use.replace("@", call.trim_prefix("setText[").trim_suffix("]"))
    outcome = run_all([text])
    if broken_rule([text], outcome) is some(rule) { panic("{rule}:\n{text}") }
    wrapped += outcome.wrapped
  }

  expect wrapped > 300
}
