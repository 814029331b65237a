// Phrases in globals, from sources to rewritten sources and report.
import ./samples { run_twice }
import ./wrapper { Outcome }

// Returns the place that each copy's note gives.
fn origins(outcome: Outcome) -> List<Text> {
  outcome.report.notes.filter_map(note => {
    note.cut_text("has a copy of the text at ").1.map(rest => copy rest.cut(',').0)
  })
}

// Checks that the one change is of `before` to `after`, and that nothing is left for a person.
fn check(text: Str, before: Str, after: Str, copies: Size) {
  outcome = run_twice([text.replace("@", before)])
  expect outcome.texts[0] == text.replace("@", after)
  expect origins(outcome).size == copies and outcome.report.left == []
}

const cant = `var CANT = "Could not "; `

test "a phrase is copied into each message, but not into the log" {
  text = """
    var CANT = "Could not ";
    function open(name) \{
      log(CANT + "open " + name);
      show(CANT + "open " + name);
    }
    function save(name) \{
      show(CANT + "save " + name);
    }
    """
  outcome = run_twice([text])
  expect outcome.texts[0]
    == text
      .replace(`show(CANT + "open " + name)`, `show(tr("Could not open {0}", name))`)
      .replace(`show(CANT + "save " + name)`, `show(tr("Could not save {0}", name))`)
  expect outcome.report.notes == [
    `a.js:4:8: note: "Could not open {0}" has a copy of the text at a.js:1:12, which may now be unused`,
    `a.js:7:8: note: "Could not save {0}" has a copy of the text at a.js:1:12, which may now be unused`,
  ]
}

test "`let` and `const` make phrases too, with or without letters" {
  check(
    `const AGAIN = " Please try again."; let SEP = ": "; function refuse(name) { show(@); } refuse(7);`,
    `"Bad name" + SEP + name + "." + AGAIN`,
    `tr("Bad name: {0}. Please try again.", name)`,
    copies: 2,
  )
}

test "a phrase is copied into a function in another source, whichever is named first" {
  words = `var OPENING = "Opening ";`
  before = `function busy(name) { bar.setText(OPENING + name); }`
  after = `function busy(name) { bar.setText(tr("Opening {0}", name)); }`
  expect run_twice([words, before]).texts == [words, after]
  expect origins(run_twice([words, before])) == ["a.js:1:15"]
  expect run_twice([before, words]).texts == [after, words]
  expect origins(run_twice([before, words])) == ["b.js:1:15"]
}

test "a phrase is copied into each outcome" {
  check(
    cant + `function copy(n) { var m = @; show(m); }`,
    `CANT + "copy " + n + " file"; if (n != 1) m += "s"`,
    `n != 1 ? tr("Could not copy {0} files", n) : tr("Could not copy {0} file", n)`,
    copies: 2,
  )
  check(
    `var SEP = ": "; function f() { show(@); }`,
    `n + SEP + (c ? "full" : "")`,
    `c ? tr("{0}: full", n) : n + ": "`,
    copies: 2,
  )
}

test "a phrase that's shown alone is wrapped too, and a whole word remains a placeholder" {
  outcome = run_twice([
    `var WAIT = "Please wait "; var APP = "DiskTidy";`,
    `function start() { bar.setText(WAIT); show(WAIT + "for " + APP); }`,
  ])
  expect outcome.texts == [
    `var WAIT = tr("Please wait "); var APP = tr("DiskTidy");`,
    `function start() { bar.setText(WAIT); show(tr("Please wait for {0}", APP)); }`,
  ]
  expect outcome.wrapped == 3 and outcome.report.left == []
}

test "text that may run before `tr` is loaded is left, and its phrase is still copied" {
  words = """
    var WAIT = "Please wait ", TITLE = "Disk tidy";
    function hello() \{ show("Hello"); }
    hello();
    function busy(n) \{ show(WAIT + "for " + n); }
    """
  main = `function tr(s) { return s; } bar.setText(WAIT); show(TITLE); show("Ready"); busy(3);`
  outcome = run_twice([words, main])
  expect outcome.texts == [
    words.replace(`WAIT + "for " + n`, `tr("Please wait for {0}", n)`),
    main.replace(`"Ready"`, `tr("Ready")`),
  ]
  expect outcome.report.left == [
    "a.js:1:12: not wrapped: \"Please wait \" may run before `tr` is loaded",
    "a.js:1:36: not wrapped: \"Disk tidy\" may run before `tr` is loaded",
    "a.js:2:25: not wrapped: \"Hello\" may run before `tr` is loaded",
  ]
  expect outcome.report.notes
    == [`a.js:4:25: note: "Please wait for {0}" has a copy of the text at a.js:1:12`]
}

test "a held phrase isn't copied, and is reported" {
  (use, reason) = each(
    ("kind == TAG", "is compared"),
    ("setting(window.TAG)", "is used as a key"),
    ("other(TAG)", "is passed"),
  )
  text = cant
    + `var TAG = "Error: "; function fail(kind, name) { if (USE) return; show(@); }`.replace(
      "USE",
      use,
    )
  outcome = run_twice([text.replace("@", `TAG + CANT + "open " + name`)])
  expect outcome.texts[0] == text.replace("@", `tr("{0}Could not open {1}", TAG, name)`)
  expect outcome.report.left is [line] and line.contains(`"Error: " ` + reason)
}

test "a phrase is held by `eval`, or with a label that's compared" {
  text = cant
    + `function f() { b.setText(CANT + x); } `
    + each(`eval(s);`, `b.getText() == "Could not open";`)
  expect run_twice([text]).texts == [text] and run_twice([text]).report.left.size == 1
}

test "a phrase that's named in code isn't copied, and another is" {
  (call, name) = each(
    (`setInterval("CANT = other()", 9);`, "setInterval"),
    (`var swap = new Function("CANT = other()");`, "Function"),
  )
  text = cant + `var NO = "There is no "; ` + call + ` function open(name) { @ }`
  outcome =
    run_twice([text.replace("@", `show(CANT + "open " + name); show(NO + "file " + name);`)])
  expect outcome.texts[0] == text.replace(
    "@",
    `show(tr("{0}open {1}", CANT, name)); show(tr("There is no file {0}", name));`,
  )
  expect outcome.report.left is [line]
    and line.contains("\"Could not \" is within reach of the `{name}`")
}

test "a text that's put together from a phrase and compared holds its namesake" {
  text = cant + `b.setText("Could not open"); function f() { b.getText() == CANT + "open"; }`
  expect run_twice([text]).texts == [text] and run_twice([text]).report.left.size == 1
}

test "a phrase isn't copied where its name means a parameter or a local" {
  shadowed = each(
    `function save(CANT, name) { @ }`,
    `function save(CANT) { return function () { @ }; }`,
    `function save() { @ if (c) { var CANT; } }`,
    `function save() { @ function CANT() {} }`,
    `save = function CANT() { @ };`,
    `{ let CANT = x; @ }`,
    `for (const CANT of all) @`,
    `try { f(); } catch (CANT) { @ }`,
  )
  check(
    cant + `function open(name) { log(CANT); } ` + shadowed,
    `show(CANT + "save " + name);`,
    `show(tr("{0}save {1}", CANT, name));`,
    copies: 0,
  )
}

test "a name that's shadowed in one function is still the phrase in another" {
  check(
    cant + "@",
    `function open() { show(CANT + "open"); } function save(CANT) { show(CANT + "save"); }`,
    `function open() { show(tr("Could not open")); } function save(CANT) { show(tr("{0}save", CANT)); }`,
    copies: 1,
  )
}

test "a call that's already wrapped is left alone" {
  check(
    `var CANT = @; function f() { show(tr("{0}open {1}", CANT, name)); }`,
    `"Could not "`,
    `tr("Could not ")`,
    copies: 0,
  )
}

test "a phrase is copied wherever it's certain to be set" {
  text = each(
    `var P = "A "; show(@); function f() { log(P); }`,
    `var n = g(), P = "A "; f(); function f() { show(@); }`,
    `var f = function () { show(@); }; start(); var P = "A "; f();`,
    `var Q = "A "; function f() { var P = Q; show(@); }`,
    `if (c) throw e; var P = "A "; function f() { show(@); }`,
    `var P = ("A "); function f() { show(@); }`,
    `var P = "A "; function f() { show(@); } var P = "A ";`,
    `var P = "A "; function f() { show(@); } function g(P) { P = 1; }`,
    `var P = "A "; log(window.P, window[k]); show(@);`,
    `{ const P = "A "; function f() { show(@); } } window[k] = 1;`,
    `if (c) { var P = "A "; listen(function () { show(@); }); }`,
  )
  check(text, `P + "b"`, `tr("A b")`, copies: 1)
}

// Checks that P is left as an insert, and that its literal is wrapped.
fn check_not_copied(texts: [Text]) -> Outcome {
  outcome = run_twice(texts.map(text => text.replace("@", `show(P + "b");`)))
  expect outcome.texts == texts.map(
    text => text
      .replace("@", `show(tr("{0}b", P));`)
      .replace(`"A `, `tr("A `)
      .replace(` ";`, ` ");`)
  )
  expect origins(outcome) == []
  outcome
}

test "a variable that may be given another value is no phrase" {
  change = each(
    `P = x;`,
    `function g() { P += x; }`,
    `var P = "A second ";`,
    `P = function () {};`,
    `function P() {}`,
    `for (P in o) f();`,
    `window.P = x;`,
    `globalThis[k] = x;`,
    `this[k] = function () {};`,
  )
  _ = check_not_copied([`var P = "A "; function f() { @ }`, change])
}

test "a variable is no phrase unless it's declared with its literal, outside any function" {
  text = each(
    `P = "A "; function f() { @ }`,
    `var P; P = "A "; function f() { @ }`,
    `function main() { var P = "A "; function f() { @ } }`,
  )
  _ = check_not_copied([text])
}

test "a phrase isn't copied where it may not be set yet" {
  texts: List<Text> = each(
    [`f(); var P = "A "; function f() { @ }`],
    [`var n = f(), P = "A "; function f() { @ }`],
    [`try { f(); } catch (e) {} const P = "A "; function f() { @ }`],
    [`@`, `var P = "A ";`],
    [`function f() { @ } f();`, `var P = "A ";`],
    [`if (c) { var P = "A "; } function f() { @ }`],
    [`if (c) var P = "A ";`, `@`],
    [`if (c) throw e; var P = "A "; function f() { @ }`, `f();`],
    [`try { g(); var P = "A "; } catch (e) {} f = function () { @ };`],
    [`switch (n) { case 1: let P = "A "; function f() { @ } default: f(); }`],
  )
  expect check_not_copied(texts).report.notes.count(note => note.contains("not copied")) == 1
}

test "a phrase that one function reads too early is still copied into the others" {
  outcome = run_twice([
    `f(); var P = "A "; function f() { show(P + "b"); } function g() { show(P + "c"); }`,
  ])
  expect outcome.texts[0]
    == `f(); var P = tr("A "); function f() { show(tr("{0}b", P)); } function g() { show(tr("A c")); }`
}

test "a note says where a phrase is read too early, unless it wouldn't be copied anyway" {
  expect run_twice([`show("A" + SEP + n);`, `var SEP = ": ";`]).report.notes
    == ["a.js:1:12: note: the phrase at b.js:1:11 is not copied, since it may not be set yet"]
  text =
    each(`log("A" + SEP);`, `show(SEP);`, `show(tr("A{0}", SEP));`, `show("A" + SEP); SEP == z;`)
  expect run_twice([text, `var SEP = ": ";`]).report.notes == []
}

test "a call before a declaration is taken to return, though the next source runs if it doesn't" {
  outcome = run_twice([`h(); var P = "A "; function h() { if (c) h(); }`, `show(P + "b");`])
  expect outcome.texts[1] == `show(tr("A b"));`
}

test "a message that isn't split once its phrase is held doesn't hold its other branches" {
  text = """
    other("same"); var P = "A ";
    function g() \{
      show(P + (c ? "b" : f() ? "" : ": " + x + "same"));
      show(f() + (c ? "d" : ": " + P + "same"));
    }
    """
  expect run_twice([text]).texts[0] == text.replace(`"b"`, `tr("b")`).replace(`"d"`, `tr("d")`)
}
