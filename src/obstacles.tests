// Places where the translation call can't be made, from source to rewritten source and report.
import ./routes
import ./samples { reported, rewritten, run_all }

test "nothing is wrapped where the translation call's name is taken" {
  text = each(
    `function f(tr) { show("Hi"); }`,
    `tr = row(); show("Hi");`,
    `window.tr = row(); show("Hi");`,
    `for (tr of rows) show("Hi");`,
  )
  expect reported(text) is [line]
    and line.ends_with("not wrapped: \"Hi\" is where `tr` means something else")
}

test "a local function with the translation call's name is like any other" {
  expect reported(`m = "Stop"; show(m); function f(tr) { tr(1, m); }`)
    == [`a.js:1:5: not wrapped: "Stop" is passed as an unlisted argument at a.js:1:45`]
  expect rewritten(`{ let tr = rows; a = tr(); } show("A" + a + a.pop());`)
    == `{ let tr = rows; a = tr(); } show(tr("A{0}{1}", "" + a, a.pop()));`
}

test "the sources may define the translation call" {
  definition = each(
    `function tr(t) { return t; }`,
    `var tr = function (t) { return t; };`,
    `function f(tr) {}`,
  )
  expect rewritten("{definition} show('Hi');") == "{definition} show(tr('Hi'));"
}

test "the translation call isn't made to call itself" {
  expect reported(`function tr(t) { log(t); return t; } function log(x) { show("Log: " + x); }`)
    == ["a.js:1:61: not wrapped: \"Log: \{0}\" is in code that `tr` may run"]
}

// Checks that the code's own messages are left, and that those of another function aren't.
fn check_translator(name: Str, code: Str) {
  text = code + ` function greet() { show("Hi"); } greet();`
  outcome = run_all([text], "display: show\ntranslate: {name}")
  expect outcome.texts[0] == text.replace(`"Hi"`, "{name}(\"Hi\")")
  expect outcome.report.left.size == 1
}

test "all that the translation call may run is left, however it's defined" {
  (name, definition) = each(
    ("tr", `function tr(t) { BODY }`),
    ("tr", `var tr = function (t) { BODY };`),
    ("tr", `window.tr = function (t) { BODY };`),
    ("i18n.t", `i18n = {t: function (t) { BODY }};`),
    ("i18n.t", `function real(t) { BODY } i18n.t = real;`),
  )
  (body, rest) = each(
    (`{ show("Missing"); }`, ""),
    (`warn();`, `function warn() { show("Missing"); }`),
    (`ui.check();`, `ui.check = function () { warn(); }; function warn() { show("Missing"); }`),
    (`new Warning;`, `function Warning() { show("Missing"); }`),
    (`warn.call(null);`, `function warn() { show("Missing"); }`),
    (`load(path, warn);`, `function warn() { show("Missing"); }`),
    (`t.replace(braces, function () { show("Missing"); });`, ""),
  )
  check_translator(name, "{definition.replace("BODY", body)} {rest}")
}

test "a function that the translation call runs is found by any route" {
  for one in routes.for_functions {
    for other in routes.for_functions {
      ends = `first = function () { show("Missing"); }; function tr(t) { last(); } `
      check_translator("tr", ends + routes.chain(one, other))
    }
  }
}

test "a function that the translation call runs is found through any global" {
  for route in routes.through_any_global(routes.for_functions) {
    ends = `first = function () { show("Missing"); }; function tr(t) { last(); } `
    expect reported(ends + route).any(line => line.contains("Missing"))
  }
}

test "the translation call doesn't run what's in another function's `arguments`" {
  check_translator(
    "tr",
    `function tr(t) { show("Missing"); fill(t, arguments[1]); } function on() { listen(arguments[0]); } on(greet);`,
  )
}
