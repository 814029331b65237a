import ./routes
import ./samples

// Whether the name `early` may be read before the translation call is defined.
fn is_early(texts: [Text], translator: Str = "tr") -> Bool {
  lists = "display: show\ntranslate: {translator}"
  samples.Traced { program, graph } = samples.traced(texts, lists)
  at = program.exprs.find_where(expr => expr.kind == :name("early")) else panic("no early")
  not before_translator(program, graph, translator, [ExprId(at)]).is_empty()
}

test "an earlier source is early, however the call is defined" {
  (name, definition) = each(
    ("tr", `function tr(t) { }`),
    ("tr", `var tr = function (t) { };`),
    ("tr", `const tr = function (t) { };`),
    ("tr", `this["tr"] = function (t) { };`),
    ("tr", `if (!window.tr) { function tr(t) { } }`),
    ("tr", `(function (window) { window.tr = function (t) { }; })(this);`),
    ("tr", `start(); function start() { tr = function (t) { }; }`),
    ("window.tr", `function tr(t) { }`),
    ("i18n.t", `window.i18n.t = real;`),
    ("i18n.t", `var i18n = {t: function (t) { }};`),
  )
  expect is_early(["early;", "", definition], name)
  expect not is_early(["x;", definition + " early;"], name)
  expect not is_early([definition, "early;"], name)
}

test "nothing is early unless the sources define the call as a global" {
  other = each(
    `tr("Hi");`,
    `var tr;`,
    `function f() { function tr(t) { } }`,
    `{ let tr = function (t) { }; }`,
    `f(function tr(t) { });`,
    `ui.tr = function (t) { };`,
  )
  expect not is_early(["early;", other])
}

test "a `function` statement is there from the start of its source, and an assignment isn't" {
  expect not is_early([`early; function tr(t) { }`])
  expect not is_early([`x;`, `early; function tr(t) { }`])
  expect is_early([`early; var tr = function (t) { };`])
  expect is_early([`f(); var tr = function (t) { }; function f() { early; }`])
}

test "of several definitions, the first that's certain counts, or else the last" {
  (certain, doubtful) = (`function tr(t) { }`, `if (c) tr = function (t) { };`)
  expect not is_early([certain, "early;", each(certain, doubtful)])
  expect is_early([doubtful, "early;", each(certain, doubtful)])
  expect is_early([`var i18n = {};`, "early;", `i18n.t = real;`], "i18n.t")
}

test "a function is early if an earlier source may call it, even from a string" {
  function = each(`function f() { early; } `, `var f = function () { early; }; `)
  call = each(`f();`, `later(f);`, `setTimeout("f()", 9);`, `Function("f()")();`, `eval(s);`)
  expect is_early([function + call, `function tr(t) { }`])
  expect not is_early([function + `setTimeout("g()", 9);`, call + ` function tr(t) { }`])
  expect not is_early([call, function + `function tr(t) { }`])
}

test "a function that's called early is found by any route" {
  for route in routes.for_functions {
    calls = `function first() { early; } ` + routes.chain(route, route) + " last();"
    expect is_early([calls, `function tr(t) { }`])
  }
}
