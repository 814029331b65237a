import ./routes
import ./samples

// Whether the name `early` may be read before the name `mark` is.
fn is_early(texts: [Text]) -> Bool {
  samples.Traced { program, graph: values } = samples.traced(texts)
  ids = ["early", "mark"].map(name => {
    ExprId(program.exprs.find_where(expr => expr.kind == :name(name)) else panic("no {name}"))
  })

  Loading(program, values).may_run_before(program, ids[0], ids[1])
}

test "code outside any function runs in the order of the sources" {
  expect is_early(["early; mark;"]) and is_early(["early;", "mark;"])
  expect not is_early(["mark; early;"]) and not is_early(["mark;", "early;"])
}

test "a function may run once it's called, or is handed on and any call follows" {
  before = each(
    `f();`,
    `new f;`,
    `f.call(o);`,
    `window.f();`,
    `this[k]();`,
    `later(f);`,
    `log(f);`,
    `g(); function g() { h(); } function h() { if (c) g(); else f(); }`,
    `(function () { function g() { f(); } g(); })();`,
    `pane.onclick = f; pane.click();`,
    `start({on: [f]});`,
    `ui = {open: f}; ui.open();`,
    `while (c) { wait(); pane.onclick = f; }`,
    `for (x of all) { wait(); pane.onclick = f; }`,
    `do { wait(); } while (pane.onclick = f);`,
  )
  expect is_early([before + ` mark; function f() { early; }`])
  expect is_early([before + ` function f() { early; }`, "mark;"])
  expect not is_early([`function f() { early; } wait(); mark; ` + before])
}

test "a function doesn't run just because it's made or kept" {
  before = each(
    `var f = function () { early; }; wait();`,
    `var ui = {open: function () { early; }}; wait();`,
    `pane = make(); pane.onclick = function () { early; };`,
    `function f() { early; } function g() { f(); } wait();`,
    `function g() { function f() { early; } } g();`,
  )
  expect not is_early([before + " mark; f(); ui.open();"])
}

test "a function isn't taken for another that has its name, or that goes the same way" {
  before = each(`file.f();`, `(function (f) { f(); })(g);`, `function on(h) { listen(h); } on(g);`)
  expect not is_early([before + ` mark; on(f); function f() { early; }`])
}

test "a function that's a value doesn't run before it's made" {
  expect not is_early([`if (f) f(); mark; f = function g() { function h() { early; } h(); };`])
}

test "a function that's called early is found by any route" {
  pairs = routes.for_functions.flat_map(one => {
    routes.for_functions.map(other => routes.chain(one, other))
  })

  for route in pairs + routes.through_any_global(routes.for_functions) {
    expect is_early([`function first() { early; } ` + route + " last(); mark;"])
  }
}
