import ./routes
import ./samples

// Says why the first sentence of the first source is held.
fn reason_among(sources: [Text]) -> Text {
  sample = samples.traced(sources)
  all = sentences.find(sample.analysis())
  hold = find(sample.graph, all).on(all[0].literals[0].id) else return "free"
  kind = if hold.use.kind is :evaluated(_) { "evaluated" } else { "{hold.use.kind}" }
  if hold.tie is :same_text { "text {kind}" } else { kind }
}

fn reason(text: Str) -> Text { reason_among([text]) }
fn reason_after(code: Str) -> Text { reason("var m = \"Save\"; {code}") }

test "comparisons" {
  code = each(
    "m == a;",
    "a !== m;",
    "m < a;",
    "switch (m) \{}",
    "switch (a) \{ case m: }",
    "var n = c ? a + m : b; n == a;",
  )
  expect reason_after(code) == "compared"
}

test "keys" {
  expect reason_after(
    each("a[m];", "a[m] = 1;", "a[b + m]++;", "m in a;", "delete a[m];", "setting(m);")
  ) == "key"
}

test "other uses that may depend on the text" {
  expect reason_after(
    each("m.length;", "m.equals(a);", "m[0];", "for (c of m) ;", "[m].indexOf(a);")
  ) == "inspected"
  expect reason_after(each("m * 2;", "m -= 1;", "a |= m;", "a >>= m;")) == "computed"
  expect reason_after(each("return m;", "throw m;")) == "returned"
  expect reason_after(each("a.b = m;", "a[0] += m;", "a = \{b: m};")) == "stored"
  expect reason_after(each("f(m);", "new F([m]);", "label(m, a);")) == "passed"
  expect reason_after("tr(m);") == "translated"
}

test "showing, logging and testing for emptiness hold nothing" {
  expect reason_after(
    each(
      "show(m);",
      "log(m);",
      "if (m && !m) ;",
      "show(m) == a;",
      "m = a; m == b;",
      `tr("{0}", m);`,
    )
  ) == "free"
}

test "a text is held wherever it's written" {
  expect reason(`show("Save"); clicked() == "Save";`) == "text compared"
  expect reason(`show("Save " + "all"); clicked() == "Save all";`) == "text compared"
  expect reason(each(`show("Save"); a = {Save: f};`, `show("Save"); a.Save = f;`)) == "text key"
  expect reason(`show("Page " + n); clicked().startsWith("Page ");`) == "text passed"
  expect reason(`show("Hi" + " " + a); c == " "; tr("Hi"); log("Hi"); a.Hi();`) == "free"
}

test "other files count" {
  expect reason_among([`var m = "Save";`, `m == a;`]) == "compared"
  expect reason_among([`show("Save");`, `a == "Save";`]) == "text compared"
}

test "a listed function's own body counts" {
  definition = each(
    "function show(t) \{ t == a; }",
    "show = function (t) \{ t == a; };",
    "ui = \{show: function (t) \{ t == a; }};",
  )
  expect reason("show(\"Save\"); {definition}") == "compared"
  expect reason(`log("Save"); function log(t) { seen[t] = true; }`) == "key"
  expect reason(`show("Save"); function show(t) { draw(tr(t)); }`) == "translated"
  expect reason(`show("Save"); function show(t) { draw(t); pane.text = t; }`) == "free"
}

fn reason_with(definitions: Str) -> Text { reason_after("{definitions} show(m);") }

test "an argument is followed into the functions that it's handed on to" {
  code = each(
    `function count(k) { seen[k] = 1; } function show(x) { count(x); }`,
    `function count(n, k) { seen[k] = n; } function a(y) { count(1, y); } function show(x) { a(x); }`,
    `function make() { return function (k) { seen[k]; }; } function show(x) { make()(x); }`,
    `function show(x) { ui.count(x); } ui = {count: function (k) { seen[k]; }};`,
  )
  expect reason_with(code) == "key"
  expect reason_with(`function show(x) { put(x, 1); } function put(t, n) { draw(t); n == 1; }`)
    == "free"
}

test "an argument is followed through the field that it's stored in" {
  code = each(
    `if (o.last == z) quit();`,
    `byId("o")["last"] == z;`,
    `o[k] == z;`,
    `for (v of o) v == z;`,
    `var all = [o]; all[0][k] == z;`,
    `function look(p) { p[k] == z; } look(o);`,
    `function look() { arguments[0][k] == z; } look(o);`,
    `function get() { return o; } get()[k] == z;`,
    `o.look = function () { this[k] == z; }; o.look();`,
    `function Box() { o = this; } (new Box())[k] == z;`,
    `p.next = o.last; p.next == z;`,
  )
  expect reason_with("function show(x) \{ o.last = x; } {code}") == "compared"
}

test "a field is free if only other fields and objects are examined" {
  code =
    `o.first == z; files[i] == z; win.add(o); win.add(files); log(o.last); var last; last == z;`
  expect reason_with("function show(x) \{ o.last = x; } {code}") == "free"
}

test "`arguments` has the arguments of its own function" {
  expect reason_with(`function show(x) { if (arguments[0] == z) quit(); }`) == "inspected"
  expect reason_with(`function show(x) { f = function () { arguments[0] == z; }; }`) == "free"
}

test "a listed function is found however it gets its name" {
  definition = each(
    `function real(x) { x == z; } var show = real;`,
    `show = (function (x) { x == z; });`,
    `show = old ? draw : function (x) { x == z; };`,
    `function make() { return function (x) { x == z; }; } show = make();`,
    `all = [function (x) { x == z; }]; show = all[0];`,
    `window.show = function (x) { x == z; };`,
  )
  expect reason_with(definition) == "compared"
  expect reason(`ui[name] = function (x) { x == z; }; ui.setText("Stop");`) == "compared"
  expect reason(`ui.setText("Stop"); function setText(x) { x == z; }`) == "compared"
  expect reason(`function f(log) { log("Stop"); } f(function (x) { x == z; });`) == "compared"
  expect reason_with(`show = ui.draw; files.sort(function (a, b) { return a < b; });`) == "free"
}

test "the translation call's own body holds no insert" {
  expect reason(`m = "Stop"; show(tr("{0}!", m)); function tr(t) { return arguments[1]; }`)
    == "free"
}

test "a listed function's argument is held where a comparison could hide" {
  body = each(
    "if (seen.has(x)) return;",
    "history.push(x);",
    "count.call(null, x);",
    "if (equals(x, z)) quit();",
    "seen[lower(x)] = 1;",
    "var listener = listeners.pop(); listener(x);",
    "listener = listeners.pop(); listener(x);",
    "window.listener = listeners.pop(); listener(x);",
    "window[k] = listeners.pop(); listener(x);",
    "label(x, 1);",
  )
  expect reason_with("function show(x) \{ {body} }") == "passed"
  expect reason_with(each("function show(x) \{ a[n] = x; }", "function show(x) \{ a['0'] = x; }"))
    == "stored"
}

test "a listed function may hand its argument over, or give it to another that's listed" {
  body = each("draw(1, x);", `draw({text: x});`, "pane.text += x;", "return pane.setText(x);")
  expect reason_with("function show(x) \{ {body} }") == "free"
}

test "a function that's given to the toolkit may be called back" {
  code = each(
    `function show(x) { later(count, 100, x); }`,
    `show = count.bind(o);`,
    `show = once(count);`,
  )
  expect reason_with("function count(k) \{ seen[k] = 1; } {code}") == "key"
  expect reason_with(`function show(x) { draw(x); onClick(ok, function (k) { seen[k]; }); }`)
    == "free"
}

test "an object is followed through a list's method, or a throw" {
  code = each(`all.push(o); all[0][k] == z;`, `try { throw o; } catch (e) { e[k] == z; }`)
  expect reason_with("function show(x) \{ o.last = x; } {code}") == "compared"
}

test "a listed function is found in a list, a new object or two wrappers" {
  code = each(
    `all = [count]; show = all.pop();`,
    `function Box() { this.f = count; } show = new Box().f;`,
    `show = once(count.bind(o));`,
  )
  expect reason_with("function count(k) \{ seen[k] = 1; } {code}") == "key"
}

// Checks that m is held if USE compares v, and free if it only logs it. Two routes in a row can put
// different values in one group, which may hold a string that's only logged, or for another reason.
fn check_routes(ways: [Text], ends: Str) {
  for one in ways {
    alone = ends.replace("ROUTES", routes.chain(one, "B = A;"))
    reasons = ["v == z;", "log(v);"].map(use => reason_with(alone.replace("USE", use)))
    expect "{reasons.join(" ")}: {alone}" == "compared free: {alone}"

    for other in ways {
      code = ends.replace("ROUTES", routes.chain(one, other)).replace("USE", "v == z;")
      if reason_with(code) == "free" { panic("a comparison is missed in {code}") }
    }
  }
}

test "a comparison is found by whatever route the object came" {
  check_routes(routes.all, `function show(x) { first.text = x; } show(m); ROUTES v = last[k]; USE`)
}

test "a comparison is found by whatever route the listed function came" {
  check_routes(routes.for_functions, `first = function (v) { USE }; ROUTES show = last;`)
}

test "functions that are bound to one object are kept apart" {
  code = each(
    `show = paint.bind(o); onKey = test.bind(o);`,
    `show = proxy(paint, o); onKey = proxy(test, o);`,
  )
  functions = `function paint(x) { draw(x); } function test(k) { k == z; }`
  expect reason_with("{functions} {code} onKey(1);") == "free"
}

test "asking for a string's type holds nothing" {
  expect reason_after(`typeof m == "string";`) == "free"
  expect reason_with(`function show(x) { if (typeof x == "string") draw(x); }`) == "free"
  expect reason_after(`typeof a[m];`) == "key"
}

test "a prefix operator holds a string just if its answer depends on the words" {
  operator = each("!", "typeof", "-", "+", "~", "++", "--")
  expect reason_after("{operator} m == z;")
    == if operator is "!" | "typeof" { "free" } else { "computed" }
}

test "the global object is known by its spelling" {
  code = each(
    `globalThis["m"] == z;`,
    `{ this.m == z; }`,
    `(window).window.m == z;`,
    `function f(window, m) { window.m == z; }`,
  )
  expect reason_after(code) == "compared"
}

test "no other object has the globals, and `window` has no other variables" {
  code = each(`self.m == z;`, `o.window.m == z;`, `function f() { this.m == z; }`, `window.n == z;`)
  expect reason_after(code) == "free"
  expect reason(`function f() { var m = "Save"; window.m == z; }`) == "free"
}

test "a loop over `window` gets the globals' names, and not their values" {
  expect reason_after(`for (k in window) log(window[k]);`) == "free"
}

test "an object or a function is followed through a global that's picked at run time" {
  (ways, ends) = each(
    (routes.all, `show = function (x) { first.text = x; }; ROUTES last[k] == z;`),
    (routes.for_functions, `first = function (v) { v == z; }; ROUTES show = last;`),
  )
  for route in routes.through_any_global(ways) {
    body = ends.replace("ROUTES", route)
    code = "\{ let m = 'Save', first, middle, last, show; {body} show(m); }"
    expect "{reason(code)}: {code}" != "free: {code}"
  }
}

test "two computed keys may reach one object" {
  code = each(
    `function show(x) { window[i].text = x; } this[j][k] == z;`,
    `function show(x) { a.text = x; } function set(o) { window[i] = window[j] = o; } b[k] == z;`,
  )
  expect reason("show('Save'); {code}") == "compared"
}

test "a computed key doesn't make one function of all the globals" {
  uses = ["window[k](1);", "window[k] = other;", "h = window[k] || function (e) \{ e == 1; };"]
  functions = `function check(a) { a == z; } window.onload = function (e) { e.x; };`
  calls = each(`show("Save"); check(1);`, `window.show("Save"); window.check(1);`)
  expect reason("{calls} {functions} {each(uses)} {each(uses)}") == "free"
}

test "a parameter that's named `window` may be an ordinary object" {
  definition = `function define(window) { window[k] = function (x) { x == z; }; }`
  expect reason(`ui.setText("Stop"); define(ui); ` + definition) == "compared"
}

test "`eval` holds each variable that's in scope, whatever else does" {
  code = each(
    `(eval)(s); m == z;`,
    `window["eval"](s);`,
    `eval.call(null, s);`,
    `eval["apply"](null, [s]);`,
    `function f(m) { eval(s); }`,
  )
  expect reason_after(code) == "evaluated"
  expect reason(`m = "Save"; eval(s);`) == "evaluated"
  expect reason(
    `function f() { var m = "Save"; { let m; eval(s); } g = function () { eval(s); }; }`
  ) == "evaluated"
  expect reason(`show("Save"); function show() { eval(s); }`) == "evaluated"
}

test "`eval` holds no variable that's out of scope" {
  code = each(
    `{ let m = "Save"; } eval("m == z");`,
    `function f() { var m = "Save"; function g(m) { eval(s); } }`,
    `var m = "Save"; calculator.eval(s);`,
  )
  expect reason(code) == "free"
}

test "a literal is code if it's given to a timer or to `Function`, alone or glued" {
  call =
    each(`setTimeout(@, 9)`, `setInterval(@)`, `Function(@)`, `Function("a", @)`, `Function(@, "")`)
  before = each("", "new ", "window.", "new window.", "globalThis.", "this.")
  code = each(
    `"m"`,
    `'if (o.m==z)\ngo()'`,
    `"go();\n\x6d++"`,
    `"go(" + n + ", m" + n`,
    `(n + ("m" + "2"))`,
    `"go(" + (c ? "1" : n || "m") + ")"`,
  )
  expect reason_after(before + call.replace("@", code) + ";") == "evaluated"
}

test "code names a global in a row of literals too, and even where it's shadowed" {
  expect reason(`var mode = "Save"; setTimeout("mo" + "de == z");`) == "evaluated"
  expect reason_after(`function f(m) { (setTimeout)("m == z"); }`) == "evaluated"
}

test "code holds no local, and no global that it doesn't name as a whole word" {
  expect reason(`function f() { var m = "Save"; setTimeout("m == z"); }`) == "free"
  expect reason_after(`setTimeout("am == m2 + m_ + $m + ém + M");`) == "free"
}

test "no other literal is code" {
  code = each(
    `setTimeout(f, 9, "m");`,
    `setTimeout(f("m"));`,
    `setTimeout(function () { log("m"); });`,
    `setTimeout(k == "m" ? f : g);`,
    `var code = "m == z"; setTimeout(code);`,
    `clock.setTimeout("m");`,
    `later("m == z");`,
    `setTimeout();`,
  )
  expect reason_after(code) == "free"
}
