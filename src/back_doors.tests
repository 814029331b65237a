// `window`, `arguments` and code in strings, from source to rewritten source and report.
import ./samples { rewritten, run, run_all }

test "a global that's compared through `window` is held" {
  text = `var m = "Stop"; var d = "Done"; show(m); show(d); if (window.m == z) quit();`
  expect run(text).texts[0] == text.replace(`"Done"`, `tr("Done")`)
  expect run(text).report.left == [`a.js:1:9: not wrapped: "Stop" is compared at a.js:1:55`]
}

test "a fragment isn't copied from a global that's assigned through `window`" {
  expect rewritten(`var p = "Saved "; window.p = other; show(p + n);`)
    == `var p = tr("Saved "); window.p = other; show(p + n);`
}

test "any global is held if one that's picked at run time is used as a key" {
  text =
    `var m = "Stop"; function f() { var m = "Ready"; show(m); } show(m); setting(globalThis[k]);`
  expect run(text).texts[0] == text.replace(`"Ready"`, `tr("Ready")`)
  expect run(text).report.left == [`a.js:1:9: not wrapped: "Stop" is used as a key at a.js:1:77`]
}

test "a fragment isn't copied from a global if one that's picked at run time is assigned" {
  expect rewritten(`var p = "Saved "; window[k] = other; show(p + n);`)
    == `var p = tr("Saved "); window[k] = other; show(p + n);`
}

test "a listed function may be called through `window`" {
  calls = `window.log(m); window.show(m); show(window.tr("Bye"));`
  expect rewritten(`var m = "Hi " + name; ` + calls) == `var m = tr("Hi {0}", name); ` + calls
}

test "`window.` before a listed name changes nothing, in any of the lists" {
  lists = """
    display: show, ui.label(2), *.write, window.confirm
    logging: log, file.write
    keys: setting
    """
  text = each(
    `@show("Hi"); @ui.label("id", "Name"); @window.confirm("Sure?");`,
    `m = "Hi"; show(m); @log(m); @file.write("done");`,
    `function show(x) { @setting(x); } show("Hi"); ui.label(1, @setting("title"));`,
    `m = "Hi"; show(@tr("{0}!", m));`,
    `show("A" + @tr("B") + f());`,
  )
  prefix = each("window.", "globalThis.", "this.", "(window).", `this["globalThis"].`)
  plain = run_all([text.replace("@", "")], lists)
  outcome = run_all([text.replace("@", prefix)], lists)
  expect outcome.texts[0].replace(prefix, "") == plain.texts[0].replace(prefix, "")
  expect outcome.report.left.size == plain.report.left.size
}

test "a listed name has to be spelled out, right after the global object" {
  text = each(`window[k]("Hi");`, `o.window.show("Hi");`, `function f() { this.show("Hi"); }`)
  expect rewritten(text) == text
  expect rewritten(`function f(window) { window["show"]("Hi"); }`)
    == `function f(window) { window["show"](tr("Hi")); }`
}

test "a parameter that's compared through `arguments` is held" {
  text = `function f(a) { a = "Stop"; show(a); if (arguments[0] == z) quit(); } `
    + `function g(a) { a = "Ready"; show(a); }`
  expect run(text).texts[0] == text.replace(`"Ready"`, `tr("Ready")`)
  expect run(text).report.left
    == [`a.js:1:21: not wrapped: "Stop" is indexed or inspected at a.js:1:42`]
}

test "a parameter that `arguments` may see or replace isn't copied or joined" {
  text = each(
    `function f(p) { p = "A "; arguments[0] = other; show(p + n); }`,
    `function f(p) { var all = arguments; p = "A "; p += log(all); show(p); }`,
    `function f(p) { log(arguments); p = "A "; show(p + n); }`,
  )
  expect not run(text).texts[0].contains("\{0}")
}

test "a variable that `eval` can reach is held, and text that's shown directly isn't" {
  text = `function f() { var m = "Stop"; show(m); show("Done"); if (eval("m == z")) quit(); } `
    + `function g() { var m = "Ready"; show(m); }`
  expect run(text).texts[0]
    == text.replace(`"Done"`, `tr("Done")`).replace(`"Ready"`, `tr("Ready")`)
  expect run(text).report.left
    == ["a.js:1:24: not wrapped: \"Stop\" is within reach of the `eval` at a.js:1:59"]
}

test "a global that's named in a timer's code is held, and another isn't" {
  text = `var m = "Quick", time = "Done"; show(m); show(time); `
    + `setTimeout("if (m == z) go(" + id + ", timer)", 9);`
  expect run(text).texts[0] == text.replace(`"Done"`, `tr("Done")`)
  expect run(text).report.left
    == ["a.js:1:9: not wrapped: \"Quick\" is within reach of the `setTimeout` at a.js:1:54"]
}
