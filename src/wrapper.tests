import ./samples { reported, rewritten, run, run_all }

test "text that reaches the screen is wrapped where it's written" {
  expect rewritten(`var m = "Hello, " + name; log(m); show(m); m = "done"; log(m);`)
    == `var m = tr("Hello, {0}", name); log(m); show(m); m = "done"; log(m);`
}

test "text with no words, or that's already wrapped, is left alone" {
  text = each(`show(a + ": " + b);`, `show(tr("Hi {0}", a));`, `show(setting("title"));`, "")
  expect rewritten(text) == text
}

test "a held string is reported with the use that holds it" {
  expect reported("var m = 'Café';\nshow(m);\nif (a == m) f();")
    == [`a.js:1:9: not wrapped: "Café" is compared at a.js:3:10`]
  expect reported(`show("Open " + a); b["Open "]();`) == [
    `a.js:1:6: not wrapped: "Open {0}" shares its text with a string that's used as a key at a.js:1:22`,
  ]
  expect reported(`show(format("%d files", n));`)
    == [`a.js:1:13: not wrapped: "%d files" is passed as an unlisted argument at a.js:1:13`]
}

test "a held string can still be inserted in a message" {
  outcome = run(`var mode = "fast"; speeds[mode]; show("Mode: " + mode);`)
  expect outcome.texts[0] == `var mode = "fast"; speeds[mode]; show(tr("Mode: {0}", mode));`
  expect outcome.wrapped == 1 and outcome.report.left.size == 1
}

test "a fragment that's kept in a variable is joined into its sentence" {
  expect rewritten(`var start = "Could not open "; f(); show(start + name + ".");`)
    == `var start = "Could not open "; f(); show(tr("Could not open {0}.", name));`
}

test "a whole word in a variable, or a fragment that isn't certain, is inserted" {
  expect rewritten(`var name = "Untitled"; show("Saved " + name);`)
    == `var name = tr("Untitled"); show(tr("Saved {0}", name));`
  expect rewritten(`if (c) { var start = "Saved "; } show(start + n + " files");`)
    == `if (c) { var start = tr("Saved "); } show(tr("{0} files", start + n));`
}

test "a fragment that's compared isn't copied into a message" {
  outcome = run(`var end = " failed"; end == a; show("Backup" + end);`)
  expect outcome.texts[0] == `var end = " failed"; end == a; show(tr("Backup{0}", end));`
  expect outcome.report.left.size == 1
}

test "a text that's compared is held when it's put together from variables" {
  expect reported(`var verb = "Save"; show(verb + " all"); a == "Save all";`).size == 2
}

test "a note points out a piece that couldn't be joined into its sentence" {
  expect run(`s = n == 1 ? "" : "s"; show(n + " file" + s);`).report.notes
    == [`a.js:1:19: note: "s" is wrapped, but is only a piece of the text at a.js:1:43`]
}

test "a note points out a fragment that was copied" {
  expect run(`var start = "Saved "; show(start + name);`).report.notes
    == [`a.js:1:28: note: "Saved {0}" has a copy of the text at a.js:1:13, which may now be unused`]
}

test "a fragment that's also shown alone isn't called unused, or a piece of its own copy" {
  text = each(
    `var w = "Please wait "; function f() { bar.setText(w); show(w + "for " + name); }`,
    `var w = "Please wait ";                bar.setText(w); show(w + "for " + name);`,
  )
  expect run(text).report.notes
    == [`a.js:1:61: note: "Please wait for {0}" has a copy of the text at a.js:1:9`]
}

test "a phrase that's deleted is reported as that" {
  expect run(`var CANT = "Could not "; delete window.CANT; show(CANT + "open " + n);`).report.left
    == [`a.js:1:12: not wrapped: "Could not " is deleted at a.js:1:33`]
}

test "a whole line, or a message that's only glued for the log, gets no note" {
  text = each(`m = "Done"; show(m); log("shown: " + m);`, `m = ""; if (c) m += "Done\n"; show(m);`)
  expect run(text).wrapped == 1 and run(text).report.notes == []
}

test "a global that's compared through `window` is held" {
  text = `var m = "Stop"; var d = "Done"; show(m); show(d); if (window.m == z) quit();`
  expect run(text).texts[0] == text.replace(`"Done"`, `tr("Done")`)
  expect run(text).report.left == [`a.js:1:9: not wrapped: "Stop" is compared at a.js:1:55`]
}

test "a fragment isn't copied from a global that's assigned through `window`" {
  expect rewritten(`var p = "Saved "; window.p = other; show(p + n);`)
    == `var p = tr("Saved "); window.p = other; show(p + n);`
}

test "any global is held if one that's picked at run time is used as a key" {
  text =
    `var m = "Stop"; function f() { var m = "Ready"; show(m); } show(m); setting(globalThis[k]);`
  expect run(text).texts[0] == text.replace(`"Ready"`, `tr("Ready")`)
  expect run(text).report.left == [`a.js:1:9: not wrapped: "Stop" is used as a key at a.js:1:77`]
}

test "a fragment isn't copied from a global if one that's picked at run time is assigned" {
  expect rewritten(`var p = "Saved "; window[k] = other; show(p + n);`)
    == `var p = tr("Saved "); window[k] = other; show(p + n);`
}

test "a listed function may be called through `window`" {
  calls = `window.log(m); window.show(m); show(window.tr("Bye"));`
  expect rewritten(`var m = "Hi " + name; ` + calls) == `var m = tr("Hi {0}", name); ` + calls
}

test "`window.` before a listed name changes nothing, in any of the lists" {
  lists = """
    display: show, ui.label(2), *.write, window.confirm
    logging: log, file.write
    keys: setting
    """
  text = each(
    `@show("Hi"); @ui.label("id", "Name"); @window.confirm("Sure?");`,
    `m = "Hi"; show(m); @log(m); @file.write("done");`,
    `function show(x) { @setting(x); } show("Hi"); ui.label(1, @setting("title"));`,
    `m = "Hi"; show(@tr("{0}!", m));`,
    `show("A" + @tr("B") + f());`,
  )
  prefix = each("window.", "globalThis.", "this.", "(window).", `this["globalThis"].`)
  plain = run_all([text.replace("@", "")], lists)
  outcome = run_all([text.replace("@", prefix)], lists)
  expect outcome.texts[0].replace(prefix, "") == plain.texts[0].replace(prefix, "")
  expect outcome.report.left.size == plain.report.left.size
}

test "a listed name has to be spelled out, right after the global object" {
  text = each(`window[k]("Hi");`, `o.window.show("Hi");`, `function f() { this.show("Hi"); }`)
  expect rewritten(text) == text
  expect rewritten(`function f(window) { window["show"]("Hi"); }`)
    == `function f(window) { window["show"](tr("Hi")); }`
}

test "a parameter that's compared through `arguments` is held" {
  text = `function f(a) { a = "Stop"; show(a); if (arguments[0] == z) quit(); } `
    + `function g(a) { a = "Ready"; show(a); }`
  expect run(text).texts[0] == text.replace(`"Ready"`, `tr("Ready")`)
  expect run(text).report.left
    == [`a.js:1:21: not wrapped: "Stop" is indexed or inspected at a.js:1:42`]
}

test "a parameter that `arguments` may see or replace isn't copied or joined" {
  text = each(
    `function f(p) { p = "A "; arguments[0] = other; show(p + n); }`,
    `function f(p) { var all = arguments; p = "A "; p += log(all); show(p); }`,
    `function f(p) { log(arguments); p = "A "; show(p + n); }`,
  )
  expect not run(text).texts[0].contains("\{0}")
}

test "a variable that `eval` can reach is held, and text that's shown directly isn't" {
  text = `function f() { var m = "Stop"; show(m); show("Done"); if (eval("m == z")) quit(); } `
    + `function g() { var m = "Ready"; show(m); }`
  expect run(text).texts[0]
    == text.replace(`"Done"`, `tr("Done")`).replace(`"Ready"`, `tr("Ready")`)
  expect run(text).report.left
    == ["a.js:1:24: not wrapped: \"Stop\" is within reach of the `eval` at a.js:1:59"]
}

test "a global that's named in a timer's code is held, and another isn't" {
  text = `var m = "Quick", time = "Done"; show(m); show(time); `
    + `setTimeout("if (m == z) go(" + id + ", timer)", 9);`
  expect run(text).texts[0] == text.replace(`"Done"`, `tr("Done")`)
  expect run(text).report.left
    == ["a.js:1:9: not wrapped: \"Quick\" is within reach of the `setTimeout` at a.js:1:54"]
}

test "a glued label that's compared whole is held, with the strings in it" {
  text = """
    var verb = k ? "Save" : "Close";
    b.setText(verb + " all");
    c.setText(n + " files");
    d.setText(n + " folders");
    if (b.getText() == "Save all") go();
    if (c.getText() == "0 files") quit();
    """
  expect run(text).texts[0] == text.replace(`n + " folders"`, `tr("{0} folders", n)`)
  expect run(text).report.left == [
    `a.js:1:16: not wrapped: "Save" may make up a text that's compared at a.js:5:20`,
    `a.js:1:25: not wrapped: "Close" may make up a text that's compared at a.js:5:20`,
    `a.js:2:11: not wrapped: "{0} all" may make up a text that's compared at a.js:5:20`,
    `a.js:3:11: not wrapped: "{0} files" may make up a text that's compared at a.js:6:20`,
  ]
}

test "a label is held however the literal gets to be compared or used as a key" {
  use = each(
    `switch (t) { case "0 files": }`,
    `var none = ["0 files"]; t == none[i];`,
    `t == "0" + " fil" + "es";`,
    `actions = {"0 files": f};`,
    `function f() { var none = "0 files"; eval(s); }`,
  )
  expect reported(`show(n + " files"); ` + use).any(line => line.contains("may make up a text"))
}

test "a literal holds no label unless it's compared, and the label is shown and has letters" {
  text = each(
    `show(verb + " all"); other("Save all"); log("Save all");`,
    `show(verb); log(verb + " all"); t == "Save all";`,
    `show(verb + " " + n); t == "Save all";`,
  )
  expect rewritten(`var verb = k || "Save"; ` + text).starts_with(`var verb = k || tr("Save");`)
}

test "a fragment that's held with one label is a placeholder in the others" {
  text = `var p = "Saved "; show(p + n); show(p + n + " dirs"); show(p + n + " files"); `
    + `t == "Saved 3"; t == "0 files";`
  expect run(text).texts[0] == text.replace(`p + n + " dirs"`, `tr("{0} dirs", p + n)`)
  expect run(text).report.left.size == 2
}

test "a text that's put together is still held once its variables have a back door" {
  label = each(`a = "Save"; a += " all"; show(a);`, `a = "Save"; b = "all"; show(a + " " + b);`)
  around =
    each(`@ log(window.a);`, `@ window[k] = 1;`, `function f(a) { var b; @ log(arguments); }`)
  expect reported(around.replace("@", label) + `t == "Save all";`).size == 2
}
