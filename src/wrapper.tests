import ./samples { reported, rewritten, run }

test "text that reaches the screen is wrapped where it's written" {
  expect rewritten(`var m = "Hello, " + name; log(m); show(m); m = "done"; log(m);`)
    == `var m = tr("Hello, {0}", name); log(m); show(m); m = "done"; log(m);`
}

test "text with no words, or that's already wrapped, is left alone" {
  text = each(`show(a + ": " + b);`, `show(tr("Hi {0}", a));`, `show(setting("title"));`, "")
  expect rewritten(text) == text
}

test "a held string is reported with the use that holds it" {
  expect reported("var m = 'Café';\nshow(m);\nif (a == m) f();")
    == [`a.js:1:9: not wrapped: "Café" is compared at a.js:3:10`]
  expect reported(`show("Open " + a); b["Open "]();`) == [
    `a.js:1:6: not wrapped: "Open {0}" shares its text with a string that's used as a key at a.js:1:22`,
  ]
  expect reported(`show(format("%d files", n));`)
    == [`a.js:1:13: not wrapped: "%d files" is passed as an unlisted argument at a.js:1:13`]
}

test "a held string can still be inserted in a message" {
  outcome = run(`var mode = "fast"; speeds[mode]; show("Mode: " + mode);`)
  expect outcome.texts[0] == `var mode = "fast"; speeds[mode]; show(tr("Mode: {0}", mode));`
  expect outcome.wrapped == 1 and outcome.report.left.size == 1
}
