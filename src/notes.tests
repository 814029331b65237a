// The notes about messages that are wrapped.
import ./samples { run }

test "a note points out a piece that couldn't be joined into its sentence" {
  expect run(`s = n == 1 ? "" : "s"; show(n + " file" + s);`).report.notes
    == [`a.js:1:19: note: "s" is wrapped, but is only a piece of the text at a.js:1:43`]
}

test "a note points out a fragment that was copied" {
  expect run(`var start = "Saved "; show(start + name);`).report.notes
    == [`a.js:1:28: note: "Saved {0}" has a copy of the text at a.js:1:13, which may now be unused`]
}

test "a fragment that's also shown alone isn't called unused, or a piece of its own copy" {
  text = each(
    `var w = "Please wait "; function f() { bar.setText(w); show(w + "for " + name); }`,
    `var w = "Please wait ";                bar.setText(w); show(w + "for " + name);`,
  )
  expect run(text).report.notes
    == [`a.js:1:61: note: "Please wait for {0}" has a copy of the text at a.js:1:9`]
}

test "a whole line, or a message that's only glued for the log, gets no note" {
  text = each(`m = "Done"; show(m); log("shown: " + m);`, `m = ""; if (c) m += "Done\n"; show(m);`)
  expect run(text).wrapped == 1 and run(text).report.notes == []
}

test "a fragment is no piece of its copy's message for being in a branch that's never taken" {
  expect run(`var w = "Wait "; show(w + (c ? (c ? "a" : w + "b") : "d"));`).report.notes
    .all(note => note.contains("has a copy"))
}
