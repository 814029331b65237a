// Messages with choices in them, from source to rewritten source and report.
import ./samples { reported, run, run_twice }

// Checks that there's no note and nothing to report, and that a second run changes nothing.
fn check_split(before: Str, after: Str, total: Int) {
  outcome = run_twice([before])
  expect outcome.texts[0] == after
  expect outcome.wrapped == total
  expect outcome.report.left == [] and outcome.report.notes == []
}

fn check_unsplit(before: Str, after: Str, why: Str) {
  outcome = run_twice([before])
  expect outcome.texts[0] == after
  notes = outcome.report.notes.filter(note => note.contains("not split"))
  expect notes.size == 1 and notes[0].contains(why)
}

test "a plural becomes two whole sentences" {
  check_split(
    `show("Delete " + n + " file" + (n == 1 ? "" : "s") + " from " + dir + "?");`,
    `show(n == 1 ? tr("Delete {0} file from {1}?", n, dir) : tr("Delete {0} files from {1}?", n, dir));`,
    total: 2,
  )
}

test "no sentence is made that can't be shown" {
  check_split(
    `show(n + " file" + (n == 1 ? "" : "s") + (n==1 ? " is" : " are") + " locked.");`,
    `show(n == 1 ? tr("{0} file is locked.", n) : tr("{0} files are locked.", n));`,
    total: 2,
  )
}

test "choices may nest, or follow one another" {
  check_split(
    `show("Found " + (n == 0 ? "nothing" : n == 1 ? "one match" : n + " matches") + ".");`,
    `show(n == 0 ? tr("Found nothing.") : (n == 1 ? tr("Found one match.") : tr("Found {0} matches.", n)));`,
    total: 3,
  )
  check_split(
    `show((ok ? "Saved " : "Could not save ") + name + (all ? " and " + n + " more" : "") + ".");`,
    `show(ok ? (all ? tr("Saved {0} and {1} more.", name, n) : tr("Saved {0}.", name)) : `
      + `(all ? tr("Could not save {0} and {1} more.", name, n) : tr("Could not save {0}.", name)));`,
    total: 4,
  )
}

test "an outcome with no letters isn't counted" {
  check_split(`show(n + (c ? " new" : ""));`, `show(c ? tr("{0} new", n) : "" + n);`, total: 1)
}

test "a choice that isn't shown is left alone, with no note" {
  text = each(`log(n + " file" + (c ? "" : "s"));`, `log(n + " file" + (f() ? "" : "s"));`)
  check_split(text, text, total: 0)
}

test "a condition that acts is only split off if no insert comes before it" {
  check_split(
    `show("The drive is " + (isLocked(d) ? "locked" : "free") + " since " + when(d) + ".");`,
    `show(isLocked(d) ? tr("The drive is locked since {0}.", when(d)) : tr("The drive is free since {0}.", when(d)));`,
    total: 2,
  )
  check_unsplit(
    `show("Item " + i + " is " + (next() ? "new" : "old"));`,
    `show(tr("Item {0} is {1}", "" + i, next() ? tr("new") : tr("old")));`,
    why: `a.js:1:6: note: "Item {0} is {1}" is not split, since a condition has inserts before it`,
  )
  check_unsplit(
    `show(i + (next() ? " new" : ""));`,
    `show(i + (next() ? tr(" new") : ""));`,
    why: "acts",
  )
}

test "a message with too many outcomes isn't split, even in part" {
  check_unsplit(
    `show("Style: " + (a ? "bold " : "") + (b ? "italic " : "") + (c ? "wide " : "") + (d ? "red " : "") + "text");`,
    `show(tr("Style: {0}{1}{2}{3}text", a ? tr("bold ") : "", b ? tr("italic ") : "", c ? tr("wide ") : "", d ? tr("red ") : ""));`,
    why: "more than eight",
  )
  check_unsplit(
    `show(x + (f() ? "A" + (b ? "c" : "") : ""));`,
    `show(x + (f() ? tr("A{0}", b ? tr("c") : "") : ""));`,
    why: "acts",
  )
}

test "any other `?:` is an insert" {
  outcome = run(`show("Owner: " + (name ? name : "nobody"));`)
  expect outcome.texts[0] == `show(tr("Owner: {0}", name ? name : tr("nobody")));`
  expect not outcome.report.notes.any(note => note.contains("not split"))
}

test "a function or another message isn't written out twice" {
  check_unsplit(
    `show((c ? "A" : "B") + f(function () {}));`,
    `show((c ? tr("A") : tr("B")) + f(function () {}));`,
    why: "a function",
  )
  check_unsplit(
    `show((c ? "A" : "B") + (name || "nobody"));`,
    `show((c ? tr("A") : tr("B")) + (name || tr("nobody")));`,
    why: "another message",
  )
}

test "a string that isn't to be wrapped may be written out twice" {
  code = each(`setting("name")`, `tr("nobody")`, `(name || "?")`)
  inserted = code.replace(`(name || "?")`, `name || "?"`)
  check_split(
    `show((c ? "A" : "B") + @);`.replace("@", code),
    `show(c ? tr("A{0}", @) : tr("B{0}", @));`.replace("@", inserted),
    total: 2,
  )
}

test "a fragment is copied into each outcome" {
  outcome = run(`var p = "Saved "; show(p + (c ? "one" : "all"));`)
  expect outcome.texts[0] == `var p = "Saved "; show(c ? tr("Saved one") : tr("Saved all"));`
  expect outcome.report.notes.count(note => note.contains("has a copy")) == 2
}

test "if one outcome is held, none is wrapped" {
  expect reported(
    `b.setText((ok ? "Save" : "Close") + " " + name); if (b.getText() == "Save all") go();`
  )
    == [
      `a.js:1:11: not wrapped: "Save {0}" may make up a text that's compared at a.js:1:69`,
      `a.js:1:11: not wrapped: "Close {0}" may make up a text that's compared at a.js:1:69`,
    ]
}

test "each rule that holds a message holds an outcome" {
  use = each(
    `m == z;`,
    `other(" files");`,
    `other(" file");`,
    `t == "2 files";`,
    `other(" fil" + (d ? "es" : "ms"));`,
    `t == (d ? "2 fil" : "3 fil") + "es";`,
    `tr = row();`,
  )
  expect reported(`m = n + " file" + (c ? "" : "s"); show(m); ` + use).size == 2
  expect reported(`v = "Save"; show(v + (c ? " all" : "")); other("Save all");`).size == 2
}

test "a branch's literal only counts as part of its row" {
  use = each(`if (key == "s") save();`, `function f() { return "s"; }`)
  check_split(
    `show(n + " file" + (n == 1 ? "" : "s")); ` + use,
    `show(n == 1 ? tr("{0} file", n) : tr("{0} files", n)); ` + use,
    total: 2,
  )
  expect reported(`show(n + (c ? "" : "s") + m); other("s");`).size == 1
}

test "a held plural doesn't hold the others" {
  first = `m = n + " file" + (c ? "" : "s"); show(m); other(m); `
  expect run(first + `show(n + " dir" + (c ? "" : "s")); show("s");`).texts[0]
    == first + `show(c ? tr("{0} dir", n) : tr("{0} dirs", n)); show(tr("s"));`
}

test "the rows of a choice that isn't shown hold no message that has no choice" {
  first = `other(n + " file" + (c ? "" : "s")); `
  expect run(first + `show(n + " files");`).texts[0] == first + `show(tr("{0} files", n));`
}

test "in a message that isn't split, a branch is held by its own words" {
  check_unsplit(
    `show(n + " file" + (f() ? "" : "s")); k == "s";`,
    `show(tr("{0} file{1}", "" + n, f() ? "" : "s")); k == "s";`,
    why: "acts",
  )
  check_unsplit(
    `show("File" + (c ? "" : "s") + (x || "none")); k == "s";`,
    `show(tr("File{0}{1}", c ? "" : "s", x || tr("none"))); k == "s";`,
    why: "another message",
  )
}

test "an `if` among joined statements is a choice" {
  check_split(
    """
      var s = "Removed " + n + " file";
      if (n != 1) s += "s";
      s += " from " + dir + ".";
      show(s);
      var t = "The disk is ";
      if (ok) \{ t += "ready."; } else \{ t += "full."; }
      show(t);
      """,
    """
      var s = n != 1 ? tr("Removed \{0} files from \{1}.", n, dir) : tr("Removed \{0} file from \{1}.", n, dir);
      show(s);
      var t = ok ? tr("The disk is ready.") : tr("The disk is full.");
      show(t);
      """,
    total: 4,
  )
}

test "an `if` is merged with a `?:`, and may have one inside it" {
  check_split(
    `m = "A" + (n > 1 ? "b" : ""); if (n>1) m = m + x + "c"; else m += d ? "e" : "f"; show(m);`,
    `m = n > 1 ? tr("Ab{0}c", x) : (d ? tr("Ae") : tr("Af")); show(m);`,
    total: 3,
  )
}

test "the condition of an `if` only gets parentheses where it needs them" {
  (condition, written) = each(
    ("a || b", "a || b"),
    ("i++", "i++"),
    ("(a = b)", "(a = b)"),
    ("a = b", "(a = b)"),
    ("a -= 1", "(a -= 1)"),
    ("a ? b : c", "(a ? b : c)"),
  )
  check_split(
    `m = "A"; if (@) m += "b"; show(m);`.replace("@", condition),
    `m = @ ? tr("Ab") : tr("A"); show(m);`.replace("@", written),
    total: 2,
  )
}

test "the comments of an `if` are kept" {
  check_split(
    "m = 'A'; // 1\nif (c /* 2 */) \{\n m += 'b'; // 3\n} // 4\nshow(m);",
    "m = c ? tr('Ab') : tr('A') // 1\n /* 2 */ // 3\n; // 4\nshow(m);",
    total: 2,
  )
}

test "a value that no branch adds to stays as it is" {
  check_split(
    `m = n; if (c) m += " all"; show(m);`,
    `m = c ? tr("{0} all", n) : n; show(m);`,
    total: 1,
  )
  expect run(`m = n; if (c) m += " all"; m += 1; show(m);`).texts[0]
    == `m = c ? tr("{0} all", n) : n; m += 1; show(m);`
}

test "any other `if` isn't joined" {
  text = each(
    `m = "A"; if (m) m += "B"; show(m);`,
    `m = "A"; if (c) m += "B" + !m; show(m);`,
    `m = "A"; if (c) m = "B"; show(m);`,
    `m = "A"; if (c) m += "B"; else x += "!"; show(m);`,
    `m = "A"; if (c) m += "B"; else m += x; show(m);`,
    `m = "A"; if (c) m += "!"; show(m);`,
    `m = "A"; if (c) m += "B"; else if (d) m += "!"; show(m);`,
    `m = "A"; if (c) { m += "B"; f(); } show(m);`,
    `m = "A"; if (c) m += "B"; show(m); function f() { log(m); }`,
    `try { m = "A"; if (f()) m += "B"; } catch (e) { } show(m);`,
    `m += "A"; if (list.pop()) m += "B"; show(m);`,
    `m = "A"; f(); if (c) m += "B"; m += x; show(m);`,
  )
  expect run(text).texts[0].replace(`tr("B{0}", !m)`, `tr("B") + !m`)
    == text.replace(`"A"`, `tr("A")`).replace(`"B"`, `tr("B")`)
}

test "a branch that ends a line ends the message" {
  outcome =
    run(`m = "A"; if (c) m += "b"; else m += "c\n"; m += "D\n"; if (d) m += "E\n"; show(m);`)
  expect outcome.texts[0]
    == `m = c ? tr("Ab") : tr("Ac\n"); m += tr("D\n"); if (d) m += tr("E\n"); show(m);`
  expect outcome.report.notes
    == [`a.js:1:5: note: "Ab" is wrapped, but is only a piece of the text at a.js:1:44`]
  check_split(
    `m = "A" + (c ? "b\n" : "\n"); m += "D\n"; show(m);`,
    `m = c ? tr("Ab\n") : tr("A\n"); m += tr("D\n"); show(m);`,
    total: 3,
  )
}

test "statements that aren't split are joined up to their `if`, and after it" {
  check_unsplit(
    `m = "A"; m += x; if (f()) m += "b"; m += "C"; m += y; show(m);`,
    `m = tr("A{0}", x); if (f()) m += tr("b"); m += tr("C{0}", y); show(m);`,
    why: "acts",
  )
}

test "a label holds what's inserted in either branch of an `if`" {
  code = each(`if (c) m += " " + v; else m += " none";`, `if (c) m += " none"; else m += " " + v;`)
  expect reported(
    `v = k || "all"; m = "Save"; @ b.setText(m); t == "Save all";`.replace("@", code)
  ).size == 3
}

test "a branch that's never taken is dropped, unless a second run would miss it" {
  text = `v = k || "Stop"; show(v); show("A" + (c ? (c ? "b" : "d" + @) : ""));`
  check_split(
    text.replace("@", each("v", "f(n)", "(n == 1)")).replace(`"Stop"`, "1"),
    `v = k || 1; show(v); show(c ? tr("Ab") : tr("A"));`,
    total: 2,
  )
  use = each("(v == z)", `other("Stop")`, "eval(s)", `setTimeout("$")`)
  first = run_twice([text.replace("@", use)])
  expect first.report.notes.any(
    note => note.contains("not split, since a branch that's never taken")
  )
}

test "a fragment that's copied into an outcome with no letters gets its note" {
  outcome = run(`var sep = ": "; show(n + (c ? " files" : sep + x));`)
  expect outcome.texts[0] == `var sep = ": "; show(c ? tr("{0} files", n) : n + ": " + x);`
  expect outcome.report.notes
    == [`a.js:1:22: note: "{0}: {1}" has a copy of the text at a.js:1:11, which may now be unused`]
}
