// Joining pieces and statements into one message, from source to rewritten source.
import ./samples { rewritten, run }

test "statements that build up a sentence are joined" {
  expect rewritten(`var m = "Copied "; m += n; m = m + " of " + all; m += "."; show(m);`)
    == `var m = tr("Copied {0} of {1}.", n, all); show(m);`
  expect rewritten(`m = a + b; m += " files"; show(m);`) == `m = tr("{0} files", a + b); show(m);`
  expect rewritten(`m = ""; if (c) { m += "Skipped "; m += f(); } show(m);`)
    == `m = ""; if (c) { m += tr("Skipped {0}", f()); } show(m);`
}

test "each line of a report is a message of its own" {
  expect rewritten(`m = "Name: "; m += a + "\n"; m += "Size: "; m += b; show(m);`)
    == `m = tr("Name: {0}\n", a); m += tr("Size: {0}", b); show(m);`
}

test "statements aren't joined if anything could see the unfinished text" {
  text = each(
    `var m = "A"; m += m; show(m);`,
    `var m = "A"; m += window.m; show(m);`,
    `var m = "A"; m += f(); show(m); function f() { log(m); }`,
    `try { var m = "A"; m += f(); } catch (e) { } show(m);`,
    `var m = "A"; log(m); m += b; show(m);`,
    `if (c) m = "A"; m += b; show(m);`,
  )

  expect run(text).texts[0] == text.replace(`"A"`, `tr("A")`)
}

test "statements aren't joined if that could change a sum, a list's text or a declaration" {
  text = each(
    `m += 1; m += "A"; show(m);`,
    `m = 1; m += 2; m += "A"; show(m);`,
    `m += "A"; m += list.pop(); show(m);`,
    `m = "A"; var m = m + b; show(m);`,
    `m = 1; m -= 2; m += "A"; show(m);`,
  )

  expect run(text).texts[0] == text.replace(`"A"`, `tr("A")`)
}

test "an assignment isn't moved into its own variable's declaration" {
  expect rewritten(`let m = "A"; m += (m = b); show(m);`)
    == `let m = tr("A"); m += (m = b); show(m);`
}

test "a declaration with no value doesn't start a message" {
  expect rewritten(`let m; m += "A"; m += n; show(m);`) == `let m; m += tr("A{0}", n); show(m);`
}

test "the names that are declared after a message's variable stay declared" {
  expect rewritten(`function count(n) { var m = "Found ", i; m += n + " files"; i = 9; show(m); }`)
    == `function count(n) { var m = tr("Found {0} files", n), i; i = 9; show(m); }`
  expect rewritten(`var m = "Saved", j, k; if (all) m += " everything"; show(m);`)
    == `var m = all ? tr("Saved everything") : tr("Saved"), j, k; show(m);`
}

test "those names keep their comments, and come after a message that's inside the last insert" {
  names = each(", i", " /* 1 */, /* 2 */ i /* 3 */", ", // 1\n  i, j // 2\n")
  (steps, joined) = each(
    (`m += x || "b" + y`, `tr("A{0}", x || tr("b{0}", y))`),
    (`/* 4 */ m += x`, `tr("A{0}", /* 4 */ x)`),
    (`/* 4 */ m += c ? "b" : ""`, `c ? tr("Ab") : tr("A") /* 4 */`),
  )
  expect rewritten("var m = \"A\"{names}; {steps}; show(m);") == "var m = {joined}{names}; show(m);"
}

test "an object is turned to text before a variable that its toString reads is changed" {
  object = `o = {toString: function () { return n; }};`
  expect rewritten(object + `show("From " + o + " to " + ++n);`)
    == object + `show(tr("From {0} to {1}", "" + o, ++n));`
}
