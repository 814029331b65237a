import ./samples { run_twice }

test "a line that's held stays apart from the one before it, once that's wrapped" {
  line = each(`"A\n"`, `"A" + (d ? "b\n" : "")`, `"A" + x + (f() ? "b\n" : "")`)
  text = `m = @; m += "Sa" + (c ? "ve" : "y"); log(m); show(m); other("Save");`
  expect run_twice([text.replace("@", line)]).report.left.size > 1
}

test "a second run doesn't join a phrase that was left to what the first has wrapped" {
  words = `other("same"); var P = "A ";`
  (steps, before, after) = each(
    (`m = @; m += P;`, `"Line\n"`, `tr("Line\n")`),
    (`m = (P); m += @;`, `m; m += "b"`, `tr("A b")`),
    (`m = P; if (c) m += "" + f() + (d ? @ : ""); else m += "same";`, `"b"`, `tr("b")`),
  )
  text = `function tr(t) { return t; } ` + steps + " show(m);"
  expect run_twice([words, text.replace("@", before)]).texts == [words, text.replace("@", after)]
}

test "a phrase that was left is still copied where statements are joined" {
  text = `function tr(t) { return t; } m = @; show(m);`
  expect run_twice([`var P = "A ";`, text.replace("@", `P; m += n`)]).texts[1]
    == text.replace("@", `tr("A {0}", n)`)
  expect run_twice([`var P = "A ";`, text.replace("@", `P; m += "b" + tr("c")`)]).texts[1]
    == text.replace("@", `tr("A b{0}", tr("c"))`)
}

test "a second run doesn't split what the first had to leave" {
  text = each(
    `show((a || "None") + "-" + (c ? "s" : ""));`,
    `show("-" + (c ? "s" : "") + (!show("Hi") ? "s" : ""));`,
    `show("A" + n + (f() ? "-" + (d ? "s" : "") : ""));`,
    `m = 1; f(); m += "A" + g(); if (c) m += "s"; m += "-"; if (d) m += "s"; show(m);`,
    `m = x; if (f()) m += "A"; m += "-" + (c ? "s" : ""); m = m + ""; show(m);`,
    `m = "-"; if (c) m += "s"; if (d) m += "A"; if (e) m += "B"; if (g) m += "C"; show(m);`,
  )
  expect run_twice([text + ` k == "s";`]).wrapped > 0
}

test "a message isn't taken for an earlier run's because its phrase is beside a translation elsewhere" {
  text = `other("s"); var SEP = " - "; function f() { show(SEP + tr("A") + "b"); show(@); }`
  expect run_twice([text.replace("@", `n + SEP + (c ? "s" : "")`)]).texts[0]
    == text
      .replace("@", `c ? tr("{0} - s", n) : n + " - "`)
      .replace(`SEP + tr("A") + "b"`, `tr(" - {0}b", tr("A"))`)
}

test "a second run doesn't split a message whose words were only held once its phrase was" {
  text = """
    other("same"); var P = "A ";
    function f() \{
      let m = P;
      if (c) m += "" + x + (d ? "b" + next() : ": " + P + "same"); else m += "same";
      if (i++) m += " last";
      show(m);
    }
    """
  expect run_twice([text]).texts[0] == text.replace(`" last"`, `tr(" last")`)
}
