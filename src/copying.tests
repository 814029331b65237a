// Copying a variable's text into a message. phrases.tests has the variables that are shared.
import ./samples { rewritten, run }

test "a fragment that's kept in a variable is joined into its sentence" {
  expect rewritten(`var start = "Could not open "; f(); show(start + name + ".");`)
    == `var start = "Could not open "; f(); show(tr("Could not open {0}.", name));`
}

test "a whole word in a variable, or a fragment that isn't certain, is inserted" {
  expect rewritten(`var name = "Untitled"; show("Saved " + name);`)
    == `var name = tr("Untitled"); show(tr("Saved {0}", name));`
  expect rewritten(`if (c) { var start = "Saved "; } show(start + n + " files");`)
    == `if (c) { var start = tr("Saved "); } show(tr("{0} files", start + n));`
}

test "a fragment that's compared isn't copied into a message" {
  outcome = run(`var end = " failed"; end == a; show("Backup" + end);`)
  expect outcome.texts[0] == `var end = " failed"; end == a; show(tr("Backup{0}", end));`
  expect outcome.report.left.size == 1
}
