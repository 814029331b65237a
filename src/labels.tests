// Labels that are glued together and compared whole, from source to rewritten source and report.
import ./samples { reported, rewritten, run }

test "a text that's compared is held when it's put together from variables" {
  expect reported(`var verb = "Save"; show(verb + " all"); a == "Save all";`).size == 2
}

test "a glued label that's compared whole is held, with the strings in it" {
  text = """
    var verb = k ? "Save" : "Close";
    b.setText(verb + " all");
    c.setText(n + " files");
    d.setText(n + " folders");
    if (b.getText() == "Save all") go();
    if (c.getText() == "0 files") quit();
    """
  expect run(text).texts[0] == text.replace(`n + " folders"`, `tr("{0} folders", n)`)
  expect run(text).report.left == [
    `a.js:1:16: not wrapped: "Save" may make up a text that's compared at a.js:5:20`,
    `a.js:1:25: not wrapped: "Close" may make up a text that's compared at a.js:5:20`,
    `a.js:2:11: not wrapped: "{0} all" may make up a text that's compared at a.js:5:20`,
    `a.js:3:11: not wrapped: "{0} files" may make up a text that's compared at a.js:6:20`,
  ]
}

test "a label is held however the literal gets to be compared or used as a key" {
  use = each(
    `switch (t) { case "0 files": }`,
    `var none = ["0 files"]; t == none[i];`,
    `t == "0" + " fil" + "es";`,
    `actions = {"0 files": f};`,
    `function f() { var none = "0 files"; eval(s); }`,
  )
  expect reported(`show(n + " files"); ` + use).any(line => line.contains("may make up a text"))
}

test "a literal holds no label unless it's compared, and the label is shown and has letters" {
  text = each(
    `show(verb + " all"); other("Save all"); log("Save all");`,
    `show(verb); log(verb + " all"); t == "Save all";`,
    `show(verb + " " + n); t == "Save all";`,
  )
  expect rewritten(`var verb = k || "Save"; ` + text).starts_with(`var verb = k || tr("Save");`)
}

test "a fragment that's held with one label is a placeholder in the others" {
  text = `var p = "Saved "; show(p + n); show(p + n + " dirs"); show(p + n + " files"); `
    + `t == "Saved 3"; t == "0 files";`
  expect run(text).texts[0] == text.replace(`p + n + " dirs"`, `tr("{0} dirs", p + n)`)
  expect run(text).report.left.size == 2
}

test "a text that's put together is still held once its variables have a back door" {
  label = each(`a = "Save"; a += " all"; show(a);`, `a = "Save"; b = "all"; show(a + " " + b);`)
  around =
    each(`@ log(window.a);`, `@ window[k] = 1;`, `function f(a) { var b; @ log(arguments); }`)
  expect reported(around.replace("@", label) + `t == "Save all";`).size == 2
}
