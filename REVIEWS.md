# Reviews

## 2027-01-08, of 9f74a94

I ran some 100 hand-made sources through the built command: phrases (shadowed, redeclared, read
early, held), joins, choices, comments and escapes. I also tried odd files (a byte order mark, CR,
Latin-1, empty, cut short, named twice, a pipe), and 22 large shapes. Those of 100,000 lines took 0.6
to 1.9 s. Of 100,000 generated programs with phrases, choices and compared labels, none panicked or
changed in a second run. No JavaScript engine was used, so what an output does is from reading it.

The lists were `display: alert, confirm, *.setText, addButton(2)`, `logging: log`, `keys: getSetting`.

### Bugs

**1. Joining statements deletes the variables that are declared after the message, with no warning.**

    function count(n) {
      var m = "Found ", i;
      m += n + " files";
      i = 9;
      alert(m);
    }
    for (var i = 1; i <= 3; i++) count(i);

- Right: `i` is still declared in `count`, and three messages are shown, as before. Rules 1 and 5 in
  NOTES.md say that the same text is shown, and that nothing outside a message changes.
- Seen: lines 2 and 3 become `var m = tr("Found {0} files", n);`, and `, i` is gone. The report is
  "1 wrapped, 0 left for a person", with exit 0. `count` now sets the caller's `i`, so only one
  message is shown.
- It also happens with several names (`, i, k`), outside any function, and in a split message, as
  with `var m = "Two", j; if (c) m += " x";`. With no outer variable of that name, reading it before
  it's assigned now throws. `let m = "Found ", i;` and `var m = "Found ", i = 0;` keep their `i`.
- It can break rule 6 too. A second run on this wraps the global, which the first run left alone:

      var CANT = "Could not ";
      function f(n) { var m = "Found ", CANT; m += n; alert(m); if (n) CANT = why(); alert(CANT + "x"); }

**2. A line break at the end of a copied phrase doesn't end the message.** This is minor, since the
text that's shown is the same.

    var AGAIN = " Try again.\n";
    function f(n) { var m = "Bad name." + AGAIN; m += "Free: " + n; alert(m); }

- Right: `tr("Bad name. Try again.\n")` and `tr("Free: {0}", n)`. NOTES.md says that a statement that
  ends with a line break ends the message, and it does if the literal is written in place of `AGAIN`.
- Seen: one message, `tr("Bad name. Try again.\nFree: {0}", n)`. A local `AGAIN` does the same.

### Gaps for the owner to decide
I saw each of these. README.md or NOTES.md allows for most, but they could hurt. Those in the first
four items all exit with 0, and nothing warns of the harm.

- **A wrapped global needs `tr` while the sources load.** With `var WAIT = "Please wait ";` in the first
  source, and `function tr` and `bar.setText(WAIT)` in the second, the first gets `tr("Please wait ")`
  and would fail to load. README.md's "ready before the first message" doesn't make that plain, and
  NOTES.md advises naming the file of phrases first.
- **A phrase is copied though its text is replaced,** so the old words are shown. That's so after
  `self.CANT = "Unable to "`, `Object.assign(window, { CANT: … })`, `this.CANT = …` in a function,
  and `(function (root) { root.CANT = …; })(this)`. It's also copied where a failing call, a `return`
  outside any function, or a `throw` in the last source skips the declaration.
- **A compared string is wrapped.** `var m = "Stop"; alert(m);` is wrapped in spite of `this.m == z` in
  a function, `(function (g) { if (g.m == z) quit(); })(window)`, or `run = eval; run("m == z")`. So is
  a button's "Yes", where the answer is tested by `r.toLowerCase() == "yes"`, and so are README.md's
  examples with `getText` and `JSON.stringify`.
- **Shown words are neither wrapped nor reported,** in `alert(msg())` where `msg` returns a literal,
  `try { throw "Disk full"; } catch (e) { alert(e); }`, and `alert.call(null, "Hi")`.
- **A phrase that's a whole branch isn't copied,** as in `(ok ? SAVED : CANT) + name` and
  `if (retry) m += AGAIN;`. Translators get the fragments, with a note.
- **One use holds a phrase everywhere.** With `alert(CANT + "open")` and `file.mode("open")`, every other
  message is back to "{0}save {1}", and the report says, wrongly, that "Could not " itself shares its
  text with another string. One `window[k] = v` stops all copying, and no note gives that as the reason.
- **Each copy's note repeats the whole message.** One message with 3,000 copies gives a 195 MB report.
- **A split can leave a bare `in` at the start of a `for`.** `for (var m = "a " + ("k" in o ? "b" : "c"); …`
  becomes `for (var m = "k" in o ? …`, which the command reads, but JavaScript's grammar doesn't allow.
