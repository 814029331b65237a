# Reviews

## 2027-01-08, of 9f74a94

I ran some 100 hand-made sources through the built command: phrases (shadowed, redeclared, read
early, held), joins, choices, comments and escapes. I also tried odd files (a byte order mark, CR,
Latin-1, empty, cut short, named twice, a pipe), and 22 large shapes. Those of 100,000 lines took 0.6
to 1.9 s. Of 100,000 generated programs with phrases, choices and compared labels, none panicked or
changed in a second run. No JavaScript engine was used, so what an output does is from reading it.

The lists were `display: alert, confirm, *.setText, addButton(2)`, `logging: log`, `keys: getSetting`.

### Bugs

**1. Joining statements deletes the variables that are declared after the message, with no warning.**

    function count(n) {
      var m = "Found ", i;
      m += n + " files";
      i = 9;
      alert(m);
    }
    for (var i = 1; i <= 3; i++) count(i);

- Right: `i` is still declared in `count`, and three messages are shown, as before. Rules 1 and 5 in
  NOTES.md say that the same text is shown, and that nothing outside a message changes.
- Seen: lines 2 and 3 become `var m = tr("Found {0} files", n);`, and `, i` is gone. The report is
  "1 wrapped, 0 left for a person", with exit 0. `count` now sets the caller's `i`, so only one
  message is shown.
- It also happens with several names (`, i, k`), outside any function, and in a split message, as
  with `var m = "Two", j; if (c) m += " x";`. With no outer variable of that name, reading it before
  it's assigned now throws. `let m = "Found ", i;` and `var m = "Found ", i = 0;` keep their `i`.
- It can break rule 6 too. A second run on this wraps the global, which the first run left alone:

      var CANT = "Could not ";
      function f(n) { var m = "Found ", CANT; m += n; alert(m); if (n) CANT = why(); alert(CANT + "x"); }

**2. A line break at the end of a copied phrase doesn't end the message.** This is minor, since the
text that's shown is the same.

    var AGAIN = " Try again.\n";
    function f(n) { var m = "Bad name." + AGAIN; m += "Free: " + n; alert(m); }

- Right: `tr("Bad name. Try again.\n")` and `tr("Free: {0}", n)`. NOTES.md says that a statement that
  ends with a line break ends the message, and it does if the literal is written in place of `AGAIN`.
- Seen: one message, `tr("Bad name. Try again.\nFree: {0}", n)`. A local `AGAIN` does the same.

### Gaps for the owner to decide
I saw each of these. README.md or NOTES.md allows for most, but they could hurt. Those in the first
four items all exit with 0, and nothing warns of the harm.

- **A wrapped global needs `tr` while the sources load.** With `var WAIT = "Please wait ";` in the first
  source, and `function tr` and `bar.setText(WAIT)` in the second, the first gets `tr("Please wait ")`
  and would fail to load. README.md's "ready before the first message" doesn't make that plain, and
  NOTES.md advises naming the file of phrases first.
- **A phrase is copied though its text is replaced,** so the old words are shown. That's so after
  `self.CANT = "Unable to "`, `Object.assign(window, { CANT: … })`, `this.CANT = …` in a function,
  and `(function (root) { root.CANT = …; })(this)`. It's also copied where a failing call, a `return`
  outside any function, or a `throw` in the last source skips the declaration.
- **A compared string is wrapped.** `var m = "Stop"; alert(m);` is wrapped in spite of `this.m == z` in
  a function, `(function (g) { if (g.m == z) quit(); })(window)`, or `run = eval; run("m == z")`. So is
  a button's "Yes", where the answer is tested by `r.toLowerCase() == "yes"`, and so are README.md's
  examples with `getText` and `JSON.stringify`.
- **Shown words are neither wrapped nor reported,** in `alert(msg())` where `msg` returns a literal,
  `try { throw "Disk full"; } catch (e) { alert(e); }`, and `alert.call(null, "Hi")`.
- **A phrase that's a whole branch isn't copied,** as in `(ok ? SAVED : CANT) + name` and
  `if (retry) m += AGAIN;`. Translators get the fragments, with a note.
- **One use holds a phrase everywhere.** With `alert(CANT + "open")` and `file.mode("open")`, every other
  message is back to "{0}save {1}", and the report says, wrongly, that "Could not " itself shares its
  text with another string. One `window[k] = v` stops all copying, and no note gives that as the reason.
- **Each copy's note repeats the whole message.** One message with 3,000 copies gives a 195 MB report.
- **A split can leave a bare `in` at the start of a `for`.** `for (var m = "a " + ("k" in o ? "b" : "c"); …`
  becomes `for (var m = "k" in o ? …`, which the command reads, but JavaScript's grammar doesn't allow.

## 2027-01-08, a second review, of fc0c9e7

The code is the same as above, so those two bugs still stand. I used the same lists, and looked elsewhere:
failed writes, file modes and links, dotted translation calls, listed functions with bodies, and some 70
hand-made sources. For 3,000 generated files with mixed line ends, `patch -p0` gave what `--write` did.
Of 150,000 generated programs with `new`, `delete`, `typeof`, `const`, records and functions inside
messages, none panicked, lost a comment or changed in a second run. Of 30 large shapes, with up to 100,000
lines or 5,000 files, two that use `window[k]` took 3 to 4 s, and the rest under 2 s. Again, no JavaScript
engine was used.

### Bugs

**1. After a failed `--write`, running it again leaves a phrase uncopied, and the notes of other copies
are lost.** Here is words.js:

    var WAIT = "Please wait ", CANT = "Could not ";
    function e(n) { alert(CANT + "open " + n); }

And a.js, which goes on with 500 lines of `// pad`:

    function f(n) { bar.setText(WAIT); alert(WAIT + "for " + n); }

The first run saves words.js, fails on a.js as it would on a full disk, and exits with 3:

    (trap '' XFSZ; ulimit -f 1; tmp/main -f f.txt --write words.js a.js 2>&1) | cat
    tmp/main -f f.txt --write words.js a.js

- Right: a.js ends up with `tr("Please wait for {0}", n)`, and both copies get their notes, as in a run
  that isn't stopped. NOTES.md says that running it again finishes the rest, and rule 9 and the ticket
  say that each copy gets a note.
- Seen: a.js gets `tr("{0}for {1}", WAIT, n)`, the kind of message that the ticket complains of. All that
  the second run prints is "1 wrapped, 0 left for a person", with exit 0. Neither run has a note for the
  copy of `CANT`, which is now unused. The text that's shown is the same.

**2. An allowed escape is refused.** This is minor, since nothing is written.

    if (c >= "\uD800" && c <= "\uDBFF") alert("Bad name");

- Right: "Bad name" is wrapped. NOTES.md allows `\uHHHH`, and this is a usual test for half of a pair.
- Seen: "a.js:1:11: unknown escape", with exit 2.

**3. The report gives line 1 for everything in a source whose lines end with CR alone.** Minor.

    printf 'x();\ralert("Hi");\rz == "Hi";\r' > cr.js

- Right: cr.js:2:7 and cr.js:3:6, since the command takes CR for a line's end when it reads the source.
- Seen: cr.js:1:12 and cr.js:1:24.

**4. A line break inside parentheses doesn't end the message.** Minor, and like the first review's bug 2.

    var m = ("One " + n + "\n"); m += "Two"; alert(m);

- Right: `tr("One {0}\n", n)` and `tr("Two")`, as NOTES.md says, and as without the parentheses.
- Seen: `tr("One {0}\nTwo", n)`.

### Gaps for the owner to decide
I saw each of these. All exit with 0, and only the last gets a note that warns of the harm.

- **Code in a string is only noticed for `eval`.** `var m = "Quick"; alert(m);` is wrapped in spite of
  `setTimeout("if (m == z) go()", 9)`, which old code often has, or a comparison in `new Function("…")`.
- **A label that comes back is wrapped though the sources spell out its test.** So it is for "Save all"
  with `b.getText() == SAVE + " all"` and a global `SAVE = "Save"`, for "Page 1" with `== "Page " + n`,
  for `"Page " + n` with `.indexOf("Page")`, and for a button's "Open" that's run by `window[label]()`.
  A listed `prompt`'s default answer is wrapped too, where the answer is then a key.
- **A listed name is trusted where it's a parameter.** `function f(log) { var m = "Name"; alert(m); log(m); }`
  gets `tr("Name")`, even with `f(getSetting)`.
- **A global can hide a dotted translation call.** With `translate: lang.get`, `var lang = "en"; alert("Hello");`
  gets `lang.get("Hello")`, which would throw. A local `lang` is reported.
- **A `return` with no `;` takes in the next line,** which it doesn't in JavaScript. With `var m = "Kept ";`,
  `if (c) return`, `m = "Deleted ";` and `alert(m + n);` on four lines, the message becomes "Kept {0}".
- **More shown words are neither wrapped nor reported:** `l.push("Disk is full"); alert(l.join("\n"));`,
  `o.t = "Hello"; alert(o.t);`, and a record's keys in `for (k in sizes) alert(k);`.
- **A phrase isn't copied into a message that's built in a global,** as in a function's
  `msg = CANT; msg += "open " + n;`. Translators get "Could not " and "open {0}".
