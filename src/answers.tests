// Whole answers of the real command, on a simulated machine.
import server/scenarios { CommandResult, read_file, run_command }
import ./main

const usual_lists = "display: alert, *.setText\nlogging: log\nkeys: getSetting\n"

fn text_of(lines: [Text]) -> Text { lines.map(line => "{line}\n").join("") }

fn diff_of(lines: [Text]) -> Text { "--- a.js\t\n+++ a.js\t\n{text_of(lines)}" }

fn with_source(lists: Str, source: Str, scene: fn()) {
  scenarios.run(main.main, autostart: false, files: [("f.txt", lists), ("a.js", source)], scene)
}

test "the lists choose which arguments are wrapped, and by which call" with scenarios {
  source = text_of([`messageBox("main", 'Use {name} in ' /* why */ + dir, "Help");`])
  with_source("display: messageBox(2, 3)\ntranslate: i18n.t\n", source, () => {
    expect run_command("--functions f.txt a.js") == CommandResult {
      stdout: diff_of([
        `@@ -1 +1 @@`,
        `-messageBox("main", 'Use {name} in ' /* why */ + dir, "Help");`,
        `+messageBox("main", i18n.t('Use {{name}} in {0}', /* why */ dir), i18n.t("Help"));`,
      ]),
      stderr: "2 to wrap, 0 left for a person\n",
    }
  })
}

test "sums, lists, bare declarations and conditions keep their meaning" with scenarios {
  source = text_of([
    `alert(a + b + " files");`,
    `alert("Had " + list + ", took " + list.pop());`,
    `let m; m += "Free: "; m += n; alert(m);`,
    `var s = "Try"; if (i++) s += " again"; alert(s);`,
    `var t = "Disk"; if (d = next()) { t += " found"; } alert(t);`,
  ])
  with_source(usual_lists, source, () => {
    expect run_command("--functions f.txt a.js") == CommandResult {
      stdout: diff_of([
        `@@ -1,5 +1,5 @@`,
        `-alert(a + b + " files");`,
        `-alert("Had " + list + ", took " + list.pop());`,
        `-let m; m += "Free: "; m += n; alert(m);`,
        `-var s = "Try"; if (i++) s += " again"; alert(s);`,
        `-var t = "Disk"; if (d = next()) { t += " found"; } alert(t);`,
        `+alert(tr("{0} files", a + b));`,
        `+alert(tr("Had {0}, took {1}", "" + list, list.pop()));`,
        `+let m; m += tr("Free: {0}", n); alert(m);`,
        `+var s = i++ ? tr("Try again") : tr("Try"); alert(s);`,
        `+var t = (d = next()) ? tr("Disk found") : tr("Disk"); alert(t);`,
      ]),
      stderr: "7 to wrap, 0 left for a person\n",
    }
  })
}

test "text is left where the translation call can't be made" with scenarios {
  source = text_of([
    `function tr(s) { warn(s); return s; }`,
    `function warn(s) { alert("No text for " + s); }`,
    `function row(tr) { alert("Bad row"); }`,
    `alert("Ready");`,
  ])
  with_source(usual_lists, source, () => {
    expect run_command("--functions f.txt a.js") == CommandResult {
      exit_code: 1,
      stdout: diff_of([
        `@@ -1,4 +1,4 @@`,
        ` function tr(s) { warn(s); return s; }`,
        ` function warn(s) { alert("No text for " + s); }`,
        ` function row(tr) { alert("Bad row"); }`,
        `-alert("Ready");`,
        `+alert(tr("Ready"));`,
      ]),
      stderr: text_of([
        "a.js:2:26: not wrapped: \"No text for \{0}\" is in code that `tr` may run",
        "a.js:3:26: not wrapped: \"Bad row\" is where `tr` means something else",
        `1 to wrap, 2 left for a person`,
      ]),
    }
  })
}

test "a note points out a phrase that's read too early" with scenarios {
  source = text_of([
    `first();`,
    `var CANT = "Could not ";`,
    `function first() { alert(CANT + "start"); }`,
    `function later() { alert(CANT + "stop"); }`,
  ])
  with_source(usual_lists, source, () => {
    expect run_command("--functions f.txt a.js") == CommandResult {
      stdout: diff_of([
        `@@ -1,4 +1,4 @@`,
        ` first();`,
        `-var CANT = "Could not ";`,
        `-function first() { alert(CANT + "start"); }`,
        `-function later() { alert(CANT + "stop"); }`,
        `+var CANT = tr("Could not ");`,
        `+function first() { alert(tr("{0}start", CANT)); }`,
        `+function later() { alert(tr("Could not stop")); }`,
      ]),
      stderr: text_of([
        `a.js:2:12: note: "Could not " is wrapped, but is only a piece of the text at a.js:3:26`,
        `a.js:4:26: note: "Could not stop" has a copy of the text at a.js:2:12`,
        `a.js:3:26: note: the phrase at a.js:2:12 is not copied, since it may not be set yet`,
        `3 to wrap, 0 left for a person`,
      ]),
    }
  })
}

test "what one run leaves beside a wrapped line, the next leaves too" with scenarios {
  source = text_of([
    `var P = "Please wait ", mode = "Quick";`,
    `window.tr = function (s) { return s; };`,
    `var m = "Copying\n"; m += P; alert(m);`,
    `alert(mode); this.setInterval("go(mode)", 9);`,
  ])
  with_source(usual_lists, source, () => {
    expect run_command("--functions f.txt --write a.js") == CommandResult {
      exit_code: 1,
      stderr: text_of([
        "a.js:1:9: not wrapped: \"Please wait \" may run before `tr` is loaded",
        "a.js:1:32: not wrapped: \"Quick\" is within reach of the `setInterval` at a.js:4:14",
        `1 wrapped, 2 left for a person`,
      ]),
    }

    expect read_file("a.js") == source.replace(`"Copying\n"`, `tr("Copying\n")`)
    expect run_command("--functions f.txt a.js") == CommandResult {
      exit_code: 1,
      stderr: text_of([
        "a.js:1:9: not wrapped: \"Please wait \" may run before `tr` is loaded",
        "a.js:1:32: not wrapped: \"Quick\" is within reach of the `setInterval` at a.js:4:14",
        `0 to wrap, 2 left for a person`,
      ]),
    }
  })
}

test "a note says why a message isn't split" with scenarios {
  source = text_of([`alert((ok ? "Saved by " : "Lost by ") + (name || "nobody"));`])
  with_source(usual_lists, source, () => {
    expect run_command("--functions f.txt a.js") == CommandResult {
      stdout: diff_of([
        `@@ -1 +1 @@`,
        `-alert((ok ? "Saved by " : "Lost by ") + (name || "nobody"));`,
        `+alert((ok ? tr("Saved by ") : tr("Lost by ")) + (name || tr("nobody")));`,
      ]),
      stderr: text_of([
        `a.js:1:7: note: "{0}{1}" is not split, since code with another message in it would be written out twice`,
        `a.js:1:13: note: "Saved by " is wrapped, but is only a piece of the text at a.js:1:7`,
        `a.js:1:27: note: "Lost by " is wrapped, but is only a piece of the text at a.js:1:7`,
        `a.js:1:50: note: "nobody" is wrapped, but is only a piece of the text at a.js:1:41`,
        `3 to wrap, 0 left for a person`,
      ]),
    }
  })
}

test "a function that's listed twice is refused" with scenarios {
  source = text_of([`alert("Hi");`])
  with_source("display: alert\nlogging: alert\n", source, () => {
    expect run_command("--functions f.txt a.js") == CommandResult {
      exit_code: 2,
      stderr: "wrap-strings: f.txt:2:15: `alert` is listed twice\n",
    }
  })
}
