// Checks what the report says against what the program does.
import ./interpreter { observe }
import ./samples { run }

// Each shows w, alone or in a longer text, which may or may not get a copy of it.
const showings: List<Text> = [
  `show(w);`,
  `show(c || w);`,
  `show(w + "for " + n);`,
  `show(n + (w) + w);`,
  `m = w; m += n; show(m);`,
  `var v = w; show(v + "on");`,
  `show(w + (c ? "a" : "b"));`,
  `show(n + (c ? "a" : w + "b"));`,
  `show((c || w) + "now");`,
  `show(tr("old {0}", w));`,
  `{ let tr = 1; show(w + "here"); }`,
]

test "a fragment is called unused, or only a piece, just if changing it shows that it is" {
  around = each(
    `var w = "Wait "; @`,
    `var w = "Wait "; function f() { @ } f();`,
    `function f() { var w = "Wait "; @ } f();`,
    `{ let tr = 1; var w = "Wait "; } @`,
  )
  for one in showings {
    for other in showings {
      text = around.replace("@", "{one} {other}")
      outcome = run(text)
      changed = outcome.texts[0].replace(`"Wait "`, `"#"`)
      shown = observe([changed]).calls.filter(call => call.contains("#"))
      copies = outcome.report.notes.filter(note => note.contains("has a copy"))
      unused = copies.count(note => note.ends_with(", which may now be unused"))
      expect (text, unused) == (text, if shown.is_empty() { copies.size } else { 0 })

      is_piece = changed.contains(`tr("#")`) and shown.any(call => call != `show["#"]`)
      has_note = outcome.report.notes.any(note => note.contains(`"Wait " is wrapped, but is only`))
      expect (text, has_note) == (text, is_piece)
    }
  }
}

test "a held string's reason says what the code does to it" {
  (uses, reason): (List<Text>, Str) = each(
    (["delete @;", "x = !delete @;"], "deleted"),
    (["@++;", "--@;", "@ -= 1;", "@ <<= 1;", "x %= @;", "-@;", "@ * 2;"], "used in arithmetic"),
    (["@ == z;", "z < @;", "switch (@) \{}"], "compared"),
    (["o[@];", "@ in o;", "delete o[@];", "setting(@);"], "used as a key"),
    (["@.length;", "delete @.x;", "@[0]++;"], "indexed or inspected"),
    (["throw @;"], "returned or thrown"),
    (["o.x = @;"], "stored in a field or an item"),
    (["other(@);"], "passed as an unlisted argument"),
  )
  for use in uses {
    for name in ["m", "window.m", `this["m"]`, "globalThis[k]"] {
      text = `var m = "Stop"; show(m); ` + use.replace("@", name)
      said = run(text).report.left.map(line => copy line.cut_text(" at ").0)
      expect (text, said) == (text, ["a.js:1:9: not wrapped: \"Stop\" is {reason}"])
    }
  }
}

test "a phrase that's deleted is reported as that" {
  expect run(`var CANT = "Could not "; delete window.CANT; show(CANT + "open " + n);`).report.left
    == [`a.js:1:12: not wrapped: "Could not " is deleted at a.js:1:33`]
}

test "code in a string is reported by the name of the function that runs it" {
  (callee, name) = each(
    ("eval", "eval"),
    ("(window.eval).call", "eval"),
    (`this["setTimeout"]`, "setTimeout"),
    ("(setInterval)", "setInterval"),
    ("new Function", "Function"),
  )
  expect run(`var m = "Stop"; show(m); @("m");`.replace("@", callee)).report.left is [line]
    and line.contains("is within reach of the `{name}` at")
}
