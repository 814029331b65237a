# wrap-strings

Finds the text that a desktop program shows to people, and wraps it for translation. It follows
strings through variables to your display functions, joins glued pieces into whole messages, and
reports the strings that are also compared or used as keys.

    var m = "Copied ";                      var m = tr("Copied {0} of {1}", done, all);
    m += done + " of " + all;       ->      alert(m);
    alert(m);

## Running it
`stet build` writes the command to tmp/main. Give it all of one program's sources at once, since it
can't see a comparison in a file that's left out.

    tmp/main --functions example/functions.txt example/backup.js

That prints a diff for `patch -p0`. With `--write` it changes the sources instead. Either way the
report goes to standard error:

    example/backup.js:5:37: not wrapped: "Careful" is compared at example/backup.js:10:32
    example/backup.js:5:49: not wrapped: "Quick" is compared at example/backup.js:10:32
    4 to wrap, 2 left for a person

It exits with 0 if nothing is left for a person, 1 if something is, 2 for bad input (and then writes
nothing), and 3 if a write failed.

## The lists of functions
    # Names are separated by commas.
    display: alert, ui.showError, *.setText, messageBox(2, 3)
    logging: log, console.log
    keys: getSetting
    translate: tr

`*.setText` is that method of any object, and `(2, 3)` picks arguments, counted from 1. Only
`display` is required. `keys` are functions that look up or compare their arguments.

You supply the translation call. With no translation loaded, it has to read its first argument once
from left to right, replacing `{0}`, `{1}`, … with the text of the others, and `{{` and `}}` with
single braces.

## The sources
They're UTF-8, in a small language that's spelled like JavaScript. It has calls, functions, `var`,
`let` and `const`, C's operators, `"…"` and `'…'`, lists, records, `if`, `while`, `do`, `for`,
`switch`, `try` and both kinds of comment. Statements end with `;`. `+` adds two numbers, and joins
anything to a string. Classes, arrow functions, template strings and regular expressions are refused,
with a line and column.

Strings aren't followed into fields, or through the bodies of unlisted functions. If your own helper
shows its argument, list it under `display`. Text that comes back from the toolkit, such as a clicked
button's label, is only known to be compared if the sources spell out the same text for that.

## What's proved, and what's tested
Proved:
- Filling in a message's template gives exactly the text that gluing its pieces did, whatever is
  inserted. Finding the pieces, and spelling the template as a literal, are only tested.
- A message's edits begin and end where it does, and what they leave between them is each inserted
  expression, once and in order. The text that they put in, and applying them, are only tested.
- In the graph of where values go, no wrapped literal is copied, glued or listed into a comparison
  or a key, by any path. Building that graph, following it into a listed function, and holding other
  strings with the same text are only tested.
- No file is changed without `--write`.

Only tested:
- 10,000 generated programs are run in an interpreter before and after. They make the same calls
  with the same texts, no translation is compared or used as a key, and unless something is reported
  no words are shown untranslated. They keep their comments, and a second run changes nothing.
- After a crash, a power cut or a disk error, a source is the old one or the new one.
- Large sources come out right. 100,000 lines take well under a second.
