# wrap-strings

This command prepares an old desktop program for translation. It reads the program's sources, which
are in a subset of JavaScript, and finds the text that they show to people. It joins glued pieces into
whole messages, and wraps each message in a translation call. If a string is also compared or used as
a key, translating it would break the program, so the command reports it for a person to handle.

## An example
Build the command, and give it a file that lists your display functions, and then your sources:

    stet build
    tmp/main --functions example/functions.txt example/backup.js

It changes no file, and prints this diff:

    --- example/backup.js
    +++ example/backup.js
    @@ -1,14 +1,14 @@
     function backUp(files, folder) {
    -  var question = "Copy " + files.length + " files to " + folder + "?";
    +  var question = tr("Copy {0} files to {1}?", files.length, folder);
       if (!confirm(question)) return;

       var mode = getSetting("verify") ? "Careful" : "Quick";
    -  statusBar.setText("Mode: " + mode);
    +  statusBar.setText(tr("Mode: {0}", mode));
       for (var i = 0; i < files.length; i++) {
         log("copying " + files[i]);
    -    statusBar.setText(i + 1 + " of " + files.length);
    +    statusBar.setText(tr("{0} of {1}", i + 1, files.length));
         copyFile(files[i], folder, mode == "Careful");
       }

    -  addButton("closeButton", "Close");
    +  addButton("closeButton", tr("Close"));
     }

It prints this report on standard error:

    example/backup.js:5:37: not wrapped: "Careful" is compared at example/backup.js:10:32
    example/backup.js:5:49: not wrapped: "Quick" is compared at example/backup.js:10:32
    4 to wrap, 2 left for a person

The question is now one message. An expression that fills a placeholder, as `folder` fills `{1}`, is
called an *insert*. "copying " is only logged, so it isn't wrapped.

"Careful" and "Quick" are shown, but `mode` is also compared. A string that has to keep its exact text
for such a reason is called *held*, and is never wrapped.

## Running it on your program
Give the command all of one program's sources at once, since it can't see a comparison in a file that's
left out. Name them in the order that they're loaded.

Add `--write` to change the sources in place of printing a diff. You can also apply the diff with
`patch -p0`, if you named the sources from a folder above them, and not by a link.

The command exits with 0 if nothing is left for a person, 1 if something is, 2 for bad input (and then
writes nothing), and 3 if a write failed.

### The lists of functions
    # Names are separated by commas.
    display: alert, ui.showError, *.setText, messageBox(2, 3)
    logging: log, console.log
    keys: getSetting
    translate: tr

`*.setText` is that method of any object, and `(2, 3)` picks arguments, counted from 1. Only
`display` is required. `keys` are functions that look up or compare their arguments. In all four
lists, a name also counts where it's spelled out after `window`, `globalThis`, or `this` outside any
function, as in `window.alert`.

To find what's shown, the command only follows strings through variables. If your own helper shows its
argument, list it under `display`.

### The translation call
You supply the translation call. With no translation loaded, it has to read its first argument once
from left to right, replacing `{0}`, `{1}`, … with the others, as `"" + value` gives them, and `{{`
and `}}` with single braces.

**Load the translation call, and its data, first.** Wrapped text can run while your sources load, long
before it's shown, as in `var TITLE = tr("Disk tidy");`. If the sources already have a global function
of that name, it's taken to be the translation call. Text that may run before its source is loaded is
then left for you, and the report says "may run before `tr` is loaded". The command doesn't check when
the data is loaded.

### The sources
The sources have to be UTF-8. They may use calls, functions, `var`, `let` and `const`, C's operators,
`"…"` and `'…'`, lists, records, `if`, `while`, `do`, `for`, `switch`, `try` and both kinds of comment.
Statements end with `;`. `+` adds two numbers, and joins anything to a string. Classes, arrow functions,
template strings and regular expressions are refused, with a line and column.

## The fine points
This is an outline, and NOTES.md has the exact rules.

### Making whole messages
Statements in a row that build up one variable become one message.

    var m = "Copied ";                      var m = tr("Copied {0} of {1}", done, all);
    m += done + " of " + all;       ->      alert(m);
    alert(m);

A message with a choice in it is *split* into a whole sentence for each outcome, up to eight. So is one
that's built up with `if (n != 1) m += "s";`. If it can't be split, a note in the report says why.

    alert(n + " file" + (n == 1 ? "" : "s"));
    ->  alert(n == 1 ? tr("{0} file", n) : tr("{0} files", n));

A global that's declared with one literal, which starts or ends with a space, is a *phrase*. It's copied
into each message that it's glued to, and a note says where it came from. It isn't copied if it's
held, if anything else may assign it, or where it may not be set yet.

    var CANT = "Could not ";
    function open(name) { alert(CANT + "open " + name); }
    ->  function open(name) { alert(tr("Could not open {0}", name)); }

### Finding comparisons
A variable needn't be reached by its name. `window.m` and `window[k]` may read or assign a global, as
may `globalThis`, and `this` outside any function. `arguments` may read or assign its function's
parameters. A call of `eval` may compare or assign all that's in scope, so one `eval` anywhere holds
the strings in every global. A literal that's given as code to `setTimeout`, `setInterval` or
`Function` does the same for just the globals that it names.

If a listed function is defined in the sources, its argument is followed on through calls, fields
and `arguments`, to see whether it's compared. The function may hand it to the toolkit by setting a
field, as in `pane.text = x;`, or by a plain call whose result is ignored, as in `draw(x);`. Any
other unlisted call holds the string, so list that one too if it only shows or logs.

### Saving
`--write` first writes all the new texts beside their sources, and only then replaces any. So on a full
disk it changes nothing, and you can run it again once there's room.

**A crash between two saves can't be made good by running it again,** and nor can a disk error there.
Each source is then the old one or the new one, and your program still shows the same text. But if a
phrase is already wrapped, the next run won't copy it, so restore the sources first. With more than some
4,000 files to change, or half as many as the system lets it open, the command only checks the room on
the first one's disk, and then saves them one at a time. A disk that fills up meanwhile is like a crash.

Two runs of `--write` at once don't take turns, so run one at a time. Each only checks, just before it
replaces a source, that the source has the text that it read, or the text that it's about to write.

## Limits
### These can break your program
The command gives no warning of most of them, so look for them when you read the diff.
- The command can't see what the toolkit does. Text that comes back from it, such as a button's
  label, is only known to be compared if the sources spell out the same text for that, or one that a
  message with letters could give, as `n + " files"` could give "0 files". So the label "Page 1" is
  wrapped despite `b.getText() == z`, `== "Page " + n`, `indexOf("Page")` or `toLowerCase()`. So is a
  listed `prompt`'s default answer, even if the answer is then used as a key.
- A label that's glued from pieces which aren't one message isn't held. With a compared "Save all",
  the words in `b.setText(verb + " " + what)` are wrapped, and only get a note.
- An object that comes back from the toolkit is only matched by its fields' names. Once a listed
  function has set `app.state.last`, `JSON.stringify(app.state) == z` is missed, and so is
  `app.state[k] == z` if only the toolkit sets `state`.
- A listed name is trusted where it's a parameter. In `function f(log) { log(m); }`, m counts as logged,
  whatever f is given.
- A global `lang` doesn't stop `translate: lang.get`. After `var lang = "en"`, the added calls throw.
- `this` inside a function isn't followed as `window`, and nor is any other name for it, such as `self`
  or a parameter. So a comparison, an assignment or a call that's made that way is missed, as in
  `self.CANT = x` or `Object.assign(window, …)`.
- A split at the start of a `for` can leave a bare `in`, as in `for (var m = "k" in o ? …`, which
  JavaScript refuses.
- Code that's given to `eval` is taken to do no more than compare or assign variables. So the command
  misses `eval("pane.text == z")` after a listed function has set that field, an `eval` that replaces
  a function, and `run = eval; run("m == z")`.
- Code for `setTimeout`, `setInterval` or `Function` is only read if its literal is written in that
  call. Code that arrives in a variable, as in `s = "m == z"; setTimeout(s, 9)`, or that goes to another
  function, is missed.
- To tell whether a phrase is set, the command assumes that no call fails while the sources load, and
  that the toolkit neither assigns the phrase nor calls a function by its name before they're loaded.
  It misses a `return` outside any function, a `throw` in the last source, and a `toString` in a record
  that runs before the declaration. The same goes for what may run before the translation call is
  loaded. If a function of yours assigns that call, it's taken to do so in time.
- Turning a value to text, and reading a field, are taken to change nothing. If o's `toString` adds
  to n, `"A" + o + n` shows another text once it's wrapped.

### These leave text untranslated, or in pieces
- Words that are only shown through a return value, a field, a record's key, a `throw` or `push` are
  neither wrapped nor reported.
- Nor are those in `alert.call(null, "Hi")`, `self.alert("Hi")` or `say = alert; say("Hi")`. List the
  function under that name too.
- A phrase isn't copied as a whole branch, as in `(ok ? SAVED : CANT) + name`, or into a message that a
  function builds up in a global. Once one use holds it, it isn't copied anywhere, and the report may
  give it the reason of a message that it's glued to. One `window[k] = v` stops all copying of globals,
  and no note says so.
- An `if` is only a choice if each branch is one statement that adds text, and one has letters. So
  `else if`, `if (c) { m += a; m += "b"; }`, `if (c) m += name;` and `if (c) m += "!";` aren't joined.
- Outcomes follow your program's conditions, and not another language's plural rules. `n == 1` gives
  translators two sentences, even if their language needs three.

### These are minor
- A line break that ends a copied phrase, or is inside parentheses, doesn't end a message, so two lines
  can become one message.
- Each copy's note repeats its whole message, so a message with thousands of copies gives a huge report.
- A lone `\uD800`, or any other half of a surrogate pair, is refused as an unknown escape.
- Lines that end with CR alone are all reported as line 1.

## What's proved, and what's tested
That your rewritten program behaves as it did is tested, not proved. The proofs start once the command
has read your sources. Finding each message is only tested: its pieces, what its literals say, its
outcomes, where it begins and ends, and writing out again the names that are declared among its
statements. A mistake there could change the text, or delete nearby code.

These things are proved:
- A message's template, such as `"{0} of {1}"`, gives exactly the text that gluing its pieces did,
  whatever is inserted. That takes a translation call which fills it in as described above.
- The template is written as a literal that JavaScript reads as exactly that text.
- In a message that isn't split, the translation call starts with that literal. Each inserted expression
  is kept, once and in order, and only the rest of the message is replaced. What's written between the
  inserts (commas, comments, `"" +` and parentheses) is only tested. So is putting a split message
  together from its conditions, literals and inserts.
- Making a file's edits changes just the bytes that they replace. That edits don't overlap is checked on
  every run, before anything is written. Giving each file its own edits, ordering two that insert at one
  place, and printing the diff are only tested.
- No string is wrapped if the command's map of where values go leads from it to a comparison or a key,
  however long the way. Drawing that map from your sources is only tested, and it misses the cases under
  Limits. Also only tested are holding other strings with the same text, holding a message that could
  give a compared text, and that the remaining strings do get wrapped.
- No file is changed without `--write`, or before the rewriting has been worked out. That a mistake
  in any one source stops the rewriting is only tested.

These things are only tested:
- Some 100,000 generated programs are run before and after, in an interpreter that shares no code with
  the command. They have every kind of statement, parameters, fields, second files, listed functions
  with bodies, `window`, `arguments`, `eval`, code for timers and `Function`, choices, phrases, labels
  that come back and a `tr` of their own. They make the same calls with the same texts, no translation
  is compared or used as a key, none comes before `tr` is defined, and each word that's shown by way of
  variables is translated or in the report. They keep their comments and declarations, and a second run
  changes nothing. `delete` and leaving logged words alone only have examples. No real JavaScript engine
  has run the output.
- 1,500 generated messages with choices are run in all eight ways that their conditions can go. Each
  time they show the text that they did before, by one translation call, and no sentence is unused.
- Which globals are phrases, where they're set, and that none is copied where its name means a
  parameter or a local, rest on the generated programs and on examples. In 500 generated messages,
  each copy has its note. For every pair of 11 ways to show a fragment, the notes call it unused, or only
  a piece, just if running the rewritten program shows that it is.
- An object or a function is followed through every pair of some 50 ways to hand it on, to find a
  comparison, to keep the translation call from calling itself, and to find a call that's made before
  a phrase is set.
- The search for a compared literal that a message could give agrees with one that tries every filling.
- The parser groups the binary operators, and reads each escape, as that interpreter's own reader does.
  Of the line breaks in one sample of every statement, it refuses just those that end a `return`.
- After a crash, a power cut or a disk error, a source is the old one or the new one. However little
  room there is, running `--write` again gives the sources and the notes of one unbroken run.
- Large sources come out right. Timed by hand, 100,000 lines take up to two seconds, also with
  20,000 choices, 20,000 phrases, or 60,000 different messages and 40,000 compared literals. With many
  uses of `window[k]` they can take four. Some shapes take time that grows with the square of their
  size:
  - Each case of one `switch` or `else if` sets its own variable to be read afterward, or code is never
    reached. 3,000 of either take some 4 seconds and 1.5 GB.
  - The messages and the compared literals are all made of the same 15 words. 10,000 of each take a
    quarter of a second, and 50,000 take 6 seconds.
  - Each held message has a fragment whose loss makes the next one match. A chain of 2,000 takes 6 seconds.

## Finding your way in the code
Start at `wrap_all` in src/wrapper.stet, which does the whole job in five stages.

1. `parser` reads the sources into the tree that `syntax` defines.
2. `flow` draws the map of where values go.
3. `plan` decides what to wrap. `copying` finds the text that could be copied, `sentences` and `splits`
   find the messages, and `holds` finds what's held. These depend on one another, so `settling` repeats
   them until they agree. `obstacles` finds where the translation call can't be made, and `second_run`
   has the guards that keep a second run from changing anything.
4. `edits` writes the translation calls.
5. `report` words what's left for a person, and what `notes` finds.

To check a change, run `stet prove --thorough`, and then `stet test --thorough --scripts`.
