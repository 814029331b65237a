# Notes

## Open questions
None.

## Rules that must always hold
1. With no translation loaded, my program shows exactly the text that it showed before.
2. A string that my program compares, or uses as a key, is never wrapped.
3. Each expression that's inserted in a message runs once, in its original order, and none runs from
   a branch that isn't taken. A condition that acts runs exactly when it did before.
4. Words that reach the screen through variables are wrapped, or I'm told why not. Words that are
   only logged are left alone.
5. Nothing outside a message changes, and no declaration or comment is lost.
6. Running the command a second time changes nothing.
7. No source is ever left half written, and none is written unless I ask.
8. Whichever way its conditions go, a split message shows one whole sentence.
9. Each copy of a variable's text gets a note that says where the text came from.
10. A global's words are never copied where its name means a parameter or a local.
11. No call that's added runs before the source that defines it is loaded.
12. A write that fails for lack of space, and is run again, gives what one run would have.

## Other rules
- The sources are in a small language with braces and `+` that's spelled like JavaScript.
- A message is written as `tr("{0} of {1}", a, b)`, with `{{` and `}}` for braces. The call's name can
  be chosen, but not this form.
- A string that's shown and also logged is wrapped, and the log gets the translation. So is one that
  only seems to be shown, such as e's in `alert(e && "Failed")`, or one that's replaced in a `try`
  that has a `finally`.
- A string is also held if it goes where a comparison could hide: if it's returned, thrown, stored
  in a field, indexed, deleted, has a method called on it, or is passed as an unlisted argument. So is one
  that's glued into a held string.
- The same goes for a listed function's argument inside its body, except that it may be stored in a
  named field, or passed in a statement of its own to a global function that's never reassigned.
  It's then followed, and held if it goes on to any other of those uses.
- A stored string may come out of any object's field of that name, so `pane.text = x` in a listed
  function and `box.text == ""` anywhere hold all that the function is given. With a computed key,
  as in `o[k]`, it only comes out of an object that may be the same one.
- A function that's passed to an unlisted one may be called with the other arguments, or with those
  that the result is called with.
- Objects and functions are followed through `throw`, prototypes, `call`, `apply`, `bind` and the
  usual methods of JavaScript's lists, such as `push`, `pop` and `forEach`, which are known by name.
- A message is held if one of its literals, or a row of them, has exactly the words of a held string.
  In a split message, a branch's literal only counts as part of the row that it lands in. An outcome
  is also held by such a row in a held text that isn't split.
- A message with letters of its own is held if a literal that's compared, or used as a key, would equal
  it with some text, even none, in each placeholder. The strings that are inserted in it are held with
  it, but not others with their words. A row of literals counts as one, and a literal that `eval` can
  reach counts as compared. Text that comes back from the toolkit isn't matched in any looser way.
- A held string is only reported if it may reach the screen.
- Text with no letters isn't wrapped, and nor is the first argument of a translation call.
- Nothing is wrapped where the translation call's name is a variable. That's reported. A local
  function of that name counts as unlisted.
- Nothing is wrapped in a function that the translation call may run, such as a logging function
  that it tells of a missing text, since the two would call each other without end. That's reported.
- If the sources define the translation call, text that may run before that is left, and reported. That's
  code outside any function in an earlier source, and functions there that may run that early, judged as
  for phrases. A phrase that's left this way is still copied. To keep rules 1 and 11:
  - An assignment, as in `var tr = function …`, only counts from where it is in its source. One inside a
    function counts from where the outermost function is made.
  - Of several definitions, the first that's a statement of its own outside any block counts, or else the
    last. For `ui.tr`, they're the assignments to that, or if there are none, to `ui`.
  - Code in a string may call the global functions that it names, and `eval` may call any function.
- To keep rule 6, statements that already have a translation call aren't joined just for the words of an
  `m += P;`, if P is left because that call can't be made where it's set. An earlier run may have left them.
- Operands before the first string may be numbers, so `a + b + " files"` has one placeholder.
- A value that may be a list or an object is passed as `"" + value` if a later insert could change
  its text, as a call could, or an assignment to a field or to a variable that functions share.
- Statements in a row that add to one variable become one message, if nothing else can see or
  replace the unfinished text. One that ends with a line break ends the message. Names that are declared
  after the variable, as in `var m = "A", i;`, follow the whole message, with the comments among them.
- If a variable certainly holds a literal that starts or ends with a space, that's copied into the
  message that it's glued to. Its assignment stays, and a note says so. The note adds that the literal
  may now be unused, unless it's wrapped or reported itself.
- A *phrase* is a variable that's declared outside any function with one such literal. It's copied in
  every function and source, and into each outcome, even one with no letters. `window.P` isn't
  replaced, since it may not be that variable.
- To keep rule 1, a variable is no phrase if anything else may assign it: an assignment, a loop, a
  function of that name, `window.P = v` or `window[k] = v`. It may be declared again with the same
  text, and the notes then name the first declaration.
- The sources are taken to be loaded in the order that they're named, and no call to fail meanwhile. If
  `init` does fail in `init(); var P = "No ";` and the next source still runs, its messages show "No "
  where they showed "undefined".
- Also to keep rule 1, a phrase isn't copied where it may be read before it's set, and a note says so:
  - Code outside any function has to come after the declaration.
  - A function may run early if it's called before the declaration, or is passed, stored in a field
    or returned, and any call or loop follows before the declaration. Passing or looking into a list
    or a record counts for the functions in it.
  - A declaration may be skipped if it's in an `if`, a loop, a `switch` or a `try`, or if it follows a
    `throw` that's outside any function, in any source but the last. It's then only copied into the
    rest of its block, apart from the `function f() {…}` statements there.
- A wrapped piece that's still glued into a longer shown text gets a note, unless it ends a line. So
  does an outcome, if its whole message is such a piece. A message that gets a copy of the piece doesn't
  count. Notes don't affect the exit code.
- A choice is a `?:` that's glued into a shown text. Each branch is a literal, glued text or another
  choice, and one has letters. Its message is split into a whole sentence for each outcome.
- Among statements that are joined, `if (c) m += …;` is a choice too, with or without braces or
  `else m += …;`, unless its condition uses `m`. It never starts a message. Either kind of choice ends
  one if a branch ends with a line break.
- Conditions keep their spelling and their order, with the first outermost. Inner choices get
  parentheses, and the whole does only where it needs them. Each sentence numbers its placeholders
  from 0, and counts as one in the total. An outcome with no letters is left as unwrapped text.
- Code *acts* if it has a call, `new`, an assignment, `++`, `--` or `delete`. Conditions that are
  spelled alike, apart from spaces and comments, are tested once, unless they or the code that runs
  between them act. Parentheses around a whole condition don't count either.
- A message is not split, and a note says why, if a condition has inserts before it and it or one of
  them acts, if there would be more than eight outcomes, or if code that would be written out twice
  has a function in it, or another message to wrap. Its choices are then inserts like any other.
- To keep rules 1 and 6, three more kinds aren't split, with the same note:
  - In `list + (c ? "a" + f() : "b") + g()`, the list is turned to text between the two calls.
  - A branch that's never taken has the only letters, or code that could hold a string, as in
    `"A" + (c ? (c ? "b" : "d" + (v == z)) : "")`. Any other such branch is left out.
  - The message is glued to a translation call, and all its words are held if it isn't split. It may
    be what an earlier run left, as in `"-" + (c ? "s" : "") + tr("A")` with a compared "s".
- A split message has each comment once. Those that aren't inside an insert or a condition go at its
  end.
- In `m = n; if (c) m += " all";`, the outcome that adds nothing stays `n`, which may not be text.
- The rules that hold a message apply to each outcome. If one is held, none is wrapped, and each is
  reported.
- A variable that several functions or files share may hold any value that's ever assigned to it. So
  no text is copied from it, unless it's a phrase, and its statements aren't joined. The same goes for
  one that's reached through `window`, `arguments`, `eval` or code in a string anywhere.
- `window.m` and `window["m"]` may read or assign the global `m`, and `window[k]` any global. So may
  `globalThis`, and `this` outside any function. These go by spelling, even where `window` is a
  parameter. They're fields too, so a string that's assigned that way is held as stored.
- A function that's assigned to `window[k]` may be any listed one, and an object may be several
  globals at once, though a method that's added to one by a computed key isn't found through another.
  After `window[a] = window[b]`, any global may be any other.
- `window[k] = v` counts as reassigning every global function, so a listed function's argument is then
  held if it's passed to an unlisted one. It doesn't make a variable of the translation call's name.
- `arguments` may read or assign any parameter of its function.
- A call of `eval` may compare or assign any variable that's in scope there, and any global, even a
  shadowed one. Its argument isn't read. A string in such a variable is held, and the report names
  one such `eval`. `window.eval`, `eval.call` and `eval.apply` count too. Text that's given
  straight to a display function is still wrapped, unless that function puts it in such a variable,
  or a held string has the same words.
- A literal is code if, alone or glued, it's the first argument of `setTimeout` or `setInterval`, or any
  argument of `Function`. That goes by spelling, with or without `new` or `window.`, and a branch of
  `?:`, `||` or `&&` there counts. Each global that it names as a whole word, or that a row of such
  literals does, may be compared or assigned there, as by `eval`. The report names that call.
- A `return` with a line break before its value, even in a comment, is refused as a missing `;`.
- A source is refused if it has an escape other than `\n \r \t \b \f \\ \" \' \/ \xHH \uHHHH`, nests
  more than several hundred deep, or chains some 4,000 calls or operators other than `+`.
- `--write` changes no source if one that it would change was edited since it was read. It prints its
  notes before the first source is replaced.
- `--write` follows a symbolic link, and fails at a file that the user may not write. A hard link that
  isn't named keeps the old text.
