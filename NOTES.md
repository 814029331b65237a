# Notes

## Rules that must always hold
README.md, under Limits, gives the cases in which the command is known to fall short of these.

1. With no translation loaded, my program shows exactly the text that it showed before.
2. A string that my program compares, or uses as a key, is never wrapped.
3. Each expression that's inserted in a message runs once, in its original order, and none runs from
   a branch that isn't taken. A condition that acts runs exactly when it did before.
4. Words that reach the screen through variables are wrapped, or I'm told why not. Words that are
   only logged are left alone.
5. Nothing outside a message changes, and no declaration or comment is lost.
6. Running the command a second time changes nothing.
7. No source is ever left half written, and none is written unless I ask.
8. Whichever way its conditions go, a split message shows one whole sentence.
9. Each copy of a variable's text gets a note that says where the text came from.
10. A global's words are never copied where its name means a parameter or a local.
11. No call that's added runs before the source that defines it is loaded.
12. A write that fails for lack of space, and is run again, gives what one run would have.

## Reading the sources
- A `return` with a line break before its value, even in a comment, is refused as a missing `;`.
- A source is refused if it has an escape other than `\n \r \t \b \f \\ \" \' \/ \xHH \uHHHH`, nests
  more than several hundred deep, or chains some 4,000 calls or operators other than `+`. The `\u`
  escapes have to spell whole characters.

## What's wrapped
- A string that's shown and also logged is wrapped, and the log gets the translation. So is one that
  only seems to be shown, such as e's in `alert(e && "Failed")`, or one that's replaced in a `try`
  that has a `finally`.
- Text with no letters isn't wrapped, even as an outcome of a split message. Nor is the first argument
  of a translation call.

## What's held
- A string is also held if it goes where a comparison could hide: if it's returned, thrown, stored in a
  field, indexed, deleted, used in arithmetic, has a method called on it, or is passed as an unlisted
  argument. So is one that's glued into a held string.
- The same goes for a listed function's argument inside its body, except that it may be stored in a
  named field, or passed in a statement of its own to a global function that's never reassigned.
  It's then followed, and held if it goes on to any other of those uses.
- A message is held if one of its literals, or a row of them, has exactly the words of a held string.
  In a split message, a branch's literal only counts as part of the row that it lands in. An outcome
  is also held by such a row in a held text that isn't split.
- A message with letters of its own is held if a literal that's compared, or used as a key, would equal
  it with some text, even none, in each placeholder. The strings that are inserted in it are held with
  it, but not others with their words. A row of literals counts as one, and a literal that `eval` can
  reach counts as compared.
- These rules apply to each outcome of a split message. If one is held, none is wrapped, and each is
  reported.

## Following objects and functions
- A stored string may come out of any object's field of that name, so `pane.text = x` in a listed
  function and `box.text == ""` anywhere hold all that the function is given. With a computed key,
  as in `o[k]`, it only comes out of an object that may be the same one.
- A function that's passed to an unlisted one may be called with the other arguments, or with those
  that the result is called with.
- Objects and functions are followed through `throw`, prototypes, `call`, `apply`, `bind` and the
  usual methods of JavaScript's lists, such as `push`, `pop` and `forEach`, which are known by name.

## Shared variables, `window` and code in strings
- A variable is *shared* if several functions or files use it, or if it's reached anywhere through
  `window`, `arguments`, `eval` or code in a string. It may hold any value that's ever assigned to it.
- `window`, `globalThis`, `eval`, `Function` and the timers (`setTimeout` and `setInterval`) go by
  spelling, even where the name is a parameter. The calls also count after `new` or `window.`, and so do
  `eval.call` and `eval.apply`.
- `window.m` and `window["m"]` are the global `m`, and `window[k]` may be any global. They're fields
  too, so a string that's assigned that way is held as stored.
- A function that's assigned to `window[k]` may be any listed one, and an object may be several
  globals at once, though a method that's added to one by a computed key isn't found through another.
  After `window[a] = window[b]`, any global may be any other.
- `window[k] = v` counts as reassigning every global function, so a listed function's argument is then
  held if it's passed to an unlisted one. It doesn't make a variable of the translation call's name.
- A literal is code if, alone or glued, it's the first argument of a timer, or any argument of
  `Function`. A branch of `?:`, `||` or `&&` there counts. It reaches each global that it names as a
  whole word, or that a row of such literals does. The argument of `eval` isn't read.
- `eval` and such code reach a global even where it's shadowed. Text that's given straight to a display
  function is out of their reach, unless that function puts it in a variable that they reach.

## Joining pieces
- Operands before the first string may be numbers, so `a + b + " files"` has one placeholder.
- A value that may be a list or an object is passed as `"" + value` if a later insert could change
  its text, as a call could, or an assignment to a field or to a shared variable.
- Statements are only joined if their variable isn't shared, and nothing else can see or replace the
  unfinished text.
- A statement whose last literal ends with a line break ends the message, and so does a choice with such
  a branch. README.md gives two exceptions under Limits.
- Names that are declared after the variable, as in `var m = "A", i;`, follow the whole message, with
  the comments among them.

## Copying a variable's text
- If a variable certainly holds a literal that starts or ends with a space, and that isn't held, the
  literal is copied into the message that it's glued to, in any function or source. It goes into each
  outcome, even one with no letters, and its assignment stays. Of the shared variables, only a phrase
  is certain. `window.P` isn't replaced, since it may not be that variable. README.md gives the other
  exceptions under Limits.
- A phrase is declared with its literal outside any function. To keep rule 1, nothing else may assign
  it: an assignment, a loop, a function of that name, `window.P = v` or `window[k] = v`. It may be
  declared again with the same text, and the notes then name the first declaration.
- Also to keep rule 1, a phrase isn't copied where it may be read before it's set, and a note says so:
  - Code outside any function has to come after the declaration.
  - A function may run early if it's called before the declaration, or is passed, stored in a field
    or returned, and any call or loop follows before the declaration. Passing or looking into a list
    or a record counts for the functions in it.
  - A declaration may be skipped if it's in an `if`, a loop, a `switch` or a `try`, or if it follows a
    `throw` that's outside any function, in any source but the last. It's then only copied into the
    rest of its block, apart from the `function f() {…}` statements there.

## Splitting at choices
- A choice is a `?:` that's glued into a shown text. Each branch is a literal, glued text or another
  choice, and one has letters. Among statements that are joined, `if (c) m += …;` is a choice too, with
  or without braces or `else m += …;`, unless its condition uses `m`. An `if` never starts a message.
- Conditions keep their spelling and their order, with the first outermost. Inner choices get
  parentheses, and the whole does only as an operand. Each sentence numbers its placeholders from 0.
- Code *acts* if it has a call, `new`, an assignment, `++`, `--` or `delete`. Conditions that are
  spelled alike, apart from spaces and comments, are tested once, unless they or the code that runs
  between them act. Parentheses around a whole condition don't count either.
- A message is not split, and a note says why, if a condition has inserts before it and it or one of
  them acts, if there would be more than eight outcomes, or if code that would be written out twice
  has a function in it, or another message to wrap. Its choices are then inserts like any other.
- To keep rule 1, nor is `list + (c ? "a" + f() : "b") + g()`, where the list is turned to text between
  the two calls.
- A split message has each comment once. Those that aren't inside an insert or a condition go at its
  end.
- In `m = n; if (c) m += " all";`, the outcome that adds nothing stays `n`, which may not be text.

## Where the translation call can't be made
Text in these places is left, and reported.
- The call's name is a variable there. A local function of that name counts as unlisted.
- The text is in a function that the translation call may run, such as a logging function that it tells
  of a missing text, since the two would call each other without end.
- The text may run before the sources define the call. That's code outside any function in an earlier
  source, and functions there that may run that early, judged as for phrases. A phrase that's left this
  way is still copied. To keep rules 1 and 11:
  - An assignment, as in `var tr = function …`, only counts from where it is in its source. One inside a
    function counts from where the outermost function is made.
  - Of several definitions, the first that's a statement of its own outside any block counts, or else the
    last. For `ui.tr`, they're the assignments to that, or if there are none, to `ui`.
  - Code in a string may call the global functions that it names, and `eval` may call any function.

## Keeping a second run from changing anything
- Statements that already have a translation call aren't joined just for the words of an `m += P;`, if P
  is left because that call can't be made where it's set. An earlier run may have left them.
- A split leaves out a branch that's never taken. But if that branch has the only letters, or code that
  could hold a string, as in `"A" + (c ? (c ? "b" : "d" + (v == z)) : "")`, the message isn't split, and
  a note says why.
- The same goes for a message that's glued to a translation call, if all its words are held when it
  isn't split. It may be what an earlier run left, as in `"-" + (c ? "s" : "") + tr("A")` with a
  compared "s".

## The report
- A held string is only reported if it may reach the screen. If `eval` or code in a string can reach it,
  the report names one such call.
- A copy's note adds that the literal may now be unused, unless it's wrapped or reported itself.
- A wrapped piece that's still glued into a longer shown text gets a note, unless it ends a line. So
  does an outcome, if its whole message is such a piece. A message that gets a copy of the piece doesn't
  count. Notes don't affect the exit code.
- Each wrapped outcome of a split message counts as one in the total.

## Saving
- `--write` changes no source if one that it would change was edited since it was read. It prints its
  notes before the first source is replaced.
- `--write` follows a symbolic link, and fails at a file that the user may not write. A hard link that
  isn't named keeps the old text.
