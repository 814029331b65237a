# Notes

## Open questions
- **Which language are the utilities in?** The spec only says "a simple call syntax". We read a
  small language with braces and `+` that's spelled like JavaScript, which README.md describes.
- **How does the vendor's translation call write a placeholder?** We write `tr("{0} of {1}", a, b)`,
  with `{{` and `}}` for braces. The call's name can be chosen, but not this form.
- **Is "a string used in a comparison" one value, or a text wherever it's written?** We take the
  safer reading, both, since a button's label often comes back from the toolkit to be compared.
- **May a string that's shown and also logged be translated?** The spec only holds back comparisons
  and keys, so it's wrapped, and the log gets the translation.

## Rules that must always hold
1. With no translation loaded, my program shows exactly the text that it showed before.
2. A string that my program compares, or uses as a key, is never wrapped.
3. Each expression that's inserted in a message runs once, in its original order.
4. Words that reach the screen through variables are wrapped, or I'm told why not. Words that are
   only logged are left alone.
5. Nothing outside a message changes, and no comment is lost.
6. Running the command a second time changes nothing.
7. No source is ever left half written, and none is written unless I ask.
