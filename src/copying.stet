// Finds where a variable's text could be copied, as in `var p = "Saved "; show(p + name);`.
import ./analysis { Analysis }
import ./syntax { ExprId }
import ./values

// Maps a read of a variable to the one literal that it's certain to give.
pub type Copies = Map<ExprId, ExprId>

// Only a fragment is copied in the end. "Could not open " is a piece of a sentence, while
// "Untitled" is a value to insert in one.
pub fn is_fragment(text: Str) -> Bool { text.starts_with(" ") or text.ends_with(" ") }

// The values in `analysis` leave the phrases out, so that one which isn't copied is inserted as any
// other global is. Following a phrase on into other variables takes values of its own.
pub fn find(analysis: Analysis, phrase_copies: Copies) -> Copies {
  program = analysis.program
  if phrase_copies.is_empty() { return analysis.values.copies(program) }
  values.infer(program, analysis.graph, phrase_copies).copies(program)
}
