// All the text that's certain to be put together, shown or not. If a use holds one of these texts,
// it holds the messages that have the same words.
import ./analysis { Analysis }
import ./copying { Copies }
import ./sentences { Sentence }
import ./splits { Split }
import ./syntax { ExprId }

// `pieces` are the sentences that the messages with choices have if they aren't split.
pub data Spelled { plain: List<Sentence>, pieces: List<Sentence>, splits: List<Split> }

pub fn Spelled.new(analysis: Analysis, copies: Copies, phrase_copies: Copies) -> Spelled {
  by_name = analysis.graph.by_name else return spell_out(analysis, copies)

  // A back door needn't be used, so the text that's put together without it still counts.
  without_back_doors = Analysis(analysis.program, by_name, phrase_copies)
  spell_out(without_back_doors, without_back_doors.values.copies(analysis.program))
}

fn spell_out(analysis: Analysis, copies: Copies) -> Spelled {
  var spelled = Spelled { plain: [], pieces: [], splits: [] }
  attempts = splits.find(analysis, copies)
  for attempt in take attempts { spelled.splits.push(attempt.split) }

  taken = splits.absorbed_by(spelled.splits)
  found = sentences.find(analysis, copies)
  for sentence in take found {
    if sentence.is_among(taken) {
      spelled.pieces.push(sentence)
    } else {
      spelled.plain.push(sentence)
    }
  }

  spelled
}

pub fn Spelled.all(self) -> List<read Sentence> {
  sentences.borrow_all(@plain) + sentences.borrow_all(@pieces) + splits.to_translate(@splits)
}

// Returns the sentences that aren't replaced by splits which take up these expressions.
pub fn Spelled.outside(self, taken: Set<ExprId>) -> List<read Sentence> {
  sentences.borrow_all(@plain)
    + sentences.borrow_all(@pieces).filter(piece => not piece.is_among(taken))
}
