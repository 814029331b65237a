// Finds the sentences that glued pieces make, with any choice among them as an insert.
import ./analysis { Analysis }
import ./copying { Copies }
import ./message { Insert, Message, Part, Passing }
import ./patterns { Pattern }
import ./pieces { Cutter, Literal, Piece, Site }
import ./runs
import ./syntax { ExprId, Program }

// The text of one translation call. `literals` has the origin of each part that's text.
pub data Sentence { site: Site, parts: List<Part> = [], literals: List<Literal> = [] }

pub fn Sentence.has_words(self) -> Bool { @literals.any(literal => pieces.has_words(literal.text)) }

pub fn Sentence.message(self) -> Message { message.join(@parts) }

// Returns the text before, between and after the inserts.
pub fn Sentence.pattern(self) -> Pattern {
  var pieces: List<Text> = [""]
  for part in @parts {
    match part {
      :text(text) => pieces[pieces.size - 1].add(text)
      :insert(_) => pieces.push("")
    }
  }

  pieces
}

// Whether all the literals that are written in the sentence are among these.
pub fn Sentence.is_among(self, ids: Set<ExprId>) -> Bool {
  own = @literals.filter(literal => literal.read_at is none)
  not own.is_empty() and own.all(literal => ids.has(literal.id))
}

pub fn borrow_all(all: [Sentence]) -> List<read Sentence> {
  var found = List<read Sentence>()
  for sentence in all { found.push(sentence) }
  found
}

// Every string literal that no split has `taken` is in one of the sentences, which come in the
// order of the sources.
pub fn find(
  analysis: Analysis,
  copies: Copies = Map(),
  take taken: Set<ExprId> = Set(),
) -> List<Sentence> {
  program = analysis.program
  lines = runs.lines(
    analysis.runs,
    may_join: step => step.test is none and not taken.has(program.without_parentheses(step.value)),
    ends_line: value => pieces.ends_line(program, value),
  )

  var found = List<Sentence>()
  Cutter(analysis, copies, taken)
    .for_each_text(lines, glued => { found.push(Sentence(analysis, glued.site, glued.pieces)) })

  found.sort_by(sentence => sentence.site.order(program))
  found
}

// A fork among the pieces is just an insert.
pub fn Sentence.new(analysis: Analysis, site: Site, in_order: [Piece]) -> Sentence {
  last_change = in_order.find_last_where(piece => piece.may_change_objects(analysis))
  var sentence = Sentence { site }
  for index, piece in in_order {
    if piece is :literal(literal) { sentence.literals.push(literal) }
    precedes_change = last_change is some(last) and index < last
    sentence.parts.push(part_of(analysis, piece, precedes_change))
  }

  sentence
}

// + turns each value to text at once, while the translation call waits until all have been worked
// out. So a value that a later one might change, such as a list, is passed as text.
fn part_of(analysis: Analysis, piece: Piece, precedes_change: Bool) -> Part {
  program = analysis.program
  match piece {
    :literal(literal) => :text(literal.text)
    :leading(operands) => :insert(Insert { span: program.span_of(operands), is_loose: true })
    :fork(fork) => :insert(Insert { span: program.exprs[fork.condition].span })
    :late(id, _) => :insert(Insert {
      span: program.exprs[id].span,
      is_loose: needs_parentheses(program, id),
      is_late: true,
    })
    :value(id) => {
      is_loose = needs_parentheses(program, id)
      as_text: Passing = if is_loose { :as_grouped_text } else { :as_text }
      passing: Passing = if precedes_change and not analysis.values.is_plain(id) {
        as_text
      } else {
        :as_it_is
      }

      :insert(Insert { span: program.exprs[id].span, passing, is_loose })
    }
  }
}

fn needs_parentheses(program: Program, id: ExprId) -> Bool {
  id.kind is :sum(_) | :operation(_, _) | :choice(_, _, _) | :assign(_, _, _)
}
