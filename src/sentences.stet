// Finds the pieces of text that are glued together, and could be one message.
import ./analysis { Analysis }
import ./copying { Copies }
import ./message { Insert, Message, Part, Passing }
import ./patterns { Pattern }
import ./pieces { Cutter, Fork, Glued, Literal, Piece, Site }
import ./runs
import ./syntax { ExprId, Program }

part sentences_splits

// `literals` are those in its parts. With a `split`, each choice is an insert here, and `literals`
// are those in all of its outcomes.
pub data Sentence {
  site: Site,
  parts: List<Part> = [],
  literals: List<Literal> = [],
  split: Box<Split>? = none,
}

pub fn Sentence.has_words(self) -> Bool { @literals.any(literal => pieces.has_words(literal.text)) }

pub fn Sentence.message(self) -> Message { message.join(@parts) }

// Returns the text before, between and after the inserts.
pub fn Sentence.pattern(self) -> Pattern {
  var pieces: List<Text> = [""]
  for part in @parts {
    match part {
      :text(text) => pieces[pieces.size - 1].add(text)
      :insert(_) => pieces.push("")
    }
  }

  pieces
}

// Every string literal is in one of the sentences, which come in the order of the sources. Of two
// that start at one place, the outer comes first. `splits` are among them, and any other choice is
// just an insert.
pub fn find(
  analysis: Analysis,
  copies: Copies = Map(),
  take splits: List<Sentence> = [],
) -> List<Sentence> {
  program = analysis.program
  taken = absorbed_by(splits)
  lines = runs.lines(
    analysis.runs,
    may_join: step => step.test is none and not taken.has(program.without_parentheses(step.value)),
    ends_line: value => pieces.ends_line(program, value),
  )

  var found = splits
  Cutter(analysis, copies, taken)
    .for_each_text(lines, glued => { found.push(Sentence(analysis, glued.site, glued.pieces)) })

  found.sort_by(sentence => sentence.site.order(program))
  found
}

// A fork among the pieces is just an insert.
pub fn Sentence.new(analysis: Analysis, site: Site, in_order: [Piece]) -> Sentence {
  last_change = in_order.find_last_where(piece => piece.may_change_objects(analysis))
  var sentence = Sentence { site }
  for index, piece in in_order {
    if piece is :literal(literal) { sentence.literals.push(literal) }
    precedes_change = last_change is some(last) and index < last
    sentence.parts.push(part_of(analysis, piece, precedes_change))
  }

  sentence
}

// + turns each value to text at once, while the translation call waits until all have been worked
// out. So a value that a later one might change, such as a list, is passed as text.
fn part_of(analysis: Analysis, piece: Piece, precedes_change: Bool) -> Part {
  program = analysis.program
  match piece {
    :literal(literal) => :text(literal.text)
    :leading(operands) => :insert(Insert { span: program.span_of(operands), is_loose: true })
    :fork(fork) => :insert(Insert { span: program.exprs[fork.condition].span })
    :late(id, _) => :insert(Insert {
      span: program.exprs[id].span,
      is_loose: needs_parentheses(program, id),
      is_late: true,
    })
    :value(id) => {
      is_loose = needs_parentheses(program, id)
      as_text: Passing = if is_loose { :as_grouped_text } else { :as_text }
      passing: Passing = if precedes_change and not analysis.values.is_plain(id) {
        as_text
      } else {
        :as_it_is
      }

      :insert(Insert { span: program.exprs[id].span, passing, is_loose })
    }
  }
}

fn needs_parentheses(program: Program, id: ExprId) -> Bool {
  id.kind is :sum(_) | :operation(_, _) | :choice(_, _, _) | :assign(_, _, _)
}
