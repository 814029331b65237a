// Finds the pieces of text that are glued together, and could be one message.
import unicode
import ./message { Insert, Message, Part }
import ./source { Span }
import ./syntax { ExprId, Program }
import ./values { Values }

// `whole` is the expression that has the finished text, and `literals` are those in its parts.
pub data Sentence { whole: ExprId, span: Span, parts: List<Part>, literals: List<ExprId> }

// Text with no letters, such as ": ", has nothing to translate.
pub fn has_words(text: Str) -> Bool { text.chars.any(unicode.is_letter) }

pub fn Sentence.has_words(self) -> Bool {
  @parts.any(part => part is :text(text) and has_words(text))
}

pub fn Sentence.message(self) -> Message { message.join(@parts) }

// Every string literal is in one of the sentences, which come in the order of the sources. Of two
// that start at one place, the outer comes first.
pub fn find(program: Program, values: Values) -> List<Sentence> {
  var finder = Finder { program, values }
  for index in reverse 0..program.exprs.size {
    id = ExprId(index)
    if id.kind is :string(_) | :sum(_) and not finder.absorbed.has(id) and finder.is_text(id) {
      finder.add_sentence(id, id.span, [id])
    }
  }

  finder.found.sort_by(sentence => (Int(program.exprs[sentence.whole].file), sentence.span.start))
  take finder.found
}

type Finder {
  program: read Program,
  values: read Values,
  found: List<Sentence> = [],
  absorbed: Set<ExprId> = Set(),
}

type Piece =
  | literal(ExprId, Text)
  | value(ExprId)
  | leading(List<ExprId>)  // operands that may be added as numbers, as in 1 + 2 + " files"

// Whether the expression is certainly a string, which can be taken apart into pieces.
fn Finder.is_text(self, id: ExprId) -> Bool {
  match id.kind {
    :string(_) => true
    :group(inner) => @is_text(inner)
    :sum(operands) => @start_of_text(operands) is not none
    else => false
  }
}

// Returns the operand from which on + certainly joins text. In `list + ("a" + empty(list))`, the
// list is turned to text only after the call, so that operand can't be the start.
fn Finder.start_of_text(self, operands: [ExprId]) -> Size? {
  for index, operand in operands {
    if @is_text(operand) and (index == 0 or not @program.may_change_objects(operand)) {
      return index
    }
  }

  none
}

fn Finder.split(edit self, operands: [ExprId], edit pieces: List<Piece>) {
  start = @start_of_text(operands) else panic("only text is split")
  if start > 1 { pieces.push(:leading(operands[..start])) }
  for operand in operands[if start > 1 { start } else { 0 }..] {
    id = @program.without_parentheses(operand)
    match id.kind {
      :string(text) => pieces.push(:literal(id, text))
      :sum(inner) if @is_text(id) => @split(inner, edit pieces)
      else => pieces.push(:value(id))
    }

    @absorbed.add(id)
  }
}

fn Finder.add_sentence(edit self, whole: ExprId, span: Span, operands: [ExprId]) {
  var pieces = List<Piece>()
  @split(operands, edit pieces)

  last_change = pieces.find_last_where(piece => @may_change_objects(piece))
  var sentence = Sentence { whole, span, parts: [], literals: [] }
  for index, piece in pieces {
    if piece is :literal(id, _) { sentence.literals.push(id) }
    sentence.parts.push(@part(piece, precedes_change: last_change is some(last) and index < last))
  }

  @found.push(sentence)
}

fn Finder.may_change_objects(self, piece: Piece) -> Bool {
  match piece {
    :literal(_, _) => false
    :value(id) => @program.may_change_objects(id)
    :leading(operands) => operands.any(id => @program.may_change_objects(id))
  }
}

// + turns each value to text at once, while the translation call waits until all have been worked
// out. So a value that a later one might change, such as a list, is passed as text.
fn Finder.part(self, piece: Piece, precedes_change: Bool) -> Part {
  match piece {
    :literal(_, text) => :text(text)
    :leading(operands) => :insert(Insert { span: @program.span_of(operands) })
    :value(id) if not precedes_change or @values.is_plain(id) => :insert(Insert { span: id.span })
    :value(id) => {
      binds_loosely = id.kind is :operation(_, _) | :choice(_, _, _) | :assign(_, _, _)
      :insert(Insert {
        span: id.span,
        passing: if binds_loosely { :as_grouped_text } else { :as_text },
      })
    }
  }
}
