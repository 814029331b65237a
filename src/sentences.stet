// Finds the pieces of text that are glued together, and could be one message.
import unicode
import ./flow { Flow }
import ./message { Insert, Message, Part }
import ./patterns { Pattern }
import ./runs { Step }
import ./source { Span }
import ./syntax { ExprId, Program, Variable }
import ./values { Values }

// `whole` is the expression that has the finished text, and `literals` are those in its parts.
pub data Sentence { whole: ExprId, span: Span, parts: List<Part>, literals: List<Literal> }

// If the literal is written outside the sentence, `read_at` is the variable that brings it in.
pub data Literal { id: ExprId, text: Text, read_at: ExprId? = none }

// The reads of variables that are to count as the literals that they hold.
pub type Constants = Map<ExprId, Literal>

pub fn constants(program: Program, values: Values) -> Constants {
  var found = Constants()
  for read_at: ExprId, expr in program.exprs {
    if expr.kind is :name(_) and values.literal(read_at) is some(id) and id.kind is :string(text) {
      found[read_at] = Literal { id, text, read_at }
    }
  }

  found
}

// Text with no letters, such as ": ", has nothing to translate.
pub fn has_words(text: Str) -> Bool { text.chars.any(unicode.is_letter) }

pub fn Sentence.has_words(self) -> Bool {
  @parts.any(part => part is :text(text) and has_words(text))
}

pub fn Sentence.message(self) -> Message { message.join(@parts) }

// Returns the text before, between and after the inserts.
pub fn Sentence.pattern(self) -> Pattern {
  var pieces: List<Text> = [""]
  for part in @parts {
    match part {
      :text(text) => pieces[pieces.size - 1].add(text)
      :insert(_) => pieces.push("")
    }
  }

  pieces
}

// Every string literal is in one of the sentences, which come in the order of the sources. Of two
// that start at one place, the outer comes first.
pub fn find(
  program: Program,
  graph: Flow,
  values: Values,
  known: Constants = Map(),
) -> List<Sentence> {
  var finder = Finder { program, values, constants: known, shared: graph.shared }
  for run in runs.find(program, graph) { finder.add_run(run) }
  for index in reverse 0..program.exprs.size {
    id = ExprId(index)
    if id.kind is :string(_) | :sum(_) and not finder.absorbed.has(id) and finder.is_text(id) {
      finder.add_sentence(id, id.span, [id])
    }
  }

  finder.found.sort_by(sentence => {
    (Int(program.exprs[sentence.whole].file), sentence.span.start, -sentence.span.end)
  })

  take finder.found
}

type Finder {
  program: read Program,
  values: read Values,
  constants: read Constants,
  shared: read Set<Variable>,
  found: List<Sentence> = [],
  absorbed: Set<ExprId> = Set(),
}

type Piece =
  | literal(Literal)
  | value(ExprId)
  | leading(List<ExprId>)  // operands that may be added as numbers, as in 1 + 2 + " files"

// Whether the expression is certainly a string, which can be taken apart into pieces.
fn Finder.is_text(self, id: ExprId) -> Bool {
  match id.kind {
    :string(_) => true
    :name(_) => @constants.has(id)
    :group(inner) => @is_text(inner)
    :sum(operands) => @start_of_text(operands) is not none
    else => false
  }
}

// Returns the operand from which on + certainly joins text. In `list + ("a" + empty(list))`, the
// list is turned to text only after the call, so that operand can't be the start.
fn Finder.start_of_text(self, operands: [ExprId]) -> Size? {
  for index, operand in operands {
    if @is_text(operand) and (index == 0 or not @program.may_change_objects(operand, @shared)) {
      return index
    }
  }

  none
}

fn Finder.split(edit self, operands: [ExprId], edit pieces: List<Piece>) {
  start = @start_of_text(operands) else panic("only text is split")
  if start > 1 { pieces.push(:leading(operands[..start])) }
  for operand in operands[if start > 1 { start } else { 0 }..] {
    id = @program.without_parentheses(operand)
    match id.kind {
      :string(text) => pieces.push(:literal(Literal { id, text }))
      :name(_) if @constants.get(id) is some(constant) => pieces.push(:literal(constant))
      :sum(inner) if @is_text(id) => @split(inner, edit pieces)
      else => pieces.push(:value(id))
    }

    @absorbed.add(id)
  }
}

// A sentence of several steps takes the place of the first one's value, and of the other steps.
fn Finder.add_run(edit self, run: [Step]) {
  var start = 0
  while start < run.size {
    steps = run[start..start + @joinable_steps(run[start..])]
    start += steps.size
    if steps.size == 1 { continue }

    var operands: List<ExprId> = [steps[0].value]
    for step in steps[1..] {
      operands.extend(step.operands)
      @absorbed.add(step.value)
    }

    @add_sentence(steps[steps.size - 1].assignment, @program.span_of(operands), operands)
  }
}

// Returns how many of the steps can be joined into the first, counting itself.
fn Finder.joinable_steps(self, steps: [Step]) -> Size {
  first = steps[0]
  appends = first.assignment.kind is :assign(:append, _, _)

  // After `m += a`, an m that was a list is text, which the later steps can't change.
  extends_object = appends and first.extends is some(earlier) and not @values.is_plain(earlier)

  var count = 1
  while steps.get(count) is some(next) {
    // Until there's a string, the steps may be adding numbers.
    is_text = count > 1
      or @is_text(first.value)
      or (not appends and @start_of_text([first.value, next.operands[0]]) is not none)
    if not is_text or @ends_line(steps[count - 1].value) { break }
    if extends_object and @program.may_change_objects(next.value, @shared) { break }
    count += 1
  }

  count
}

// A report that's built a line at a time is best translated a line at a time.
fn Finder.ends_line(self, id: ExprId) -> Bool {
  match id.kind {
    :string(text) => text.ends_with("\n")
    :sum(operands) => @ends_line(operands[operands.size - 1])
    else => false
  }
}

fn Finder.add_sentence(edit self, whole: ExprId, span: Span, operands: [ExprId]) {
  var pieces = List<Piece>()
  @split(operands, edit pieces)

  last_change = pieces.find_last_where(piece => @may_change_objects(piece))
  var sentence = Sentence { whole, span, parts: [], literals: [] }
  for index, piece in pieces {
    if piece is :literal(literal) { sentence.literals.push(literal) }
    sentence.parts.push(@part(piece, precedes_change: last_change is some(last) and index < last))
  }

  @found.push(sentence)
}

fn Finder.may_change_objects(self, piece: Piece) -> Bool {
  match piece {
    :literal(_) => false
    :value(id) => @program.may_change_objects(id, @shared)
    :leading(operands) => operands.any(id => @program.may_change_objects(id, @shared))
  }
}

// + turns each value to text at once, while the translation call waits until all have been worked
// out. So a value that a later one might change, such as a list, is passed as text.
fn Finder.part(self, piece: Piece, precedes_change: Bool) -> Part {
  match piece {
    :literal(literal) => :text(literal.text)
    :leading(operands) => :insert(Insert { span: @program.span_of(operands) })
    :value(id) if not precedes_change or @values.is_plain(id) => :insert(Insert { span: id.span })
    :value(id) => {
      binds_loosely = id.kind is :operation(_, _) | :choice(_, _, _) | :assign(_, _, _)
      :insert(Insert {
        span: id.span,
        passing: if binds_loosely { :as_grouped_text } else { :as_text },
      })
    }
  }
}
