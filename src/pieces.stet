// Takes the code that glues a text together apart, into literals, other values and choices.
import unicode
import ./analysis { Analysis }
import ./copying { Copies }
import ./lexer
import ./runs { Step }
import ./source { Span }
import ./syntax { ExprId, Program }

part pieces_choices

// Where a text is put together.
pub data Site {
  whole: ExprId,              // has the finished text
  otherwise: ExprId? = none,  // has it instead, if the last statement's `else` is taken
  span: Span,
  tail: Span? = none,          // is in the span but no part of it, as in `var m = "A", i; m += b`
  ends_with_if: Bool = false,  // the span then takes in that statement's `;` or `}`
}

// Sorts sites in the order of the sources. Of two that start at one place, the outer comes first.
pub fn Site.order(self, program: Program) -> (Int, Int, Int) {
  (Int(program.exprs[@whole].file), @span.start, -@span.end)
}

// `absorbed` has the expressions that the pieces were taken from.
pub data Glued { site: Site, pieces: List<Piece> = [], absorbed: List<ExprId> = [] }

pub type Piece =
  | literal(Literal)
  | value(ExprId)
  | leading(List<ExprId>)  // operands that may be added as numbers, as in 1 + 2 + " files"
  | fork(Fork)
  | late(ExprId, until: Size)  // a value that's only turned to text after the code up to there

// If the literal is copied from elsewhere, `read_at` is the variable that brings it in.
pub data Literal { id: ExprId, text: Text, read_at: ExprId? = none, in_branch: Bool = false }

// Returns the code in a piece, apart from its text.
pub fn Piece.code(self) -> List<ExprId> {
  match self {
    :literal(_) => []
    :value(id) | :late(id, _) => [id]
    :leading(operands) => operands
    :fork(fork) => [fork.condition] + (fork.if_true + fork.if_false).flat_map(piece => piece.code())
  }
}

pub fn Piece.may_change_objects(self, analysis: Analysis) -> Bool {
  match self {
    :literal(_) | :fork(_) => false
    :value(id) | :late(id, _) => analysis.may_change_objects(id)
    :leading(operands) => operands.any(id => analysis.may_change_objects(id))
  }
}

// Text with no letters, such as ": ", has nothing to translate.
pub fn has_words(text: Str) -> Bool { text.chars.any(unicode.is_letter) }

// Whether a literal, or the last operand of a sum, ends with a line break.
pub fn ends_line(program: Program, id: ExprId) -> Bool {
  program.last_operand(id).kind is :string(text) and text.ends_with("\n")
}

pub type Cutter {
  pub readonly analysis: read Analysis,
  copies: read Copies,
  choices: Set<ExprId> = Set(),  // any other `?:` is a value
  taken: Set<ExprId> = Set(),    // by other messages
}

pub fn Cutter.new(analysis: Analysis, copies: Copies, take taken: Set<ExprId>) -> Cutter {
  Cutter { analysis, copies, taken }
}

// Every string literal that isn't taken is in one of the texts. Statements are only joined within
// one of the `lines`, in which each `if` has to be a choice.
pub fn Cutter.for_each_text(self, lines: [[Step]], visit: fn(Glued)) {
  var absorbed = copy @taken
  for line in lines {
    var rest = line
    while not rest.is_empty() {
      steps = rest[..@joinable_steps(rest)]
      rest = rest[steps.size..]
      if steps.size == 1 { continue }
      glued = @join(steps)
      absorbed.extend(glued.absorbed)
      visit(glued)
    }
  }

  for index in reverse 0..@analysis.program.exprs.size {
    id = ExprId(index)
    if id.kind is :string(_) | :sum(_) and not absorbed.has(id) and @is_text(id) {
      var glued = Glued { site: Site { whole: id, span: id.span } }
      @add_pieces(id, edit glued)
      absorbed.extend(glued.absorbed)
      visit(glued)
    }
  }
}

// Whether the expression is certainly a string, which can be taken apart into pieces.
fn Cutter.is_text(self, id: ExprId) -> Bool {
  match id.kind {
    :string(_) => true
    :name(_) => @copies.has(id)
    :group(inner) => @is_text(inner)
    :sum(operands) => not @taken.has(id) and @start_of_text(operands) is not none
    :choice(_, _, _) => @is_choice(id)
    else => false
  }
}

// Returns the operand from which on + certainly joins text. In `list + ("a" + empty(list))`, the
// list is turned to text only after the call, so that operand can't be the start. A choice can,
// since it's to be split or reported either way.
fn Cutter.start_of_text(self, operands: [ExprId]) -> Size? {
  for index, operand in operands {
    if not @is_text(operand) { continue }
    if index == 0 or @is_choice(operand) or not @analysis.may_change_objects(operand) {
      return index
    }
  }

  none
}

fn Cutter.take_apart(self, operands: [ExprId], edit glued: Glued) {
  start = @start_of_text(operands) else 0  // as for the value before an `if`
  if start > 1 { glued.pieces.push(:leading(operands[..start])) }
  if start == 1 {
    id = @analysis.program.without_parentheses(operands[0])
    is_late = @is_choice(operands[1]) and not @analysis.values.is_plain(id)
    glued.pieces.push(if is_late { :late(id, operands[1].span.end) } else { :value(id) })
    glued.absorbed.push(id)
  }

  for operand in operands[start..] { @add_pieces(operand, edit glued) }
}

fn Cutter.add_pieces(self, operand: ExprId, edit glued: Glued) {
  id = @analysis.program.without_parentheses(operand)
  match id.kind {
    :string(text) => glued.pieces.push(:literal(Literal { id, text }))
    :name(_) if @copies.get(id) is some(literal) => {
      glued.pieces.push(:literal(Literal {
        id: literal,
        text: @analysis.program.text_of(literal),
        read_at: id,
      }))
    }
    :sum(inner) if @is_text(id) => @take_apart(inner, edit glued)
    :choice(condition, if_true, if_false) if @is_choice(id) => {
      @add_fork(condition, [if_true], [if_false], edit glued)
    }
    else => glued.pieces.push(:value(id))
  }

  glued.absorbed.push(id)
}

// The text of several steps takes the place of the first one's value, and of the other steps.
fn Cutter.join(self, steps: [Step]) -> Glued {
  last = steps[steps.size - 1]
  site = Site {
    whole: last.assignment,
    otherwise: last.test?.otherwise?.assignment,
    span: Span { start: steps[0].value.span.start, end: last.test?.end else last.value.span.end },
    tail: steps[0].tail,
    ends_with_if: last.test is not none,
  }

  var glued = Glued { site }
  first_if = steps.find_where(step => step.test is not none) else steps.size
  @take_apart([steps[0].value] + steps[1..first_if].flat_map(step => step.operands), edit glued)
  for step in steps[first_if..] {
    if step.test is some(test) {
      @add_fork(test.condition, step.operands, test.otherwise?.operands else [], edit glued)
    } else {
      for operand in step.operands { @add_pieces(operand, edit glued) }
    }
  }

  for step in steps[1..].flat_map(step => step.branches()) {
    glued.absorbed.push(@analysis.program.without_parentheses(step.value))
  }

  glued
}

// Returns how many of the steps can be joined into the first, counting itself.
fn Cutter.joinable_steps(self, steps: [Step]) -> Size {
  first = steps[0]
  if first.test is not none { return 1 }
  appends = first.assignment.kind is :assign(:append, _, _)

  // After `m += a`, an m that was a list is text, which the later steps can't change.
  extends_object =
    appends and first.extends is some(earlier) and not @analysis.values.is_plain(earlier)

  var count = 1, is_text = @is_text(first.value)
  while steps.get(count) is some(next) {
    if extends_object and next.code().any(id => @analysis.may_change_objects(id)) { break }

    // Until there's a string, the steps may be adding numbers.
    if not is_text and (appends or not @starts_text(next, is_second: count == 1)) { break }
    is_text = is_text or next.test is none or next.branches().size == 2
    count += 1
  }

  count
}

// Whether the step turns any earlier value to text before it could change it. Only the second step
// may start with a choice that could, as a second operand may.
fn Cutter.starts_text(self, step: Step, is_second: Bool) -> Bool {
  step.branches().map(branch => branch.operands[0]).all(id => {
    (is_second and step.test is none and @is_choice(id))
      or (@is_text(id) and not @analysis.may_change_objects(id))
  })
}
