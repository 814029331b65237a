// Recognizes the `?:` and `if` that a message could be split at.
part of pieces

// Conditions with the same `spelling` differ only in spaces, comments and outer parentheses.
pub data Fork { condition: ExprId, spelling: Text, if_true: List<Piece>, if_false: List<Piece> }

// Returns a cutter that makes a fork of each choice.
pub fn Cutter.with_choices(analysis: Analysis, copies: Copies) -> Cutter {
  var cutter = Cutter { analysis, copies }

  // A branch may be a choice itself, and is found before the one that it's in.
  for id: ExprId, expr in analysis.program.exprs {
    if expr.kind is :choice(_, if_true, if_false) and cutter.are_branches([if_true], [if_false]) {
      cutter.choices.add(id)
    }
  }

  cutter
}

pub fn Cutter.has_choices(self) -> Bool { not @choices.is_empty() }

pub fn Cutter.is_choice(self, id: ExprId) -> Bool {
  @choices.has(@analysis.program.without_parentheses(id))
}

// Whether the step's `if` is a choice.
pub fn Cutter.is_choosing(self, step: Step) -> Bool {
  @are_branches(step.operands, step.test?.otherwise?.operands else [])
}

// Each branch is given as the operands that it glues on, and a missing `else` has none.
fn Cutter.are_branches(self, if_true: [ExprId], if_false: [ExprId]) -> Bool {
  @is_branch(if_true)
    and @is_branch(if_false)
    and (if_true.any(id => @has_letters(id)) or if_false.any(id => @has_letters(id)))
}

fn Cutter.is_branch(self, operands: [ExprId]) -> Bool {
  is_name =
    operands.size == 1 and @analysis.program.without_parentheses(operands[0]).kind is :name(_)
  operands.is_empty() or (not is_name and operands.any(id => @is_text(id)))
}

fn Cutter.has_letters(self, id: ExprId) -> Bool {
  match id.kind {
    :string(text) => has_words(text)
    :name(_) => @copies.get(id) is some(literal) and has_words(@analysis.program.text_of(literal))
    :group(inner) => @has_letters(inner)
    :sum(operands) if @start_of_text(operands) is some(start) => {
      operands[start..].any(operand => @has_letters(operand))
    }
    else => @is_choice(id)
  }
}

fn Cutter.add_fork(
  self,
  condition: ExprId,
  if_true: [ExprId],
  if_false: [ExprId],
  edit glued: Glued,
) {
  first = @branch(if_true, edit glued)
  second = @branch(if_false, edit glued)
  fork = Fork { condition, spelling: @spelling(condition), if_true: first, if_false: second }
  glued.pieces.push(:fork(fork))
}

fn Cutter.spelling(self, condition: ExprId) -> Text {
  code = @analysis.program.without_parentheses(condition).span.of(condition.file.source.text)
  tokens = lexer.tokens(code) catch _ { panic("the parser has read this code") }
  tokens.filter(token => token.kind is not :comment).map(token => token.span.of(code)).join(" ")
}

// Returns a branch's pieces, and only leaves what they absorb in `glued`.
fn Cutter.branch(self, operands: [ExprId], edit glued: Glued) -> List<Piece> {
  first = glued.pieces.size
  for operand in operands { @add_pieces(operand, edit glued) }
  var pieces = glued.pieces.split_off(first)
  for edit piece in pieces {
    if edit piece is :literal(literal) { literal.in_branch = true }
  }

  pieces
}
