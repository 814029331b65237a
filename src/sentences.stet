// Finds the pieces of text that are glued together, and could be one message.
import unicode
import ./analysis { Analysis }
import ./copying { Copies }
import ./lexer
import ./message { Insert, Message, Part, Passing }
import ./patterns { Pattern }
import ./runs { Step }
import ./source { Span }
import ./syntax { ExprId, Program }

part sentences_splits

// `whole` is the expression that has the finished text, and `literals` are those in its parts. With
// a `split`, each choice is an insert here, and `literals` are those in all of its outcomes.
pub data Sentence {
  whole: ExprId,
  otherwise: ExprId? = none,  // has it instead, if the last statement's `else` is taken
  span: Span,
  tail: Span? = none,          // is in the span but no part of it, as in `var m = "A", i; m += b`
  ends_with_if: Bool = false,  // the span then takes in that statement's `;` or `}`
  parts: List<Part> = [],
  literals: List<Literal> = [],
  split: Box<Split>? = none,
}

// If the literal is written outside the sentence, `read_at` is the variable that brings it in.
pub data Literal { id: ExprId, text: Text, read_at: ExprId? = none, in_branch: Bool = false }

// Text with no letters, such as ": ", has nothing to translate.
pub fn has_words(text: Str) -> Bool { text.chars.any(unicode.is_letter) }

pub fn Sentence.has_words(self) -> Bool { @literals.any(literal => has_words(literal.text)) }

pub fn Sentence.message(self) -> Message { message.join(@parts) }

// Returns the text before, between and after the inserts.
pub fn Sentence.pattern(self) -> Pattern {
  var pieces: List<Text> = [""]
  for part in @parts {
    match part {
      :text(text) => pieces[pieces.size - 1].add(text)
      :insert(_) => pieces.push("")
    }
  }

  pieces
}

// Every string literal is in one of the sentences, which come in the order of the sources. Of two
// that start at one place, the outer comes first. `splits` are among them, and any other choice is
// just an insert.
pub fn find(
  analysis: Analysis,
  copies: Copies = Map(),
  take splits: List<Sentence> = [],
) -> List<Sentence> {
  taken = absorbed_by(splits)
  var finder = Finder { analysis, copies, taken, found: splits, absorbed: taken }
  finder.add_all(analysis.runs)
  take finder.found
}

// What they're sorted by.
pub fn Sentence.place(self, program: Program) -> (Int, Int, Int) {
  (Int(program.exprs[@whole].file), @span.start, -@span.end)
}

type Finder {
  analysis: read Analysis,
  copies: read Copies,
  taken: Set<ExprId> = Set(),  // by the splits that it was given
  seeks_splits: Bool = false,  // and no other sentences
  choices: Set<ExprId> = Set(),
  found: List<Sentence> = [],
  absorbed: Set<ExprId> = Set(),
}

type Piece =
  | literal(Literal)
  | value(ExprId)
  | leading(List<ExprId>)  // operands that may be added as numbers, as in 1 + 2 + " files"
  | fork(Fork)
  | late(ExprId, until: Size)  // a value that's only turned to text after the code up to there

fn Finder.add_all(edit self, all_runs: [List<Step>]) {
  for run in all_runs { @add_run(run) }
  for index in reverse 0..@analysis.program.exprs.size {
    id = ExprId(index)
    if id.kind is :string(_) | :sum(_) and not @absorbed.has(id) and @is_text(id) {
      first_absorbed = @absorbed.size
      var pieces = List<Piece>()
      @add_pieces(id, edit pieces)
      @add_sentence(Sentence { whole: id, span: id.span }, pieces, first_absorbed)
    }
  }

  program = @analysis.program
  @found.sort_by(sentence => sentence.place(program))
}

// Whether the expression is certainly a string, which can be taken apart into pieces.
fn Finder.is_text(self, id: ExprId) -> Bool {
  match id.kind {
    :string(_) => true
    :name(_) => @copies.has(id)
    :group(inner) => @is_text(inner)
    :sum(operands) => not @taken.has(id) and @start_of_text(operands) is not none
    :choice(_, _, _) => @is_choice(id)
    else => false
  }
}

// Returns the operand from which on + certainly joins text. In `list + ("a" + empty(list))`, the
// list is turned to text only after the call, so that operand can't be the start. A choice can,
// since it's to be split or reported either way.
fn Finder.start_of_text(self, operands: [ExprId]) -> Size? {
  for index, operand in operands {
    if not @is_text(operand) { continue }
    if index == 0 or @is_choice(operand) or not @analysis.may_change_objects(operand) {
      return index
    }
  }

  none
}

fn Finder.take_apart(edit self, operands: [ExprId], edit pieces: List<Piece>) {
  start = @start_of_text(operands) else 0  // as for the value before an `if`
  if start > 1 { pieces.push(:leading(operands[..start])) }
  if start == 1 {
    id = @analysis.program.without_parentheses(operands[0])
    is_late = @is_choice(operands[1]) and not @analysis.values.is_plain(id)
    pieces.push(if is_late { :late(id, operands[1].span.end) } else { :value(id) })
    @absorbed.add(id)
  }

  for operand in operands[start..] { @add_pieces(operand, edit pieces) }
}

fn Finder.add_pieces(edit self, operand: ExprId, edit pieces: List<Piece>) {
  id = @analysis.program.without_parentheses(operand)
  match id.kind {
    :string(text) => pieces.push(:literal(Literal { id, text }))
    :name(_) if @copies.get(id) is some(literal) => {
      pieces.push(:literal(Literal {
        id: literal,
        text: @analysis.program.text_of(literal),
        read_at: id,
      }))
    }
    :sum(inner) if @is_text(id) => @take_apart(inner, edit pieces)
    :choice(condition, if_true, if_false) if @is_choice(id) => {
      pieces.push(:fork(@fork(condition, [if_true], [if_false])))
    }
    else => pieces.push(:value(id))
  }

  @absorbed.add(id)
}

// A sentence of several steps takes the place of the first one's value, and of the other steps.
fn Finder.add_run(edit self, run: [Step]) {
  var start = 0
  while start < run.size {
    steps = run[start..start + @joinable_steps(run[start..])]
    start += steps.size
    if steps.size > 1 { @add_steps(steps) }
  }
}

fn Finder.add_steps(edit self, steps: [Step]) {
  first_absorbed = @absorbed.size
  first_if = steps.find_where(step => step.test is not none) else steps.size
  var pieces = List<Piece>()
  @take_apart([steps[0].value] + steps[1..first_if].flat_map(step => step.operands), edit pieces)
  for step in steps[first_if..] {
    if step.test is some(test) {
      pieces.push(:fork(@fork(test.condition, step.operands, test.otherwise?.operands else [])))
    } else {
      for operand in step.operands { @add_pieces(operand, edit pieces) }
    }
  }

  for step in steps[1..].flat_map(step => step.branches()) {
    @absorbed.add(@analysis.program.without_parentheses(step.value))
  }

  last = steps[steps.size - 1]
  span = Span { start: steps[0].value.span.start, end: last.test?.end else last.value.span.end }
  otherwise = last.test?.otherwise?.assignment
  empty = Sentence {
    whole: last.assignment,
    otherwise,
    span,
    tail: steps[0].tail,
    ends_with_if: last.test is not none,
  }

  @add_sentence(empty, pieces, first_absorbed)
}

// Returns how many of the steps can be joined into the first, counting itself.
fn Finder.joinable_steps(self, steps: [Step]) -> Size {
  first = steps[0]
  if first.test is not none or @is_taken(first) { return 1 }
  appends = first.assignment.kind is :assign(:append, _, _)

  // After `m += a`, an m that was a list is text, which the later steps can't change.
  extends_object =
    appends and first.extends is some(earlier) and not @analysis.values.is_plain(earlier)

  var count = 1, is_text = @is_text(first.value)
  while steps.get(count) is some(next) and not @is_taken(next) {
    if next.test is not none and not @is_choosing(next) { break }
    if steps[count - 1].branches().any(step => @ends_line(step.value)) { break }
    if extends_object and next.code().any(id => @analysis.may_change_objects(id)) { break }

    // Until there's a string, the steps may be adding numbers.
    if not is_text and (appends or not @starts_text(next, is_second: count == 1)) { break }
    is_text = is_text or next.test is none or next.branches().size == 2
    count += 1
  }

  count
}

// Whether the step turns any earlier value to text before it could change it. Only the second step
// may start with a choice that could, as a second operand may.
fn Finder.starts_text(self, step: Step, is_second: Bool) -> Bool {
  step.branches().map(branch => branch.operands[0]).all(id => {
    (is_second and step.test is none and @is_choice(id))
      or (@is_text(id) and not @analysis.may_change_objects(id))
  })
}

fn Finder.is_taken(self, step: Step) -> Bool {
  @taken.has(@analysis.program.without_parentheses(step.value))
}

// A report that's built a line at a time is best translated a line at a time.
fn Finder.ends_line(self, id: ExprId) -> Bool {
  match id.kind {
    :string(text) => text.ends_with("\n")
    :sum(operands) => @ends_line(operands[operands.size - 1])
    else => @seeks_splits and @branch_ends_line(id)
  }
}

// `empty` has no parts yet, and is about to get those of the pieces.
fn Finder.add_sentence(edit self, empty: Sentence, pieces: [Piece], first_absorbed: Size) {
  if not @seeks_splits {
    @found.push(@fill(empty, pieces))
  } else if pieces.any(piece => piece is :fork(_)) {
    @found.push(@split(empty, pieces, first_absorbed))
  }
}

fn Finder.fill(self, empty: Sentence, pieces: [Piece]) -> Sentence {
  last_change = pieces.find_last_where(piece => @may_change_objects(piece))
  var sentence = copy empty
  for index, piece in pieces {
    if piece is :literal(literal) { sentence.literals.push(literal) }
    sentence.parts.push(@part(piece, precedes_change: last_change is some(last) and index < last))
  }

  sentence
}

fn Finder.may_change_objects(self, piece: Piece) -> Bool {
  match piece {
    :literal(_) | :fork(_) => false
    :value(id) | :late(id, _) => @analysis.may_change_objects(id)
    :leading(operands) => operands.any(id => @analysis.may_change_objects(id))
  }
}

// + turns each value to text at once, while the translation call waits until all have been worked
// out. So a value that a later one might change, such as a list, is passed as text.
fn Finder.part(self, piece: Piece, precedes_change: Bool) -> Part {
  match piece {
    :literal(literal) => :text(literal.text)
    :leading(operands) =>
      :insert(Insert { span: @analysis.program.span_of(operands), is_loose: true })
    :fork(fork) => :insert(Insert { span: fork.condition.span })
    :late(id, _) => :insert(Insert { span: id.span, is_loose: @is_loose(id), is_late: true })
    :value(id) => {
      is_loose = @is_loose(id)
      as_text: Passing = if is_loose { :as_grouped_text } else { :as_text }
      passing: Passing = if precedes_change and not @analysis.values.is_plain(id) {
        as_text
      } else {
        :as_it_is
      }

      :insert(Insert { span: id.span, passing, is_loose })
    }
  }
}

fn Finder.is_loose(self, id: ExprId) -> Bool {
  id.kind is :sum(_) | :operation(_, _) | :choice(_, _, _) | :assign(_, _, _)
}
