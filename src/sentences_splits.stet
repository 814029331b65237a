// Splits a message that has choices in it into a whole sentence for each outcome.
part of sentences

// `repeated` is the code that would be written out twice. `lost` is that in branches which are
// never taken, apart from bare names. `absorbed` has the expressions that the outcomes take the
// place of, and `unread` the names among them that no outcome reads. If there are too many
// outcomes, only the first few are here.
pub data Split {
  outcomes: List<Sentence>,
  form: Form,
  repeated: List<ExprId>,
  lost: List<ExprId>,
  absorbed: List<ExprId>,
  unread: List<ExprId>,
  refusal: Refusal?,
  is_operand: Bool = false,  // as in `a || "b" + (c ? "d" : "e")`
}

// How the conditions pick one of the outcomes.
pub type Form = outcome(Size) | test(condition: ExprId, if_true: Form, if_false: Form)

pub table Refusal  | reason: Str {
  order_matters    | "a condition has inserts before it, and it or one of them acts"
  too_many         | "it would have more than eight outcomes"
  repeats_function | "code with a function in it would be written out twice"
  repeats_message  | "code with another message in it would be written out twice"
  changes_value    | "a value would be turned to text at the wrong time"
  drops_code       | "a branch that's never taken would be lost"
  leftover         | "its words are held, and an earlier run may have wrapped the rest of it"
}

const max_outcomes = 8

pub fn Sentence.refusal(self) -> Refusal? { (try @split).refusal }

// Returns the reads of variables that are gone once the sentence is wrapped.
pub fn Sentence.replaced_reads(self) -> List<ExprId> {
  if @split is some(split) {
    split.unread
  } else {
    @literals.filter_map(literal => literal.read_at)
  }
}

// A sentence with no split is its own only outcome.
pub fn Sentence.outcomes(self) -> List<read Sentence> {
  var found = List<read Sentence>()
  if @split is some(split) {
    for outcome in split.outcomes { found.push(outcome) }
  } else {
    found.push(self)
  }

  found
}

// Returns what translators would get: the outcomes that have letters, or just the sentence itself.
pub fn Sentence.to_translate(self) -> List<read Sentence> {
  var found = @outcomes()
  if @split is not none { found.retain(outcome => outcome.has_words()) }
  found
}

pub fn to_translate(all: [Sentence]) -> List<read Sentence> {
  var found = List<read Sentence>()
  for sentence in all { found.append(sentence.to_translate()) }
  found
}

// Whether all the literals that are written in the sentence are among these.
pub fn Sentence.is_among(self, ids: Set<ExprId>) -> Bool {
  own = @literals.filter(literal => literal.read_at is none)
  not own.is_empty() and own.all(literal => ids.has(literal.id))
}

// Returns a sentence with a split for each message that has choices, whether or not it's shown.
pub fn find_splits(analysis: Analysis, copies: Copies = Map()) -> List<Sentence> {
  program = analysis.program
  var finder = Finder { analysis, copies, seeks_splits: true }
  for id: ExprId, expr in program.exprs {
    if expr.kind is :choice(_, if_true, if_false) and finder.are_branches([if_true], [if_false]) {
      finder.choices.add(id)
    }
  }

  has_ifs = analysis.runs.any(run => run.any(step => step.test is not none))
  if finder.choices.is_empty() and not has_ifs { return [] }
  finder.add_all(analysis.runs)

  var operands = Set<ExprId>()
  for expr in program.exprs {
    if expr.kind is :operation(_, ids) {
      operands.extend(ids.filter(id => program.exprs[id].kind is :sum(_)))
    }
  }

  for edit sentence in finder.found {
    if edit sentence.split is some(split) { split.is_operand = operands.has(sentence.whole) }
  }

  take finder.found
}

pub fn absorbed_by(splits: [Sentence]) -> Set<ExprId> {
  var ids = Set<ExprId>()
  for sentence in splits {
    if sentence.split is some(split) { ids.extend(split.absorbed) }
  }

  ids
}

fn Finder.is_choice(self, id: ExprId) -> Bool {
  @choices.has(@analysis.program.without_parentheses(id))
}

fn Finder.is_choosing(self, step: Step) -> Bool {
  @seeks_splits and @are_branches(step.operands, step.test?.otherwise?.operands else [])
}

// Each branch is given as the operands that it glues on, and a missing `else` has none.
fn Finder.are_branches(self, if_true: [ExprId], if_false: [ExprId]) -> Bool {
  @is_branch(if_true)
    and @is_branch(if_false)
    and (if_true.any(id => @has_letters(id)) or if_false.any(id => @has_letters(id)))
}

fn Finder.is_branch(self, operands: [ExprId]) -> Bool {
  is_name =
    operands.size == 1 and @analysis.program.without_parentheses(operands[0]).kind is :name(_)
  operands.is_empty() or (not is_name and operands.any(id => @is_text(id)))
}

fn Finder.has_letters(self, id: ExprId) -> Bool {
  match id.kind {
    :string(text) => has_words(text)
    :name(_) => @copies.get(id) is some(literal) and has_words(@analysis.program.text_of(literal))
    :group(inner) => @has_letters(inner)
    :sum(operands) if @start_of_text(operands) is some(start) => {
      operands[start..].any(operand => @has_letters(operand))
    }
    else => @is_choice(id)
  }
}

// A line still ends once it's wrapped, or a second run would join it to a next line that's held.
fn Finder.branch_ends_line(self, operand: ExprId) -> Bool {
  id = @analysis.program.without_parentheses(operand)
  match id.kind {
    :choice(_, if_true, if_false) if @is_choice(id) or @has_translation(id) => {
      [if_true, if_false].any(branch => @ends_line(@analysis.program.without_parentheses(branch)))
    }
    :call(_, arguments) if @analysis.graph.is_translation(id) and arguments.size > 0 => {
      ends_with_insert = arguments[0].kind is :string(text) and text.ends_with("}")
      @ends_line(arguments[if ends_with_insert { arguments.size - 1 } else { 0 }])
    }
    else => false
  }
}

fn Finder.has_translation(self, id: ExprId) -> Bool {
  @analysis.program.has(id, inner => @analysis.graph.is_translation(inner))
}

// Conditions with the same `spelling` differ only in spaces, comments and outer parentheses.
type Fork { condition: ExprId, spelling: Text, if_true: List<Piece>, if_false: List<Piece> }

fn Finder.fork(edit self, condition: ExprId, if_true: [ExprId], if_false: [ExprId]) -> Fork {
  code = @analysis.program.without_parentheses(condition).span.of(condition.file.source.text)
  tokens = lexer.tokens(code) catch _ { panic("the parser has read this code") }
  spelling =
    tokens.filter(token => token.kind is not :comment).map(token => token.span.of(code)).join(" ")
  Fork { condition, spelling, if_true: @branch(if_true), if_false: @branch(if_false) }
}

fn Finder.branch(edit self, operands: [ExprId]) -> List<Piece> {
  var pieces = List<Piece>()
  for operand in operands { @add_pieces(operand, edit pieces) }
  for edit piece in pieces {
    if piece is :literal(literal) { piece = :literal(Literal { ..literal, in_branch: true }) }
  }

  pieces
}

// Returns the code in a piece, apart from its text.
fn Piece.code(self) -> List<ExprId> {
  match self {
    :literal(_) => []
    :value(id) | :late(id, _) => [id]
    :leading(operands) => operands
    :fork(fork) => [fork.condition] + (fork.if_true + fork.if_false).flat_map(piece => piece.code())
  }
}

// One way through a message, so far. `ahead` is in reverse order.
type Route {
  ahead: List<Piece>,
  behind: List<Piece> = [],
  answers: Map<Text, Bool> = Map(),  // of the conditions that needn't be tested again
  has_inserts: Bool = false,
  inserts_act: Bool = false,
}

fn Route.turn(edit self, fork: Fork, answer: Bool) {
  @ahead.append((if answer { fork.if_true } else { fork.if_false }).reversed())
}

// `copies` says how often each bit of code that's reached is written out.
type Expansion {
  outcomes: List<List<Piece>> = [],
  tests: Size = 0,
  copies: Map<ExprId, Int> = Map(),
  refusal: Refusal? = none,
}

fn Expansion.refuse(edit self, refusal: Refusal) { @refusal = @refusal else refusal }
fn Expansion.count(edit self, code: ExprId, more: Int) { @copies.get_or_insert(code, 0) += more }

fn Finder.split(self, empty: Sentence, pieces: [Piece], first_absorbed: Size) -> Sentence {
  // So a message that has no held literal has none in any of its outcomes.
  claim result.split is some(split) and every outcome in split.outcomes {
    every literal in outcome.literals { result.literals.has(literal) }
  }

  var found = Expansion {}
  form = @expand(Route { ahead: pieces.reversed() }, edit found)
  outcomes = found.outcomes.map(outcome => @fill(empty, outcome))
  repeated = found.copies.keys().filter(id => found.copies[id] > 1)
  if repeated.any(id => @analysis.program.has(id, inner => inner.kind is :function(_))) {
    found.refuse(:repeats_function)
  }

  if not outcomes.any(outcome => outcome.has_words()) { found.refuse(:drops_code) }
  code = pieces.flat_map(piece => piece.code())
  absorbed = List.filled_by(
    @absorbed.size - first_absorbed,
    index => @absorbed.key_at(first_absorbed + index),
  )

  Sentence {
    ..@fill(empty, pieces),
    literals: outcomes.flat_map(outcome => outcome.literals),
    split: Box.of(Split {
      outcomes,
      form,
      repeated,
      lost: code.filter(id => not found.copies.has(id) and id.kind is not :name(_)),
      absorbed,
      unread: absorbed.filter(id => id.kind is :name(_) and not found.copies.has(id)),
      refusal: found.refusal,
    }),
  }
}

// Follows a route to its end, both ways at each condition that has to be tested.
fn Finder.expand(self, take start: Route, edit found: Expansion) -> Form {
  var route = start
  while route.ahead.pop() is some(piece) {
    if piece is not :fork(_) {
      route.has_inserts = route.has_inserts or piece is not :literal(_)
      route.inserts_act = route.inserts_act or piece.code().any(id => @analysis.program.acts(id))
      route.behind.push(piece)
      continue
    }

    :fork(fork) = piece else continue
    acts = @analysis.program.acts(fork.condition)
    if route.has_inserts and (acts or route.inserts_act) { found.refuse(:order_matters) }
    if acts or route.inserts_act { route.answers.clear() }
    if route.answers.get(fork.spelling) is some(answer) {
      found.count(fork.condition, 0)
      route.turn(fork, answer)
    } else if found.tests + 1 == max_outcomes {
      found.refuse(:too_many)
      return :outcome(0)
    } else {
      found.tests += 1
      found.count(fork.condition, 1)
      forms = [true, false].map(answer => {
        var next = copy route
        next.answers[fork.spelling] = answer
        next.turn(fork, answer)
        @expand(next, edit found)
      })

      return :test(fork.condition, forms[0], forms[1])
    }
  }

  for id in route.behind.flat_map(piece => piece.code()) { found.count(id, 1) }
  found.outcomes.push(@settle_late_values(take route.behind, edit found))
  :outcome(found.outcomes.size - 1)
}

// In `list + (c ? "a" + f() : "b")`, the list is turned to text after f has run. The translation
// call does the same, so long as nothing after the choice could change the list again.
fn Finder.settle_late_values(
  self,
  take outcome: List<Piece>,
  edit found: Expansion,
) -> List<Piece> {
  var pieces = outcome, changes = List<Size>()
  for edit piece in reverse pieces {
    if piece is :late(id, until) {
      if not (changes.last() is some(next) and next < until) {
        piece = :value(id)
      } else if changes[0] >= until {
        found.refuse(:changes_value)
      }
    }

    if @may_change_objects(piece) { changes.push(piece.code()[0].span.start) }
  }

  pieces
}
