// Splits a message that has choices in it into a whole sentence for each outcome.
import ./analysis { Analysis }
import ./copying { Copies }
import ./pieces { Cutter, Fork, Glued, Literal, Piece, Site }
import ./runs
import ./second_run
import ./sentences { Sentence }
import ./syntax { ExprId, Program }

pub data Split {
  site: Site,
  outcomes: List<Sentence>,
  form: Form,
  repeated: List<ExprId>,  // the code that would be written out twice
  lost: List<ExprId>,      // the code in branches that are never taken, apart from bare names
  absorbed: List<ExprId>,  // the expressions that the outcomes take the place of
  unread: List<ExprId>,    // the names among those that no outcome reads
  is_operand: Bool,        // as in `a || "b" + (c ? "d" : "e")`
}

// How the conditions pick one of the outcomes.
pub type Form = outcome(Size) | test(condition: ExprId, if_true: Form, if_false: Form)

pub table Refusal  | reason: Str {
  order_matters    | "a condition has inserts before it, and it or one of them acts"
  too_many         | "it would have more than eight outcomes"
  repeats_function | "code with a function in it would be written out twice"
  repeats_message  | "code with another message in it would be written out twice"
  changes_value    | "a value would be turned to text at the wrong time"
  drops_code       | "a branch that's never taken would be lost"
  leftover         | "its words are held, and an earlier run may have wrapped the rest of it"
}

const max_outcomes = 8

// What comes of trying to split a message. `outline` is the message with each choice as an insert.
// Even if it's refused, its outcomes are texts that the program puts together. If there are too
// many, only the first few are here.
pub data Attempt { split: Split, outline: Sentence, refusal: Refusal? }

// A shown message whose choices are left as inserts.
pub data Unsplit { outline: Sentence, refusal: Refusal }

// Returns what translators would get, which is the outcomes that have letters.
pub fn Split.to_translate(self) -> List<read Sentence> {
  var found = sentences.borrow_all(@outcomes)
  found.retain(outcome => outcome.has_words())
  found
}

pub fn to_translate(all: [Split]) -> List<read Sentence> {
  var found = List<read Sentence>()
  for split in all { found.append(split.to_translate()) }
  found
}

pub fn Split.has_literal(self, is_wanted: fn(Literal) -> Bool) -> Bool {
  @outcomes.any(outcome => outcome.literals.any(is_wanted))
}

pub fn Split.repeats(self, program: Program, is_wanted: fn(ExprId) -> Bool) -> Bool {
  @repeated.any(code => program.has(code, is_wanted))
}

pub fn absorbed_by(all: [Split]) -> Set<ExprId> {
  var ids = Set<ExprId>()
  for split in all { ids.extend(split.absorbed) }
  ids
}

// Tries to split each message that has choices, whether or not it's shown.
pub fn find(analysis: Analysis, copies: Copies = Map()) -> List<Attempt> {
  program = analysis.program
  cutter = Cutter.with_choices(analysis, copies)
  has_ifs = analysis.runs.any(run => run.any(step => step.test is not none))
  if not cutter.has_choices() and not has_ifs { return [] }

  lines = runs.lines(
    analysis.runs,
    may_join: step => step.test is none or cutter.is_choosing(step),
    ends_line: value => may_end_line(cutter, value),
  )

  operands = sums_in_operations(program)
  var found = List<Attempt>()
  cutter.for_each_text(lines, glued => {
    if glued.pieces.any(piece => piece is :fork(_)) {
      found.push(attempt(analysis, glued, is_operand: operands.has(glued.site.whole)))
    }
  })

  found.sort_by(tried => tried.split.site.order(program))
  found
}

fn sums_in_operations(program: Program) -> Set<ExprId> {
  var found = Set<ExprId>()
  for expr in program.exprs {
    if expr.kind is :operation(_, ids) { found.extend(ids.filter(id => id.kind is :sum(_))) }
  }

  found
}

// Whether the text ends with a line break in any of its outcomes.
fn may_end_line(cutter: Cutter, value: ExprId) -> Bool {
  program = cutter.analysis.program
  if pieces.ends_line(program, value) { return true }
  id = program.without_parentheses(program.last_operand(value))
  endings = if cutter.is_choice(id) {
    program.branches(id)
  } else {
    second_run.endings_before_wrapping(program, cutter.analysis.graph, id)
  }

  endings.any(ending => may_end_line(cutter, ending))
}

// One way through a message, so far. `ahead` is in reverse order.
type Route {
  ahead: List<Piece>,
  behind: List<Piece> = [],
  answers: Map<Text, Bool> = Map(),  // of the conditions that needn't be tested again
  has_inserts: Bool = false,
  inserts_act: Bool = false,
}

fn Route.turn(edit self, fork: Fork, answer: Bool) {
  @ahead.append((if answer { fork.if_true } else { fork.if_false }).reversed())
}

type Expansion {
  analysis: read Analysis,
  outcomes: List<List<Piece>> = [],
  tests: Size = 0,
  times_written: Map<ExprId, Int> = Map(),  // for each bit of code that's reached
  refusal: Refusal? = none,
}

fn Expansion.refuse(edit self, refusal: Refusal) { @refusal = @refusal else refusal }

fn Expansion.count(edit self, code: ExprId, more: Int) {
  @times_written.get_or_insert(code, 0) += more
}

fn attempt(analysis: Analysis, glued: Glued, is_operand: Bool) -> Attempt {
  program = analysis.program
  var found = Expansion { analysis }
  form = found.follow(Route { ahead: glued.pieces.reversed() })
  outcomes = found.outcomes.map(outcome => Sentence(analysis, glued.site, outcome))
  repeated = found.times_written.keys().filter(id => found.times_written[id] > 1)
  if repeated.any(id => program.has(id, inner => program.exprs[inner].kind is :function(_))) {
    found.refuse(:repeats_function)
  }

  if not outcomes.any(outcome => outcome.has_words()) { found.refuse(:drops_code) }

  code = glued.pieces.flat_map(piece => piece.code())
  unwritten = glued.absorbed.filter(id => not found.times_written.has(id))
  split = Split {
    site: glued.site,
    outcomes,
    form,
    repeated,
    lost: code.filter(
      id => program.exprs[id].kind is not :name(_) and not found.times_written.has(id)
    ),
    absorbed: glued.absorbed,
    unread: unwritten.filter(id => program.exprs[id].kind is :name(_)),
    is_operand,
  }

  Attempt { split, outline: Sentence(analysis, glued.site, glued.pieces), refusal: found.refusal }
}

// Follows a route to its end, both ways at each condition that has to be tested.
fn Expansion.follow(edit self, take start: Route) -> Form {
  var route = start
  while route.ahead.pop() is some(piece) {
    if piece is not :fork(_) {
      route.has_inserts = route.has_inserts or piece is not :literal(_)
      route.inserts_act = route.inserts_act or piece.code().any(id => @analysis.program.acts(id))
      route.behind.push(piece)
      continue
    }

    :fork(fork) = piece else continue
    acts = @analysis.program.acts(fork.condition)
    if route.has_inserts and (acts or route.inserts_act) { @refuse(:order_matters) }
    if acts or route.inserts_act { route.answers.clear() }
    if route.answers.get(fork.spelling) is some(answer) {
      @count(fork.condition, 0)
      route.turn(fork, answer)
    } else if @tests + 1 == max_outcomes {
      @refuse(:too_many)
      return :outcome(0)
    } else {
      @tests += 1
      @count(fork.condition, 1)
      forms = [true, false].map(answer => {
        var next = copy route
        next.answers[fork.spelling] = answer
        next.turn(fork, answer)
        @follow(next)
      })

      return :test(fork.condition, forms[0], forms[1])
    }
  }

  for id in route.behind.flat_map(piece => piece.code()) { @count(id, 1) }
  outcome = @settle_late_values(take route.behind)
  @outcomes.push(outcome)
  :outcome(@outcomes.size - 1)
}

// In `list + (c ? "a" + f() : "b")`, the list is turned to text after f has run. The translation
// call does the same, so long as nothing after the choice could change the list again.
fn Expansion.settle_late_values(edit self, take outcome: List<Piece>) -> List<Piece> {
  var settled = outcome, changes = List<Size>()
  for edit piece in reverse settled {
    if piece is :late(id, until) {
      if not (changes.last() is some(next) and next < until) {
        piece = :value(id)
      } else if changes[0] >= until {
        @refuse(:changes_value)
      }
    }

    if piece.may_change_objects(@analysis) { changes.push(piece.code()[0].span.start) }
  }

  settled
}
