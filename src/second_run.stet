// The guards that keep a second run from changing anything, which is rule 6 in NOTES.md. That run
// reads the first one's calls beside the text that was left, and could otherwise:
// - join a wrapped line to the next one (`endings_before_wrapping`)
// - join a wrapped statement to a fragment that was left (`has_new_words`)
// - wrap a string whose comparison the first run dropped (`dropping_a_use`)
// - split what's left of a message that wasn't split (`leftovers`)
import ./analysis { Analysis }
import ./code_strings
import ./copying { Copies }
import ./flow { Flow, node }
import ./holds { Holds }
import ./obstacles
import ./pieces { Literal }
import ./splits { Split }
import ./syntax { ExprId, Program }

// A line still ends once it's wrapped, or it would be joined to a next line that's held. If the
// expression has been wrapped, this returns what its text may end with.
pub fn endings_before_wrapping(program: Program, graph: Flow, id: ExprId) -> List<ExprId> {
  match id.kind {
    :choice(_, _, _) if has_translation(program, graph, id) => program.branches(id)
    :call(_, arguments) if graph.is_translation(id) and arguments.size > 0 => {
      ends_with_insert = arguments[0].kind is :string(text) and text.ends_with("}")
      [arguments[if ends_with_insert { arguments.size - 1 } else { 0 }]]
    }
    else => []
  }
}

fn has_translation(program: Program, graph: Flow, id: ExprId) -> Bool {
  program.has(id, inner => graph.is_translation(inner))
}

pub type SecondRun { analysis: read Analysis, stuck_reads: Set<ExprId> }

pub fn SecondRun.new(analysis: Analysis, copies: Copies, translator: Str) -> SecondRun {
  from analysis

  SecondRun { analysis, stuck_reads: stuck_reads(analysis, copies, translator) }
}

// Whether the literal is a reason to make a message.
pub fn SecondRun.has_new_words(self, literal: Literal) -> Bool {
  pieces.has_words(literal.text) and not (literal.read_at is some(id) and @stuck_reads.has(id))
}

// A fragment that can't be wrapped stays a fragment. So an earlier run may have left `m += P;`
// beside a line that it wrapped, and P is then no reason to join the two. Returns such reads.
fn stuck_reads(analysis: Analysis, copies: Copies, translator: Str) -> Set<ExprId> {
  if copies.is_empty() { return Set() }
  program = analysis.program
  var reads = List<ExprId>()
  for run in analysis.runs {
    if run.flat_map(step => step.code()).any(id => has_translation(program, analysis.graph, id)) {
      added = run.map(step => program.without_parentheses(step.value))
      reads.extend(added.filter(id => copies.has(id)))
    }
  }

  if reads.is_empty() { return Set() }
  blocked = obstacles.find(program, analysis.graph, translator, reads.map(id => copies[id]))
  var stuck = Set<ExprId>()
  for index, id in reads {
    if blocked[index] is not none { stuck.add(id) }
  }

  stuck
}

// A branch that's never taken is left out. If it compares a string, say, a second run would find
// that string free, and wrap it. Returns the wholes of such splits.
pub fn SecondRun.dropping_a_use(self, chosen: [read Split]) -> List<ExprId> {
  dropping = chosen.filter(split => not split.lost.is_empty())
  if dropping.is_empty() { return [] }

  words = @analysis.program.ids().filter(id => id.kind is :string(text) and pieces.has_words(text))
  has_words = @analysis.graph.reached_from(words.map(node))
  dropping
    .filter(split => split.lost.any(code => @analysis.program.has(code, id => {
      has_words[node(id)]
        or id.kind is :function(_) | :assign(_, _, _)
        or code_strings.runner_of(@analysis.program, id) is some(:eval)
        or code_strings.run_by(@analysis.program, id) is not none
    })))
    .map(split => split.site.whole)
}

// If a message isn't split, the branches that are held by their own words stay as they were, next
// to new translation calls. A second run mustn't take those for a message that it can split. So
// this returns the wholes of the splits beside such a call whose words are all held if they aren't
// split.
pub fn SecondRun.leftovers(
  self,
  chosen: [read Split],
  holds_if_unsplit: fn([ExprId]) -> Holds,
) -> List<ExprId> {
  suspects = @beside_a_translation(chosen)
  if suspects.is_empty() { return [] }

  held = holds_if_unsplit(suspects.map(split => split.site.whole))
  suspects
    .filter(
      split => not split.has_literal(next => held.on(next.id) is none and @has_new_words(next))
    )
    .map(split => split.site.whole)
}

fn SecondRun.beside_a_translation(self, chosen: [read Split]) -> List<read Split> {
  graph = @analysis.graph
  if graph.translations.is_empty() { return [] }

  translated = graph.reached_from(graph.translations.keys().map(node))
  glued = graph.edges.filter(edge => edge.kind is :glued and translated[edge.to])
  glued_at = graph.nearest(glued.map(edge => edge.to), along: flow.direct)
  chosen.filter(split => {
    split.has_literal(literal => glued_at[node(literal.read_at else literal.id)] is not none)
      or split.repeats(@analysis.program, id => graph.is_translation(id))
  })
}
