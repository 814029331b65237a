// Finds what a person may want to look at, though it isn't left for them. report.stet words it.
import ./flow { Flow, node }
import ./plan { Plan }
import ./sentences { Sentence }
import ./splits { Refusal }
import ./syntax { ExprId, Program }

// Those about messages come in the order of the sources.
pub data Notes { on_messages: List<Note>, early_reads: List<EarlyRead> }

pub data Note { sentence: read Sentence, remark: Remark }

pub type Remark =
  | not_split(Refusal)
  | has_copy(origin: ExprId, may_be_unused: Bool)
  | only_a_piece(glued_at: ExprId)

// A phrase that's glued into a shown text, but may not be set yet.
pub data EarlyRead { read_at: ExprId, phrase: ExprId }

pub fn find(program: Program, graph: Flow, decided: Plan) -> Notes {
  shown = graph.shown_without(Set())
  glued_at = still_glued(graph, shown, decided)
  still_shown = Set.of(
    decided.to_wrap.map(candidate => candidate.site().whole)
      + decided.left.map(((candidate, _)) => candidate.site().whole)
  )

  var found = List<Note>()
  for unsplit in decided.unsplit {
    found.push(Note { sentence: unsplit.outline, remark: :not_split(unsplit.refusal) })
  }

  for candidate in decided.to_wrap {
    for sentence in candidate.sentences() {
      for remark in on_copies(sentence, still_shown) { found.push(Note { sentence, remark }) }
      if on_gluing(sentence, glued_at) is some(remark) { found.push(Note { sentence, remark }) }
    }
  }

  found.sort_by(note => note.sentence.site.order(program))
  Notes { on_messages: found, early_reads: early_reads(graph, shown, decided) }
}

fn on_copies(sentence: Sentence, still_shown: Set<ExprId>) -> List<Remark> {
  sentence.literals
    .filter(literal => literal.read_at is not none)
    .map(literal => Remark.has_copy(literal.id, may_be_unused: not still_shown.has(literal.id)))
}

fn on_gluing(sentence: Sentence, glued_at: Map<ExprId, ExprId>) -> Remark? {
  is_whole_line = sentence.parts.last() is some(:text(text)) and text.ends_with("\n")
  if is_whole_line or not sentence.has_words() { return none }
  :only_a_piece(try glued_at.get(sentence.site.whole))
}

// Maps the whole of a message that's wrapped to the nearest place where it's glued into a shown
// text.
fn still_glued(graph: Flow, shown: [Bool], decided: Plan) -> Map<ExprId, ExprId> {
  operands =
    graph.edges.filter(edge => edge.kind is :glued and shown[edge.to]).map(edge => edge.from)

  // A message that gets a copy of a fragment no longer reads its variable.
  replaced = Set.of(decided.to_wrap.flat_map(candidate => candidate.replaced_reads()).map(node))
  nearest = graph.without(replaced).nearest(operands, along: [:copied])
  var found = Map<ExprId, ExprId>()
  for candidate in decided.to_wrap {
    whole = candidate.site().whole
    if nearest[node(whole)] is some(index) { found[whole] = ExprId(operands[index]) }
  }

  found
}

fn early_reads(graph: Flow, shown: [Bool], decided: Plan) -> List<EarlyRead> {
  graph.edges.filter_map(edge => {
    if edge.kind is not :glued or not shown[edge.to] { return none }
    if graph.is_translation(ExprId(edge.to)) { return none }  // It's already wrapped.
    read_at = ExprId(edge.from)
    some(EarlyRead { read_at, phrase: try decided.too_early.get(read_at) })
  })
}
