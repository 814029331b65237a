// Decides which of the messages that could be split are.
part of plan

// All the text that's certain to be put together, shown or not. `pieces` are the sentences that
// the messages with choices have if they aren't split.
type Spelled { plain: List<Sentence>, pieces: List<Sentence>, splits: List<Sentence> }

fn spell_out(analysis: Analysis, copies: Copies) -> Spelled {
  splits = sentences.find_splits(analysis, copies)
  taken = sentences.absorbed_by(splits)
  var plain = sentences.find(analysis, copies)
  pieces = plain.filter(sentence => sentence.is_among(taken))
  plain.retain(sentence => not sentence.is_among(taken))
  Spelled { plain, pieces, splits }
}

fn Spelled.all(self) -> List<read Sentence> {
  sentences.to_translate(@plain) + sentences.to_translate(@pieces) + sentences.to_translate(@splits)
}

// Returns the sentences that aren't replaced by splits which take up these expressions.
fn Spelled.outside(self, taken: Set<ExprId>) -> List<read Sentence> {
  sentences.to_translate(@plain)
    + sentences.to_translate(@pieces).filter(piece => not piece.is_among(taken))
}

// The reasons that only show once it's known what's held, by the message's whole.
type Refusals = Map<ExprId, Refusal>

fn Planner.shown_splits(self, copies: Copies, refused: Refusals) -> List<Sentence> {
  var splits = sentences.find_splits(@analysis, copies)
  splits.retain(sentence => @shown[node(sentence.site.whole)])
  for edit sentence in splits {
    if refused.get(sentence.site.whole) is some(refusal) and edit sentence.split is some(split) {
      split.refusal = refusal
    }
  }

  splits
}

// Looks over the messages that are about to be split, and returns whether any mustn't be.
fn Planner.refuse_more(
  self,
  all: [Sentence],
  held: Holds,
  copies: Copies,
  edit refused: Refusals,
) -> Bool {
  proved require held.by_node.size == @graph.node_count

  var wholes = Set<ExprId>(), splits = List<read Sentence>()
  for sentence in all {
    if not @shown[node(sentence.site.whole)] or first_hold(held, sentence) is not none { continue }
    wholes.add(sentence.site.whole)
    if sentence.split is not none { splits.push(sentence) }
  }

  if splits.is_empty() { return false }

  before = refused.size
  for sentence in splits {
    if @repeats(sentence, id => wholes.has(id)) { refused[sentence.site.whole] = :repeats_message }
  }

  for whole in @dropping_a_use(splits) { refused[whole] = :drops_code }
  if refused.size > before { return true }

  for whole in @leftovers(splits, held, copies, refused) { refused[whole] = :leftover }

  refused.size > before
}

fn Planner.repeats(self, sentence: Sentence, is_wanted: fn(ExprId) -> Bool) -> Bool {
  sentence.split is some(split)
    and split.repeated.any(code => @analysis.program.has(code, is_wanted))
}

// A branch that's never taken is left out. If it compares a string, say, a second run would find
// that string free, and wrap it.
fn Planner.dropping_a_use(self, splits: [read Sentence]) -> List<ExprId> {
  dropping = splits.filter(sentence => sentence.split is some(split) and not split.lost.is_empty())
  if dropping.is_empty() { return [] }

  has_words = @reached_from(id => id.kind is :string(text) and pieces.has_words(text))
  dropping
    .filter(sentence => {
      sentence.split is some(split) and split.lost.any(code => @analysis.program.has(code, id => {
        has_words[node(id)]
          or id.kind is :function(_) | :assign(_, _, _)
          or code_strings.runner_of(@analysis.program, id) is some(:eval)
          or code_strings.run_by(@analysis.program, id) is not none
      }))
    })
    .map(sentence => sentence.site.whole)
}

// If a message isn't split, the branches that are held by their own words stay as they were, next
// to new translation calls. A second run mustn't take those for a message that it can split.
fn Planner.leftovers(
  self,
  splits: [read Sentence],
  held: Holds,
  copies: Copies,
  refused: Refusals,
) -> List<ExprId> {
  proved require held.by_node.size == @graph.node_count

  translated = @reached_from(id => @graph.is_translation(id))
  if not translated.has(true) { return [] }
  glued = @graph.edges.filter(edge => edge.kind is :glued and translated[edge.to])
  glued_at = @graph.nearest(glued.map(edge => edge.to), along: flow.direct)
  suspects = splits.filter(sentence => {
    sentence.literals.any(piece => glued_at[node(piece.read_at else piece.id)] is not none)
      or @repeats(sentence, id => @graph.is_translation(id))
  })

  if suspects.is_empty() { return [] }
  var if_unsplit = copy held, without = copy refused, still_copied = copy copies
  for sentence in suspects { without[sentence.site.whole] = :leftover }
  _ = @settle(edit still_copied, without, edit if_unsplit)
  suspects
    .filter(sentence => {
      sentence.literals.all(
        piece => if_unsplit.on(piece.id) is not none or not @has_new_words(piece)
      )
    })
    .map(sentence => sentence.site.whole)
}

// For each node, returns whether the value of a wanted expression may get into it.
fn Planner.reached_from(self, is_wanted: fn(ExprId) -> Bool) -> List<Bool> {
  sources = @analysis.program.ids().filter(is_wanted).map(node)
  if sources.is_empty() { return List.filled(@graph.node_count, false) }
  backward = @graph.edges.map(edge => Edge { ..edge, from: edge.to, to: edge.from })
  Flow { ..@graph, edges: backward }.nearest(sources, along: flow.direct_or_relayed)
    .map(source => source is not none)
}
