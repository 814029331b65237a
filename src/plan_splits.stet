// Decides which of the messages that could be split are.
part of plan

// All the text that's certain to be put together, first with no message split, and then as the
// outcomes of each that has choices, shown or not.
type Spelled { plain: List<Sentence>, outcomes: List<Sentence>, in_choices: Set<ExprId> }

fn spell_out(program: Program, graph: Flow, known: Values, constants: Constants) -> Spelled {
  splits = sentences.find_splits(program, graph, known, constants)
  Spelled {
    plain: sentences.find(program, graph, known, constants),
    outcomes: splits.flat_map(sentence => sentence.to_translate()),
    in_choices: sentences.absorbed_by(splits),
  }
}

// Returns the sentences, with outcomes in place of those that these splits take up.
fn Spelled.with_outcomes(self, splits: [Sentence]) -> List<Sentence> {
  taken = sentences.absorbed_by(splits)
  @plain.filter(sentence => not sentence.is_among(taken))
    + @outcomes.filter(outcome => outcome.is_among(taken))
    + splits.flat_map(sentence => sentence.to_translate())
}

// The reasons that only show once it's known what's held, by the message's whole.
type Refusals = Map<ExprId, Refusal>

fn Planner.shown_splits(self, constants: Constants, refused: Refusals) -> List<Sentence> {
  var splits = sentences.find_splits(@program, @graph, @known, constants)
  splits.retain(sentence => @shown[node(sentence.whole)])
  for edit sentence in splits {
    if refused.get(sentence.whole) is some(refusal) and edit sentence.split is some(split) {
      split.refusal = refusal
    }
  }

  splits
}

// Looks over the messages that are about to be split, and returns whether any mustn't be.
fn Planner.refuse_more(
  self,
  all: [Sentence],
  held: Holds,
  constants: Constants,
  edit refused: Refusals,
) -> Bool {
  proved require held.by_node.size == @graph.node_count

  free = all.filter(sentence => @shown[node(sentence.whole)] and first_hold(held, sentence) is none)
  splits = free.filter(sentence => sentence.split is not none)
  if splits.is_empty() { return false }

  before = refused.size
  wholes = Set.of(free.map(sentence => sentence.whole))
  for sentence in splits {
    if @repeats(sentence, id => wholes.has(id)) { refused[sentence.whole] = :repeats_message }
  }

  for sentence in @dropping_a_use(splits) { refused[sentence.whole] = :drops_code }
  if refused.size > before { return true }

  for sentence in @leftovers(splits, held, constants, refused) {
    refused[sentence.whole] = :leftover
  }

  refused.size > before
}

fn Planner.repeats(self, sentence: Sentence, is_wanted: fn(ExprId) -> Bool) -> Bool {
  sentence.split is some(split) and split.repeated.any(code => @program.has(code, is_wanted))
}

// A branch that's never taken is left out. If it compares a string, say, a second run would find
// that string free, and wrap it.
fn Planner.dropping_a_use(self, splits: [Sentence]) -> List<Sentence> {
  dropping = splits.filter(sentence => sentence.split is some(split) and not split.lost.is_empty())
  if dropping.is_empty() { return [] }

  has_words = @reached_from(id => id.kind is :string(text) and sentences.has_words(text))
  dropping.filter(sentence => {
    sentence.split is some(split) and split.lost.any(code => @program.has(code, id => {
      has_words[node(id)] or id.kind is :function(_) | :assign(_, _, _) or @program.is_eval(id)
    }))
  })
}

// If a message isn't split, the branches that are held by their own words stay as they were, next
// to new translation calls. A second run mustn't take those for a message that it can split.
fn Planner.leftovers(
  self,
  splits: [Sentence],
  held: Holds,
  constants: Constants,
  refused: Refusals,
) -> List<Sentence> {
  proved require held.by_node.size == @graph.node_count

  translated = @reached_from(id => @known.is_translation(@program, id))
  glued = @graph.edges.filter(edge => edge.kind is :glued and translated[edge.to])
  glued_at = @graph.nearest(glued.map(edge => edge.to), along: flow.direct)
  suspects = splits.filter(sentence => {
    sentence.literals.any(piece => glued_at[node(piece.id)] is not none)
      or @repeats(sentence, id => @known.is_translation(@program, id))
  })

  if suspects.is_empty() { return [] }
  var if_unsplit = copy held, without = copy refused
  for sentence in suspects { without[sentence.whole] = :leftover }
  _ = @messages(constants, without, edit if_unsplit)
  suspects.filter(sentence => {
    sentence.literals.all(
      piece => if_unsplit.on(piece.id) is not none or not sentences.has_words(piece.text)
    )
  })
}

// For each node, returns whether the value of a wanted expression may get into it.
fn Planner.reached_from(self, is_wanted: fn(ExprId) -> Bool) -> List<Bool> {
  sources = List.filled_by(@program.exprs.size, index => ExprId(index)).filter(is_wanted).map(node)
  backward = @graph.edges.map(edge => Edge { ..edge, from: edge.to, to: edge.from })
  Flow { ..@graph, edges: backward }.nearest(sources, along: flow.direct_or_relayed)
    .map(source => source is not none)
}
