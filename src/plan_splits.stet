// Decides which of the messages that could be split are.
part of plan

// The reasons that only show once it's known what's held, by the message's whole.
type Refusals = Map<ExprId, Refusal>

fn Planner.shown_splits(self, copies: Copies, refused: Refusals) -> (List<Split>, List<Unsplit>) {
  var chosen = List<Split>(), unsplit = List<Unsplit>()
  attempts = splits.find(@analysis, copies)
  for attempt in take attempts {
    whole = attempt.split.site.whole
    if not @shown[node(whole)] { continue }
    match refused.get(whole) else attempt.refusal {
      some(refusal) => unsplit.push(Unsplit { outline: attempt.outline, refusal })
      none => chosen.push(attempt.split)
    }
  }

  (chosen, unsplit)
}

// Looks over the messages that are about to be split, and returns whether any mustn't be.
fn Planner.refuse_more(
  self,
  all: [Candidate],
  held: Holds,
  copies: Copies,
  edit refused: Refusals,
) -> Bool {
  proved require held.by_node.size == @graph.node_count

  var wholes = Set<ExprId>(), chosen = List<read Split>()
  for candidate in all {
    whole = candidate.site().whole
    if not @shown[node(whole)] or held.on_candidate(candidate) is not none { continue }
    wholes.add(whole)
    if candidate is :split(split) { chosen.push(split) }
  }

  if chosen.is_empty() { return false }

  before = refused.size
  for split in chosen {
    if split.repeats(@analysis.program, id => wholes.has(id)) {
      refused[split.site.whole] = :repeats_message
    }
  }

  for whole in @dropping_a_use(chosen) { refused[whole] = :drops_code }
  if refused.size > before { return true }

  for whole in @leftovers(chosen, held, copies, refused) { refused[whole] = :leftover }

  refused.size > before
}

// A branch that's never taken is left out. If it compares a string, say, a second run would find
// that string free, and wrap it.
fn Planner.dropping_a_use(self, chosen: [read Split]) -> List<ExprId> {
  dropping = chosen.filter(split => not split.lost.is_empty())
  if dropping.is_empty() { return [] }

  has_words = @reached_from(id => id.kind is :string(text) and pieces.has_words(text))
  dropping
    .filter(split => {
      split.lost.any(code => @analysis.program.has(code, id => {
        has_words[node(id)]
          or id.kind is :function(_) | :assign(_, _, _)
          or code_strings.runner_of(@analysis.program, id) is some(:eval)
          or code_strings.run_by(@analysis.program, id) is not none
      }))
    })
    .map(split => split.site.whole)
}

// If a message isn't split, the branches that are held by their own words stay as they were, next
// to new translation calls. A second run mustn't take those for a message that it can split.
fn Planner.leftovers(
  self,
  chosen: [read Split],
  held: Holds,
  copies: Copies,
  refused: Refusals,
) -> List<ExprId> {
  proved require held.by_node.size == @graph.node_count

  translated = @reached_from(id => @graph.is_translation(id))
  if not translated.has(true) { return [] }
  glued = @graph.edges.filter(edge => edge.kind is :glued and translated[edge.to])
  glued_at = @graph.nearest(glued.map(edge => edge.to), along: flow.direct)
  suspects = chosen.filter(split => {
    split.has_literal(piece => glued_at[node(piece.read_at else piece.id)] is not none)
      or split.repeats(@analysis.program, id => @graph.is_translation(id))
  })

  if suspects.is_empty() { return [] }
  var if_unsplit = copy held, without = copy refused, still_copied = copy copies
  for split in suspects { without[split.site.whole] = :leftover }
  _ = @settle(edit still_copied, without, edit if_unsplit)
  suspects
    .filter(
      split => not split.has_literal(
        piece => if_unsplit.on(piece.id) is none and @has_new_words(piece)
      )
    )
    .map(split => split.site.whole)
}

// For each node, returns whether the value of a wanted expression may get into it.
fn Planner.reached_from(self, is_wanted: fn(ExprId) -> Bool) -> List<Bool> {
  sources = @analysis.program.ids().filter(is_wanted).map(node)
  if sources.is_empty() { return List.filled(@graph.node_count, false) }
  backward = @graph.edges.map(edge => Edge { ..edge, from: edge.to, to: edge.from })
  Flow { ..@graph, edges: backward }.nearest(sources, along: flow.direct_or_relayed)
    .map(source => source is not none)
}
