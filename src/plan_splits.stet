// Decides which of the messages that could be split are.
part of plan

// The reasons that only show once it's known what's held, by the message's whole.
type Refusals = Map<ExprId, Refusal>

fn Planner.shown_splits(self, copies: Copies, refused: Refusals) -> (List<Split>, List<Unsplit>) {
  var chosen = List<Split>(), unsplit = List<Unsplit>()
  attempts = splits.find(@analysis, copies)
  for attempt in take attempts {
    whole = attempt.split.site.whole
    if not @shown[node(whole)] { continue }
    match refused.get(whole) else attempt.refusal {
      some(refusal) => unsplit.push(Unsplit { outline: attempt.outline, refusal })
      none => chosen.push(attempt.split)
    }
  }

  (chosen, unsplit)
}

// Looks over the messages that are about to be split, and returns whether any mustn't be.
fn Planner.refuse_more(
  self,
  all: [Candidate],
  held: Holds,
  copies: Copies,
  edit refused: Refusals,
) -> Bool {
  proved require held.by_node.size == @graph.node_count

  var wholes = Set<ExprId>(), chosen = List<read Split>()
  for candidate in all {
    whole = candidate.site().whole
    if not @shown[node(whole)] or held.on_candidate(candidate) is not none { continue }
    wholes.add(whole)
    if candidate is :split(split) { chosen.push(split) }
  }

  if chosen.is_empty() { return false }

  before = refused.size
  for split in chosen {
    if split.repeats(@analysis.program, id => wholes.has(id)) {
      refused[split.site.whole] = :repeats_message
    }
  }

  for whole in @second_run.dropping_a_use(chosen) { refused[whole] = :drops_code }
  if refused.size > before { return true }

  leftovers = @second_run.leftovers(chosen, suspects => {
    var if_unsplit = copy held, without = copy refused, still_copied = copy copies
    for whole in suspects { without[whole] = :leftover }
    _ = @settle(edit still_copied, without, edit if_unsplit)
    if_unsplit
  })

  for whole in leftovers { refused[whole] = :leftover }
  refused.size > before
}
