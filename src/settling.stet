// Settles which text is copied, which messages are split and what's held, since each depends on the
// others. A fragment that's held leaves a placeholder in its messages, and a message that isn't
// split has its branches held one by one. So this works in rounds, until one changes nothing.
import ./analysis { Analysis }
import ./candidates { Candidate }
import ./copying { Copies }
import ./flow { Use, node }
import ./holds { Holds }
import ./pieces
import ./second_run { SecondRun }
import ./spelled { Spelled }
import ./splits { Refusal, Split, Unsplit }
import ./syntax { ExprId }

pub data Messages { all: List<Candidate>, unsplit: List<Unsplit> }

// What's the same in every round.
type Rounds {
  analysis: read Analysis,
  spelled: read Spelled,
  second_run: SecondRun,
  compared: Map<Text, Use>,
  shown: List<Bool>,
}

// What a round leaves for the next. Copies are only dropped, and refusals and holds only added.
type State { copies: Copies, refused: Refusals = Map(), held: Holds }

// The reasons that only show once it's known what's held, by the message's whole.
type Refusals = Map<ExprId, Refusal>

pub fn settle(
  analysis: Analysis,
  copies: Copies,
  spelled: Spelled,
  translator: Str,
) -> (Messages, Holds) {
  claim result.1.covers_uses(analysis.graph)

  graph = analysis.graph
  rounds = Rounds {
    analysis,
    spelled,
    second_run: SecondRun(analysis, copies, translator),
    compared: holds.compared_texts(graph, spelled.all()),
    shown: graph.shown_without(Set()),
  }

  var state = State { copies: copy copies, held: holds.find(graph, spelled.plain) }
  state.copies.retain((_, literal) => copying.is_fragment(analysis.program.text_of(literal)))
  _ = state.drop_held_copies()
  loop {
    found = rounds.next(edit state) else continue
    refusals = rounds.refusals(found.all, state)
    if refusals.is_empty() { return (found, take state.held) }
    for whole, refusal in refusals { state.refused[whole] = refusal }
  }
}

// Returns whether there were any.
fn State.drop_held_copies(edit self) -> Bool {
  before = @copies.size
  @copies.retain((_, literal) => @held.on(literal) is none)
  @copies.size < before
}

// Finds the messages, and holds those that their words hold. Returns none if that holds a fragment
// which was to be copied, since the messages then have to be found again.
fn Rounds.next(self, edit state: State) -> Messages? {
  proved require state.held.by_node.size == @analysis.graph.node_count
  claim state.held.includes(old state.held)

  graph = @analysis.graph
  (chosen, unsplit) = @shown_splits(state)

  // The pieces of a message that isn't split come first, as they will in a second run. If one holds
  // a fragment, another message may no longer be split, and its outcomes must then hold nothing.
  if not unsplit.is_empty() and not chosen.is_empty() and not state.copies.is_empty() {
    others = @spelled.outside(splits.absorbed_by(chosen))
    state.held.add_namesakes(graph, others, sources: others)
    if state.drop_held_copies() { return none }
  }

  @hold_namesakes(chosen, edit state.held)
  var all = candidates.find(@analysis, state.copies, chosen)
  all.retain(candidate => candidate.has_literal(literal => pieces.has_words(literal.text)))
  state.held.add_labels(graph, @shown, candidates.to_translate(all), @compared)
  if state.drop_held_copies() { return none }

  all.retain(candidate => candidate.has_literal(literal => @second_run.has_new_words(literal)))
  Messages { all, unsplit }
}

// Sorts the shown messages that have choices into those that are split and those that aren't.
fn Rounds.shown_splits(self, state: State) -> (List<Split>, List<Unsplit>) {
  var chosen = List<Split>(), unsplit = List<Unsplit>()
  attempts = splits.find(@analysis, state.copies)
  for attempt in take attempts {
    whole = attempt.split.site.whole
    if not @shown[node(whole)] { continue }
    match state.refused.get(whole) else attempt.refusal {
      some(refusal) => unsplit.push(Unsplit { outline: attempt.outline, refusal })
      none => chosen.push(attempt.split)
    }
  }

  (chosen, unsplit)
}

// `holds.find` has already done this for the texts that have no choices.
fn Rounds.hold_namesakes(self, chosen: [Split], edit held: Holds) {
  proved require held.by_node.size == @analysis.graph.node_count
  claim held.includes(old held)

  if @spelled.splits.is_empty() and chosen.is_empty() { return }
  taken = splits.absorbed_by(chosen)
  spelled_outcomes = splits.to_translate(@spelled.splits)
  outcomes =
    spelled_outcomes.filter(outcome => outcome.is_among(taken)) + splits.to_translate(chosen)
  everyone = @spelled.outside(taken) + outcomes
  held.add_namesakes(@analysis.graph, everyone, sources: everyone)

  // An outcome is also held by the same choice in a text that isn't split, such as a compared one.
  held.add_namesakes(@analysis.graph, outcomes, sources: spelled_outcomes)
}

// Looks over the messages that are about to be split, and returns those that mustn't be.
fn Rounds.refusals(self, all: [Candidate], state: State) -> Refusals {
  proved require state.held.by_node.size == @analysis.graph.node_count

  var wholes = Set<ExprId>(), chosen = List<read Split>()
  for candidate in all {
    whole = candidate.site().whole
    if not @shown[node(whole)] or state.held.on_candidate(candidate) is not none { continue }
    wholes.add(whole)
    if candidate is :split(split) { chosen.push(split) }
  }

  var found = Refusals()
  if chosen.is_empty() { return found }
  for split in chosen {
    if split.repeats(@analysis.program, id => wholes.has(id)) {
      found[split.site.whole] = :repeats_message
    }
  }

  for whole in @second_run.dropping_a_use(chosen) { found[whole] = :drops_code }

  // Which are leftovers depends on what's held, so that waits until nothing else is refused.
  if not found.is_empty() { return found }
  leftovers = @second_run.leftovers(chosen, suspects => @holds_if_unsplit(suspects, state))
  Map.of(leftovers, whole => (whole, Refusal.leftover))
}

// Tries refusing some splits, on a copy of the state.
fn Rounds.holds_if_unsplit(self, wholes: [ExprId], state: State) -> Holds {
  proved require state.held.by_node.size == @analysis.graph.node_count

  var trial = copy state
  for whole in wholes { trial.refused[whole] = :leftover }
  loop {
    if @next(edit trial) is not none { return take trial.held }
  }
}
