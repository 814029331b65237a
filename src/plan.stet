// Decides which sentences to wrap, and what to tell a person about.
import ./analysis { Analysis }
import ./candidates { Candidate }
import ./copying { Copies }
import ./flow { Edge, Flow, Use, node }
import ./functions { Functions }
import ./holds { Hold, Holds }
import ./obstacles { Obstacle }
import ./phrases
import ./pieces { Literal }
import ./second_run { SecondRun }
import ./spelled { Spelled }
import ./splits { Refusal, Split, Unsplit }
import ./syntax { ExprId, Program }
import ./variables { Node }

part plan_splits

pub data Plan {
  to_wrap: List<Candidate> = [],
  left: List<(Candidate, Reason)> = [],
  unsplit: List<Unsplit>,
  too_early: Copies,  // the reads of phrases that would be copied if they came later
}

// Why a message is left for a person.
pub type Reason = held(Hold) | blocked(Obstacle)

pub fn make(program: Program, functions: Functions, graph: Flow) -> Plan {
  // No wrapped string can get to a comparison, a key or any other use, however long the way.
  claim every candidate in result.to_wrap {
    every literal: Literal {
      if candidate.includes(literal) { never_reaches_a_use(graph, node(literal.id)) }
    }
  }

  phrase_reads = phrases.find(program, graph)
  (Messages { all, unsplit }, held) =
    messages_and_holds(program, functions, graph, phrase_reads.copies)
  wholes = all.map(candidate => candidate.site().whole)
  blocked = obstacles.find(program, graph, functions.translator, wholes)

  // A fragment that's copied into a message no longer gets to the screen through its variable.
  var dropped_reads = Set<Node>()
  for index, candidate in all {
    if blocked[index] is not none or held.on_candidate(candidate) is not none { continue }
    dropped_reads.extend(candidate.copied_reads().map(node))
  }

  shown = graph.shown_without(dropped_reads)

  var plan = Plan { unsplit, too_early: phrase_reads.too_early }
  plan.too_early.retain((_, literal) => held.on(literal) is none)
  for index, candidate in all {
    if not shown[node(wholes[index])] { continue }
    if held.on_candidate(candidate) is some(hold) {
      plan.left.push((candidate, :held(hold)))
    } else if blocked[index] is some(obstacle) {
      plan.left.push((candidate, :blocked(obstacle)))
    } else {
      plan.to_wrap.push(candidate)
    }
  }

  plan
}

type Messages { all: List<Candidate>, unsplit: List<Unsplit> }

fn messages_and_holds(
  program: Program,
  functions: Functions,
  graph: Flow,
  phrase_copies: Copies,
) -> (Messages, Holds) {
  claim result.1.covers_uses(graph)

  analysis = Analysis(program, graph)
  var copies = copying.find(analysis, phrase_copies)

  spelled = Spelled(analysis, copies, phrase_copies)
  compared = holds.compared_texts(graph, spelled.all())
  second_run = SecondRun(analysis, copies, functions.translator)
  planner = Planner {
    graph,
    analysis,
    spelled,
    compared,
    second_run,
    shown: graph.shown_without(Set()),
  }

  var held = holds.find(graph, spelled.plain)
  var refused = Refusals()

  // A message that turns out not to be split has its branches held one by one.
  loop {
    found = planner.settle(edit copies, refused, edit held)
    if not planner.refuse_more(found.all, held, copies, edit refused) { return (found, held) }
  }
}

type Planner {
  graph: read Flow,
  analysis: read Analysis,
  spelled: read Spelled,
  compared: read Map<Text, Use>,
  second_run: SecondRun,
  shown: List<Bool>,
}

// Holding a label may hold a fragment, which then leaves a placeholder in other messages. So this
// finds the messages again, until `copies` has only fragments that aren't held.
fn Planner.settle(self, edit copies: Copies, refused: Refusals, edit held: Holds) -> Messages {
  proved require held.by_node.size == @graph.node_count
  claim held.includes(old held)

  loop {
    copies.retain(
      (_, literal) => copying.is_fragment(@analysis.program.text_of(literal))
        and held.on(literal) is none
    )

    // The pieces of a message that isn't split come first, as they will in a second run. If one
    // holds a fragment, another message may no longer be split, and its outcomes must then hold
    // nothing.
    (chosen, unsplit) = @shown_splits(copies, refused)
    if not unsplit.is_empty() and not chosen.is_empty() and not copies.is_empty() {
      others = @spelled.outside(splits.absorbed_by(chosen))
      held.add_namesakes(@graph, others, sources: others)
      if holds_any(held, copies) { continue }
    }

    all = @messages(copies, chosen, edit held)
    if not holds_any(held, copies) { return Messages { all, unsplit } }
  }
}

fn holds_any(held: Holds, copies: Copies) -> Bool {
  copies.any((_, literal) => held.on(literal) is not none)
}

// Finds the messages, and holds those that their words hold.
fn Planner.messages(
  self,
  copies: Copies,
  take chosen: List<Split>,
  edit held: Holds,
) -> List<Candidate> {
  proved require held.by_node.size == @graph.node_count
  claim held.includes(old held)

  if not @spelled.splits.is_empty() or not chosen.is_empty() {
    taken = splits.absorbed_by(chosen)
    spelled_outcomes = splits.to_translate(@spelled.splits)
    outcomes =
      spelled_outcomes.filter(outcome => outcome.is_among(taken)) + splits.to_translate(chosen)
    everyone = @spelled.outside(taken) + outcomes
    held.add_namesakes(@graph, everyone, sources: everyone)

    // An outcome is also held by the same choice in a text that isn't split, such as a compared
    // one.
    held.add_namesakes(@graph, outcomes, sources: spelled_outcomes)
  }

  var all = candidates.find(@analysis, copies, chosen)
  all.retain(candidate => candidate.has_literal(literal => pieces.has_words(literal.text)))
  held.add_labels(@graph, @shown, candidates.to_translate(all), @compared)
  all.retain(candidate => candidate.has_literal(literal => @second_run.has_new_words(literal)))
  all
}

// The one exception is a handover that it only gets to through a function or a field.
spec fn never_reaches_a_use(graph: Flow, from: Node) -> Bool {
  every use in graph.uses {
    every path: List<Edge> {
      to = node(use.value)
      if use.kind is :stored | :passed and use.is_handover {
        not graph.leads(path, [:copied, :glued, :contained], from, to)
      } else {
        not graph.leads(path, [:copied, :glued, :contained, :relayed], from, to)
      }
    }
  }
}
