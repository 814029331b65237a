// Decides which messages to wrap, and what to tell a person about.
import ./analysis { Analysis }
import ./candidates { Candidate }
import ./copying { Copies }
import ./flow { Edge, Flow, node }
import ./holds { Hold, Holds }
import ./obstacles { Obstacle }
import ./phrases
import ./pieces { Literal }
import ./settling { Messages }
import ./spelled { Spelled }
import ./splits { Unsplit }
import ./syntax { Program }
import ./variables { Node }

pub data Plan {
  to_wrap: List<Candidate> = [],
  left: List<(Candidate, Reason)> = [],
  unsplit: List<Unsplit>,
  too_early: Copies,  // the reads of phrases that would be copied if they came later
}

// Why a message is left for a person.
pub type Reason = held(Hold) | blocked(Obstacle)

pub fn make(program: Program, graph: Flow, translator: Str) -> Plan {
  // No wrapped string can get to a comparison, a key or any other use, however long the way.
  claim every candidate in result.to_wrap {
    every literal: Literal {
      if candidate.includes(literal) { never_reaches_a_use(graph, node(literal.id)) }
    }
  }

  // What the sources say, whatever is wrapped in the end.
  analysis = Analysis(program, graph)
  phrase_reads = phrases.find(program, graph)
  copies = copying.find(analysis, phrase_reads.copies)
  spelled = Spelled(analysis, copies, phrase_reads.copies)

  // The messages, and what stands in the way of each.
  (Messages { all, unsplit }, held) = settling.settle(analysis, copies, spelled, translator)
  reasons = reasons_to_leave(program, graph, translator, all, held)
  shown = shown_once_wrapped(graph, all, reasons)

  // Each message that's still shown is wrapped, or left for a person.
  var plan = Plan { unsplit, too_early: phrase_reads.too_early }
  plan.too_early.retain((_, literal) => held.on(literal) is none)
  for index, candidate in all {
    if not shown[node(candidate.site().whole)] { continue }
    match reasons[index] {
      some(reason) => plan.left.push((candidate, reason))
      none => plan.to_wrap.push(candidate)
    }
  }

  plan
}

fn reasons_to_leave(
  program: Program,
  graph: Flow,
  translator: Str,
  all: [Candidate],
  held: Holds,
) -> List<Reason?> {
  claim result.size == all.size
  claim every index, candidate in all {
    if result[index] is none { held.spares(candidate) }
  }

  blocked = obstacles.find(program, graph, translator, all.map(candidate => candidate.site().whole))
  List.filled_by(all.size, index => match held.on_candidate(all[index]) {
    some(hold) => some(Reason.held(hold))
    none => blocked[index].map(obstacle => Reason.blocked(obstacle))
  })
}

// A fragment that's copied into a message no longer gets to the screen through its variable.
fn shown_once_wrapped(graph: Flow, all: [Candidate], reasons: [Reason?]) -> List<Bool> {
  var dropped_reads = Set<Node>()
  for index, candidate in all {
    if reasons[index] is none { dropped_reads.extend(candidate.copied_reads().map(node)) }
  }

  graph.shown_without(dropped_reads)
}

// The one exception is a handover that it only gets to through a function or a field.
spec fn never_reaches_a_use(graph: Flow, from: Node) -> Bool {
  every use in graph.uses {
    every path: List<Edge> {
      to = node(use.value)
      if use.kind is :stored | :passed and use.is_handover {
        not graph.leads(path, [:copied, :glued, :contained], from, to)
      } else {
        not graph.leads(path, [:copied, :glued, :contained, :relayed], from, to)
      }
    }
  }
}
