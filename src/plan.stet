// Decides which sentences to wrap, and what to tell a person about.
import ./flow { Edge, Flow, node }
import ./functions { Functions }
import ./holds { Hold, Holds }
import ./sentences { Sentence }
import ./syntax { ExprId, Program }
import ./values
import ./variables { Node }

pub data Plan { to_wrap: List<Sentence> = [], left: List<(Sentence, Obstacle)> = [] }

pub type Obstacle =
  | held(Hold)
  | translator_hidden  // its name means something else there

pub fn make(program: Program, functions: Functions, graph: Flow) -> Plan {
  // No wrapped string can get to a comparison, a key or any other use, however long the way.
  claim every sentence in result.to_wrap {
    every literal in sentence.literals { never_reaches_a_use(graph, node(literal.id)) }
  }

  known = values.infer(program, functions, graph)
  var constants = sentences.constants(program, known)
  held = holds.find(graph, sentences.find(program, graph, known, constants))
  constants.retain((_, literal) => is_fragment(literal.text) and held.on(literal.id) is none)
  all = sentences.find(program, graph, known, constants).filter(sentence => sentence.has_words())

  // Old code may well have a `tr` that's a table's row.
  is_reassigned = program.reassigned_globals().has(functions.translator)
  is_hidden = all.map(
    sentence => is_reassigned or program.is_local(functions.translator, sentence.whole.scope)
  )

  // A fragment that's copied into a message no longer gets to the screen through its variable.
  var dropped_reads = Set<Node>()
  for index, sentence in all {
    if is_hidden[index] or first_hold(held, sentence) is not none { continue }
    dropped_reads.extend(sentence.literals.filter_map(literal => literal.read_at.map(node)))
  }

  shown = graph.shown_without(dropped_reads)

  var plan = Plan {}
  for index, sentence in all {
    if not shown[node(sentence.whole)] { continue }
    if first_hold(held, sentence) is some(hold) {
      plan.left.push((sentence, :held(hold)))
    } else if is_hidden[index] {
      plan.left.push((sentence, :translator_hidden))
    } else {
      prove every literal in sentence.literals { never_reaches_a_use(graph, node(literal.id)) } by {
        free_values_reach_no_use(held, graph, node(literal.id))
      }

      plan.to_wrap.push(sentence)
    }
  }

  plan
}

// "Could not open " is a piece of a sentence, while "Untitled" is a value to insert in one.
fn is_fragment(text: Str) -> Bool { text.starts_with(" ") or text.ends_with(" ") }

fn first_hold(held: Holds, sentence: Sentence) -> Hold? {
  claim (result is none) == every literal in sentence.literals { not held.has(node(literal.id)) }

  first = try sentence.literals.first_where(literal => held.on(literal.id) is not none)
  held.on(first.id)
}

spec fn never_reaches_a_use(graph: Flow, from: Node) -> Bool {
  every path: List<Edge> {
    every use in graph.uses { not leads(graph, path, from, node(use.value)) }
  }
}

// Whether the value at `from` becomes all or part of the one at `to`, by way of these edges.
spec fn leads(graph: Flow, path: [Edge], from: Node, to: Node) -> Bool {
  first = path.first() else return from == to
  graph.edges.has(first)
    and first.kind is :copied | :glued | :contained
    and first.from == from
    and leads(graph, path[1..], first.to, to)
}

proof fn holds_spread_along(held: Holds, graph: Flow, path: [Edge], from: Node, to: Node) {
  require held.is_closed(graph)
  claim if leads(graph, path, from, to) and held.has(to) { held.has(from) }

  if path.first() is some(first) { holds_spread_along(held, graph, path[1..], first.to, to) }
}

proof fn free_values_reach_no_use(held: Holds, graph: Flow, from: Node) {
  require held.is_closed(graph), not held.has(from)
  require every use in graph.uses { held.has(node(use.value)) }
  claim never_reaches_a_use(graph, from)

  prove every path: List<Edge> {
    every use in graph.uses { not leads(graph, path, from, node(use.value)) }
  } by {
    holds_spread_along(held, graph, path, from, node(use.value))
  }
}
