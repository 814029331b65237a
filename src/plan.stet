// Decides which sentences to wrap, and what to tell a person about.
import ./flow { Edge, Flow, node }
import ./functions { Functions }
import ./holds { Hold, Holds }
import ./sentences { Sentence }
import ./syntax { ExprId, Program, ScopeId }
import ./values
import ./variables { Node }

pub data Plan { to_wrap: List<Sentence> = [], findings: List<Finding> = [] }
pub data Finding { sentence: Sentence, remark: Remark }

pub type Remark =
  | held(Hold)
  | translator_hidden  // its name means something else there

pub fn make(program: Program, functions: Functions, graph: Flow) -> Plan {
  // No wrapped string can get to a comparison, a key or any other use, however long the way.
  claim every sentence in result.to_wrap {
    every literal in sentence.literals { never_reaches_a_use(graph, node(literal)) }
  }

  all = sentences.find(program, graph, values.infer(program, functions, graph))
  held = holds.find(graph, all)
  shown = graph.nearest(graph.displayed, along: [:copied, :glued, :contained, :derived])
  is_reassigned = is_global_variable(program, functions.translator)

  var plan = Plan {}
  for sentence in all {
    invariant every wrapped in plan.to_wrap {
      every literal in wrapped.literals { never_reaches_a_use(graph, node(literal)) }
    }

    if not sentence.has_words() or shown[node(sentence.whole)] is none { continue }
    if first_hold(held, sentence) is some(hold) {
      plan.findings.push(Finding { sentence, remark: :held(hold) })
    } else if is_reassigned or is_local(program, functions.translator, sentence.whole.scope) {
      plan.findings.push(Finding { sentence, remark: :translator_hidden })
    } else {
      prove every literal in sentence.literals { never_reaches_a_use(graph, node(literal)) } by {
        free_values_reach_no_use(held, graph, node(literal))
      }

      plan.to_wrap.push(sentence)
    }
  }

  plan
}

fn first_hold(held: Holds, sentence: Sentence) -> Hold? {
  claim (result is none) == every literal in sentence.literals { not held.has(node(literal)) }

  held.on(try sentence.literals.first_where(literal => held.on(literal) is not none))
}

// Old code may well have a `tr` that's a table's row.
fn is_local(program: Program, translator: Str, scope: ScopeId) -> Bool {
  program.resolve(translator.cut('.').0, scope).scope != syntax.global_scope
}

fn is_global_variable(program: Program, name: Str) -> Bool {
  global = syntax.Variable { scope: syntax.global_scope, name }
  is_assigned = program.exprs.any(expr => {
    expr.kind is :assign(_, target, value)
      and value.kind is not :function(_)
      and program.variable(target) == global
  })

  is_assigned or program.blocks.any(block => block.statements.any(statement => {
    statement is :for_each(target, _, _) and program.variable(target) == global
  }))
}

spec fn never_reaches_a_use(graph: Flow, from: Node) -> Bool {
  every path: List<Edge> {
    every use in graph.uses { not leads(graph, path, from, node(use.value)) }
  }
}

// Whether the value at `from` becomes all or part of the one at `to`, by way of these edges.
spec fn leads(graph: Flow, path: [Edge], from: Node, to: Node) -> Bool {
  first = path.first() else return from == to
  graph.edges.has(first)
    and first.kind is :copied | :glued | :contained
    and first.from == from
    and leads(graph, path[1..], first.to, to)
}

proof fn holds_spread_along(held: Holds, graph: Flow, path: [Edge], from: Node, to: Node) {
  require held.is_closed(graph)
  claim if leads(graph, path, from, to) and held.has(to) { held.has(from) }

  if path.first() is some(first) { holds_spread_along(held, graph, path[1..], first.to, to) }
}

proof fn free_values_reach_no_use(held: Holds, graph: Flow, from: Node) {
  require held.is_closed(graph), not held.has(from)
  require every use in graph.uses { held.has(node(use.value)) }
  claim never_reaches_a_use(graph, from)

  prove every path: List<Edge> {
    every use in graph.uses { not leads(graph, path, from, node(use.value)) }
  } by {
    holds_spread_along(held, graph, path, from, node(use.value))
  }
}
