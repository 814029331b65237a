// Finds the values that must keep their exact text, and so are held back from translation.
import ./flow { EdgeKind, Flow, Use, UseKind, node }
import ./sentences { Sentence }
import ./syntax { ExprId }
import ./variables { Node }

// With `is_by_text`, it's another string with the same text that has this use.
pub data Hold { use: Use, is_by_text: Bool = false }

pub type Holds { pub readonly by_node: List<Hold?> }

pub fn Holds.on(self, id: ExprId) -> Hold? { @by_node[node(id)] }

// Why a use holds a string. Where there are several reasons, the first of these is reported.
type Danger = examined | out_of_sight | handed_over | translated

table danger(kind: UseKind, is_handover: Bool) -> Danger {
  :compared or :key or :inspected or :computed or :returned | _ => :examined
  :stored or :passed | false                                    => :out_of_sight
  :stored or :passed | true                                     => :handed_over
  :translated        | _                                        => :translated
}

pub fn find(graph: Flow, all: [Sentence]) -> Holds {
  claim result.is_closed(graph)
  claim every use in graph.uses { result.has(node(use.value)) }

  var holds = Holds { by_node: List.filled<Hold?>(graph.node_count, none) }
  holds.add_uses(graph, :examined, along: [:copied, :glued, :contained, :relayed])
  holds.add_uses(graph, :out_of_sight, along: [:copied, :glued, :contained, :relayed])

  // A listed function is expected to hand its argument over to the toolkit.
  holds.add_uses(graph, :handed_over, along: [:copied, :glued, :contained])
  holds.spread(graph, holds.namesakes(all), along: [:copied, :glued, :contained])

  // This comes last, since a text that's already translated in one place can be in another too.
  holds.add_uses(graph, :translated, along: [:copied, :glued, :contained, :relayed])
  holds
}

type Cause { node: Node, hold: Hold }

fn Holds.add_uses(edit self, graph: Flow, wanted: Danger, along: [EdgeKind]) {
  proved require @is_closed(graph), along.has(:copied), along.has(:glued), along.has(:contained)
  claim @is_closed(graph) and @includes(old self)
  claim every use in graph.uses {
    if danger(use.kind, use.is_handover) == wanted { @has(node(use.value)) }
  }

  uses = graph.uses.filter(use => danger(use.kind, use.is_handover) == wanted)
  @spread(graph, uses.map(use => Cause { node: node(use.value), hold: Hold { use } }), along)
}

// Holds each cause, and all that flows into it.
fn Holds.spread(edit self, graph: Flow, causes: [Cause], along: [EdgeKind]) {
  proved require @is_closed(graph), along.has(:copied), along.has(:glued), along.has(:contained)
  claim @is_closed(graph) and @includes(old self)
  claim every cause in causes { @has(cause.node) }

  nearest = graph.nearest(causes.map(cause => cause.node), along)
  @by_node = List.filled_by(
    @by_node.size,
    at => @by_node[at] else nearest[at].map(index => causes[index].hold),
  )
}

// Text that's given to the toolkit can come back from it, as a clicked button's label does. So a
// sentence is held if it shares a text with one that is.
fn Holds.namesakes(self, all: [Sentence]) -> List<Cause> {
  var held_texts = Map<Text, Use>()
  for sentence in all {
    hold = @on(sentence.whole) else continue
    for text in texts(sentence) { _ = held_texts.get_or_insert(text, hold.use) }
  }

  var causes = List<Cause>()
  for sentence in all {
    for text in texts(sentence) {
      use = held_texts.get(text) else continue
      causes.push(Cause { node: node(sentence.whole), hold: Hold { use, is_by_text: true } })
    }
  }

  causes
}

// Returns the words of each of the sentence's own literals, and of neighboring literals together.
fn texts(sentence: Sentence) -> List<Text> {
  var found =
    sentence.literals.filter(literal => literal.read_at is none).map(literal => literal.text)
  for neighbors in sentence.parts.split_where(part => part is :insert(_)) {
    if neighbors.size < 2 { continue }
    found.push(
      neighbors.filter_map(part => if part is :text(text) { some(text) } else { none }).join("")
    )
  }

  found.filter(text => sentences.has_words(text))
}

pub spec fn Holds.has(self, at: Int) -> Bool {
  0 <= at < @by_node.size and @by_node[at] is not none
}

// Whatever becomes part of a held value is held too.
pub spec fn Holds.is_closed(self, graph: Flow) -> Bool {
  @by_node.size == graph.node_count and every edge in graph.edges {
    if edge.kind is :copied | :glued | :contained and @has(edge.to) { @has(edge.from) }
  }
}

spec fn Holds.includes(self, other: Holds) -> Bool {
  every at in 0..other.by_node.size {
    if other.has(at) { @has(at) }
  }
}
