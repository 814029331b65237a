// Finds the values that must keep their exact text, and so are held back from translation.
import ./candidates { Candidate }
import ./flow { Edge, EdgeKind, Flow, Use, UseKind, node }
import ./patterns
import ./sentences { Sentence }
import ./syntax { ExprId }
import ./variables { Node }
import ./pieces { Literal }

// How a held string is tied to the use.
pub table Tie | subject: Str {
  itself      | "is"
  same_text   | "shares its text with a string that's"
  in_label    | "may make up a text that's"
}

pub data Hold { use: Use, tie: Tie = :itself }

pub type Holds { pub readonly by_node: List<Hold?> }

pub fn Holds.on(self, id: ExprId) -> Hold? { @by_node[node(id)] }

// Returns the hold on the message's first literal that has one.
pub fn Holds.on_candidate(self, candidate: Candidate) -> Hold? {
  claim (result is none) == @spares(candidate)

  match candidate {
    :plain(sentence) => @on_sentence(sentence)
    :split(split) => {
      @on_sentence(try split.outcomes.first_where(outcome => @on_sentence(outcome) is not none))
    }
  }
}

fn Holds.on_sentence(self, sentence: Sentence) -> Hold? {
  claim (result is none) == every literal in sentence.literals { not @has(node(literal.id)) }

  first = try sentence.literals.first_where(literal => @on(literal.id) is not none)
  @on(first.id)
}

// Why a use holds a string. Where there are several reasons, the first of these is reported.
type Danger = evaluated | examined | out_of_sight | handed_over | translated

table danger(kind: UseKind, is_handover: Bool) -> Danger {
  :evaluated(_)      | _     => :evaluated
  :compared or :key or :inspected or :computed or :deleted or :returned | _ => :examined
  :stored or :passed | false => :out_of_sight
  :stored or :passed | true  => :handed_over
  :translated        | _     => :translated
}

fn danger_of(use: Use) -> Danger { danger(use.kind, use.is_handover) }

// A listed function is expected to hand its argument over to the toolkit.
fn carriers(wanted: Danger) -> List<EdgeKind> {
  if wanted is :handed_over { flow.direct } else { flow.direct_or_relayed }
}

pub fn find(graph: Flow, all: [Sentence]) -> Holds {
  claim result.by_node.size == graph.node_count
  claim result.covers_uses(graph)

  var holds = Holds { by_node: List.filled<Hold?>(graph.node_count, none) }
  holds.add_uses(graph, :evaluated)
  holds.add_uses(graph, :examined)
  holds.add_uses(graph, :out_of_sight)
  holds.add_uses(graph, :handed_over)
  everyone = sentences.borrow_all(all)
  holds.add_namesakes(graph, everyone, sources: everyone)

  // This comes last, since a text that's already translated in one place can be in another too.
  holds.add_uses(graph, :translated)
  holds
}

type Cause { node: Node, hold: Hold }

fn causes_in(sentence: Sentence, hold: Hold) -> List<Cause> {
  ends: [ExprId] = if sentence.site.otherwise is some(other) {
    [sentence.site.whole, other]
  } else {
    [sentence.site.whole]
  }

  ends.map(end => Cause { node: node(end), hold })
}

fn Holds.add_uses(edit self, graph: Flow, wanted: Danger) {
  proved require @by_node.size == graph.node_count
  claim @includes(old self)
  claim every use in graph.uses {
    if danger_of(use) == wanted { @covers(graph, node(use.value), carriers(wanted)) }
  }

  uses = graph.uses.filter(use => danger_of(use) == wanted)
  causes = uses.map(use => Cause { node: node(use.value), hold: Hold { use } })
  @spread(graph, causes, along: carriers(wanted))
}

// Holds each cause, and all that flows into it.
fn Holds.spread(edit self, graph: Flow, causes: [Cause], along: [EdgeKind]) {
  proved require @by_node.size == graph.node_count
  claim @includes(old self)
  claim every cause in causes { @covers(graph, cause.node, along) }

  if causes.is_empty() { return }
  nearest = graph.nearest(causes.map(cause => cause.node), along)
  @by_node = List.filled_by(
    @by_node.size,
    at => @by_node[at] else nearest[at].map(index => causes[index].hold),
  )
}

// Text that's given to the toolkit can come back from it, as a clicked button's label does. So a
// sentence is held if it shares a text with one of the `sources` that a use holds.
pub fn Holds.add_namesakes(edit self, graph: Flow, all: [read Sentence], sources: [read Sentence]) {
  proved require @by_node.size == graph.node_count
  claim @includes(old self)

  @spread(graph, @namesakes(all, sources), along: flow.direct)
}

fn Holds.namesakes(self, all: [read Sentence], sources: [read Sentence]) -> List<Cause> {
  var held_texts = Map<Text, Use>()
  for sentence in sources {
    hold = @on(sentence.site.whole) else continue
    if hold.tie is not :itself or hold.use.kind is :translated { continue }
    for text in texts(sentence) { _ = held_texts.get_or_insert(text, hold.use) }
  }

  var causes = List<Cause>()
  for sentence in all {
    for text in texts(sentence) {
      use = held_texts.get(text) else continue
      causes.append(causes_in(sentence, Hold { use, tie: :same_text }))
    }
  }

  causes
}

// Returns each text that's spelled out to be compared or used as a key.
pub fn compared_texts(graph: Flow, all: [read Sentence]) -> Map<Text, Use> {
  uses = graph.uses.filter(use => use.kind is :compared | :key | :evaluated(_))
  nearest = graph.nearest(uses.map(use => node(use.value)), along: flow.direct_or_relayed)
  var found = Map<Text, Use>()
  for sentence in all {
    index = nearest[node(sentence.site.whole)] else continue
    for text in texts(sentence) { _ = found.get_or_insert(text, uses[index]) }
  }

  found
}

// A label comes back from the toolkit whole. So a message is held, with all that's inserted in it,
// if filling it in could give a text that's compared.
pub fn Holds.add_labels(
  edit self,
  graph: Flow,
  shown: [Bool],
  messages: [read Sentence],
  compared: Map<Text, Use>,
) {
  proved require @by_node.size == graph.node_count
  claim @includes(old self)

  if compared.is_empty() { return }

  // One that's held may be shown out of our sight, as in a listed function's `draw(x + " all")`.
  labels =
    messages.filter(label => shown[node(label.site.whole)] or @on(label.site.whole) is not none)
  uses = compared.values()
  var causes = List<Cause>()
  for at, found in patterns.find_fitting(labels.map(label => label.pattern()), compared.keys()) {
    index = found else continue
    causes.append(causes_in(labels[at], Hold { use: uses[index], tie: :in_label }))
  }

  @spread(graph, causes, along: flow.direct_or_relayed)
}

// Returns the words of each of the sentence's own literals, and of neighboring literals together.
// A branch's literal only counts with its neighbors, so "s" is no part of "{0} files".
fn texts(sentence: Sentence) -> List<Text> {
  own = sentence.literals.filter(literal => literal.read_at is none and not literal.in_branch)
  var found = own.map(literal => literal.text), rest = sentence.literals[..]
  for neighbors in sentence.parts.split_where(part => part is :insert(_)) {
    row = rest[..neighbors.size]
    rest = rest[neighbors.size..]
    if row.size > 1 or row.any(literal => literal.in_branch) {
      found.push(row.map(literal => literal.text).join(""))
    }
  }

  found.filter(text => pieces.has_words(text))
}

pub spec fn Holds.has(self, at: Int) -> Bool {
  0 <= at < @by_node.size and @by_node[at] is not none
}

// Whether no literal of the message is held.
pub spec fn Holds.spares(self, candidate: Candidate) -> Bool {
  every literal: Literal {
    if candidate.includes(literal) { not @has(node(literal.id)) }
  }
}

// Whether all that gets to `goal` by these kinds of edge is held.
pub spec fn Holds.covers(self, graph: Flow, goal: Node, along: [EdgeKind]) -> Bool {
  every path: List<Edge>, from: Node {
    if graph.leads(path, along, from, goal) { @has(from) }
  }
}

pub spec fn Holds.covers_uses(self, graph: Flow) -> Bool {
  every use in graph.uses {
    along = if use.kind is :stored | :passed and use.is_handover {
      flow.direct
    } else {
      flow.direct_or_relayed
    }

    @covers(graph, node(use.value), along)
  }
}

pub spec fn Holds.includes(self, other: Holds) -> Bool {
  @by_node.size == other.by_node.size and every at in 0..other.by_node.size {
    if other.has(at) { @has(at) }
  }
}
