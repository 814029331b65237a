// Works out where a value can come out again, once it's been put in a field or passed to a call.
// That depends on which expressions may be the same object or function. So values are sorted into
// groups that share their slots, and groups merge as values pass through those slots (Steensgaard's
// analysis). A group that's too large only holds back more strings.
import graph { UnionFind }
import ./variables { Links, Node }

pub type Slot =
  | field(Text)
  | function(Text)  // the functions that have this name
  | items           // what's stored under keys that are only known at run time
  | elements        // what a list's methods see, which is the items and what those methods add
  | contents        // all of the fields and items
  | argument(Size)
  | arguments
  | any_argument  // what the toolkit may pass, in any position
  | forwarded     // the arguments of the functions that the toolkit may have made from this one
  | receiver
  | result
  | thrown
  | run          // a function's run, which is part of its callers' runs
  | wrapped_run  // the runs of the functions that the toolkit may have made this one from

// A slot with no owner is one that the whole program shares.
pub data Access { owner: Node?, slot: Slot, value: Node }

pub data Slots { puts: List<Access> = [], gets: List<Access> = [] }

pub fn Slots.put(edit self, owner: Node?, take slot: Slot, value: Node) {
  @puts.push(Access { owner, slot, value })
}

pub fn Slots.get(edit self, owner: Node?, take slot: Slot, value: Node) {
  @gets.push(Access { owner, slot, value })
}

// Links each put to the gets that may see it, through new nodes that are numbered from
// `node_count`. `same` has the pairs of values that may be the same to begin with.
pub fn Slots.link(take self, same: [(Node, Node)], node_count: Size) -> Links {
  @drop_unmatched()
  var groups = @groups(same)
  var links = Links { node_count }, slot_nodes = Map<(Node?, Slot), Node>()
  for access in @gets {
    slot_node = slot_nodes.get_or_insert(groups.place(access), node_count + slot_nodes.size)
    links.copies.push((slot_node, access.value))
  }

  for access in @puts {
    slot_node = slot_nodes.get(groups.place(access)) else continue
    links.copies.push((access.value, slot_node))
  }

  links.node_count += slot_nodes.size
  links
}

// This only saves time. Most names aren't functions, and most programs never read `arguments`.
fn Slots.drop_unmatched(edit self) {
  filled = Set.of(@puts.map(access => access.slot))
  @gets.retain(access => filled.has(access.slot))
  wanted = Set.of(@gets.map(access => access.slot))
  @puts.retain(access => wanted.has(access.slot))
}

fn Slots.groups(self, same: [(Node, Node)]) -> Groups {
  var groups = Groups {}
  for (a, b) in same { _ = groups.sets.union(a, b) }
  for access in @puts {
    groups.add(groups.place(access), Users { puts: [access.value] })
  }

  for access in @gets {
    groups.add(groups.place(access), Users { gets: [access.value] })
  }

  while groups.to_merge.pop() is some((a, b)) { groups.merge(a, b) }
  groups
}

// A group is known by its root in `sets`.
type Groups {
  sets: UnionFind = UnionFind.new(),
  slots: Map<Node?, Map<Slot, Users>> = Map(),
  to_merge: List<(Node, Node)> = [],
}

type Users { puts: List<Node> = [], gets: List<Node> = [] }

fn Groups.place(edit self, access: Access) -> (Node?, Slot) {
  group: Node? = if access.owner is some(owner) { @sets.find(owner) } else { none }
  (group, access.slot)
}

// A slot's users stay apart until it has both kinds. Otherwise all that's ever passed to one of the
// toolkit's functions would be one group.
fn Groups.add(edit self, place: (Node?, Slot), take more: Users) {
  edit users = @slots.get_or_insert(place.0, Map()).get_or_insert(place.1, Users {})
  if users.puts.size + users.gets.size < more.puts.size + more.gets.size {
    swap(edit users, edit more)
  }

  users.puts.extend(more.puts)
  users.gets.extend(more.gets)
  if users.puts.is_empty() or users.gets.is_empty() { return }

  for value in users.puts[1..] + users.gets { @to_merge.push((users.puts[0], value)) }
  users.puts.truncate(1)
  users.gets.truncate(1)
}

fn Groups.merge(edit self, a: Node, b: Node) {
  roots = (@sets.find(a), @sets.find(b))
  if not @sets.union(a, b) { return }

  var kept = @slots.swap_remove(roots.0) else Map(), moved = @slots.swap_remove(roots.1) else Map()
  if kept.size < moved.size { swap(edit kept, edit moved) }
  root = @sets.find(a)
  if not kept.is_empty() { @slots[root] = kept }
  for slot, users in take moved { @add((root, slot), users) }
}
