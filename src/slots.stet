// Works out where a value can come out again, once it's been put in a field or passed to a call.
// That depends on which expressions may be the same object or function. So values are sorted into
// groups that share their slots, and groups merge as values pass through those slots (Steensgaard's
// analysis). A group that's too large only holds back more strings.
import graph { UnionFind }
import ./variables { Links, Node }

pub type Slot =
  | field(Text)
  | function(Text)  // the functions that have this name
  | items           // what's stored under keys that are only known at run time
  | window_items    // the same for `window[k]`, which `window.m` gets from its global instead
  | elements        // what a list's methods see, which is the items and what those methods add
  | contents        // all of the fields and items
  | argument(Size)
  | arguments
  | any_argument  // what the toolkit may pass, in any position
  | forwarded     // the arguments of the functions that the toolkit may have made from this one
  | receiver
  | result
  | thrown
  | run          // a function's run, which is part of its callers' runs
  | wrapped_run  // the runs of the functions that the toolkit may have made this one from

// A slot with no owner is one that the whole program shares.
pub data Access { owner: Node?, slot: Slot, value: Node }

// What `window[k]` reads or is assigned may be any one global's value. Merging their groups would
// make one function of all the globals, so groups that have these roles only share their slots.
pub type Role = global | picked | assigned

// Whether what's put in a group with the one role comes out of each group with the other. An
// argument only goes from a call toward the function's definition.
table crosses(from: Role, to: Role, is_argument: Bool) -> Bool {
  :picked   | :global   | _     => true
  :global   | :assigned | _     => true
  :global   | :picked   | false => true
  :assigned | :global   | false => true
  _         | _         | _     => false
}

fn Slot.is_argument(self) -> Bool {
  self is :argument(_) | :arguments | :any_argument | :forwarded | :receiver
}

pub data Slots { puts: List<Access> = [], gets: List<Access> = [], roles: List<(Node, Role)> = [] }

pub fn Slots.put(edit self, owner: Node?, take slot: Slot, value: Node) {
  @puts.push(Access { owner, slot, value })
}

pub fn Slots.get(edit self, owner: Node?, take slot: Slot, value: Node) {
  @gets.push(Access { owner, slot, value })
}

pub fn Slots.give_role(edit self, values: [Node], role: Role) {
  for value in values { @roles.push((value, role)) }
}

// Links each put to the gets that may see it, through new nodes that are numbered from
// `node_count`. `same` has the pairs of values that may be the same to begin with.
pub fn Slots.link(take self, same: [(Node, Node)], node_count: Size) -> Links {
  @drop_unmatched()
  var groups = @groups(same)
  var links = Links { node_count }, slot_nodes = Map<Place, Node>()
  for access in @gets {
    for place in groups.places(access, :get) {
      slot_node = slot_nodes.get_or_insert(place, node_count + slot_nodes.size)
      links.copies.push((slot_node, access.value))
    }
  }

  for access in @puts {
    for place in groups.places(access, :put) {
      slot_node = slot_nodes.get(place) else continue
      links.copies.push((access.value, slot_node))
    }
  }

  links.node_count += slot_nodes.size
  links
}

// This only saves time. Most names aren't functions, and most programs never read `arguments`.
fn Slots.drop_unmatched(edit self) {
  filled = Set.of(@puts.map(access => access.slot))
  @gets.retain(access => filled.has(access.slot))
  wanted = Set.of(@gets.map(access => access.slot))
  @puts.retain(access => wanted.has(access.slot))
}

fn Slots.groups(self, same: [(Node, Node)]) -> Groups {
  var groups = Groups {}
  for (a, b) in same { _ = groups.sets.union(a, b) }
  for (value, role) in @roles { groups.give_role(groups.sets.find(value), role) }
  for access in @puts {
    groups.add(groups.place(access), Users { puts: [access.value] })
  }

  for access in @gets {
    groups.add(groups.place(access), Users { gets: [access.value] })
  }

  while groups.to_merge.pop() is some((a, b)) { groups.merge(a, b) }
  groups
}

// A group is known by its root in `sets`.
type Groups {
  sets: UnionFind = UnionFind.new(),
  slots: Map<Owner, Map<Slot, Users>> = Map(),
  roles: Set<(Node, Role)> = Set(),
  to_merge: List<(Node, Node)> = [],
}

type Owner = program | group(Node) | crossing(from: Role, to: Role)
type Place = (Owner, Slot)
type Direction = put | get
type Users { puts: List<Node> = [], gets: List<Node> = [] }

fn Groups.place(edit self, access: Access) -> Place {
  owner: Owner = if access.owner is some(value) { :group(@sets.find(value)) } else { :program }
  (owner, access.slot)
}

// Returns the access's own place, and those that its group shares through its roles.
fn Groups.places(edit self, access: Access, direction: Direction) -> List<Place> {
  var places: List<Place> = [@place(access)]
  for role in @roles_of(places[0].0) { places.append(crossings(role, access.slot, direction)) }
  places
}

fn Groups.roles_of(self, owner: Owner) -> List<Role> {
  :group(root) = owner else return []
  Role.all.filter(role => @roles.has((root, role)))
}

fn crossings(role: Role, slot: Slot, direction: Direction) -> List<Place> {
  var places = List<Place>()
  for other in Role.all {
    (from, to) = if direction is :put { (role, other) } else { (other, role) }
    if crosses(from, to, slot.is_argument()) { places.push((:crossing(from, to), slot)) }
  }

  places
}

fn Groups.give_role(edit self, root: Node, role: Role) {
  if @roles.has((root, role)) { return }
  @roles.add((root, role))
  used = @slots.get(:group(root)) else return
  for slot, users in copy used { @share(role, slot, users) }
}

fn Groups.share(edit self, role: Role, slot: Slot, users: Users) {
  for place in crossings(role, slot, :put) { @add(place, Users { puts: users.puts }) }
  for place in crossings(role, slot, :get) { @add(place, Users { gets: users.gets }) }
}

// A slot's users stay apart until it has both kinds. Otherwise all that's ever passed to one of the
// toolkit's functions would be one group.
fn Groups.add(edit self, place: Place, take more: Users) {
  for role in @roles_of(place.0) { @share(role, place.1, more) }

  edit users = @slots.get_or_insert(place.0, Map()).get_or_insert(place.1, Users {})
  if users.puts.size + users.gets.size < more.puts.size + more.gets.size {
    swap(edit users, edit more)
  }

  users.puts.extend(more.puts)
  users.gets.extend(more.gets)
  if users.puts.is_empty() or users.gets.is_empty() { return }

  for value in users.puts[1..] + users.gets { @to_merge.push((users.puts[0], value)) }
  users.puts.truncate(1)
  users.gets.truncate(1)
}

fn Groups.merge(edit self, a: Node, b: Node) {
  roots = (@sets.find(a), @sets.find(b))
  if not @sets.union(a, b) { return }

  for role in @roles_of(:group(roots.0)) { @give_role(roots.1, role) }
  for role in @roles_of(:group(roots.1)) { @give_role(roots.0, role) }

  var kept = @slots.swap_remove(:group(roots.0)) else Map()
  var moved = @slots.swap_remove(:group(roots.1)) else Map()
  if kept.size < moved.size { swap(edit kept, edit moved) }
  root = @sets.find(a)
  if not kept.is_empty() { @slots[:group(root)] = kept }
  for slot, users in take moved { @add((:group(root), slot), users) }
}
