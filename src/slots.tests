import random

// Returns each pair of a value that's put and one that gets it.
fn Slots.relays(self, same: [(Node, Node)], node_count: Size) -> Set<(Node, Node)> {
  copies = @link(same, node_count).copies
  var found = Set<(Node, Node)>()
  for (from, slot_node) in copies.filter(link => link.0 < node_count) {
    for (_, to) in copies.filter(link => link.0 == slot_node) { found.add((from, to)) }
  }

  found
}

// The same, by comparing every put with every get until no more groups merge.
fn Slots.relays_by_model(self, same: [(Node, Node)], node_count: Size) -> Set<(Node, Node)> {
  var found = Set<(Node, Node)>()
  loop {
    var group = List.filled_by(node_count, index => index)
    for (a, b) in same + found.keys() {
      (from, to) = (group[a], group[b])
      group = group.map(known => if known == from { to } else { known })
    }

    size = found.size
    for put in @puts {
      for get in @gets {
        has_same_owner = put.owner.map(at => group[at]) == get.owner.map(at => group[at])
        if put.slot == get.slot and (has_same_owner or @share_by_role(put, get, group)) {
          found.add((put.value, get.value))
        }
      }
    }

    if found.size == size { return found }
  }
}

fn Slots.share_by_role(self, put: Access, get: Access, group: [Int]) -> Bool {
  (some(putter), some(getter)) = (put.owner, get.owner) else return false
  @roles.any(((one, from)) => @roles.any(((other, to)) => {
    group[one] == group[putter]
      and group[other] == group[getter]
      and crosses(from, to, put.slot.is_argument())
  }))
}

test "a value comes out of its own slot, in any object that may be the same" {
  var slots = Slots {}
  slots.put(0, :items, 3)
  slots.get(1, :items, 4)
  slots.get(1, :result, 5)
  slots.get(2, :items, 6)
  expect slots.relays(same: [(0, 1)], node_count: 7).keys() == [(3, 4)]
}

test "an object that comes out of a slot brings its own slots" {
  var slots = Slots {}
  slots.put(0, :items, 2)
  slots.get(1, :items, 3)
  slots.put(none, :field("a"), 0)
  slots.get(none, :field("a"), 1)
  expect slots.relays(same: [], node_count: 4) == Set.of([(0, 1), (2, 3)])
}

test "objects that are put in a slot that nothing reads stay apart" {
  var slots = Slots {}
  slots.put(0, :argument(0), 1)
  slots.put(0, :argument(0), 2)
  slots.put(1, :items, 3)
  slots.get(2, :items, 4)
  expect slots.relays(same: [], node_count: 5).is_empty()
}

test "a picked value shares its slots with each global, and they don't with each other" {
  var slots = Slots {}
  slots.give_role([0], :picked)
  slots.give_role([1, 2], :global)
  slots.put(0, :items, 3)
  slots.put(1, :items, 4)
  slots.get(2, :items, 5)
  expect slots.relays(same: [], node_count: 6).keys() == [(3, 5)]
}

test "it agrees with a plain model" {
  role_count = each(0, 6)
  kinds: List<Slot> = [:argument(0), :argument(1), :items]
  for seed in 0..2000 {
    var rng = random.new(seed), slots = Slots {}
    node_count = 2 + rng.below(30)
    var same = List<(Node, Node)>()
    for _ in 0..rng.below(6) { same.push((rng.below(node_count), rng.below(node_count))) }
    for _ in 0..role_count {
      slots.give_role([rng.below(node_count)], Role.all[rng.below(3)])
    }

    for _ in 0..rng.below(40) {
      owner: Node? = if rng.below(10) == 0 { none } else { rng.below(node_count) }
      access = Access { owner, slot: kinds[rng.below(3)], value: rng.below(node_count) }
      if rng.below(2) == 0 { slots.puts.push(access) } else { slots.gets.push(access) }
    }

    expect slots.relays(same, node_count) == slots.relays_by_model(same, node_count)
  }
}
