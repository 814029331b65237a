// Finds which nodes of a graph lead to a goal. lib/graph can too, but makes no claim that it misses
// none, and the rule about comparisons rests on that.

// For each node, the nodes that lead straight to it.
pub type Sources = List<List<Size>>

// For each node, returns the index in `goals` of the nearest goal that it leads to, counting
// itself.
pub fn nearest_goals(sources: Sources, goals: [Size]) -> List<Size?> {
  claim result.size == sources.size
  claim every goal in goals { is_found(result, goal) }
  claim every node in 0..sources.size {
    if is_found(result, node) {
      every source in sources[node] { is_found(result, source) }
    }
  }

  var nearest = List.filled<Size?>(sources.size, none), queue = List<Size>()
  for index, goal in goals {
    if nearest[goal] is none {
      nearest[goal] = index
      queue.push(goal)
    }
  }

  var done = 0
  while done < queue.size {
    current = queue[done]
    index = nearest[current] else panic("a node is only queued once it's found")
    for at, source in sources[current] {
      invariant every node in 0..sources.size {
        if is_found(nearest, node) { queue.has(node) }
      }

      invariant every i in 0..done { has_found_sources(nearest, sources, queue[i]) }
      invariant every earlier in sources[current][..at] { is_found(nearest, earlier) }

      if nearest[source] is none {
        nearest[source] = index
        queue.push(source)
      }
    }

    done += 1
  }

  nearest
}

pub spec fn is_found(nearest: [Size?], node: Int) -> Bool {
  0 <= node < nearest.size and nearest[node] is not none
}

spec fn has_found_sources(nearest: [Size?], sources: Sources, node: Size) -> Bool {
  node < sources.size and every source in sources[node] { is_found(nearest, source) }
}

test "the nearest goal wins, a cycle ends, and a node that leads to no goal has none" {
  // 0 and 1 lead to each other, and 1 -> 2 -> 3 -> 4.
  sources: Sources = [[1], [0], [1], [2], [3]]
  expect nearest_goals(sources, [3, 2]) == [some(1), some(1), some(1), some(0), none]
}
