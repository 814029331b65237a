// A forest whose nodes are numbered after their parents. Each node also links to a farther
// ancestor, at distances of 1, 3, 7, 15 and so on, so that a search takes logarithmic time (Myers's
// jumps).

pub type Forest { members: List<Member> = [] }

// A root is its own parent.
type Member { parent: Size, jump: Size, depth: Size }

pub fn Forest.new() -> Forest { Forest {} }

// Adds the next node.
pub fn Forest.add(edit self, below: Size?) {
  node = @members.size
  parent = below else return @members.push(Member { parent: node, jump: node, depth: 0 })
  near = @members[parent]
  far = @members[near.jump]
  are_alike = near.depth - far.depth == far.depth - @members[far.jump].depth
  jump = if are_alike { far.jump } else { parent }
  @members.push(Member { parent, jump, depth: near.depth + 1 })
}

// Returns the farthest ancestor whose number is at least `first`, or with none, the node itself.
pub fn Forest.farthest(self, node: Size, first: Size) -> Size {
  var found = node
  loop {
    member = @members[found]
    if member.depth == 0 or member.parent < first { return found }
    found = if member.jump >= first { member.jump } else { member.parent }
  }
}

test "it finds what following the parents does" (gaps: List<Size>, limit: Size) {
  var forest = Forest.new(), expected = List<Size>()
  first = limit % (gaps.size + 1)
  for node, gap in gaps {
    parent = Size.of(node - 1 - gap % 3)
    forest.add(parent)
    expected.push(if parent is some(above) and above >= first { expected[above] } else { node })
    expect forest.farthest(node, first) == expected[node]
  }
}
