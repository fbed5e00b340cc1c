// Follows chains in which each node names at most one other, as fallbacks and refinements do.
// Both searches visit each node once, so they take linear time, whatever the chains' shape.

// `next[node]` is the node that follows it, if any.
pub data Chains { next: List<Size?> }
  where every link in next {
    if link is some(target) { target < next.size }
  }

// Returns, for each node, the first goal along its chain, counting the node itself.
pub fn Chains.first_goals(self, is_goal: [Bool]) -> List<Size?> {
  require is_goal.size == @next.size

  var goals = List<Size?>.filled(@next.size, none), is_seen = List.filled(@next.size, false)
  for start in 0..@next.size {
    var trail = List<Size>(), at: Size? = start
    while at is some(node) and not is_seen[node] {
      is_seen[node] = true
      if is_goal[node] {
        goals[node] = node
      } else {
        trail.push(node)
        at = @next[node]
      }
    }

    // A trail that ran into itself finds none here, and rightly, since it passed no goal.
    goal = if at is some(end) { goals[end] } else { none }
    for node in trail { goals[node] = goal }
  }

  goals
}

// Returns each cycle's members, in the order that they name each other. A node that only leads
// into a cycle isn't a member.
pub fn Chains.cycles(self) -> List<List<Size>> {
  var cycles = List<List<Size>>(), is_seen = List.filled(@next.size, false)
  for start in 0..@next.size {
    var trail = List<Size>(), at: Size? = start
    while at is some(node) and not is_seen[node] {
      is_seen[node] = true
      trail.push(node)
      at = @next[node]
    }

    if at is some(end) and trail.find(end) is some(first) { cycles.push(trail[first..]) }
  }

  cycles
}
