// Follows chains in which each node names at most one other, as fallbacks and refinements do.
// Both searches visit each node once, so they take linear time, whatever the chains' shape.
part proofs/chains

// `next[node]` is the node that follows it, if any.
pub data Chains { next: List<Size?> }
  where every link in next {
    if link is some(target) { target < next.size }
  }

// The node that's `steps` links along the chain from `start`, or none if the chain ends sooner.
pub spec fn Chains.after(self, start: Int, steps: Int) -> Int? {
  if steps <= 0 { return start }
  before = try @after(start, steps - 1)
  if 0 <= before < @next.size and @next[before] is some(node) { node } else { none }
}

// In an `any` or an `every`, a plain Int would stop at 64 bits.
pub spec data Steps { count: Int }

pub spec fn Chains.leads_to(self, start: Int, node: Int) -> Bool {
  any steps: Steps { steps.count >= 0 and @after(start, steps.count) == node }
}

// `end` follows the last of the nodes. It's none if the chain ended, and otherwise was seen before.
data Trail { nodes: List<Size>, end: Size? }

spec fn Chains.is_trail(self, nodes: [Size], end: Size?) -> Bool {
  every at in 0..nodes.size {
    nodes[at] < @next.size
      and @next[nodes[at]] == if at + 1 < nodes.size { some(nodes[at + 1]) } else { end }
  }
}

// Follows the chain from `start` for as long as its nodes are new, and marks them as seen.
fn Chains.walk(self, start: Size, edit is_seen: List<Bool>) -> Trail {
  proved require is_seen.size == @next.size and start < @next.size
  claim terminates
  claim is_seen.size == @next.size and is_seen[start]
  claim @is_trail(result.nodes, result.end)
  claim result.nodes.all_distinct(node => node)
  claim every node in result.nodes { not (old is_seen)[node] }
  claim every node in 0..@next.size {
    is_seen[node] == ((old is_seen)[node] or result.nodes.has(node))
  }

  claim if result.end is some(end) { end < @next.size and is_seen[end] }

  var nodes = List<Size>(), end: Size? = start
  while end is some(node) and not is_seen[node] {
    decreases is_seen.count(seen => not seen)
    invariant is_seen.size == @next.size and (is_seen[start] or end == start)

    is_seen[node] = true
    nodes.push(node)
    end = @next[node]
  }

  Trail { nodes, end }
}

// Whether `goals[node]` follows from the node itself, or else from the one after it.
spec fn Chains.is_settled(self, is_goal: [Bool], goals: [Size?], node: Int) -> Bool {
  goals[node]
    == if is_goal[node] {
      some(node)
    } else if @next[node] is some(next) {
      goals[next]
    } else {
      none
    }
}

// Returns, for each node, the first goal along its chain, counting the node itself.
pub fn Chains.first_goals(self, is_goal: [Bool]) -> List<Size?> {
  require is_goal.size == @next.size
  claim terminates
  claim result.size == @next.size

  // What's found is a goal, and is along the chain.
  claim every start in 0..@next.size {
    if result[start] is some(goal) {
      goal < @next.size and is_goal[goal] and @leads_to(start, goal)
    }
  }

  // If there's a goal along the chain, one is found.
  claim every start in 0..@next.size {
    every goal in 0..@next.size {
      if is_goal[goal] and @leads_to(start, goal) { result[start] is not none }
    }
  }

  var goals: List<Size?> =
    List.filled_by(@next.size, node => if is_goal[node] { some(node) } else { none })
  var is_seen = copy is_goal

  for start in 0..@next.size {
    invariant every node in 0..start { is_seen[node] }
    invariant every node in 0..@next.size {
      if not is_seen[node] { goals[node] is none and not is_goal[node] }
    }

    invariant every node in 0..@next.size {
      if is_seen[node] and not is_goal[node] and @next[node] is some(next) { is_seen[next] }
    }

    invariant every node in 0..@next.size {
      if is_seen[node] { @is_settled(is_goal, goals, node) }
    }

    trail = @walk(start, edit is_seen)

    // A trail that ran into itself finds none here, and rightly, since it passed no goal.
    goal = if trail.end is some(end) { goals[end] } else { none }
    prove every at in 0..trail.nodes.size {
      if goal is some(found) { @leads_to(trail.nodes[at], found) }
    } by {
      if goal is some(found) { trail_leads_on(self, trail.nodes, trail.end, at, found) }
    }

    spec before = goals
    for at, node in trail.nodes {
      invariant every each in 0..@next.size {
        goals[each] == if trail.nodes[..at].has(each) { goal } else { before[each] }
      }

      goals[node] = goal
    }
  }

  prove every start in 0..@next.size {
    every steps: Steps {
      if goals[start] is none and @after(start, steps.count) is some(node) {
        0 <= node < @next.size and goals[node] is none
      }
    }
  } by {
    no_goal_is_missed(self, is_goal, goals, start, steps.count)
  }

  goals
}

pub spec fn Chains.returns_to_itself(self, node: Int) -> Bool {
  any steps: Steps { steps.count > 0 and @after(node, steps.count) == node }
}

pub spec fn Chains.has_no_cycle(self) -> Bool {
  every node in 0..@next.size { not @returns_to_itself(node) }
}

// Each member names the next, and the last names the first.
pub spec fn Chains.is_cycle(self, members: [Size]) -> Bool {
  members.size > 0 and members.all_distinct(member => member) and @is_trail(members, members[0])
}

// Returns each cycle's members, in the order that they name each other. A node that only leads
// into a cycle isn't a member.
pub fn Chains.cycles(self) -> List<List<Size>> {
  claim terminates
  claim every cycle in result { @is_cycle(cycle) }

  // Some node names each member.
  claim every cycle in result {
    every member in cycle { @next.has(member) }
  }

  // No cycle is missed.
  claim every node in 0..@next.size {
    if @returns_to_itself(node) {
      any cycle in result { cycle.has(node) }
    }
  }

  // None is reported twice.
  claim every later, cycle in result {
    every earlier in 0..later {
      every member in cycle { not result[earlier].has(member) }
    }
  }

  var cycles = List<List<Size>>(), is_seen = List.filled(@next.size, false)
  for start in 0..@next.size {
    invariant every cycle in cycles {
      every member in cycle { member < @next.size and is_seen[member] }
    }

    invariant every node in 0..@next.size {
      if is_seen[node] and @returns_to_itself(node) {
        any cycle in cycles { cycle.has(node) }
      }
    }

    spec was_seen = is_seen
    trail = @walk(start, edit is_seen)

    // A new node only returns to itself if the trail ran into it, or into a node before it.
    prove every at, node in trail.nodes {
      if @returns_to_itself(node) { trail.end is some(end) and trail.nodes[..at + 1].has(end) }
    } by {
      only_loops_return(self, was_seen, trail.nodes, trail.end, at)
    }

    if trail.end is some(end) and trail.nodes.find(end) is some(first) {
      cycles.push(trail.nodes[first..])
    }
  }

  cycles
}
