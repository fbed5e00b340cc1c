// The lemmas behind the claims in chains.stet.
part of chains

proof fn steps_add_up(chains: Chains, start: Int, first: Int, second: Int) {
  require first >= 0, second >= 0
  claim if chains.after(start, first) is some(middle) {
    chains.after(start, first + second) == chains.after(middle, second)
  }

  if second > 0 { steps_add_up(chains, start, first, second - 1) }
}

proof fn link_leads_on(chains: Chains, node: Size, next: Size, goal: Int) {
  require node < chains.next.size, chains.next[node] == next, chains.leads_to(next, goal)
  claim chains.leads_to(node, goal)
  prove every steps: Steps {
    if steps.count >= 0 and chains.after(next, steps.count) == goal { chains.leads_to(node, goal) }
  } by {
    steps_add_up(chains, node, 1, steps.count)
  }
}

proof fn trail_leads_on(chains: Chains, nodes: [Size], end: Size?, at: Int, goal: Int) {
  require chains.is_trail(nodes, end), 0 <= at < nodes.size
  require end is some(last) and chains.leads_to(last, goal)
  claim chains.leads_to(nodes[at], goal)
  decreases nodes.size - at

  if at + 1 < nodes.size { trail_leads_on(chains, nodes, end, at + 1, goal) }
  if chains.next[nodes[at]] is some(next) { link_leads_on(chains, nodes[at], next, goal) }
}

proof fn no_goal_is_missed(
  chains: Chains,
  is_goal: [Bool],
  goals: [Size?],
  start: Int,
  steps: Int,
) {
  require is_goal.size == chains.next.size, goals.size == chains.next.size, 0 <= start < goals.size
  require every node in 0..goals.size { chains.is_settled(is_goal, goals, node) }
  claim if goals[start] is none and chains.after(start, steps) is some(node) {
    0 <= node < goals.size and goals[node] is none
  }

  if steps > 0 { no_goal_is_missed(chains, is_goal, goals, start, steps - 1) }
}

// The trail began outside `was_seen`, which no link leaves, and ended there, on itself or nowhere.
spec fn is_new_trail(chains: Chains, was_seen: [Bool], nodes: [Size], end: Size?) -> Bool {
  was_seen.size == chains.next.size
    and chains.is_trail(nodes, end)
    and nodes.all_distinct(node => node)
    and (every node in nodes { not was_seen[node] })
    and (every node in 0..was_seen.size {
      if was_seen[node] and chains.next[node] is some(next) { was_seen[next] }
    })
    and (if end is some(last) { last < was_seen.size and (was_seen[last] or nodes.has(last)) })
}

proof fn never_turns_back(
  chains: Chains,
  was_seen: [Bool],
  nodes: [Size],
  end: Size?,
  at: Int,
  steps: Int,
) {
  require is_new_trail(chains, was_seen, nodes, end), 0 <= at < nodes.size, steps > 0
  require not (end is some(last) and nodes[..at + 1].has(last))
  claim if chains.after(nodes[at], steps) is some(node) {
    0 <= node < was_seen.size
      and (was_seen[node] or any later in at + 1..nodes.size { nodes[later] == node })
  }

  if steps > 1 {
    never_turns_back(chains, was_seen, nodes, end, at, steps - 1)
  }
}

proof fn only_loops_return(chains: Chains, was_seen: [Bool], nodes: [Size], end: Size?, at: Int) {
  require is_new_trail(chains, was_seen, nodes, end), 0 <= at < nodes.size
  claim if chains.returns_to_itself(nodes[at]) { end is some(last) and nodes[..at + 1].has(last) }

  if not (end is some(last) and nodes[..at + 1].has(last)) {
    prove every steps: Steps {
      if steps.count > 0 { chains.after(nodes[at], steps.count) != nodes[at] }
    } by {
      never_turns_back(chains, was_seen, nodes, end, at, steps.count)
    }
  }
}
