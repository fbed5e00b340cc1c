// The model: every node that's met in as many steps as there are nodes, repeats included.
fn plain_walk(next: [Size?], start: Size) -> List<Size> {
  var met: List<Size> = [start]
  for step in 0..next.size { met.push(next[met[step]] else break) }
  met
}

// Returns one of the (size + 1)^size ways to link `size` nodes.
fn numbered_chains(size: Size, number: Size) -> Chains {
  Chains {
    next: List.filled_by(size, node => {
      digit = number / (size + 1).pow(node) % (size + 1)
      if digit == size { none } else { Size.of(digit) }
    }),
  }
}

test "in every world of four nodes, the first goal is the one that a plain walk meets" {
  for number in 0..625 {
    chains = numbered_chains(4, number)
    for bits in 0..16 {
      is_goal = List.filled_by(4, node => ((bits >> node) & 1) == 1)
      for start, goal in chains.first_goals(is_goal) {
        expect goal == plain_walk(chains.next, start).filter(node => is_goal[node]).first()
      }
    }
  }
}

test "in every world of five nodes, the cycles hold just the nodes that return to themselves" {
  for number in 0..7776 {
    chains = numbered_chains(5, number)
    cycles = chains.cycles()
    for node in 0..5 {
      returns = plain_walk(chains.next, node)[1..].has(node)
      expect cycles.sum(cycle => cycle.count(member => member == node))
        == if returns { 1 } else { 0 }
    }

    for cycle in cycles {
      for at, member in cycle { expect chains.next[member] == cycle[(at + 1) % cycle.size] }
    }
  }
}

test "no nodes, no answers" {
  chains = Chains { next: [] }
  expect chains.cycles().is_empty() and chains.first_goals([]).is_empty()
}
