// Finds the item with the highest rank, as ranks change.

// A tournament: node n holds the higher of nodes 2n and 2n + 1, and the items are the leaves.
pub type Ranking { nodes: List<u32> }

// All of the ranks start at 0.
pub fn Ranking.new(items: Size) -> Ranking {
  var leaves = 1
  while leaves < items { leaves *= 2 }
  Ranking { nodes: List.filled(2 * leaves, u32(0)) }
}

pub fn Ranking.set(edit self, item: Int, rank: u32) {
  var node = @nodes.size / 2 + item, highest = rank
  while node > 0 and @nodes[node] != highest {
    @nodes[node] = highest
    highest = max(highest, @nodes[node ^ 1])
    node /= 2
  }
}

// Returns the first of the items with the highest rank, or none if every rank is 0.
pub fn Ranking.best(self) -> Int? {
  highest = @nodes[1]
  if highest == 0 { return none }

  leaves = @nodes.size / 2
  var node = 1
  while node < leaves { node = 2 * node + Int(@nodes[2 * node] != highest) }
  node - leaves
}
