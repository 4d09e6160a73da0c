// Finds the item with the highest rank, as ranks change.

// A tournament: node n holds the higher of nodes 2n and 2n + 1, and the items are the leaves.
pub type Ranking { nodes: List<u32> }
  claim @nodes.size >= 2 and @nodes.size % 2 == 0
  claim every node in 1..@nodes.size / 2 { is_decided(@nodes, node) }

spec fn is_decided(nodes: [u32], node: Int) -> Bool {
  0 <= 2 * node
    and 2 * node + 1 < nodes.size
    and nodes[node] == max(nodes[2 * node], nodes[2 * node + 1])
}

pub spec fn Ranking.capacity(self) -> Int { @nodes.size / 2 }

pub spec fn Ranking.rank_of(self, item: Int) -> Int {
  if 0 <= item < @capacity() { Int(@nodes[@capacity() + item]) } else { 0 }
}

pub fn Ranking.new(items: Size) -> Ranking {
  claim result.capacity() >= items
  claim every item: Int { result.rank_of(item) == 0 }

  var leaves = 1
  while leaves < items { leaves *= 2 }
  Ranking { nodes: List.filled(2 * leaves, u32(0)) }
}

pub fn Ranking.set(edit self, item: Int, rank: u32) {
  proved require 0 <= item < @capacity()
  claim @capacity() == (old self).capacity() and @rank_of(item) == rank
  claim every other: Int {
    other == item or @rank_of(other) == (old self).rank_of(other)
  }

  spec leaves = @nodes.size / 2
  var node = @nodes.size / 2 + item, highest = rank
  while node > 0 and @nodes[node] != highest {
    // Only `node` is out of date, and `highest` is what it should hold.
    invariant every other in 1..leaves { other == node or is_decided(@nodes, other) }
    invariant if node >= leaves {
      node == leaves + item and highest == rank
    } else {
      @nodes[leaves + item] == rank
        and (node == 0 or highest == max(@nodes[2 * node], @nodes[2 * node + 1]))
    }

    @nodes[node] = highest
    highest = max(highest, @nodes[node ^ 1])
    node /= 2
  }
}

// Returns the first of the items with the highest rank, or none if every rank is 0.
pub fn Ranking.best(self) -> Int? {
  claim if result is some(item) {
    @rank_of(item) > 0 and every other: Int { @rank_of(other) <= @rank_of(item) }
  } else {
    every item: Int { @rank_of(item) == 0 }
  }

  // Each node is at most its parent, and so at most the root.
  prove every node in 1..@nodes.size { @nodes[node] <= @nodes[1] }

  highest = @nodes[1]
  if highest == 0 { return none }

  leaves = @nodes.size / 2
  var node = 1
  while node < leaves {
    invariant 1 <= node < @nodes.size and @nodes[node] == highest

    node = 2 * node + Int(@nodes[2 * node] != highest)
  }

  node - leaves
}
