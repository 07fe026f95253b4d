// A row of slots that each hold a number or nothing, and can be searched for a small number.

const vacant = Int.max_value()

// A complete binary tree, whose root is node 1. Each node holds the least number below it.
pub type MinTree { first_leaf: Int, nodes: List<Int> }

pub fn MinTree.new(slots: Size) -> MinTree {
  var first_leaf = 1
  while first_leaf < slots { first_leaf *= 2 }
  MinTree { first_leaf, nodes: List.filled(2 * first_leaf, vacant) }
}

pub fn MinTree.set(edit self, slot: Int, number: Int) {
  var node = @first_leaf + slot
  @nodes[node] = number
  while node > 1 {
    node /= 2
    least = min(@nodes[2 * node], @nodes[2 * node + 1])
    if replace(edit @nodes[node], least) == least { break }
  }
}

pub fn MinTree.clear(edit self, slot: Int) { @set(slot, vacant) }

// The first slot that holds the least number.
pub fn MinTree.least(self) -> Int? {
  if @nodes[1] == vacant { none } else { @first_at_most(@nodes[1]) }
}

// The first slot, starting at `from`, whose number is no more than `limit`.
pub fn MinTree.first_at_most(self, limit: Int, from: Int = 0) -> Int? {
  require limit < vacant, 0 <= from < @first_leaf

  var node = @first_leaf + from
  while @nodes[node] > limit {
    while node % 2 == 1 { node /= 2 }
    if node == 0 { return none }
    node += 1
  }

  while node < @first_leaf {
    node = if @nodes[2 * node] <= limit { 2 * node } else { 2 * node + 1 }
  }

  node - @first_leaf
}

// The last slot, up to and including `to`, whose number is no more than `limit`.
pub fn MinTree.last_at_most(self, limit: Int, to: Int) -> Int? {
  require limit < vacant, 0 <= to < @first_leaf

  var node = @first_leaf + to
  while @nodes[node] > limit {
    while node % 2 == 0 { node /= 2 }
    if node == 1 { return none }
    node -= 1
  }

  while node < @first_leaf {
    node = if @nodes[2 * node + 1] <= limit { 2 * node + 1 } else { 2 * node }
  }

  node - @first_leaf
}

type Small = Int where 0 <= it < 11

test "it finds what a scan of a list finds" (last: Small, changes: List<(Small, Small?)>) {
  var tree = MinTree(last + 1), list = List<Small?>()
  list.grow_to(last + 1, none)
  for (slot, number) in changes {
    if slot > last { continue }
    list[slot] = number
    if number is some(n) { tree.set(slot, n) } else { tree.clear(slot) }

    least = list.filter_map(item => item).min()
    expect tree.least() == list.find_where(item => item is not none and item == least)
    for from in 0..=last {
      found = list[from..].find_where(item => item is some(n) and n <= 5)
      expect tree.first_at_most(5, from) == found.map(at => from + at)
      expect tree.last_at_most(5, to: from)
        == list[..from + 1].find_last_where(item => item is some(n) and n <= 5)
    }
  }
}
