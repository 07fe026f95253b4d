// Finds the most profitable pit, by Hochbaum's pseudoflow algorithm with the highest label first.
//
// Blocks are grouped in trees. Money moves along a tree's links, from a block to one that lies
// above it, and what's left over or still owed gathers at the root. A tree with money left over
// looks for a block above it in another tree, joins that tree and sends it the money. When no more
// money can reach a debt, the blocks that still hold some are worth digging. Only links carry
// money, so the memory needed doesn't grow with the number of blocks in a cone.
import ./economics
import ./mine { Mine }
import ./units { Cents }

// A block's contribution to the cost of a block above it.
pub data Payment { from: Int, to: Int, amount: Cents }

pub data Solution { in_pit: List<Bool>, payments: List<Payment> }

const no_block = -1

// The label of a block from which money can never reach a debt.
const settled = -2

data Node {
  excess: Cents,  // This is 0 except at a root.

  // At most the number of moves from here to a debt. It's never less than the parent's.
  label: Int,
  parent: Int = no_block,

  // What the lower of this block and its parent pays to the higher.
  payment: Cents = 0,
  first_child: Int = no_block,
  next_sibling: Int = no_block,
  previous_sibling: Int = no_block,

  // How far the searches among the children and among the slope's steps have got.
  next_child: Int = no_block,
  next_step: Int = 0,
}

pub type Forest {
  nodes: List<Node>,
  label_counts: List<Int>,

  // For each label, the roots that have money left over. No list above `highest` has any.
  rich_roots: List<Deque<Int>>,
  highest: Int,
}

// Of the pits that earn the most, this is the smallest.
pub fn solve(mine: Mine) -> Solution { solve_for(mine, block => mine.blocks[block].value) }

// The same, if each block is worth what `value_of` says.
pub fn solve_for(mine: Mine, value_of: fn(Int) -> Cents) -> Solution {
  var forest = Forest(mine, value_of)
  forest.solve(mine)
}

pub fn Forest.solve(edit self, mine: Mine) -> Solution {
  while @take_rich_root() is some(root) { @advance(mine, root) }
  Solution { in_pit: @reached_by_money(mine), payments: @payments() }
}

// Makes a block worth more. The next `solve` then goes on from where the last one stopped, which is
// much quicker than starting again.
pub fn Forest.raise_value(edit self, mine: Mine, block: Int, amount: Cents) {
  require amount >= 0

  if amount > 0 and not mine.is_untouchable(mine.grid.cell(block)) { @send(block, amount) }
}

pub fn Forest.new(mine: Mine, value_of: fn(Int) -> Cents) -> Forest {
  var forest = Forest { nodes: [], label_counts: [0, 0], rich_roots: [], highest: 0 }
  for index in 0..mine.blocks.size {
    excess = if mine.is_untouchable(mine.grid.cell(index)) {
      economics.ruinous_value
    } else {
      value_of(index)
    }

    label = if excess > 0 { 1 } else { 0 }
    forest.nodes.push(Node { excess, label })
    forest.label_counts[label] += 1
    if excess > 0 { forest.add_rich_root(index) }
  }

  forest
}

fn Forest.add_rich_root(edit self, root: Int) {
  label = @nodes[root].label
  @rich_roots.grow_to(label + 1, Deque())
  @rich_roots[label].push_back(root)
  @highest = max(@highest, label)
}

fn Forest.take_rich_root(edit self) -> Int? {
  while @highest < @rich_roots.size {
    if @rich_roots[@highest].pop_front() is some(root) { return root }
    if @highest == 0 { break }
    @highest -= 1
  }

  none
}

// Searches the part of a tree that has its root's label, for a block above it whose label is one
// less. Each block that has none, and no child that has, gets the next label.
fn Forest.advance(edit self, mine: Mine, root: Int) {
  label = @nodes[root].label
  if label > 0 and @label_counts[label - 1] == 0 {
    @settle(root)
    return
  }

  var block = root
  @nodes[root].next_child = @nodes[root].first_child
  while block != no_block {
    if @find_above(mine, block, label - 1) is some(above) {
      @hang(block, above)
      @send(root, replace(edit @nodes[root].excess, 0))
      return
    }

    if @take_child(block, label) is some(child) {
      @nodes[child].next_child = @nodes[child].first_child
      block = child
    } else {
      @raise_label(block)
      block = @nodes[block].parent
    }
  }

  @add_rich_root(root)
}

fn Forest.find_above(edit self, mine: Mine, block: Int, label: Int) -> Int? {
  cell = mine.grid.cell(block)
  for at in @nodes[block].next_step..mine.steps.size {
    above = cell.above(mine.steps[at])
    if above.layer < 0 { break }
    if mine.grid.has(above) and @nodes[mine.grid.index(above)].label == label {
      @nodes[block].next_step = at
      return mine.grid.index(above)
    }
  }

  @nodes[block].next_step = mine.steps.size
  none
}

fn Forest.take_child(edit self, block: Int, label: Int) -> Int? {
  while @nodes[block].next_child != no_block {
    child = @nodes[block].next_child
    @nodes[block].next_child = @nodes[child].next_sibling
    if @nodes[child].label == label { return child }
  }

  none
}

fn Forest.raise_label(edit self, block: Int) {
  label = @nodes[block].label
  @label_counts.grow_to(label + 2, 0)
  @label_counts[label] -= 1
  @label_counts[label + 1] += 1
  @nodes[block].label = label + 1
  @nodes[block].next_step = 0
}

// A move lowers the label by one at most, so a label that no block has cuts off all those above it.
fn Forest.settle(edit self, root: Int) {
  var waiting: List<Int> = [root]
  while waiting.pop() is some(block) {
    @label_counts[@nodes[block].label] -= 1
    @nodes[block].label = settled
    @each_child(block, child => waiting.push(child))
  }
}

// Makes `block` a child of `above`, and turns round the links on the way to its old root.
fn Forest.hang(edit self, block: Int, above: Int) {
  var child = block, parent = above, payment = 0
  while child != no_block {
    old_parent = @nodes[child].parent
    old_payment = @nodes[child].payment
    if old_parent != no_block { @unlink(child) }
    @link(child, parent, payment)
    (child, parent, payment) = (old_parent, child, old_payment)
  }
}

// Moves money from a block toward its root. Money can always go up to a higher block, but it
// only goes down as a refund. Where the refund runs out, the tree splits and the rest stays behind.
fn Forest.send(edit self, from: Int, money: Cents) {
  var block = from, amount = money
  while amount > 0 and @nodes[block].parent != no_block {
    parent = @nodes[block].parent
    payment = @nodes[block].payment
    if is_higher(parent, block) {
      @nodes[block].payment = payment + amount
    } else if amount <= payment {
      @nodes[block].payment = payment - amount
    } else {
      @unlink(block)
      @add_excess(block, amount - payment)
      amount = payment
    }

    block = parent
  }

  @add_excess(block, amount)
}

fn is_higher(block: Int, linked: Int) -> Bool { block < linked }

fn Forest.add_excess(edit self, block: Int, amount: Cents) {
  was_rich = @nodes[block].excess > 0
  @nodes[block].excess += amount
  if @nodes[block].excess > 0 and not was_rich and @nodes[block].label != settled {
    @add_rich_root(block)
  }
}

fn Forest.link(edit self, child: Int, parent: Int, payment: Cents) {
  next = replace(edit @nodes[parent].first_child, child)
  if next != no_block { @nodes[next].previous_sibling = child }
  @nodes[child] = Node {
    ..@nodes[child],
    parent,
    payment,
    next_sibling: next,
    previous_sibling: no_block,
  }
}

fn Forest.unlink(edit self, child: Int) {
  node = @nodes[child]
  if node.next_sibling != no_block {
    @nodes[node.next_sibling].previous_sibling = node.previous_sibling
  }

  if node.previous_sibling != no_block {
    @nodes[node.previous_sibling].next_sibling = node.next_sibling
  } else {
    @nodes[node.parent].first_child = node.next_sibling
  }

  @nodes[child].parent = no_block
  @nodes[child].payment = 0
}

fn Forest.each_child(self, block: Int, visit: fn(Int)) {
  var child = @nodes[block].first_child
  while child != no_block {
    visit(child)
    child = @nodes[child].next_sibling
  }
}

// Every best pit has the blocks with money left over, all above them, and all that pay for those.
fn Forest.reached_by_money(self, mine: Mine) -> List<Bool> {
  var is_reached = @nodes.map(node => node.excess > 0)
  var waiting = List<Int>(), neighbors = List<Int>()
  for block in 0..@nodes.size {
    if is_reached[block] { waiting.push(block) }
  }

  while waiting.pop() is some(block) {
    mine.each_above(block, above => neighbors.push(above))
    @each_child(block, child => if @nodes[child].payment > 0 { neighbors.push(child) })
    if @nodes[block].payment > 0 { neighbors.push(@nodes[block].parent) }
    while neighbors.pop() is some(neighbor) {
      if not replace(edit is_reached[neighbor], true) { waiting.push(neighbor) }
    }
  }

  is_reached
}

fn Forest.payments(self) -> List<Payment> {
  var payments = List<Payment>()
  for block, node in @nodes {
    if node.payment == 0 { continue }
    (from, to) = if is_higher(node.parent, block) {
      (block, node.parent)
    } else {
      (node.parent, block)
    }

    payments.push(Payment { from, to, amount: node.payment })
  }

  payments
}
