// A set of a network's nodes, with a bit for each.
import masks
import ./mesh { Node, node_count }

pub type NodeSet { words: [u64; 4] }

pub inline fn NodeSet.has(self, node: Node) -> Bool {
  ((@words[node / 64] >> (node % 64)) & 1) == 1
}

pub spec fn NodeSet.members(self) -> [Int] {
  range_list(0, node_count).filter(it => @has_number(it))
}

spec fn NodeSet.has_number(self, number: Int) -> Bool {
  0 <= number < node_count and @has(Node(number))
}

pub spec fn NodeSet.count(self) -> Int { @members().size }

pub inline fn NodeSet.empty() -> NodeSet {
  claim every node: Node { not result.has(node) }

  NodeSet { words: [0; 4] }
}

pub inline fn NodeSet.full() -> NodeSet {
  claim every node: Node { result.has(node) }

  NodeSet { words: [u64.max_value(); 4] }
}

pub fn NodeSet.of(is_member: pure fn(Node) -> Bool) -> NodeSet {
  claim every node: Node { result.has(node) == is_member(node) }

  var set = NodeSet.empty()
  for node in 0..node_count {
    invariant every other: Node { set.has(other) == (other < node and is_member(other)) }

    if is_member(Node(node)) { set.add(Node(node)) }
  }

  set
}

pub fn NodeSet.list(self) -> List<Node> {
  claim every node: Node { result.has(node) == @has(node) }

  var left = copy self, nodes = List<Node>()
  while left.pop() is some(node) {
    invariant every other: Node { @has(other) == (nodes.has(other) or left.has(other)) }

    nodes.push(node)
  }

  nodes
}

pub inline fn NodeSet.is_empty(self) -> Bool {
  claim result == every node: Node { not @has(node) }

  var left = copy self
  left.pop() is none
}

pub inline fn NodeSet.add(edit self, added: Node) {
  claim every node: Node { @has(node) == ((old self).has(node) or node == added) }

  @words[added / 64] |= u64(1) << (added % 64)
}

// This keeps the words in registers, so it's quicker than `add` on a copy.
pub inline fn NodeSet.including(self, added: Node) -> NodeSet {
  claim every node: Node { result.has(node) == (@has(node) or node == added) }

  NodeSet {
    words: [@word_with(0, added), @word_with(1, added), @word_with(2, added), @word_with(3, added)],
  }
}

inline fn NodeSet.word_with(self, i: Int, added: Node) -> u64 {
  @words[i] | if added / 64 == i { u64(1) << (added % 64) } else { 0 }
}

pub inline fn NodeSet.without(self, removed: Node) -> NodeSet {
  claim every node: Node { result.has(node) == (@has(node) and node != removed) }

  var words = @words
  words[removed / 64] &= ~(u64(1) << (removed % 64))
  NodeSet { words }
}

pub inline fn NodeSet.intersection(self, other: NodeSet) -> NodeSet {
  claim every node: Node { result.has(node) == (@has(node) and other.has(node)) }

  (a, b) = (@words, other.words)
  NodeSet { words: [a[0] & b[0], a[1] & b[1], a[2] & b[2], a[3] & b[3]] }
}

pub inline fn NodeSet.union(self, other: NodeSet) -> NodeSet {
  claim every node: Node { result.has(node) == (@has(node) or other.has(node)) }

  (a, b) = (@words, other.words)
  NodeSet { words: [a[0] | b[0], a[1] | b[1], a[2] | b[2], a[3] | b[3]] }
}

pub inline fn NodeSet.difference(self, other: NodeSet) -> NodeSet {
  claim every node: Node { result.has(node) == (@has(node) and not other.has(node)) }

  (a, b) = (@words, other.words)
  NodeSet { words: [a[0] & ~b[0], a[1] & ~b[1], a[2] & ~b[2], a[3] & ~b[3]] }
}

// Whether this set has the lowest of the nodes that only one of the two has. For sets of one size,
// that's the order of their sorted lists.
pub inline fn NodeSet.sorts_before(self, other: NodeSet) -> Bool {
  (a, b) = (@words, other.words)
  var unshared = NodeSet { words: [a[0] ^ b[0], a[1] ^ b[1], a[2] ^ b[2], a[3] ^ b[3]] }
  unshared.pop() is some(lowest) and @has(lowest)
}

// Removes and returns the lowest node.
pub inline fn NodeSet.pop(edit self) -> Node? {
  claim if result is some(popped) { (old self).has(popped) }
  claim if result is none {
    every node: Node { not (old self).has(node) }
  }

  claim every node: Node { @has(node) == ((old self).has(node) and result != node) }

  for i in 0..4 {
    word = @words[i]
    if word != 0 {
      @words[i] = masks.clear_first_set_bit(word)
      return Node(64 * i + masks.first_set_bit(word))
    }
  }

  none
}

// Removes the nodes that have the same value as the lowest, and returns them with that value.
pub fn NodeSet.pop_alike<T: Plain + Equal>(edit self, values: [T; node_count]) -> (T, NodeSet)? {
  claim if result is some((value, popped)) {
    every node: Node {
      popped.has(node) == ((old self).has(node) and values[node] == value)
        and @has(node) == ((old self).has(node) and not popped.has(node))
    }
  } else {
    every node: Node { not @has(node) and not (old self).has(node) }
  }

  var left = copy self
  lowest = try left.pop()
  var alike = NodeSet.empty().including(lowest)
  while left.pop() is some(node) {
    invariant every other: Node {
      (@has(other) or not left.has(other))
        and alike.has(other)
          == (@has(other) and not left.has(other) and values[other] == values[lowest])
    }

    if values[node] == values[lowest] { alike.add(node) }
  }

  self = @difference(alike)
  (values[lowest], alike)
}

pub proof fn including_adds_at_most_one(set: NodeSet, added: Node) {
  claim set.including(added).count() <= set.count() + 1

  spec more = set.including(added)
  count_differs_at(
    range_list(0, node_count),
    added,
    it => set.has_number(it),
    it => more.has_number(it),
  )
}
