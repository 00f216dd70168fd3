// Why a loan's bits lead down to its mark, and back up to its position.
part of trie

// The loan at this position passes through the stop.
spec fn Trie.is_stop(self, stop: Stop, position: Int) -> Bool {
  0 <= position < @sequence.size
    and @has_node(stop.node)
    and stop.node.has(@sequence[position])
    and @is_place(stop.node, position, stop.place)
}

// The position of the node's loan that has n before it, among the first few of the list.
spec fn Trie.position_of(self, node: Node, n: Int, end: Int) -> Int {
  require 0 <= end <= @sequence.size
  decreases end
  claim 0 <= result <= end
  claim if 0 <= n < @rank(node, end) {
    result < end and node.has(@sequence[result]) and @rank(node, result) == n
  }

  if end == 0 {
    0
  } else if @rank(node, end - 1) <= n {
    end - 1
  } else {
    @position_of(node, n, end - 1)
  }
}

proof fn bit_is_the_only_one(bits: [Bool], bit: Bool, at: Int) {
  require 0 <= at < bits.size, bits[at] == bit
  claim count_until(bits, bit, at) < count_until(bits, bit, bits.size)
  claim every other in 0..bits.size {
    if bits[other] == bit and count_until(bits, bit, other) == count_until(bits, bit, at) {
      other == at
    }
  } by {
    if other < at {
      ones_grow(bits, other + 1, at)
    } else if at < other {
      ones_grow(bits, at + 1, other)
    }
  }

  ones_grow(bits, at + 1, bits.size)
}

// The last turn can be undone by finding the nth bit.
proof fn climbing(bits: [Bool], path: [Turn], end: Int, position: Int) {
  require 0 < end <= path.size, place_after(bits, path[..end], position) >= 0

  spec (turn, place) = (path[end - 1], place_after(bits, path[..end], position))
  spec above = place_after(bits, path[..end - 1], position)
  claim above >= 0, place < count_until(bits, turn.is_right, bits.size)
  claim every at in 0..bits.size {
    if bits[at] == turn.is_right and count_until(bits, turn.is_right, at) == place {
      at == turn.shift + above
    }
  }

  bit_is_the_only_one(bits, turn.is_right, turn.shift + above)
}
