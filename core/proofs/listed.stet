// Why the trie of listed.stet has just the numbers in the list.

part of listed

// `paths` has the digits that lead to each node.
spec fn is_trie(children: Children, paths: [List<Digit>]) -> Bool {
  opaque

  claim if result { paths.size == children.size + 1 and paths[0].is_empty() }

  paths.size == children.size + 1
    and paths[0].is_empty()
    and (every (node, digit), child in children { is_edge(paths, node, digit, child) })
    and every child in 1..paths.size {
      any node in 0..child {
        paths[child].last() is some(digit) and children.get((node, Int(digit))) == child
      }
    }
}

spec fn is_edge(paths: [List<Digit>], node: Int, digit: Int, child: Int) -> Bool {
  0 <= node < child < paths.size
    and paths[child].last() is some(last)
    and last == digit
    and paths[child] == paths[node] + [last]
}

// `end_of` has the node at which each number ends.
spec fn are_ends(radix: Radix, numbers: [Nat], paths: [List<Digit>], end_of: [Int]) -> Bool {
  end_of.size == numbers.size and every at, node in end_of {
    0 <= node < paths.size and paths[node] == written(numbers[at].value(), radix)
  }
}

spec fn node_at(children: Children, digits: [Digit]) -> Int? {
  last = digits.last() else return 0
  children.get((try node_at(children, digits[..digits.size - 1]), Int(last)))
}

// The nodes on the way to `node_at`.
spec fn walk(children: Children, digits: [Digit]) -> List<Int?> {
  claim result.size == digits.size + 1 and result[0] == 0
  claim result[digits.size] == node_at(children, digits)
  claim every at, digit in digits {
    result[at + 1] == if result[at] is some(node) { children.get((node, Int(digit))) } else { none }
  }

  if digits.is_empty() { return [0] }
  walk(children, digits[..digits.size - 1]) + [node_at(children, digits)]
}

proof fn descending(
  before: Children,
  after: Children,
  paths: [List<Digit>],
  node: Int,
  digit: Digit,
) {
  require is_trie(before, paths), 0 <= node < paths.size
  require after.get((node, Int(digit))) == (before.get((node, Int(digit))) else paths.size)
  require after.size == before.size + if before.has((node, Int(digit))) { 0 } else { 1 }
  require every key: (Int, Int) {
    key == (node, Int(digit)) or after.get(key) == before.get(key)
  }

  claim if before.get((node, Int(digit))) is some(child) {
    is_trie(after, paths) and is_edge(paths, node, digit, child)
  } else {
    is_trie(after, paths + [paths[node] + [digit]])
  }
}

// A walk ends at a node just when its digits are that node's path.
proof fn walk_is_path(children: Children, paths: [List<Digit>], digits: [Digit]) {
  require is_trie(children, paths)
  claim if node_at(children, digits) is some(node) {
    0 <= node < paths.size and paths[node] == digits
  }

  claim every node, path in paths {
    if path == digits { node_at(children, digits) == node }
  }

  decreases digits.size

  if not digits.is_empty() { walk_is_path(children, paths, digits[..digits.size - 1]) }
}

proof fn ends_are_listed(
  radix: Radix,
  numbers: [Nat],
  children: Children,
  paths: [List<Digit>],
  end_of: [Int],
  number: Int,
) {
  require is_trie(children, paths), are_ends(radix, numbers, paths, end_of), number >= 0
  claim (node_at(children, written(number, radix)) is some(node) and end_of.has(node))
    == any listed in numbers { listed.value() == number }

  walk_is_path(children, paths, written(number, radix))
}
