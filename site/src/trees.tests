import ./stage { holds_disk, starlit }

// Whether it's solid for a tenth of its height around the point that's this far up its trunk.
fn is_leafy_at(tree: Tree, share: F32) -> Bool {
  center = tree.foot + tree.up * (tree.height * share)
  holds_disk(center, tree.height / 10, at => tree.color_at(at, starlit).a == 1)
}

test "the sky doesn't show through the middle of a monkey puzzle's crown" {
  tree = Tree { kind: :monkey_puzzle, foot: vec2(0, -1), up: vec2(0, -1), height: 0.3, mist: 0 }
  expect is_leafy_at(tree, 0.8)
}

test "every tree in the forest has a solid mass of foliage" {
  for tree in Row.all.flat_map(planted_on) {
    expect List.filled_by(10, k => F32(k) / 10).any(share => is_leafy_at(tree, share))
  }
}
