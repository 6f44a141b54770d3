// Times each call on a long list, a wide tree and a deep one.

import inherit { ListId, Tree }
import random

fn main() {
  time_tree("1,000,000 items, 3 levels, 300 overrides each", 1_000_000, 3, 1, 100)
  time_tree("100,000 items, 1 list with 30,000 overrides", 100_000, 1, 1, 10_000)
  time_tree("1,000 items, 10,000 branches, 9 overrides each", 1000, 1, 10_000, 3)
  time_tree("1,000 items, 10,000 levels, no overrides", 1000, 10_000, 1, 0)
}

// Each derived list makes `rounds` insertions, replacements and moves.
fn time_tree(title: Str, size: Int, depth: Int, width: Int, rounds: Int) {
  Console.print(title)
  var rng = random.new(1), tree = Tree<Int>.new(List.filled_by(size, n => n))
  base = tree.base()
  var leaf = base
  for _ in 0..width {
    leaf = base
    for _ in 0..depth {
      leaf = tree.derive(leaf)
      for n in 0..rounds {
        tree.insert(leaf, rng.below(size), n)
        tree.replace(leaf, rng.below(size), n)
        tree.move(leaf, rng.below(size), rng.below(size))
      }
    }
  }

  var total = 0
  time("get", 10_000, () => total += tree.get(leaf, rng.below(size)) else panic("it's in range"))
  time("origin", 1000, () => total += Int(tree.origin(leaf, rng.below(size))?.added_in == base))
  time("values", 1, () => total += tree.values(leaf).size)
  time("orphans", 1, () => total += tree.orphans().size)
  time("insert in a leaf", 1000, () => _ = tree.insert(leaf, rng.below(size), 0))
  time("insert in the base", 200, () => _ = tree.insert(base, rng.below(size), 0))
  time("move in the base", 200, () => tree.move(base, rng.below(size), rng.below(size)))
  time("remove in the base", 200, () => total += tree.remove(base, rng.below(size)).size)

  var overrides = tree.overrides(leaf).filter(override => override.kind == :addition)
  time(
    "promote",
    200,
    () => total += tree.promote(overrides.pop() else panic("there are 1000")).size,
  )
  time("revert", 200, () => total += tree.revert(overrides.pop() else panic("there are 1000")).size)
  Console.print("  (checksum {total})")
}

fn time<E>(name: Str, calls: Int, call: fn() fails E) fails E {
  start = Clock.monotonic()
  for _ in 0..calls { call() }
  micros = F64((Clock.monotonic() - start).micros()) / F64(calls)
  Console.print("  {name.pad_end(20)} {micros.to_fixed(2).pad_start(10)} us")
}
