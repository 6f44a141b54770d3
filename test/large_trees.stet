// Saves and loads large trees, and checks that each reads as it did.

import inherit { ListId, Tree }
import random

// Either call takes about a second at most, so this only catches one that has become far slower.
const time_limit = 20s

fn main() {
  check("1,000,000 items, 3 levels of 300 overrides", 1_000_000, 3, 1, 300)
  check("100,000 items, 1 list with 30,000 overrides", 100_000, 1, 1, 30_000)
  check("1,000 items, 10,000 branches of 9 overrides", 1000, 1, 10_000, 9)
  check("1,000 items, a chain of 10,000 lists", 1000, 10_000, 1, 0)
}

fn check(title: Str, size: Int, depth: Int, width: Int, overrides: Int) {
  var rng = random.new(1), tree = Tree<Text>.new(List.filled_by(size, n => "step {n}"))
  var lists: List<ListId> = [tree.base()]
  for _ in 0..width {
    var leaf = tree.base()
    for _ in 0..depth {
      leaf = tree.derive(leaf)
      lists.push(leaf)
      add_overrides(edit tree, leaf, overrides, edit rng)
    }
  }

  // This makes orphans of some of the replacements.
  for _ in 0..size.isqrt() {
    _ = tree.remove(tree.base(), rng.below(tree.size(tree.base())))
  }

  start = Clock.monotonic()
  text = tree.save()
  saved = Clock.monotonic()
  loaded = Tree<Text>.load(text)
  (saving, loading) = (saved - start, Clock.monotonic() - saved)
  Console.print("{title}: {text.size} bytes, saved in {saving}, loaded in {loading}")
  if saving > time_limit or loading > time_limit { panic("that's too slow") }

  if loaded.save() != text { panic("the text has changed") }
  for number, list in lists {
    if loaded.overrides(list) != tree.overrides(list) { panic("{list} has other overrides") }

    // Reading every list of the chain would take minutes.
    if (depth < 1000 or number % 1000 == 0) and loaded.values(list) != tree.values(list) {
      panic("{list} reads differently")
    }
  }
}

// Makes insertions, removals, replacements and moves in turn, each of a different item.
fn add_overrides(edit tree: Tree<Text>, list: ListId, count: Int, edit rng: random.Rng) {
  var edited = Set<Int>()
  while edited.size < count {
    at = rng.below(tree.size(list))
    var item = tree.item_at(list, at) else panic("it's within the size")
    if edited.has(item.number()) { continue }
    match edited.size % 4 {
      0 => item = tree.insert(list, at, "added at {at}")
      1 => _ = tree.remove(list, at)
      2 => tree.replace(list, at, "replaced at {at}")
      else => tree.move(list, at, rng.below(tree.size(list)))
    }

    edited.add(item.number())
  }
}
