# inherit

Lists that are derived from a base list by local insertions, removals, replacements and moves, and keep following the base as it's edited. A `Tree<T>` holds the base and any number of derived lists, to any depth. Each reads by position as an ordinary list does, and stores only its differences from its parent, which are its *overrides*.

Add the package with `stet add DIR you/inherit`, where DIR is this folder.

```stet
import you/inherit { Tree }

fn main() {
  var tree = Tree<Text>.new(["Count the till", "Lights off", "Lock up"])
  company = tree.base()
  branch = tree.derive(company)

  tree.insert(branch, 1, "Cash in the safe")
  tree.replace(branch, 2, "Lights and sign off")

  // The company's edits flow down, and the addition goes along with the till.
  tree.move(company, 0, 1)
  Console.print(tree.values(branch).join(", "))
  // Lights and sign off, Count the till, Cash in the safe, Lock up

  // The company drops the lights. The branch's version stays, and is reported.
  for orphan in tree.remove(company, 0) {
    Console.print("{tree.value_of(branch, orphan.item) else ""} has lost its original")
    tree.keep(orphan)
  }

  // The company adopts both of the branch's steps.
  for override in tree.overrides(branch) { _ = tree.promote(override) }
  Console.print(tree.values(company).join(", "))
  // Lights and sign off, Count the till, Cash in the safe, Lock up
}
```

demo/main.stet is a longer program, which also shows where each item came from.

## Calls

| Call | What it does |
|-|-|
| `Tree<T>.new(values)`, `base()` | Makes a tree, and returns the id of its base list. |
| `derive(list)`, `parent(list)`, `children(list)` | Adds a list below another, and walks the tree. |
| `size(list)`, `get(list, at)`, `values(list)` | Reads a list. |
| `insert(list, at, value)`, `push(list, value)` | Adds an item, and returns its id. |
| `remove(list, at)`, `replace(list, at, value)`, `move(list, from, to)` | Edits a list as an ordinary one. |
| `item_at(list, at)`, `position_of(list, item)`, `value_of(list, item)` | Follows an item by its id, which is the same in every list. |
| `origin(list, at)` | Says which lists added, replaced and moved an item. |
| `overrides(list)`, `has_override(override)` | Gives a list's differences from its parent, each as `Override { list, item, kind }`. |
| `revert(override)` | Drops an override. |
| `promote(override)` | Makes it in the parent instead. The list itself reads as it did. |
| `orphans()`, `keep(orphan)` | Lists the tree's orphans, and accepts one as an addition. |

An edit with a bad position, or of an override that no longer exists, fails with a `Refusal` and changes nothing. A list's or an item's id only means something in the tree that it came from.

## How edits flow down

- **An addition is attached to the item before it,** or to the front. It goes along when an ancestor moves that item, and what an ancestor inserts there comes after it. If that item is removed, it attaches to the nearest earlier survivor, or to the front, and additions keep their order.
- **A list's own replacement or move wins** over an ancestor's.
- **A replacement whose original disappears becomes an *orphan*.** It stays in its list, where it was. The `remove`, `revert` or `promote` that caused it returns it, and `orphans()` lists it until it's kept, reverted, promoted or removed, or its original comes back.

NOTES.md has the finer points.

## Speed

`get` makes a few binary searches and a hash lookup for each level above the list. An edit takes time in proportion to the list's own overrides (or the base's items), plus the lists below it and their overrides. With a million items and three levels, bench/main.stet measured under 2 µs for a `get`. An edit of the base took under 1 ms, both there and with 10,000 branches of 1,000 items.

## What's proved

These hold for one list and its parent, of any size and with any overrides (proved.stet):

- A new list has its parent's items in its parent's order, and so does any list with nothing added, removed or moved.
- A list's own insertion, removal or move changes its order exactly as it would an ordinary list's.
- An item that the parent inserts appears in the list, unless the list removed it or has it already. Neither that nor a move in the parent parts an addition from the item before it.
- When the parent removes an item, the list's other items keep their order, and its additions stay attached. If the list had replaced the item, it stays where it is and is marked and reported as an orphan. Otherwise it goes. This assumes that the parent has the item only once, which is only tested.
- No insertion, removal or move in the parent changes or drops a value that the list added or replaced.

The proofs are checked for lists of Int. The rest is only tested: carrying edits and reports through the whole tree, looking up items and values through the ancestors, `replace`, `origin`, `overrides`, `revert`, `promote`, `keep`, and that only differences are stored. Besides examples, the tests run generated histories, and after each step check the rules in NOTES.md and compare every list with a plain model. That a position or a lookup inside the package is valid is checked at run time.
