# inherit

Lists that are derived from a base list by local insertions, removals, replacements and moves, and keep following the base as it's edited. A `Tree<T>` holds the base and any number of derived lists, to any depth. Each reads by position as an ordinary list does, and stores only its differences from its parent, which are its *overrides*.

Add the package with `stet add DIR you/inherit`, where DIR is this folder.

```stet
import you/inherit { Tree }

fn main() {
  var tree = Tree<Text>.new(["Count the till", "Lights off", "Lock up"])
  company = tree.base()
  branch = tree.derive(company)

  tree.insert(branch, 1, "Cash in the safe")
  tree.replace(branch, 2, "Lights and sign off")

  // The company's edits flow down, and the addition goes along with the till.
  tree.move(company, 0, 1)
  Console.print(tree.values(branch).join(", "))
  // Lights and sign off, Count the till, Cash in the safe, Lock up

  // The company drops the lights. The branch's version stays, and is reported.
  for orphan in tree.remove(company, 0) {
    Console.print("{tree.value_of(branch, orphan.item) else ""} has lost its original")
    tree.keep(orphan)
  }

  // The company adopts both of the branch's steps.
  _ = tree.adopt(branch)
  Console.print(tree.values(company).join(", "))
  // Lights and sign off, Count the till, Cash in the safe, Lock up
}
```

demo/main.stet is a longer program, which also shows where each item came from.

## Calls

| Call | What it does |
|-|-|
| `Tree<T>.new(values)`, `base()` | Makes a tree, and returns the id of its base list. |
| `derive(list)`, `parent(list)`, `children(list)` | Adds a list below another, and walks the tree. There's no call to delete a list or give it another parent. |
| `size(list)`, `get(list, at)`, `values(list)` | Reads a list. |
| `insert(list, at, value)`, `push(list, value)` | Adds an item, and returns its id. |
| `remove(list, at)`, `replace(list, at, value)`, `move(list, from, to)` | Edits a list as an ordinary one. |
| `item_at(list, at)`, `position_of(list, item)`, `value_of(list, item)` | Follows an item by its id, which is the same in every list. |
| `origin(list, at)` | Says which lists added, replaced and moved an item. |
| `overrides(list)`, `has_override(override)` | Gives a list's differences from its parent, each as `Override { list, item, kind }`. |
| `revert(override)` | Drops an override. |
| `promote(override)` | Makes it in the parent instead, unless the parent's own override is in the way. The list itself reads as it did. |
| `adopt(list)` | Promotes all of a list's overrides, so that its parent reads as it does. The removals go first and then the others, each group in the order that `overrides` gives them. Returns the new orphans in other lists, in the order that `orphans` gives them. |
| `orphans()`, `keep(orphan)` | Lists the tree's orphans, and accepts one as an addition. |
| `save()`, `Tree<T>.load(text)` | Turns the whole tree into JSON text, and that text into a new tree. |
| `list.number()`, `item.number()` | Writes an id down as a whole number. Lists are numbered from 0 in the order they were made, and so are items. |
| `list_numbered(number)`, `item_numbered(number)` | Gives the id for a number, or none if the tree has never given it out. |

An edit with a bad position, or of an override that no longer exists, fails with a `Refusal` and changes nothing. So do these promotions:

- A removal, while the parent has its own replacement of that item, or has it as an orphan.
- A replacement, while the parent has that item as an orphan.

Any other promotion goes ahead, over whatever change the parent has made to that item. `adopt` promotes all or nothing. If any of its promotions would be refused, it fails with the refusal for the oldest item, and changes nothing.

The refusal is `:in_the_way(override)`, which gives the parent's override. To get past it, choose whose change is to go:

- **To hold on to the parent's value, revert the branch's override,** which is its removal or replacement of that item. An adoption can then take the branch's other changes.
- **Keeping or reverting the parent's override lets the promotion discard the parent's value,** for good and with no report. `keep` doesn't protect an orphan. It makes it an addition, which is never in the way, so the branch's removal then takes it out, or the branch's replacement overwrites it.

A list's or an item's id only means something in the tree that it came from, and in copies that were made or saved after it was given out. So if you undo by going back to a copy or an older text, drop the newer ids. In any other tree an id may name a different list or item, which isn't detected, and a `ListId` that names nothing there panics.

## How edits flow down

- **An addition is attached to the item before it,** or to the front. It goes along when an ancestor moves that item, and what an ancestor inserts there comes after it. If that item is removed, it attaches to the nearest earlier survivor, or to the front, and additions keep their order. In an adoption, that goes by how the addition's list read just before the call.
- **A list's own replacement or move wins** over an ancestor's.
- **A replacement whose original disappears becomes an *orphan*.** It stays in its list, where it was. The `remove`, `revert`, `promote` or `adopt` that caused it returns it, and `orphans()` lists it until it's kept, reverted, promoted or removed, or its original comes back.

NOTES.md has the finer points.

## Saving and loading

`save` returns JSON text for you to store, and `load` makes a tree from it that goes on just as the saved one would. The package touches no files. The values need a JSON form, and to be saved they must be `Copy`, as texts, numbers and records of them are.

```stet
import you/inherit { Tree }

fn main() {
  var tree = Tree<Text>.new(["a", "b"])
  branch = tree.derive(tree.base())
  tree.replace(branch, 0, "A")
  _ = tree.remove(branch, 1)
  tree.push(branch, "x")
  (text, number) = (tree.save(), branch.number())

  // In a later run:
  loaded = Tree<Text>.load(text)
  if loaded.list_numbered(number) is some(list) { Console.print(loaded.values(list).join(", ")) }
  // A, x
}
```

This is that text, with line breaks added:

```json
{"version":1,"items_made":3,"lists":[
  {"skipped":[],
   "placed":[{"at":0,"item":0},{"at":1,"item":1}],
   "changes":[{"item":0,"change":{"added":"a"}},{"item":1,"change":{"added":"b"}}]},
  {"parent":0,
   "skipped":[{"at":1,"item":1}],
   "placed":[{"at":1,"item":2}],
   "changes":[{"item":0,"change":{"replaced":"A"}},{"item":1,"change":"removed"},
              {"item":2,"change":{"added":"x"}}]}]}
```

| Member | What it holds |
|-|-|
| `items_made` | How many item numbers have been given out, so it's also the next one. |
| `lists` | Every list, at the position that is its number. |
| `parent` | The number of an older list. The base has none, and is written as additions to an empty list. |
| `skipped` | The parent's items that this list has removed or moved, at their positions in the parent, in order. |
| `placed` | The items that this list has added, moved or has as orphans, at their positions in this list, in order. The parent's items that aren't skipped fill the gaps. |
| `changes` | At most one for an item: `{"added":value}`, `{"replaced":value}`, `{"orphaned":value}` or `"removed"`. A removal of an item that the parent lacks just now is only here. |

`load` refuses a bad text with a `BadText`, which prints its reason in plain words. It repairs nothing, but an edited text loads if it describes a sound tree.

- `:not_a_saved_tree(reason)`: it's empty, cut short, not JSON or wrongly laid out, or its values are of the wrong kind.
- `:unknown_version(version)`: its version isn't 1.
- `:impossible_tree(list, reason)`: the list with that number can't be as the text says.

`save` fails with `Unsavable` if a value couldn't be loaded again, as when it's nested too deeply for the `json` module. So you find out while you still have the tree.

## Speed

`get` makes a few binary searches and a hash lookup for each level above the list. `position_of` and `origin` search the overrides of the list and its ancestors one by one, and `position_of` searches the base's items too. An edit takes time in proportion to the list's depth and its own overrides (or the base's items), plus the lists below it and their overrides. With a million items and three levels, bench/main.stet measured under 2 µs for a `get`. An edit of the base took about 1 ms, both there and with 10,000 branches of 1,000 items.

So a call for each override takes time in proportion to the square of their number. Reverting all of a list's overrides took 0.6 s for 37,500 of them, and 13 s for 150,000. `adopt` takes as long as promoting the overrides one by one, which was 0.6 s for 30,000 of them in a list of 100,000 items.

A million short texts with three levels took under a second to save, and the same to load, as 77 MB of text. Loading costs about a `get` for each override, so it's slower when a very deep chain has overrides all the way down: 10,000 levels took 0.5 s with one addition each, and 6 s with nine.

## What's proved

These hold for every tree that the calls can build or load, of any size and depth. The proofs are checked for lists of Int, and those of the demo's calls for lists of Text too. Other kinds of values run the same code, apart from their own JSON form. The proofs don't cover running out of memory, or say how long a call takes.

- **A list without overrides equals its parent,** in its items, their order and their values.
- **A list reads and edits as an ordinary one.** `insert`, `push`, `remove`, `replace` and `move` do just what they would to a `List`, and change no other item's value in any list. A list that isn't the edited one or below it doesn't change. No list has an item twice, and no id is given out twice.
- **Edits flow down.** A new item appears in every list below. An item that a list hasn't added, removed or replaced is there just when its parent has it, with the parent's value. The parent's items that it hasn't moved come in the parent's order.
- **Additions stay attached.** When another list is edited, an addition stays just after the same item, or at the front, unless that item has gone. When `remove`, `revert` or `promote` takes an item out, every list's other items keep their order, so the addition then follows the nearest earlier survivor. After an adoption, each addition, moved item and orphan comes just after the nearest earlier item of its list that survived, or at the front, going by how that list read just before the call. There are two exceptions:
  - A promotion or an adoption edits the parent, so it can separate the parent's additions, moved items and orphans from the items before them.
  - If an adoption brings back the original of an orphan, kept or not, that becomes a replacement, and may not stay attached.
- **A list's own work outlasts its ancestors' edits.** A value that it added or replaced stays in it, and a move lasts while the parent has the item. A removal lasts while any ancestor has the item. Once none has, it's forgotten, so another list's promoted orphan can bring the item back. But a child's promotion or adoption edits the list itself. That can overwrite or remove the list's work without a report, within the limits of the next rule.
- **No call on another list takes away an orphan or a replaced item,** not even a child's promotion. An orphan stays in its list with its value, and stays reported unless its original comes back. An item that a list has replaced stays in it, though a child's promoted replacement changes its value.
- **Every orphan is reported.** If a replacement's original disappears, the call that caused it returns the orphan. `remove`, `revert`, `promote` and `adopt` return just the new orphans, and the other calls make none. `orphans()` lists every orphan until its own list deals with it, or its original comes back.
- **Promoting an override never changes how the list reads,** and nor does `keep`. `promote` and `revert` drop that override and no other of the list's, and `revert` leaves the list's other items in their order. Promoting or reverting a move changes no value in any list, and doing so to a replacement changes no list's order.
- **An adopted list has no overrides, and its parent reads just as the list did,** with the same ids, order and values. `adopt` never changes how the list itself reads, gives out no id, and changes only the parent and the lists below it. If the list has no overrides, it succeeds and changes nothing.
- **An edit that's refused changes nothing.** It's refused just when its position or its override is bad, or the parent's replacement or orphan is in the way of a promotion. In that case the refusal gives the parent's override. If several are in the way of an adoption, it gives that of the oldest item.
- **The reads are right.** `size`, `get`, `values`, `item_at`, `position_of`, `value_of`, `origin`, `overrides` and `has_override` all agree with the lists described above. But `value_of` also answers for an item that the list lacks, if an ancestor has it. So use `position_of` to ask whether a list has an item.
- **Only differences are stored.** All that a derived list keeps about an item belongs to one of its overrides.
- **What's saved is enough to rebuild the tree.** That's each list's parent and differences, and the count of items. Any tree can be rebuilt from those, with the same ids, parents, items, values, overrides and orphans. Writing them as JSON text and reading that back is only tested.
- **No text crashes the load,** and any tree that it gives keeps all of these rules. No tree crashes the save.
- **Every call on a tree's own lists ends, and no read of them panics.** An edit can only panic at one of two run-time checks: that a `ListId` is in the tree, and that a count of items stays below 2^63.

proved.stet states the main rules by the public calls alone. The rest are claims on the methods, in the terms of terms.stet and of their own files.

These are only tested:

- Just where a promoted or reverted item ends up among the added, moved and removed items beside it, and that the lists below a promoting or adopted list also read as they did.
- That `adopt` leaves the same tree as promoting the removals and then the other overrides one by one, and that its orphans come in order with no repeats.
- That an item which is moved back to its place follows the parent again.
- That a removal is remembered when a list removes an item that only a higher ancestor still has, or has such a removal promoted to it.
- That an edit of a tree's own list passes the check of its `ListId`.
- Which `Refusal` a bad call other than `promote` or `adopt` gets, the text of the `:in_the_way` refusal, and that `overrides` and `orphans` come in order, with no repeats.
- That `save` succeeds, and that its JSON text carries all that's saved, for Int and for other kinds of values.
- That a loaded tree gives the same origins and order of children, answers later edits as the saved one would, and saves as the same text.
- Which refusal a bad text gets, its words and the list that it names, and that nothing in an edited text is dropped on the way in.

Besides examples, the tests run generated histories. After each step they check the rules in NOTES.md, compare every list with a plain model, and make every kind of bad call. Some histories reload one of two twin trees after every step, and compare them. Damaged and edited texts have to be refused, or give a sound tree. Others adopt every list after every step, in a copy, and compare that with promoting one by one, or pile up overrides and then adopt. test/large_trees.stet reloads the largest trees, test/large_adoption.stet adopts 30,000 overrides, and test/add_package.sh adds the package to a new program. The speeds above are only measured.
