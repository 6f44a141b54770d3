# inherit

This package keeps lists that inherit from each other. Say that a company has a checklist, and each branch's checklist is the company's with a few changes. When the company edits its list, every branch gets the edit and keeps its own changes.

A `Tree<T>` holds one *base* list, such as the company's, and any number of lists that are derived from it or from each other. You read and edit each of them by position, as you would an ordinary list. A derived list stores only its differences from its parent, which are called its *overrides*.

## Getting started

Add the package to your program with `stet add DIR you/inherit`, where DIR is this folder. Then make a tree, derive a list from its base, and edit either one.

```stet
import you/inherit { Tree }

fn main() {
  var tree = Tree<Text>.new(["Count the till", "Lights off", "Lock up"])
  company = tree.base()
  branch = tree.derive(company)

  // The branch adds one step and rewords another.
  tree.insert(branch, 1, "Cash in the safe")
  tree.replace(branch, 2, "Lights and sign off")

  // The company's edits flow down, and the branch's addition goes along with the till.
  tree.move(company, 0, 1)
  tree.push(company, "Set the alarm")
  Console.print(tree.values(branch).join(", "))
  // Lights and sign off, Count the till, Cash in the safe, Lock up, Set the alarm

  // The company drops the lights. The branch's version stays, and is reported as an orphan.
  for orphan in tree.remove(company, 0) {
    Console.print("{tree.value_of(branch, orphan.item) else ""} has lost its original")
    // Lights and sign off has lost its original
  }

  // The company adopts both of the branch's steps.
  _ = tree.adopt(branch)
  Console.print(tree.values(company).join(", "))
  // Lights and sign off, Count the till, Cash in the safe, Lock up, Set the alarm
}
```

demo/main.stet is a longer program, which also shows where each item came from.

## How edits flow down

- **An addition is attached to the item before it,** or to the front. It goes along when an ancestor moves that item, and what an ancestor inserts there comes after it. If that item is removed, the addition attaches to the nearest earlier item that survives, or to the front, and additions keep their order.
- **A list's own replacement or move wins** over an ancestor's.
- **A replacement whose original disappears becomes an *orphan*.** It stays in its list, where it was, so you lose nothing if you ignore it. The `remove`, `revert`, `promote` or `adopt` that caused it returns it. `orphans()` lists it until it's kept, reverted, promoted or removed, or its original comes back.

NOTES.md has the finer points.

## Calls

| Call | What it does |
|-|-|
| `Tree<T>.new(values)`, `base()` | Makes a tree, and returns the id of its base list. |
| `derive(list)`, `parent(list)`, `children(list)` | Adds a list below another, and walks the tree. There's no call to delete a list or give it another parent. |
| `size(list)`, `get(list, at)`, `values(list)` | Reads a list. |
| `insert(list, at, value)`, `push(list, value)` | Adds an item, and returns its id. |
| `remove(list, at)`, `replace(list, at, value)`, `move(list, from, to)` | Edits a list as an ordinary one. |
| `item_at(list, at)`, `position_of(list, item)`, `value_of(list, item)` | Follows an item by its id, which is the same in every list. `value_of` also answers for an item that only an ancestor has, so use `position_of` to ask whether a list has an item. |
| `origin(list, at)` | Says which lists added, replaced and moved an item. |
| `overrides(list)`, `has_override(override)` | Gives a list's differences from its parent, each as `Override { list, item, kind }`. |
| `revert(override)` | Drops that override and no other, and leaves the list's other items in their order. |
| `promote(override)` | Makes an override in the parent instead. The list itself reads as it did. |
| `adopt(list)` | Promotes all of a list's overrides, so that its parent reads as it does. If it has none, nothing changes. |
| `orphans()`, `keep(orphan)` | Lists the tree's orphans, and accepts one as an addition. |
| `save()`, `Tree<T>.load(text)` | Turns the whole tree into JSON text, and that text into a new tree. |
| `list.number()`, `item.number()` | Writes an id down as a whole number. Lists are numbered from 0 in the order they were made, and so are items. |
| `list_numbered(number)`, `item_numbered(number)` | Gives the id for a number, or none if the tree has never given it out. |

A call fails with a `Refusal`, and changes nothing, if its position is bad or its override no longer exists, or if `keep` is given an override that isn't an orphan.

**An id only means something in the tree that it came from,** and in copies that were made or saved after it was given out. So if you undo by going back to a copy or an older text, drop the newer ids. In any other tree an id may name a different list or item, which isn't detected, and a `ListId` that names nothing there panics.

## Promoting and adopting

A promotion edits the parent, so it can overwrite or remove the parent's own work with no report. The parent is only in the way in two cases:

- A removal is refused while the parent has its own replacement of that item, or has it as an orphan.
- A replacement is refused while the parent has that item as an orphan.

The base has no overrides, so nothing in it is ever in the way, not even a value that's newer than the branch's change.

`adopt` promotes the removals first and then the other overrides, each group in the order that `overrides` gives them. It returns the new orphans in other lists, in the order that `orphans` gives them. If any of its promotions would be refused, it fails with the refusal for the oldest item, and changes nothing.

The refusal is `:in_the_way(override)`, which gives the parent's override. To get past it, choose whose change is to go:

- **To hold on to the parent's value, revert the branch's override,** which is its removal or replacement of that item. An adoption can then take the branch's other changes.
- **Keeping or reverting the parent's override lets the promotion discard the parent's value,** for good and with no report. `keep` doesn't protect an orphan. It makes it an addition, which is never in the way, so the branch's removal then takes it out, or the branch's replacement overwrites it.

## Saving and loading

`save` returns JSON text for you to store, and `load` makes a tree from it that goes on just as the saved one would. The package touches no files. The values need a JSON form, and to be saved they must be `Copy`, as texts, numbers and records of them are.

```stet
import you/inherit { Tree }

fn main() {
  var tree = Tree<Text>.new(["a", "b"])
  branch = tree.derive(tree.base())
  tree.replace(branch, 0, "A")
  _ = tree.remove(branch, 1)
  tree.push(branch, "x")
  (text, number) = (tree.save(), branch.number())

  // In a later run:
  loaded = Tree<Text>.load(text)
  if loaded.list_numbered(number) is some(list) { Console.print(loaded.values(list).join(", ")) }
  // A, x
}
```

This is that text, with line breaks added:

```json
{"version":1,"items_made":3,"lists":[
  {"skipped":[],
   "placed":[{"at":0,"item":0},{"at":1,"item":1}],
   "changes":[{"item":0,"change":{"added":"a"}},{"item":1,"change":{"added":"b"}}]},
  {"parent":0,
   "skipped":[{"at":1,"item":1}],
   "placed":[{"at":1,"item":2}],
   "changes":[{"item":0,"change":{"replaced":"A"}},{"item":1,"change":"removed"},
              {"item":2,"change":{"added":"x"}}]}]}
```

| Member | What it holds |
|-|-|
| `items_made` | How many item numbers have been given out, so it's also the next one. |
| `lists` | Every list, at the position that is its number. |
| `parent` | The number of an older list. The base has none, and is written as additions to an empty list. |
| `skipped` | The parent's items that this list has removed or moved, at their positions in the parent, in order. |
| `placed` | The items that this list has added, moved or has as orphans, at their positions in this list, in order. The parent's items that aren't skipped fill the gaps. |
| `changes` | At most one for an item: `{"added":value}`, `{"replaced":value}`, `{"orphaned":value}` or `"removed"`. A removal of an item that the parent lacks just now is only here. |

`load` refuses a bad text with a `BadText`, which prints its reason in plain words. It repairs nothing, but an edited text loads if it describes a sound tree.

- `:not_a_saved_tree(reason)`: it's empty, cut short, not JSON or wrongly laid out, or its values are of the wrong kind.
- `:unknown_version(version)`: its version isn't 1.
- `:impossible_tree(list, reason)`: the list with that number can't be as the text says.

`save` fails with `Unsavable` if a value couldn't be loaded again, as when it's nested too deeply for the `json` module. So you find out while you still have the tree.

## Speed

`get` makes a few binary searches and a hash lookup for each level above the list. `position_of` and `origin` search the overrides of the list and its ancestors one by one, and `position_of` searches the base's items too. An edit takes time in proportion to the list's depth and its own overrides (or the base's items), plus the lists below it and their overrides. With a million items and three levels, bench/main.stet measured under 2 µs for a `get`. An edit of the base took about 1 ms, both there and with 10,000 branches of 1,000 items.

So a call for each override takes time in proportion to the square of their number. Reverting all of a list's overrides took 0.6 s for 37,500 of them, and 13 s for 150,000. `adopt` takes as long as promoting the overrides one by one, which was 0.6 s for 30,000 of them in a list of 100,000 items.

A million short texts with three levels took under a second to save, and the same to load, as 77 MB of text. Loading costs about a `get` for each override, so it's slower when a very deep chain has overrides all the way down: 10,000 levels took 0.5 s with one addition each, and 6 s with nine.

## What's proved

These promises are proved for every tree that the calls can build or load, of any size and depth.

- **A list without overrides equals its parent,** and a derived list stores only its differences.
- **Each list reads and edits as an ordinary one.** Editing it changes only it and the lists below it, and no other item's value.
- **The answers about ids, origins and overrides are right.** No list has an item twice, and no id is given out twice.
- **A parent's edits flow down** to every item that a list hasn't overridden.
- **A list's own work outlasts its ancestors' edits.** The values that it gave stay in it, and its moves and removals last for as long as NOTES.md says.
- **Additions stay attached** when an ancestor is edited, or follow the nearest earlier survivor.
- **Every orphan is reported.** No call on another list takes away an orphan or a replaced item.
- **Promoting, adopting and keeping never change how the list reads.** An adopted list has no overrides, and its parent reads just as the list did.
- **A refused edit changes nothing,** and an edit is only refused for the reasons above.
- **What's saved is enough to rebuild the tree.** Writing that as JSON and reading it back is only tested.
- **No text crashes the load,** and any tree that it gives keeps these promises.
- **Every call on a tree's own lists ends,** and no read or save panics. An edit can only panic where it checks that a `ListId` is in the tree, or that a count stays below 2^63.

Attachment has two exceptions. A promotion or an adoption can separate the parent's own items from the items before them, and an adoption can do the same to an orphan, kept or not, whose original it brings back.

The proofs are checked for lists of Int, and those of the demo's calls for lists of Text too. Other kinds of values run the same code, apart from their own JSON form. The proofs don't cover running out of memory. proved.stet states the main promises exactly, by the public calls alone, and the rest are claims on the methods.

## What's only tested

- **Places:** just where a promoted or reverted item ends up among the overridden items beside it, and that an item which is moved back follows the parent again.
- **Promotions:** that the lists below a promoting or adopted list also read as they did, and that `adopt` leaves the same tree as promoting one by one.
- **Removals:** that one is remembered when it's made in, or promoted to, a list whose parent lacks the item just then.
- **Answers:** that overrides and orphans come in order with no repeats, which `Refusal` a call other than `promote` or `adopt` gets, and the words of `:in_the_way`.
- **Ids:** that an edit of a tree's own list passes the check of its `ListId`.
- **Saving:** that `save` succeeds, and that its text carries all that's saved. A loaded tree is also tested to give the same origins and order of children, to answer later edits alike, and to save as the same text.
- **Bad texts:** which refusal each gets, its words and the list that it names, and that nothing is dropped on the way in.

Besides examples, the tests run generated histories, in which they check the rules in NOTES.md and compare every list with a plain model. The scripts in test/ try the largest trees, and add the package to a new program. The speeds above are only measured.
