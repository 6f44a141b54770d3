import inherit { BadText, Tree }
import random

import ./actions { World, long_history }
import ./lists { three_levels, word }
import ./rules { check_list, check_rules }

// The company, list 0, reads a b c. The region reads a R c, and the branch, list 2, reads c a x R.
fn sample() -> Text {
  var (tree, _, region, branch) = three_levels("abc")
  tree.insert(branch, 1, 'x')
  tree.replace(region, 1, 'R')
  tree.move(branch, 3, 0)
  tree.save()
}

// Returns what a user is told about the sample once it's been edited.
fn refusal(part: Str, edited: Str) -> Text {
  expect sample().contains(part)
  _ = Tree<Char>.load(sample().replace(part, edited)) catch e { return "{e}" }
  "it loads"
}

fn fault(part: Str, edited: Str) -> Text {
  refusal(part, edited).strip_prefix("this tree is impossible: ") else "it isn't impossible"
}

test "a text that's cut short anywhere isn't a saved tree" {
  text = sample()
  for size in 0..text.size {
    expect Tree<Char>.load(text[..size]) fails :not_a_saved_tree(_)
  }
}

test "a text whose values are of the wrong kind isn't a saved tree" {
  expect Tree<Int>.load(sample()) fails :not_a_saved_tree(_)
  value = each("7", "null", `"\ud800"`, "[".repeat(10_000) + "]".repeat(10_000))
  expect refusal(`"x"`, value).starts_with("this isn't a saved tree: item 3 has a bad value: ")
}

test "other text isn't a saved tree" {
  text =
    each("a b c", "null", "[1]", `{}`, `{"version":1}`, `{"version":1,"items_made":0,"lists":[]}`)
  expect Tree<Char>.load(text) fails :not_a_saved_tree(_)
  expect Tree<Char>.load(sample() + sample()) fails :not_a_saved_tree(_)
  expect Tree<Char>.load(sample().bytes.replace("x", [0xff])) fails :not_a_saved_tree(_)
}

test "a text that's wrongly laid out isn't a saved tree" {
  (part, edited) = each<(Str, Str)>(
    (`"version":1`, `"version":"1"`),
    (`"version":1`, `"version":1,"note":1`),
    (`"items_made":4`, `"items_made":-1`),
    (`"items_made":4`, `"items_made":9223372036854775807`),
    (`"parent":1`, `"parent":1,"parent":0`),
    (`"skipped":[],`, ""),
    (`"skipped":[]`, `"skipped":null`),
    (`"item":3`, `"item":99999999999999999999`),
    (`"replaced"`, `"renamed"`),
    (`"added":"x"`, `"added":"x","replaced":"y"`),
  )

  expect refusal(part, edited).starts_with("this isn't a saved tree: ")
}

test "an unknown version is refused as that, whatever its layout" {
  text = sample().replace(`"version":1`, `"version":2`)
  expect Tree<Char>.load(text) fails :unknown_version(2)
  expect Tree<Char>.load(text[..text.size - 1]) fails :not_a_saved_tree(_)
  expect Tree<Char>.load(`{"lists":"anew","version":0}`) fails :unknown_version(0)
  expect "{BadText.unknown_version(2)}" == "this tree was saved as version 2, which isn't known"
}

test "an impossible tree's refusal names the list at fault" {
  (part, edited) = each<(Str, Str)>((`"parent":1`, `"parent":2`), (`"item":3`, `"item":9`))
  expect Tree<Char>.load(sample().replace(part, edited)) fails :impossible_tree(2, _)
}

test "if several lists are at fault, the refusal names the oldest" {
  var tree = Tree<Char>.new(['a', 'b'])
  (first, second) = (tree.derive(tree.base()), tree.derive(tree.base()))
  expect tree.push(first, 'x').number() == 2 and tree.push(second, 'y').number() == 3

  text = tree.save().replace(`"item":3`, `"item":8`)
  expect Tree<Char>.load(text) fails :impossible_tree(2, _)
  expect Tree<Char>.load(text.replace(`"item":2`, `"item":9`)) fails :impossible_tree(1, _)
}

test "every list but the base needs an older one as its parent" {
  number = each(Int.min_value(), -1, 1, 2, 3, Int.max_value())
  expect fault(`"parent":0`, "\"parent\":{number}")
    == "list 1 has list {number} as its parent, which isn't an older list"
  expect fault(`"parent":1,`, "") == "list 2 has no parent"
  expect fault(`[{"skipped"`, `[{"parent":0,"skipped"`) == "list 0 is the base, but has a parent"
}

test "a number that was never given out is impossible" {
  number = each(-1, 4, 9)
  expect fault(`"item":3`, "\"item\":{number}")
    == "list 2 names item {number}, a number that was never given out"
}

test "an item can't be in a list twice" {
  expect fault(`"item":3`, `"item":0`) == "list 2 has item 0 twice"
  expect fault(`"item":3`, `"item":2`) == "list 2 has item 2 twice"
  expect fault(`{"at":1,"item":1}`, `{"at":1,"item":0}`) == "list 0 has item 0 twice"
  expect fault(`"R"}}`, `"R"}},{"item":1,"change":{"replaced":"S"}}`)
    == "list 1 changes item 1 twice"
}

test "positions have to be in order, and right" {
  at = each(Int.min_value(), -1, 4, Int.max_value())
  for bad in [at, 0] {
    expect fault(`{"at":2,"item":3}`, "\{\"at\":{bad},\"item\":3}")
      == "list 2 places items at positions that are out of order, or outside it"
  }

  expect fault(`"skipped":[{"at":2`, "\"skipped\":[\{\"at\":{at}")
    == "list 2 skips positions that are out of order, or outside its parent"
  expect fault(`"skipped":[{"at":2`, `"skipped":[{"at":1`)
    == "list 2 skips item 2, which its parent doesn't have at 1"
}

test "an override has to be of an item that can be there" {
  for change in [`{"added":"R"}`, `{"orphaned":"R"}`, `"removed"`] {
    expect fault(`{"replaced":"R"}`, change)
      == "list 1 has an override of item 1 that can't be there"
  }

  expect fault(`"added":"x"`, `"replaced":"x"`)
    == "list 2 has an override of item 3 that can't be there"
  expect fault(`"added":"a"`, `"orphaned":"a"`)
    == "list 0 has an override of item 0 that can't be there"

  // No ancestor of the region has x.
  expect fault(`"R"}}`, `"R"}},{"item":3,"change":"removed"}`)
    == "list 1 has an override of item 3 that can't be there"
}

test "an edited text loads if it's still sound" {
  text = sample().replace(`"x"`, `"y"`).replace(`"parent":1`, `"parent":0`).replace(",", ",\n ")
  tree = Tree<Char>.load(text)
  expect word(tree, try tree.list_numbered(2)) == "cayb"
}

test "the rules hold in a tree that's loaded from damaged text" {
  set_time_limit(120s)
  var rng = random.new(1), loaded = 0
  for seed in 4000..4100 {
    var world = World.new()
    world.play(long_history(seed)[..60], (_, _) => {})
    text = world.tree.save()
    for _ in 0..30 {
      world.tree = Tree<Int>.load(damaged(text, edit rng)) catch _ { continue }
      if world.tree.save() == text { continue }
      loaded += 1
      for list in world.lists { check_list(world.tree, list) }
      check_rules(copy world, long_history(rng.below(1000))[..20])
    }
  }

  expect loaded > 100
}

// Changes one number or one kind of change, or drops one mark. Other damage seldom loads.
fn damaged(text: Str, edit rng: random.Rng) -> Text {
  kinds = ["added", "replaced", "orphaned"]
  label = rng.choice([`"parent":`, `"at":`, `"item":`, `"change":{"`, `,{"at":`]) else panic("five")
  var parts = text.split_text(label).map(part => copy part)
  if parts.size == 1 { return text }
  at = 1 + rng.below(parts.size - 1)
  parts[at] = match label {
    `,{"at":` => return parts[..at].join(label) + (parts[at..].join(label).cut('}').1 else "")
    `"change":{"` => kinds[rng.below(3)] + parts[at][parts[at].find_or_end('"')..]
    else => "{rng.below(8)}" + parts[at][parts[at].skip(0, ascii_set("0123456789"))..]
  }

  parts.join(label)
}
