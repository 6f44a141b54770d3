// Adopts a branch with 30,000 overrides of 100,000 items, and times that beside promoting them one
// by one.

import inherit { ListId, Tree }
import random

// The call takes a second or two, so this only catches one that has become far slower.
const time_limit = 20s

fn main() {
  var tree = Tree<Text>.new(List.filled_by(100_000, n => "step {n}"))
  company = tree.base()
  branch = tree.derive(company)
  add_overrides(edit tree, branch, 10_000)
  if tree.overrides(branch).size != 30_000 { panic("the branch has other overrides") }
  expected = tree.values(branch)
  var looped = copy tree

  start = Clock.monotonic()
  orphans = tree.adopt(branch)
  adopted = Clock.monotonic()
  for override in looped.overrides(branch) {
    if override.kind == :removal { _ = looped.promote(override) }
  }

  for override in looped.overrides(branch) { _ = looped.promote(override) }
  (adopting, looping) = (adopted - start, Clock.monotonic() - adopted)
  Console.print("30,000 overrides: adopted in {adopting}, promoted one by one in {looping}")
  if adopting > time_limit { panic("that's too slow") }

  if not (orphans.is_empty() and tree.overrides(branch).is_empty()) { panic("something is left") }
  text = tree.save()
  if text != looped.save() { panic("the loop gives another tree") }
  loaded = Tree<Text>.load(text)
  for list in [company, branch] {
    if tree.values(list) != expected { panic("{list} reads differently") }
    if loaded.values(list) != expected { panic("{list} reads differently once it's loaded") }
  }
}

// Makes `count` each of replacements, removals and additions, all of different items.
fn add_overrides(edit tree: Tree<Text>, list: ListId, count: Int) {
  var rng = random.new(1), positions = List.filled_by(tree.size(list), at => at)
  rng.shuffle(edit positions)
  for at in positions[..count] { tree.replace(list, at, "replaced at {at}") }
  for at in positions[count..2 * count].sorted().reversed() { _ = tree.remove(list, at) }
  for n in 0..count {
    tree.insert(list, rng.below(tree.size(list) + 1), "added {n}")
  }
}
