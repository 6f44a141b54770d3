// Runs many histories on two trees. One is saved and loaded after every step, and the other never.

import inherit { Tree }

import ./actions { Step, World, long_history, view_of }

test "a loaded tree can't be told from the saved one in any history" (steps: List<Step>) {
  compare_with_reloaded_twin(steps)
}

test "a loaded tree can't be told from the saved one in long histories" {
  set_time_limit(120s)
  for seed in 3000..3060 { compare_with_reloaded_twin(long_history(seed)) }
}

fn compare_with_reloaded_twin(steps: [Step]) {
  var plain = World.new(), reloaded = World.new()
  for step in steps {
    (list, action) = plain.choose(step) else continue
    if action is :promote(_) | :adopt {
      var trial = copy plain
      _ = trial.apply(list, action) catch refusal {
        expect reloaded.apply(list, action) fails refusal
        continue
      }
    }

    expect reloaded.apply(list, action) == plain.apply(list, action)
    reloaded.tree = Tree<Int>.load(reloaded.tree.save())
    compare_trees(reloaded.tree, plain.tree)
  }
}

fn compare_trees(loaded: Tree<Int>, tree: Tree<Int>) {
  expect loaded.save() == tree.save() and loaded.orphans() == tree.orphans()
  var number = 0
  while tree.list_numbered(number) is some(list) {
    expect loaded.parent(list) == tree.parent(list) and loaded.children(list) == tree.children(list)
    expect view_of(loaded, list) == view_of(tree, list)
    number += 1
  }

  expect loaded.list_numbered(number) is none
}
