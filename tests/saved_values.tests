// Saves and loads trees of different kinds of values.

import inherit { Tree, Unsavable }
import json { Json }

data Step is Json { title: Text, minutes: Int? = none, parts: List<Step> = [] }

// Returns the values of a branch that has replaced each one with itself, after a save and a load.
fn reloaded_values<T: Owned + Copy + Json>(values: List<T>) -> List<T> {
  var tree = Tree<T>.new(values)
  branch = tree.derive(tree.base())
  for at, value in values { tree.replace(branch, at, value) }
  Tree<T>.load(tree.save()).values(branch)
}

test "texts come back" (values: List<Text>) { expect reloaded_values(values) == values }

test "numbers and nones come back" (values: List<Int?>) { expect reloaded_values(values) == values }

test "floats come back exactly" {
  values: List<F64> = [0.1, -0.0, 1e300, F64.infinity()]
  expect reloaded_values(values).map(x => x.bits()) == values.map(x => x.bits())
}

test "records come back, even those that hold others" {
  steps: List<Step> = [Step { title: "Close", parts: [Step { title: "Lock up", minutes: 2 }] }]
  expect reloaded_values(steps) == steps
}

test "a record that's a hundred deep comes back" {
  var step = Step { title: "" }
  for _ in 0..100 { step = Step { title: "", parts: [step] } }
  expect reloaded_values([step]) == [step]
}

test "a record with a field that the type lacks is refused, and not loaded without it" {
  text = Tree<Step>.new([Step { title: "Close", minutes: 2 }]).save()
  expect Tree<Step>.load(text.replace("minutes", "hours")) fails :not_a_saved_tree(_)
}

test "a value that's too deep to be loaded isn't saved" {
  var step = Step { title: "" }, any_json: json.Tree = :null
  for _ in 0..300 { step = Step { title: "", parts: [step] } }
  expect Tree<Step>.new([step]).save() fails Unsavable { .. }

  // The json module writes this one, but won't read it.
  for _ in 0..130 { any_json = :list([any_json]) }
  expect Tree<json.Tree>.new([any_json]).save() fails Unsavable { .. }
}
