import inherit { Tree }

test "the text of version 1 has each list's differences" {
  var tree = Tree<Text>.new(["a", "b", "c"])
  region = tree.derive(tree.base())
  branch = tree.derive(region)
  tree.insert(branch, 1, "x")
  tree.replace(region, 1, "R")
  tree.move(branch, 3, 0)
  _ = tree.remove(branch, 1)
  expect tree.save()
    == [
      `{"version":1,"items_made":4,"lists":[`,
      `{"skipped":[],"placed":[{"at":0,"item":0},{"at":1,"item":1},{"at":2,"item":2}],`,
      `"changes":[{"item":0,"change":{"added":"a"}},{"item":1,"change":{"added":"b"}},`,
      `{"item":2,"change":{"added":"c"}}]},`,
      `{"parent":0,"skipped":[],"placed":[],"changes":[{"item":1,"change":{"replaced":"R"}}]},`,
      `{"parent":1,"skipped":[{"at":0,"item":0},{"at":2,"item":2}],`,
      `"placed":[{"at":0,"item":2},{"at":1,"item":3}],`,
      `"changes":[{"item":0,"change":"removed"},{"item":3,"change":{"added":"x"}}]}]}`,
    ].join("")
}

test "the text doesn't depend on the order of the edits" {
  var first = Tree<Int>.new([1, 2])
  branch = first.derive(first.base())
  var second = copy first
  for at in [0, 1] { first.replace(branch, at, -at) }
  for at in [1, 0] { second.replace(branch, at, -at) }
  expect first.save() == second.save()
}

test "each value is written once, and a branch without overrides takes a few bytes" {
  set_time_limit(120s)
  var tree = Tree<Text>.new(List.filled_by(1000, n => "<step {n}>"))
  for n in 0..100 { tree.replace(tree.derive(tree.base()), 7 * n, "<own {n}>") }
  text = tree.save()
  for n in 0..1000 { expect text.count("<step {n}>") == 1 }
  for n in 0..100 { expect text.count("<own {n}>") == 1 }

  _ = tree.derive(tree.base())
  expect tree.save().size - text.size < 200
}
