// A company's closing checklist, and two branches that each keep a few changes to it.

import inherit { ListId, Override, Tree }

fn main() {
  var tree = Tree<Text>.new(["Count the till", "Switch off the lights", "Lock the door"])
  company = tree.base()
  harbor = tree.derive(company)
  airport = tree.derive(company)
  names = Map.of_pairs([(company, "Company"), (harbor, "Harbor"), (airport, "Airport")])

  tree.insert(harbor, 1, "Put the cash in the safe")
  tree.replace(harbor, 2, "Switch off the lights and the pier sign")
  show("Harbor makes two changes.", tree, harbor, names)

  tree.move(company, 0, 1)
  tree.push(company, "Set the alarm")
  show("The company moves a step and adds one. Harbor's step goes along.", tree, harbor, names)

  orphans = tree.remove(company, 0)
  show("The company drops the lights, but Harbor's version isn't lost.", tree, harbor, names)
  for orphan in orphans { tree.keep(orphan) }

  safe = tree.item_at(harbor, 2) else panic("Harbor has five steps")
  _ = tree.promote(Override { list: harbor, item: safe, kind: :addition })
  show("Harbor promotes its step about the safe, so Airport gets it.", tree, airport, names)
}

fn show(heading: Str, tree: Tree<Text>, list: ListId, names: Map<ListId, Str>) {
  Console.print("{heading}\n  {names[list]}:")
  for at, step in tree.values(list) {
    origin = tree.origin(list, at) else panic("every position has an origin")
    var note = "from {names[origin.added_in]}"
    if origin.replaced_in is some(replacer) { note.add(", replaced by {names[replacer]}") }
    if origin.is_orphan { note.add(", and its original is gone") }
    Console.print("  {at + 1}. {step.pad_end(40)} ({note})")
  }

  Console.print("")
}
