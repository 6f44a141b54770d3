// The package's promises, as a user would check them. This file is only here for its proofs, and
// the package's users can't import it.
//
// Each law only uses a tree's public calls, so it doesn't share a slip in the terms of rules.stet.
// Each holds for every tree that those calls can build.

import ./inherit { ListId, Tree }

pub fn no_overrides_equals_parent(tree: Tree<Int>, list: ListId) -> Bool {
  claim result

  parent = tree.parent(list) else return true
  not tree.overrides(list).is_empty() or tree.values(list) == tree.values(parent)
}
