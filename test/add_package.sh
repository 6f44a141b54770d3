#!/bin/sh
# Adds the package to a new program, as a user would, and reloads a tree of that program's records.
# `stet add` checks generic code in ways that `stet prove` doesn't.
set -eu

package=$PWD
scratch=$(mktemp -d)
trap 'rm -rf "$scratch"' EXIT
cd "$scratch"
stet new user tool empty
cd user
stet add "$package" you/inherit

cat > src/main.stet <<'END'
import json { Json }
import you/inherit { Tree }

data Step is Json { title: Text }

fn main() {
  tree = Tree<Step>.load(Tree<Step>.new([Step { title: "Lock up" }]).save())
  for step in tree.values(tree.base()) { Console.print(step.title) }
}
END
[ "$(stet run)" = "Lock up" ]
