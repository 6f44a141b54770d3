// Turns arbitrary numbers into valid calls on a tree, for the tests that try many histories.

import inherit { ItemId, ListId, Origin, Override, Tree }
import random

pub type Verb = derive | insert | remove | replace | move | revert | promote | adopt | keep

// The numbers pick a list, and positions or an override in it.
pub data Step { verb: Verb, list: u8, first: u8, second: u8 }

pub type Action =
  | derive
  | insert(Int, Int)
  | remove(Int)
  | replace(Int, Int)
  | move(Int, Int)
  | revert(Override)
  | promote(Override)
  | adopt
  | keep(Override)

// Few lists and few items make it likely that two lists override the same item.
const max_lists = 7

// A step only adopts if its `first` is a multiple of this, so that overrides have time to pile up.
const adoption_rarity = 4

// Every value that's stored is a new number, so that a value in the wrong place is noticed.
pub data World { tree: Tree<Int>, lists: List<ListId>, next_value: Int }

// Starts with three items, a chain of four lists, and one more list beside the third.
pub fn World.new() -> World {
  var tree = Tree<Int>.new([0, 1, 2])
  var lists: List<ListId> = [tree.base()]
  for parent in [0, 1, 2, 1] { lists.push(tree.derive(lists[parent])) }
  World { tree, lists, next_value: 3 }
}

// Returns none if there's nothing in the list for the step to act on.
pub fn World.choose(edit self, step: Step) -> (ListId, Action)? {
  list = try pick(@lists, step.list)
  size = @tree.size(list)
  positions = List.filled_by(size, at => at)
  overrides = @tree.overrides(list)
  @next_value += 1
  action: Action = match step.verb {
    :derive => if @lists.size < max_lists { :derive } else { return none }
    :insert => :insert(Int(step.first) % (size + 1), @next_value)
    :remove => :remove(try pick(positions, step.first))
    :replace => :replace(try pick(positions, step.first), @next_value)
    :move => :move(try pick(positions, step.first), try pick(positions, step.second))
    :revert => :revert(try pick(overrides, step.first))
    :promote => :promote(try pick(overrides, step.first))
    :adopt => if step.first % adoption_rarity == 0 { :adopt } else { return none }
    :keep => :keep(try pick(overrides.filter(override => override.kind == :orphan), step.first))
  }

  (list, action)
}

// Returns the orphans that the call reported. A promotion or an adoption fails if the parent's
// override is in its way.
pub fn World.apply(edit self, list: ListId, action: Action) -> List<Override> {
  match action {
    :derive => @lists.push(@tree.derive(list))
    :insert(at, value) => _ = @tree.insert(list, at, value)
    :remove(at) => return @tree.remove(list, at)
    :replace(at, value) => @tree.replace(list, at, value)
    :move(from, to) => @tree.move(list, from, to)
    :revert(override) => return @tree.revert(override)
    :promote(override) => return @tree.promote(override)
    :adopt => return @tree.adopt(list)
    :keep(orphan) => @tree.keep(orphan)
  }

  []
}

// A call that a history has made, with the world from just before it.
pub data Turn { before: World, list: ListId, action: Action, reported: List<Override> }

// Takes each step, and calls `check` after it. It skips a step that has nothing to act on, or that
// the parent's override is in the way of. model.tests checks just which promotions are refused, and
// refusals.tests that they change nothing.
pub fn World.play<E>(edit self, steps: [Step], check: fn(edit World, Turn) fails E) {
  for step in steps {
    (list, action) = @choose(step) else continue
    before = copy self
    reported = @apply(list, action) catch :in_the_way(_) { continue }
    check(edit self, Turn { before, list, action, reported })
  }
}

// Generated lists of steps are mostly short, and some cases take a dozen steps to set up.
pub fn long_history(seed: Int) -> List<Step> {
  var rng = random.new(u64(seed))
  List.filled_by(135, _ => random_step(edit rng, Verb.all))
}

// Lengthens the base, piles up overrides in all the lists, and then adopts list 2 or 4, which are
// siblings. A long history seldom adopts more than a few overrides at once.
pub fn busy_adoption(seed: Int) -> List<Step> {
  var rng = random.new(u64(seed))
  List.filled_by(9, _ => Step { ..random_step(edit rng, [:insert]), list: 0 })
    + List.filled_by(40, _ => random_step(edit rng, [:insert, :remove, :replace, :move]))
    + [sure_adoption(if rng.below(2) == 0 { 2 } else { 4 })]
}

// `World.choose` skips most steps that would adopt, but never this one.
fn sure_adoption(list: u8) -> Step {
  Step { verb: :adopt, list, first: adoption_rarity, second: 0 }
}

fn random_step(edit rng: random.Rng, verbs: [Verb]) -> Step {
  Step {
    verb: verbs[rng.below(verbs.size)],
    list: u8(rng.below(256)),
    first: u8(rng.below(256)),
    second: u8(rng.below(256)),
  }
}

pub data Row { item: ItemId, value: Int, origin: Origin? }
pub data View { rows: List<Row>, overrides: List<Override> }

// Returns all that a user can see of a list.
pub fn view_of(tree: Tree<Int>, list: ListId) -> View {
  values = tree.values(list)
  rows = List.filled_by(values.size, at => Row {
    item: tree.item_at(list, at) else panic("it's within the size"),
    value: values[at],
    origin: tree.origin(list, at),
  })

  View { rows, overrides: tree.overrides(list) }
}

fn pick<T: Copy>(choices: [T], number: u8) -> T? {
  if choices.is_empty() { none } else { choices[Int(number) % choices.size] }
}
