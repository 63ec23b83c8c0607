// Makes changes that find a list's items by identity, and puts those items in order.

import ./changes { Change }
import ./failures { ApplyError, conflict }
import ./identities { by_identity }
import ./patching
import ./paths { FieldPath, Step }
import ./placements { Order, Placement, in_order }
import ./trees { Node, Parts }

// A list whose items are under their identities while a comparison's changes are made to it.
data OpenList { old_order: Order, placed: Map<Step, Placement> }

// They're in the order that they were opened, so each comes after those that hold it.
type OpenLists = Map<List<Step>, OpenList>

// Returns the tree with one comparison's changes made. Each of its lists has to be in order of
// position, as it is when it's read from a manifest, and may not be in the result.
internal fn patch_and_arrange(take tree: Node, wanted: [Change]) -> Node fails ApplyError {
  // Changes that were found with no matching rule are only patched in.
  spec is_by_position = every change in wanted { change.comparison is none }
  claim if is_by_position and patching.patch(tree, wanted) fails _ { fails }
  claim if is_by_position and patching.patch(tree, wanted) returns patched {
    succeeds and identical(result, patched)
  }

  if wanted.all(change => change.comparison is none) { return patching.patch(tree, wanted) }

  // Every item is named before any is added, removed or moved, since that can renumber the repeats.
  var root = tree, lists = OpenLists()
  for change in wanted {
    open_lists_above(change, edit root, edit lists)
    record_placement(change, edit lists)
    check_order_if_emptied(change, edit root, edit lists)
  }

  root = patching.patch(root, wanted)
  for (steps, list) in take lists.into_list().reversed() {
    if not edit_list(edit root, steps, items => close(list, edit items)) {
      fail conflict(steps, :no_old_value)
    }
  }

  root
}

// Opens each list whose items the change's path names.
fn open_lists_above(change: Change, edit root: Node, edit lists: OpenLists) fails ApplyError {
  steps = change.path.steps
  for at, step in steps {
    if step is :item(item) and not open(steps[..at], item.field, edit root, edit lists) {
      // If the list is missing, so is any item to follow.
      follows = change.placement?.follows else fail conflict(steps, :no_old_value)
      fail no_item_to_follow(steps, follows)
    }
  }
}

// Notes where the change puts an item, if it adds, removes or moves one. Its list has to be open.
fn record_placement(change: Change, edit lists: OpenLists) fails ApplyError {
  placement = change.placement else return
  steps = change.path.steps
  item = steps[steps.size - 1]
  edit list = lists[steps[..steps.size - 1]]
  if placement.follows is some(follows) and not list.old_order.has(follows) {
    fail no_item_to_follow(steps, follows)
  }

  if change.kind == :moved and not list.old_order.has(item) { fail conflict(steps, :no_old_value) }
  list.placed[item] = placement.value
}

// A list that's emptied has to have its old items in their old order. Patching can't tell, since
// `==` on Parts ignores the order of items that are under their identities.
fn check_order_if_emptied(change: Change, edit root: Node, edit lists: OpenLists) fails ApplyError {
  before = change.kept?.found.before else return
  :group(:list, items) = before.value else return
  some(:item(item)) = items.keys().first() else return

  steps = change.path.steps
  if not open(steps, item.field, edit root, edit lists)
      or lists[steps].old_order.keys() != items.keys() {
    fail conflict(steps, :no_old_value)
  }
}

// The conflict for the item at `steps`, when its list lacks the one that it follows.
fn no_item_to_follow(steps: [Step], follows: Step) -> ApplyError {
  conflict(steps, :no_item_to_follow(FieldPath { steps: steps[..steps.size - 1] + [follows] }))
}

// Puts a list's items under their identities, unless they are already. Returns false if there's no
// list at the path.
fn open(steps: [Step], field: Text?, edit root: Node, edit lists: OpenLists) -> Bool {
  lists.has(steps) or edit_list(edit root, steps, items => {
    items = by_identity(replace(edit items, Parts()), field)
    lists[steps] = OpenList { old_order: Set.of(items.keys()), placed: Map() }
    true
  })
}

// Puts the items back under their positions. Returns false if one was added without a placement,
// which takes two comparisons with the same fingerprint.
fn close(list: OpenList, edit items: Parts) -> Bool {
  if items.any((step, _) => not list.old_order.has(step) and not list.placed.has(step)) {
    return false
  }

  var named = replace(edit items, Parts())
  for at, step in in_order(named.keys(), list.old_order, list.placed) {
    items[:position(at)] = named.swap_remove(step) else panic("each item is listed once")
  }

  true
}

// Returns false if there's no list at the path, and otherwise what `action` returns for its items.
fn edit_list(edit node: Node, steps: [Step], action: fn(edit Parts) -> Bool) -> Bool {
  :group(shape, parts) = edit node.value else return false
  [step, ..] = steps else return shape is :list and action(edit parts)
  edit part = parts.get(step) else return false
  edit_list(edit part, steps[1..], action)
}
