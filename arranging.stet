// Makes changes that find a list's items by identity, and puts those items in order.

import ./changes { Change }
import ./failures { ApplyError, Cause }
import ./identities { by_identity }
import ./patching
import ./paths { FieldPath, Step }
import ./placements { Order, Placement, in_order }
import ./trees { Node, Parts }

// A list whose items are under their identities while a comparison's changes are made to it.
data OpenList { old_order: Order, placed: Map<Step, Placement> }

// They're in the order that they were opened, so each comes after those that hold it.
type OpenLists = Map<List<Step>, OpenList>

// Returns the tree with one comparison's changes made. Each of its lists has to be in order of
// position, as it is when it's read from a manifest, and may not be in the result.
internal fn patch_and_arrange(take tree: Node, wanted: [Change]) -> Node fails ApplyError {
  // Changes that were found with no matching rule are only patched in.
  spec is_by_position = every change in wanted { change.comparison is none }
  claim if is_by_position and patching.patch(tree, wanted) fails _ { fails }
  claim if is_by_position and patching.patch(tree, wanted) returns patched {
    succeeds and identical(result, patched)
  }

  if wanted.all(change => change.comparison is none) { return patching.patch(tree, wanted) }

  // Every item is named before any is added, removed or moved, since that can renumber the repeats.
  var root = tree, lists = OpenLists()
  for change in wanted {
    if not prepare(change, edit root, edit lists) {
      fail ApplyError { path: change.path, reason: :conflict, cause: cause_of(change, lists) }
    }
  }

  root = patching.patch(root, wanted)
  for (steps, list) in take lists.into_list().reversed() {
    if not edit_list(edit root, steps, items => close(list, edit items)) {
      fail ApplyError { path: FieldPath { steps }, reason: :conflict }
    }
  }

  root
}

// Opens the lists whose items the change names, and notes where it puts one. Returns false if the
// tree lacks one of those lists, or the item to move or to follow.
fn prepare(change: Change, edit root: Node, edit lists: OpenLists) -> Bool {
  steps = change.path.steps
  for at, step in steps {
    if step is :item(item) and not open(steps[..at], item.field, edit root, edit lists) {
      return false
    }
  }

  if change.placement is some(placement) {
    step = steps[steps.size - 1]
    edit list = lists[steps[..steps.size - 1]]
    list.placed[step] = placement.value
    return (change.kind != :moved or list.old_order.has(step))
      and (placement.follows is not some(other) or list.old_order.has(other))
  }

  // A list that's emptied has to have its old items in their old order, which `==` on Parts
  // ignores.
  if change.kept?.found.before is some(before)
      and before.value is :group(:list, items)
      and items.keys().first() is some(:item(item)) {
    return open(steps, item.field, edit root, edit lists)
      and lists[steps].old_order.keys() == items.keys()
  }

  true
}

// Says why the change couldn't be prepared. If its list is missing, so is any item to follow.
fn cause_of(change: Change, lists: OpenLists) -> Cause {
  follows = change.placement?.follows else return :no_old_value
  list = change.path.steps[..change.path.steps.size - 1]
  if lists.get(list) is some(opened) and opened.old_order.has(follows) { return :no_old_value }
  :no_item_to_follow(FieldPath { steps: list + [follows] })
}

fn open(steps: [Step], field: Text?, edit root: Node, edit lists: OpenLists) -> Bool {
  lists.has(steps) or edit_list(edit root, steps, items => {
    items = by_identity(replace(edit items, Parts()), field)
    lists[steps] = OpenList { old_order: Set.of(items.keys()), placed: Map() }
    true
  })
}

// Puts the items back under their positions. Returns false if one was added without a placement,
// which takes two comparisons with the same hash.
fn close(list: OpenList, edit items: Parts) -> Bool {
  if items.any((step, _) => not list.old_order.has(step) and not list.placed.has(step)) {
    return false
  }

  var named = replace(edit items, Parts())
  for at, step in in_order(named.keys(), list.old_order, list.placed) {
    items[:position(at)] = named.swap_remove(step) else panic("each item is listed once")
  }

  true
}

// Returns false if there's no list at the path, and otherwise what `action` returns for its items.
fn edit_list(edit node: Node, steps: [Step], action: fn(edit Parts) -> Bool) -> Bool {
  :group(shape, parts) = edit node.value else return false
  [step, ..] = steps else return shape is :list and action(edit parts)
  edit part = parts.get(step) else return false
  edit_list(edit part, steps[1..], action)
}
