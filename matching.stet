// Compares two trees whose lists are matched as a caller's rule says.

import ./changes { Change }
import ./comparing
import ./failures { MatchError }
import ./identities { by_identity }
import ./paths { FieldPath, Step }
import ./placements { Placement }
import ./skipping { is_hidden, is_skipped }
import ./trees { Node, Parts }

// How the items of a list in the old manifest are paired with those in the new one.
pub type Matching =
  | by_position
  | by_field(Text)  // By the value of each item's field with this name.
  | by_item         // By all of the item.

// Once a list's items are under their identities, it can be compared just as a map is. That finds
// every change but the moves, which come from the placements.
internal fn match_and_compare(
  take before: Node,
  take after: Node,
  rule: readonly fn(FieldPath) -> Matching,
  skip: readonly fn(FieldPath) -> Bool,
) -> List<Change> fails MatchError {
  claim if succeeds {
    every change in result { not is_hidden(change.path.steps, skip) }
  }

  var olds = before, news = after, path = FieldPath { steps: [] }
  var placed = Map<FieldPath, Placement>()
  if match_lists(edit olds, edit news, edit path, 0, edit placed, rule, skip) {
    comparing.find_changes_and_moves(olds, news, placed, skip)
  } else {
    comparing.find_changes(olds, news, skip)
  }
}

// Names the items of each list at or below `path` that the rule matches by identity, and adds their
// placements. It leaves alone what's skipped, and what only one of the trees has. Returns true if
// there was such a list, even one with nothing to place.
//
// A path can be as long as a whole item, so `skip` is only asked on the way to a list that differs.
// The first `unskipped` steps have been asked about already.
fn match_lists(
  edit before: Node,
  edit after: Node,
  edit path: FieldPath,
  unskipped: Size,
  edit placed: Map<FieldPath, Placement>,
  rule: readonly fn(FieldPath) -> Matching,
  skip: readonly fn(FieldPath) -> Bool,
) -> Bool fails MatchError {
  proved require unskipped <= path.steps.size, not is_hidden(path.steps[..unskipped], skip)
  proved require every item, _ in placed { not is_hidden(item.steps, skip) }
  claim if succeeds {
    path == old path and every item, _ in placed { not is_hidden(item.steps, skip) }
  }

  :group(old_shape, olds) = edit before.value else return false
  :group(new_shape, news) = edit after.value else return false
  if old_shape != new_shape { return false }

  var has_matched = false
  if old_shape is :list {
    if olds == news or is_skipped(path.steps, skip, unskipped) { return false }
    matching = rule(path)
    has_matched = matching != :by_position
    match matching {
      :by_position => {}
      :by_field(name) => match_items(edit olds, edit news, name, path, edit placed, skip)
      :by_item => match_items(edit olds, edit news, none, path, edit placed, skip)
    }
  }

  asked = if old_shape is :list { path.steps.size } else { unskipped }
  for step, edit old_part in olds {
    edit new_part = news.get(step) else continue
    path.steps.push(step)

    // allow(may-not-terminate): each call goes one level down, and naming items adds no levels.
    if match_lists(edit old_part, edit new_part, edit path, asked, edit placed, rule, skip) {
      has_matched = true
    }

    _ = path.steps.pop()
  }

  has_matched
}

fn match_items(
  edit olds: Parts,
  edit news: Parts,
  field: Text?,
  list: FieldPath,
  edit placed: Map<FieldPath, Placement>,
  skip: readonly fn(FieldPath) -> Bool,
) fails MatchError {
  proved require not is_hidden(list.steps, skip)
  proved require every item, _ in placed { not is_hidden(item.steps, skip) }
  claim every item, _ in placed { not is_hidden(item.steps, skip) }

  olds = by_identity(replace(edit olds, Parts()), field)
  news = by_identity(replace(edit news, Parts()), field)
  (old_order, new_order) = (Set.of(olds.keys()), Set.of(news.keys()))
  steps = old_order.union(new_order)
  if field is some(name) and steps.any(step => step is not :item(_)) {
    fail MatchError { path: list, field: name }
  }

  skipped = steps.filter(step => skip(below(list, step)))
  for step, placement in placements.place_items(old_order, new_order, skipped) {
    invariant every item, _ in placed { not is_hidden(item.steps, skip) }

    prove steps.has(step) and not skipped.has(step)
    prove not skip(below(list, step))
    prove every above: FieldPath {
      if above.steps.is_prefix_of(list.steps + [step]) {
        above.steps.is_prefix_of(list.steps) or above == below(list, step)
      }
    }

    placed[below(list, step)] = placement
  }
}

fn below(path: FieldPath, step: Step) -> FieldPath { FieldPath { steps: path.steps + [step] } }
