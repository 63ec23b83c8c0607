// Compares two trees whose lists are matched as a caller's rule says.

import ./changes { Change }
import ./comparing
import ./failures { MatchError }
import ./identities { by_identity }
import ./paths { FieldPath, Step }
import ./placements { Placement }
import ./skipping { is_hidden }
import ./trails { Trail }
import ./trees { Node, Parts }

// How the items of a list in the old manifest are paired with those in the new one.
pub type Matching =
  | by_position
  | by_field(Text)  // By the value of each item's field with this name.
  | by_item         // By all of the item.

// Once a list's items are under their identities, it can be compared just as a map is. That finds
// every change but the moves, which come from the placements.
internal fn match_and_compare(
  take before: Node,
  take after: Node,
  rule: readonly fn(FieldPath) -> Matching,
  skip: readonly fn(FieldPath) -> Bool,
) -> List<Change> fails MatchError {
  claim if succeeds {
    every change in result { not is_hidden(change.path.steps, skip) }
  }

  var olds = before, news = after, walk = Walk { trail: Trail() }
  walk.match_lists(edit olds, edit news, rule, skip)
  if walk.has_matched {
    comparing.find_changes_and_moves(olds, news, walk.placed, skip)
  } else {
    comparing.find_changes(olds, news, skip)
  }
}

// Where a walk down both trees has got to, and what it has found.
type Walk {
  trail: Trail,
  placed: Map<FieldPath, Placement> = Map(),
  // True once a list is matched by identity, even with nothing to place.
  has_matched: Bool = false,
}

spec fn Walk.agrees_with(self, skip: readonly fn(FieldPath) -> Bool) -> Bool {
  @trail.agrees_with(skip) and every item, _ in @placed { not is_hidden(item.steps, skip) }
}

// Matches each list at or below the walk's path as the rule says. It leaves alone what's skipped,
// and what only one of the trees has. `skip` is only asked on the way to a list that differs.
fn Walk.match_lists(
  edit self,
  edit before: Node,
  edit after: Node,
  rule: readonly fn(FieldPath) -> Matching,
  skip: readonly fn(FieldPath) -> Bool,
) fails MatchError {
  proved require @agrees_with(skip)
  claim if succeeds { @agrees_with(skip) and @trail.path == old @trail.path }

  :group(old_shape, olds) = edit before.value else return
  :group(new_shape, news) = edit after.value else return
  if old_shape != new_shape { return }

  if old_shape is :list {
    if olds == news or @trail.is_skipped(skip) { return }
    match rule(@trail.path) {
      :by_position => {}
      :by_field(name) => @match_items(edit olds, edit news, name, skip)
      :by_item => @match_items(edit olds, edit news, none, skip)
    }
  }

  for step, edit old_part in olds {
    edit new_part = news.get(step) else continue
    @trail.go_down(step)

    // allow(may-not-terminate): each call goes one level down, and naming items adds no levels.
    @match_lists(edit old_part, edit new_part, rule, skip)
    @trail.go_up()
  }
}

// Puts the items of the list at the walk's path under their identities, and adds their placements.
fn Walk.match_items(
  edit self,
  edit olds: Parts,
  edit news: Parts,
  field: Text?,
  skip: readonly fn(FieldPath) -> Bool,
) fails MatchError {
  proved require @agrees_with(skip), not is_hidden(@trail.path.steps, skip)
  claim @agrees_with(skip) and @trail.path == old @trail.path

  @has_matched = true
  list = @trail.path
  olds = by_identity(replace(edit olds, Parts()), field)
  news = by_identity(replace(edit news, Parts()), field)
  (old_order, new_order) = (Set.of(olds.keys()), Set.of(news.keys()))
  steps = old_order.union(new_order)
  if field is some(name) and steps.any(step => step is not :item(_)) {
    fail MatchError { path: list, field: name }
  }

  skipped = steps.filter(step => skip(below(list, step)))
  for step, placement in placements.place_items(old_order, new_order, skipped) {
    prove steps.has(step) and not skipped.has(step)
    prove every above: FieldPath {
      if above.steps.is_prefix_of(list.steps + [step]) {
        above.steps.is_prefix_of(list.steps) or above == below(list, step)
      }
    }

    @placed[below(list, step)] = placement
  }
}

fn below(path: FieldPath, step: Step) -> FieldPath { FieldPath { steps: path.steps + [step] } }
