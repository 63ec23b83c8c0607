// Keeps the path of a walk through a tree, and what the skip rule has said of it so far.

import ./paths { FieldPath, Step }
import ./skipping { is_hidden }

// A path can be as long as a whole item, so the rule isn't asked again about the steps that it has
// already let through.
internal type Trail {
  internal readonly path: FieldPath,
  unskipped: Size,  // How many of the path's first steps the rule has let through.
} where unskipped <= path.steps.size

internal fn Trail.new() -> Trail { Trail { path: FieldPath { steps: [] }, unskipped: 0 } }

// True if this rule lets through all of the steps that the trail won't ask about again.
internal spec fn Trail.agrees_with(self, skip: readonly fn(FieldPath) -> Bool) -> Bool {
  not is_hidden(@path.steps[..@unskipped], skip)
}

internal fn Trail.go_down(edit self, take step: Step) { @path.steps.push(step) }

internal fn Trail.go_up(edit self) {
  _ = @path.steps.pop()
  @unskipped = min(@unskipped, @path.steps.size)
}

// Returns true if the rule skips the path, or one above it.
internal fn Trail.is_skipped(edit self, skip: readonly fn(FieldPath) -> Bool) -> Bool {
  proved require @agrees_with(skip)
  claim result == is_hidden(@path.steps, skip)
  claim @agrees_with(skip) and @path == old @path

  var above = FieldPath { steps: copy @path.steps[..@unskipped] }
  for step in @path.steps[@unskipped..] {
    above.steps.push(step)
    if skip(above) { return true }
  }

  @unskipped = @path.steps.size
  false
}
