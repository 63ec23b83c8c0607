// Says why manifests couldn't be compared, or changes couldn't be applied.

import ./paths { FieldPath, Step, quoted }

// The list at this path was to be matched by a field that one of its items doesn't have.
pub data MatchError { path: FieldPath, field: Text }

MatchError is Shown {
  fn text(self) -> Text {
    "can't match the list at {@path}: an item has no field named {quoted(@field)}"
  }
}

pub type Reason =
  | conflict           // The manifest isn't as a change expects. The error's cause says how.
  | wrong_type         // The changes came from manifests of another type.
  | gap                // A list would have a later position but not this one.
  | broken_rule(Text)  // The value would break its type's `where` or claim, which is quoted.

pub type Cause =
  | no_old_value                  // It lacks the change's old value, or what would hold it.
  | has_value                     // It already has a value where one is added.
  | no_item_to_follow(FieldPath)  // It lacks this item, which an added or moved one goes after.

pub data ApplyError {
  path: FieldPath,
  reason: Reason,
  cause: Cause = :no_old_value,  // It only means something if the reason is a conflict.
}

ApplyError is Shown {
  fn text(self) -> Text {
    why = match @reason {
      :conflict => match @cause {
        :no_old_value => "the manifest doesn't have the change's old value there"
        :has_value => "the manifest already has a value there"
        :no_item_to_follow(item) => "it follows {item}, which the manifest doesn't have"
      }
      :wrong_type => "the value isn't of the type that the manifest has there"
      :gap => "the list would have a gap there"
      :broken_rule(rule) => "the value would break a rule: {rule}"
    }

    "can't apply the changes at {@path}: {why}"
  }
}

internal fn conflict(steps: [Step], take cause: Cause) -> ApplyError {
  ApplyError { path: FieldPath { steps }, reason: :conflict, cause }
}

// The path is filled in as the error passes up through the values that hold this one.
internal fn error_here(take reason: Reason) -> ApplyError {
  ApplyError { path: FieldPath { steps: [] }, reason }
}
