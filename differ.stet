// Compares two manifests field by field.

pub module

part comparable

import type_parts { Optional }
import ./paths
import ./trees { Node, Parts, Shape, Value, step_for_key }

pub type FieldPath = paths.FieldPath
pub type Step = paths.Step
