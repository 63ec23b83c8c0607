// Compares two manifests field by field.

pub module

import ./paths

pub type FieldPath = paths.FieldPath
pub type Step = paths.Step
