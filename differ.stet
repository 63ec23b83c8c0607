// Compares two manifests field by field.

pub module
