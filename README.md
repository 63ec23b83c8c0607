# differ
A Stet package that compares two manifest records field by field.
