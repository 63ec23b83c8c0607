// A type may choose how it prints and how formats write it, and leave things out of either. None of
// that may hide a difference.

import differ { Comparable, Patchable, apply, compare }

// What has to hold for any two values of a type, going only by the language's own `==`.
fn check<T: Patchable + Equal>(before: T, after: T) {
  changes = compare(before, after)
  expect changes.is_empty() == (before == after)
  expect changes.all(change => change.before != change.after)
  expect apply(before, changes) == after
  expect apply(before, []) == before
}

// Checks the values alone, and as keys, where two that were confused would share an entry.
fn check_as_keys_too<T: Patchable + Key + Copy>(a: T, b: T) {
  check(a, b)
  check(Set.of([copy a]), Set.of([copy a, copy b]))
}

type Amount = Decimal(2)
type Credit = Amount where it >= 0
type Price = distinct Amount
type Count = distinct Int
type Percent = Int where 0 <= it <= 100
type Password = distinct Text
type Source = scratch | image(Text)
data Layer { digest: Text? }

Amount is Shown {
  fn text(self) -> Text { "***" }
}

Credit is Shown {
  fn text(self) -> Text { "***" }
}

Price is Shown {
  fn text(self) -> Text { "***" }
}

Count is Shown {
  fn text(self) -> Text { "***" }
}

Percent is Shown {
  fn text(self) -> Text { "***" }
}

Password is Shown {
  fn text(self) -> Text { "***" }
}

Source is Shown {
  fn text(self) -> Text { "***" }
}

Layer is Shown {
  fn text(self) -> Text { "***" }
}

type Masked = (Amount, Credit, Price, Count, Percent, Password, Source, Layer)

test "how a type prints makes no difference" (a: Masked, b: Masked) {
  check_as_keys_too(a.0, b.0)
  check_as_keys_too(a.1, b.1)
  check_as_keys_too(a.2, b.2)
  check_as_keys_too(a.3, b.3)
  check_as_keys_too(a.4, b.4)
  check_as_keys_too(a.5, b.5)
  check_as_keys_too(a.6, b.6)
  check_as_keys_too(a.7, b.7)
}

// Each of these has parts that the package can see, and a stand-in that keeps none of them.
data Image { user: Text?, layers: List<Layer> }
type Lent { user: Text? }
type Command = missing | words(List<Text>)

Lent is Comparable { may read }
Lent is Patchable { may build }

Image is StandIn {
  fn stand_in(self) -> Bool { true }
  fn from_stand_in(take _: Bool) -> Image? { Image { user: none, layers: [] } }
}

Lent is StandIn {
  fn stand_in(self) -> Bool { true }
  fn from_stand_in(take _: Bool) -> Lent? { Lent { user: none } }
}

Command is StandIn {
  fn stand_in(self) -> Bool { true }
  fn from_stand_in(take _: Bool) -> Command? { Command.missing }
}

type Lossy = (Image, Lent, Command)

test "how formats write a record or a variant makes no difference" (a: Lossy, b: Lossy) {
  check_as_keys_too(a.0, b.0)
  check_as_keys_too(a.1, b.1)
  check_as_keys_too(a.2, b.2)
}
