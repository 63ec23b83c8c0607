// Which kind of set or map a manifest uses makes no difference to its changes. The built-in ones
// are checked against the models, so they serve as the model here.

import bitset { BitSet }
import differ { Change, Patchable, apply, compare }
import sorted { SortedMap, SortedSet }
import ./samples { lines }

// There are few members, so that two sets often share some.
type Member = Int where 0 <= it <= 9

// Returns the changes' lines, and then a line for each entry that applying them leaves, in any
// order.
fn changes_and_result<T: Patchable>(
  empty: T,
  before: T,
  after: T,
  skipped: [Member],
) -> (List<Text>, List<Text>) {
  changes = compare(before, after, path => skipped.any(member => "{path}" == "[{spread(member)}]"))
  (lines(changes), lines(compare(empty, apply(before, changes))).sorted())
}

// Puts the members in several of a bit set's words.
fn spread(member: Member) -> Size { member * 30 }

fn in_order(members: Set<Member>) -> List<Size> { members.map(member => spread(member)).sorted() }

test "every kind of set gives the same changes" (
  a: Set<Member>,
  b: Set<Member>,
  skipped: Set<Member>,
) {
  (olds, news, skips) = (in_order(a), in_order(b), skipped.keys())
  expected = changes_and_result(Set(), Set.of(olds), Set.of(news), skips)
  expect changes_and_result(SortedSet.new(), SortedSet.of(olds), SortedSet.of(news), skips)
    == expected
  expect changes_and_result(BitSet.new(), BitSet.of(olds), BitSet.of(news), skips) == expected
}

fn maps(entries: Map<Member, Bool>) -> (Map<Size, Bool>, SortedMap<Size, Bool>) {
  var plain = Map<Size, Bool>(), in_key_order = SortedMap<Size, Bool>.new()
  for member in entries.keys().sorted() {
    plain[spread(member)] = entries[member]
    _ = in_key_order.put(spread(member), entries[member])
  }

  (plain, in_key_order)
}

test "every kind of map gives the same changes" (
  a: Map<Member, Bool>,
  b: Map<Member, Bool>,
  skipped: Set<Member>,
) {
  (olds, news, skips) = (maps(a), maps(b), skipped.keys())
  expect changes_and_result(SortedMap.new(), olds.1, news.1, skips)
    == changes_and_result(Map(), olds.0, news.0, skips)
}

// Changes from another type may be refused. If they aren't, the result has to show just those.
fn check_foreign<T: Patchable>(empty: T, changes: [Change]) {
  patched = apply(empty, changes) catch _ { return }
  expect compare(empty, patched).map(change => change.path) == changes.map(change => change.path)
}

type Cents = Decimal(2)

test "apply never puts an item anywhere but at its change's path" (entries: Map<Member, Member>) {
  numbers = entries.values()
  from_each_kind = [
    compare([], numbers),
    compare(Set(), Set.of(numbers)),
    compare(Map(), entries),
    compare(Map(), Map.of(numbers, number => (number, number))),
  ]

  for changes in from_each_kind {
    check_foreign(List<Int>(), changes)
    check_foreign(Set<Int>(), changes)
    check_foreign(Set<Cents>(), changes)
    check_foreign(Map<Int, Int>(), changes)
    check_foreign(Map<Cents, Int>(), changes)
  }
}
