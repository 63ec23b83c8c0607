// Checks the moves in one list, and applying each selection of them, against that list's model.

import differ { apply, compare_matching }
import ./models/one_list { rearranged, staying }

// Each word is one letter, so a name's first letter is its word.
fn names(words: [Text]) -> List<Text> {
  List.filled_by(words.size, at => "{words[at]}{words[..=at].count(word => word == words[at])}")
}

fn name_at(path: differ.FieldPath) -> Text {
  some(:item(item)) = path.steps.last() else panic("expected an item")
  :text(word) = item.identity else panic("expected a text")
  "{word}{item.occurrence}"
}

fn subsets<T: Copy + Owned>(items: [T]) -> List<List<T>> {
  var all: List<List<T>> = [[]]
  for item in items { all += all.map(subset => subset + [item]) }
  all
}

fn check(before: List<Text>, after: List<Text>, skipped: [Text]) {
  (olds, news) = (names(before), names(after))
  changes = compare_matching(before, after, _ => :by_item, path => skipped.has(name_at(path)))
  if after.is_empty() and olds.any(name => not skipped.has(name)) {
    expect changes.map(change => change.kind) == [:emptied]
    expect apply(before, changes).is_empty()
    return
  }

  stays = staying(olds, news, skipped)
  expect changes.map(change => (name_at(change.path), change.old_position(), change.new_position()))
    == (olds + news.filter(name => not olds.has(name)))
      .filter(name => not stays.has(name) and not skipped.has(name))
      .map(name => (copy name, olds.find(name), news.find(name)))

  // With all of the changes, the unskipped items are the new list's, in its order.
  all = rearranged(olds, news, skipped, olds + news)
  expect all.filter(name => not skipped.has(name)) == news.filter(name => not skipped.has(name))

  for selection in subsets(changes) {
    expected = rearranged(olds, news, skipped, selection.map(change => name_at(change.path)))
    expect apply(before, selection) == expected.map(name => copy name[..1])
  }
}

fn all_lists(size: Size) -> List<List<Text>> {
  if size == 0 { return [[]] }
  shorter = all_lists(size - 1)
  shorter + shorter
    .filter(list => list.size == size - 1)
    .flat_map(list => { ["a", "b", "c"].map(word => list + [word]) })
}

test "it agrees for all short lists, with any one item skipped and any changes chosen" {
  set_time_limit(120s)
  for before in all_lists(3) {
    for after in all_lists(3) {
      for skipped in ["", "a1", "a2"] { check(before, after, [skipped]) }
    }
  }
}

type Word = a | b | c | d | e
type Words = List<Word> where it.size <= 6

test "it agrees for longer lists, with several skipped" (
  before: Words,
  after: Words,
  skipped: Words,
) {
  (olds, news) = (before.map(word => copy word.name), after.map(word => copy word.name))
  check(olds, news, [])
  check(olds, news, names(skipped.map(word => copy word.name)))
}
