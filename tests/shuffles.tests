// A model of one list that's matched by identity, written from the ticket's words. It shares no
// code with the package. An item is just its name, which is different for each occurrence.

import differ { apply, compare_matching }

// Tries every choice of the paired, unskipped items.
pub fn staying(olds: [Text], news: [Text], skipped: [Text]) -> List<Text> {
  old_paired = olds.filter(name => news.has(name) and not skipped.has(name))
  new_paired = news.filter(name => old_paired.has(name))

  var choices: List<List<Text>> = [[]]
  for name in old_paired { choices += choices.map(choice => choice + [name]) }
  choices.retain(choice => choice == new_paired.filter(name => choice.has(name)))
  choices.sort_by(
    choice => (
      -choice.size,
      -choice.count(name => old_paired.find(name) == new_paired.find(name)),
      old_paired.map(name => not choice.has(name)),
    )
  )

  choices[0]
}

// The list once the changes to the chosen items are applied.
pub fn rearranged(olds: [Text], news: [Text], skipped: [Text], chosen: [Text]) -> List<Text> {
  stays = staying(olds, news, skipped)
  changed = chosen.filter(name => not stays.has(name) and not skipped.has(name))
  var list = olds.filter(name => not changed.has(name))

  // Going backward leaves those that go to one spot in the new list's order.
  for at, name in reverse news {
    if not changed.has(name) { continue }
    nearest = news[..at].last_where(earlier => stays.has(earlier))
    list.insert(if nearest is some(other) { (list.find(other) else never) + 1 } else { 0 }, name)
  }

  list
}

// Each word is one letter, so a name's first letter is its word.
fn names(words: [Text]) -> List<Text> {
  List.filled_by(words.size, at => "{words[at]}{words[..=at].count(word => word == words[at])}")
}

fn name_at(path: differ.FieldPath) -> Text {
  some(:item(item)) = path.steps.last() else panic("expected an item")
  :text(word) = item.identity else panic("expected a text")
  "{word}{item.occurrence}"
}

fn subsets<T: Copy + Owned>(items: [T]) -> List<List<T>> {
  var all: List<List<T>> = [[]]
  for item in items { all += all.map(subset => subset + [item]) }
  all
}

fn check(before: List<Text>, after: List<Text>, skipped: [Text]) {
  (olds, news) = (names(before), names(after))
  changes = compare_matching(before, after, _ => :by_item, path => skipped.has(name_at(path)))
  if after.is_empty() and olds.any(name => not skipped.has(name)) {
    expect changes.map(change => change.kind) == [:emptied]
    expect apply(before, changes).is_empty()
    return
  }

  stays = staying(olds, news, skipped)
  expect changes.map(change => (name_at(change.path), change.old_position(), change.new_position()))
    == (olds + news.filter(name => not olds.has(name)))
      .filter(name => not stays.has(name) and not skipped.has(name))
      .map(name => (copy name, olds.find(name), news.find(name)))

  // With all of the changes, the unskipped items are the new list's, in its order.
  all = rearranged(olds, news, skipped, olds + news)
  expect all.filter(name => not skipped.has(name)) == news.filter(name => not skipped.has(name))

  for selection in subsets(changes) {
    expected = rearranged(olds, news, skipped, selection.map(change => name_at(change.path)))
    expect apply(before, selection) == expected.map(name => copy name[..1])
  }
}

fn all_lists(size: Size) -> List<List<Text>> {
  if size == 0 { return [[]] }
  shorter = all_lists(size - 1)
  shorter + shorter
    .filter(list => list.size == size - 1)
    .flat_map(list => { ["a", "b", "c"].map(word => list + [word]) })
}

test "it agrees for all short lists, with any one item skipped and any changes chosen" {
  set_time_limit(120s)
  for before in all_lists(3) {
    for after in all_lists(3) {
      for skipped in ["", "a1", "a2"] { check(before, after, [skipped]) }
    }
  }
}

type Word = a | b | c | d | e
type Words = List<Word> where it.size <= 6

test "it agrees for longer lists, with several skipped" (
  before: Words,
  after: Words,
  skipped: Words,
) {
  (olds, news) = (before.map(word => copy word.name), after.map(word => copy word.name))
  check(olds, news, [])
  check(olds, news, names(skipped.map(word => copy word.name)))
}
