// A model of one list that's matched by identity, written from README.md and NOTES.md. It shares no
// code with the package. An item is just its name, which is different for each occurrence.

// Tries every choice of the paired, unskipped items.
pub fn staying(olds: [Text], news: [Text], skipped: [Text]) -> List<Text> {
  old_paired = olds.filter(name => news.has(name) and not skipped.has(name))
  new_paired = news.filter(name => old_paired.has(name))

  var choices: List<List<Text>> = [[]]
  for name in old_paired { choices += choices.map(choice => choice + [name]) }
  choices.retain(choice => choice == new_paired.filter(name => choice.has(name)))
  choices.sort_by(
    choice => (
      -choice.size,
      -choice.count(name => old_paired.find(name) == new_paired.find(name)),
      old_paired.map(name => not choice.has(name)),
    )
  )

  choices[0]
}

// The list once the changes to the chosen items are applied.
pub fn rearranged(olds: [Text], news: [Text], skipped: [Text], chosen: [Text]) -> List<Text> {
  stays = staying(olds, news, skipped)
  changed = chosen.filter(name => not stays.has(name) and not skipped.has(name))
  var list = olds.filter(name => not changed.has(name))

  // Going backward leaves those that go to one spot in the new list's order.
  for at, name in reverse news {
    if not changed.has(name) { continue }
    nearest = news[..at].last_where(earlier => stays.has(earlier))
    list.insert(if nearest is some(other) { (list.find(other) else never) + 1 } else { 0 }, name)
  }

  list
}
