import random

fn kept(ranks: [Size]) -> List<Int> {
  stays = choose_staying(ranks)
  List.filled_by(ranks.size, at => at).filter(at => stays[at])
}

test kept {
  []              => []
  [0, 1, 2]       => [0, 1, 2]
  [3, 0, 1, 2]    => [1, 2, 3]
  [0, 2, 1]       => [0, 1]
  [0, 3, 2, 1, 4] => [0, 2, 4]
  [3, 2, 1, 0]    => [0]
  [3, 4, 2, 0, 1] => [0, 1]
}

// Tries every choice of items, and ranks those that are in order as NOTES.md says.
fn kept_by_trying_all(ranks: [Size]) -> List<Int> {
  all = List.filled_by(ranks.size, at => at)
  choices = List
    .filled_by(1 << ranks.size, bits => all.filter(at => (bits >> at) & 1 == 1))
    .filter(choice => choice.map(at => ranks[at]).is_sorted())

  copy choices.min_by(choice => (-choice.size, -choice.count(at => ranks[at] == at), copy choice))
    else panic("keeping nothing is always a choice")
}

fn all_orders(size: Size) -> List<List<Size>> {
  if size == 0 { return [[]] }
  all_orders(size - 1).flat_map(order => List.filled_by(size, at => {
    var longer = copy order
    longer.insert(at, size - 1)
    longer
  }))
}

test "it makes the best choice for every order of up to six items" {
  for size in 0..=6 {
    for ranks in all_orders(size) { expect kept(ranks) == kept_by_trying_all(ranks) }
  }
}

test "it makes the best choice for longer lists" (seed: u64) {
  var rng = random.new(seed)
  var ranks = List<Size>.filled_by(7 + rng.below(4), at => at)
  for _ in 0..rng.below(8) { ranks.swap(rng.below(ranks.size), rng.below(ranks.size)) }
  expect kept(ranks) == kept_by_trying_all(ranks)
}
