// Chooses which of a list's paired items stay, so that as few as possible are said to move.

// How many items stay, and then how many of those have the same rank in both lists.
type Score = (Int, Int)

// `ranks` has each paired item's rank in the new list, in the old list's order. Returns whether
// each stays. Of the choices with the best score, it's the one that keeps the earliest items.
internal fn choose_staying(ranks: [Size]) -> List<Bool> {
  scores = best_scores(ranks)
  var stays = List<Bool>(), wanted = scores.max() else (0, 0), lowest = 0
  for at, rank in ranks {
    is_staying = rank >= lowest and scores[at] == wanted
    stays.push(is_staying)
    if is_staying {
      wanted = (wanted.0 - 1, wanted.1 - Int(rank == at))
      lowest = rank + 1
    }
  }

  stays
}

// Returns, for each item, the best score of any choice in which it's the first to stay.
fn best_scores(ranks: [Size]) -> List<Score> {
  var scores = List.filled(ranks.size, (0, 0)), later = Maxima(ranks.size)
  for at, rank in reverse ranks {
    // Higher ranks have lower slots, so the items that can follow this one are all before its slot.
    slot = ranks.size - 1 - rank
    rest = later.best_before(slot)
    scores[at] = (rest.0 + 1, rest.1 + Int(rank == at))
    later.raise(slot, scores[at])
  }

  scores
}

// A row of scores that can say in logarithmic time which is the best before any slot. `pairs` is a
// row of half the size, with the better of each two.
type Maxima { scores: List<Score>, pairs: Box<Maxima>? }

fn Maxima.new(size: Size) -> Maxima {
  Maxima {
    scores: List.filled(size, (0, 0)),
    pairs: if size > 1 { Box.of(Maxima(size / 2)) } else { none },
  }
}

fn Maxima.raise(edit self, slot: Size, score: Score) {
  if score > @scores[slot] { @scores[slot] = score }
  if edit @pairs is some(pairs) and slot / 2 < pairs.scores.size { pairs.raise(slot / 2, score) }
}

fn Maxima.best_before(self, end: Size) -> Score {
  paired = if @pairs is some(pairs) { pairs.best_before(end / 2) } else { (0, 0) }
  if end % 2 == 1 and @scores[end - 1] > paired { @scores[end - 1] } else { paired }
}
