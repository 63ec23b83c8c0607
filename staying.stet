// Chooses which of a list's paired items stay, so that as few as possible are said to move.

part proofs/staying

// How many items stay, and then how many of those have the same rank in both lists.
type Score = (Int, Int)

// Any choice at all of the items that stay, for a claim about every one.
internal spec data Choice { stays: List<Bool> }

// True if the items that stay are in the same order in both lists.
internal spec fn keeps_order(ranks: [Size], stays: [Bool]) -> Bool {
  stays.size <= ranks.size and every later in 0..stays.size {
    every earlier in 0..later {
      if stays[earlier] and stays[later] { ranks[earlier] < ranks[later] }
    }
  }
}

// The number of items that stay and have the same rank in both lists.
spec fn count_in_place(ranks: [Size], stays: [Bool]) -> Int {
  is_staying = stays.last() else return 0
  at = stays.size - 1
  count_in_place(ranks, stays[..at]) + Int(is_staying and at < ranks.size and ranks[at] == at)
}

spec fn score_of(ranks: [Size], stays: [Bool]) -> (Int, Int) {
  (stays.count(is_staying => is_staying), count_in_place(ranks, stays))
}

// `ranks` has each paired item's rank in the new list, in the old list's order. Returns whether
// each stays. Of the choices with the best score, it's the one that keeps the earliest items.
internal fn choose_staying(ranks: [Size]) -> List<Bool> {
  require every rank in ranks { rank < ranks.size }
  claim result.size == ranks.size and keeps_order(ranks, result)
  claim every other: Choice {
    if keeps_order(ranks, other.stays) { score_of(ranks, other.stays) <= score_of(ranks, result) }
  }

  scores = best_scores(ranks)
  var stays = List<Bool>(), wanted = scores.max() else (0, 0), lowest = 0
  spec best = wanted
  for at, rank in ranks {
    invariant stays.size == at and keeps_order(ranks, stays)
    invariant every earlier in 0..at {
      if stays[earlier] { ranks[earlier] < lowest }
    }

    invariant plus(score_of(ranks, stays), wanted) == best
    invariant is_within_reach(wanted, ranks, scores, at, lowest)

    is_staying = rank >= lowest and scores[at] == wanted
    stays.push(is_staying)
    if is_staying {
      wanted = (wanted.0 - 1, wanted.1 - Int(rank == at))
      lowest = rank + 1
    }
  }

  prove every other: Choice {
    if keeps_order(ranks, other.stays) { score_of(ranks, other.stays) <= best }
  } by {
    none_is_better(ranks, scores, other.stays, best)
  }

  stays
}

// Returns, for each item, the best score of any choice in which it's the first to stay.
fn best_scores(ranks: [Size]) -> List<Score> {
  proved require every rank in ranks { rank < ranks.size }
  claim are_best_from(0, ranks, result)

  var scores = List.filled(ranks.size, (0, 0)), later = Maxima(ranks.size)
  for at, rank in reverse ranks {
    // The later items have their final scores, and `later` holds them by rank.
    invariant are_best_from(at, ranks, scores)
    invariant later.is_valid() and holds_scores_from(at, ranks, scores, later.scores)

    // Higher ranks have lower slots, so the items that can follow this one are all before its slot.
    slot = ranks.size - 1 - rank
    rest = later.best_before(slot)
    scores[at] = (rest.0 + 1, rest.1 + Int(rank == at))
    later.raise(slot, scores[at])
  }

  scores
}

// A row of scores that can say in logarithmic time which is the best before any slot. `pairs` is a
// row of half the size, with the better of each two.
type Maxima { scores: List<Score>, pairs: Box<Maxima>? }

fn Maxima.new(size: Size) -> Maxima {
  claim result.is_valid() and result.scores.size == size
  claim every score in result.scores { score == (0, 0) }
  decreases size

  Maxima {
    scores: List.filled(size, (0, 0)),
    pairs: if size > 1 { Box.of(Maxima(size / 2)) } else { none },
  }
}

fn Maxima.raise(edit self, slot: Size, score: Score) {
  proved require @is_valid(), slot < @scores.size
  claim @is_valid()
  claim @scores == (old @scores).with_item_at(slot, better(old @scores[slot], score))

  if score > @scores[slot] { @scores[slot] = score }
  if edit @pairs is some(pairs) and slot / 2 < pairs.scores.size { pairs.raise(slot / 2, score) }
}

fn Maxima.best_before(self, end: Size) -> Score {
  proved require @is_valid(), end <= @scores.size
  claim result >= (0, 0) and every slot in 0..end { @scores[slot] <= result }
  claim result == (0, 0) or any slot in 0..end { @scores[slot] == result }

  paired = if @pairs is some(pairs) { pairs.best_before(end / 2) } else { (0, 0) }
  if end % 2 == 1 and @scores[end - 1] > paired { @scores[end - 1] } else { paired }
}
