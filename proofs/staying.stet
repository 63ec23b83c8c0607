// The terms and lemmas for proving that no choice of staying items beats `choose_staying`'s.

part of staying

spec fn better(a: (Int, Int), b: (Int, Int)) -> (Int, Int) {
  if b > a { b } else { a }
}

spec fn plus(a: (Int, Int), b: (Int, Int)) -> (Int, Int) { (a.0 + b.0, a.1 + b.1) }

spec fn Maxima.is_valid(self) -> Bool {
  some(pairs) = @pairs else return @scores.size <= 1
  pairs.scores.size == @scores.size / 2
    and (every at, score in pairs.scores { score == better(@scores[2 * at], @scores[2 * at + 1]) })
    and pairs.is_valid()
}

// An item's score, less what it adds itself.
spec fn rest_of(ranks: [Size], scores: [Score], at: Int) -> (Int, Int) {
  require 0 <= at < ranks.size, scores.size == ranks.size

  (scores[at].0 - 1, scores[at].1 - Int(ranks[at] == at))
}

// True if the score is nothing, or is that of an item from `first` on with a rank of at least
// `lowest`.
spec fn is_within_reach(
  score: (Int, Int),
  ranks: [Size],
  scores: [Score],
  first: Int,
  lowest: Int,
) -> Bool {
  score == (0, 0) or any at, rank in ranks {
    at >= first and rank >= lowest and at < scores.size and scores[at] == score
  }
}

// True if each item from `first` on builds on the best score of those that can follow it.
spec fn are_best_from(first: Int, ranks: [Size], scores: [Score]) -> Bool {
  first >= 0 and scores.size == ranks.size and every at in first..ranks.size {
    rest = rest_of(ranks, scores, at)
    rest >= (0, 0)
      and is_within_reach(rest, ranks, scores, at + 1, ranks[at] + 1)
      and every next in at + 1..ranks.size {
        if ranks[next] > ranks[at] { scores[next] <= rest }
      }
  }
}

// True if each slot has the best score of the items from `first` on that have its rank.
spec fn holds_scores_from(first: Int, ranks: [Size], scores: [Score], slots: [Score]) -> Bool {
  size = ranks.size
  first >= 0
    and scores.size == size
    and slots.size == size
    and (every at in first..size {
      ranks[at] < size and scores[at] <= slots[size - 1 - ranks[at]]
    })
    and every slot, score in slots {
      is_within_reach(score, ranks, scores, first, size - 1 - slot)
    }
}

proof fn none_is_better(ranks: [Size], scores: [Score], stays: [Bool], best: (Int, Int)) {
  require are_best_from(0, ranks, scores), keeps_order(ranks, stays)
  require best >= (0, 0), every score in scores { score <= best }
  claim score_of(ranks, stays) <= best
  claim every next in stays.size..ranks.size {
    if every at, is_staying in stays {
      if is_staying { ranks[at] < ranks[next] }
    } {
      plus(score_of(ranks, stays), scores[next]) <= best
    }
  }

  if stays.size > 0 { none_is_better(ranks, scores, stays[..stays.size - 1], best) }
}
