// The terms and lemmas for proving that the placements explain two lists with the fewest moves.

part of placements

spec fn is_in_order_of(whole: Order, some_items: Order) -> Bool {
  every a: Step {
    every b: Step {
      if some_items.has(a) and some_items.has(b) {
        is_before(a, b, some_items) == is_before(a, b, whole)
      }
    }
  }
}

proof fn count_paired(lists: Lists, old_paired: Order, kept: Set<Step>) {
  require old_paired.keys()
    == lists.olds.keys().filter(step => lists.news.has(step) and not lists.skipped.has(step))
  require every step: Step {
    if kept.has(step) { lists.pairs(step) }
  }

  claim old_paired.keys().map(step => kept.has(step)).count(is_staying => is_staying)
    == lists.olds.keys().count(step => kept.has(step))
}
