# Notes

## Open questions
There are none.

## Rules that must always hold
1. A field that's missing is never taken for one that's empty, and what was cleared is never reported as removed, either whole or item by item.
2. No difference goes unreported unless I asked to skip it, with any matching rule.
3. A manifest compared with itself has no changes.
4. Putting labels in another order is no change, but swapping two layers is.
5. Nothing is reported at or below a path that I skip.
6. Applying the changes to the old manifest gives the new one, order included, except at the paths that I skipped. That holds with any matching rule.
7. A move is reported only if the paired, unskipped items really changed order, and then as few are reported as can explain it.
8. Without a matching rule, lists are matched by position, and nothing is called moved.
9. A field that has something in it is never left out of a change's values.
10. Applying two comparisons' changes in one call gives what two calls give, if either matched a list by identity. Two that report the same changes in the same manifests may count as one.

## Other rules
- Changes come in the order of the record's fields and of a list's positions. In a map or a set they follow the old one's order, and new keys come last.
- Applying a removed or emptied change needs the whole old value, including any skipped items. A list's items have to be in their old order, but a map's or a set's don't.
- An empty list, map or set that gains items has one change for each of them.
- A list's item, a tuple's part or a map's value that becomes none is altered to `none`, since its position or key is still there. One that was none is altered too, even if it's now empty.
- A list that's matched by position can't have a gap. So if `layers[1]` is skipped and `layers[2]` is added, applying that change adds both. If `layers[1]` is removed and `layers[2]` is skipped, it removes both. The skipped position still isn't reported.
- A variant that changes case is one change. Within one case, its named values are compared as fields, and its unnamed ones as a tuple's parts.
- A set's members are matched by value, in a SortedSet or a BitSet too. An array, a Deque or a Heap is a list. So are bytes, so each byte that differs is a change, and takes about 230 bytes of memory in each manifest.
- Blank fields are left out of a record that's a map's key or a set's member too, where that's shown in a value and not in a path.
- A field is blank if what it's compared as is blank, so that goes for a Box, a distinct type or a stand-in that holds none or an empty value. A field that's `some(none)` or `()` is shown.
- A Decimal is compared and shown by all of its digits, however its type prints.
- All NaNs count as the same, and so do 0.0 and -0.0. `apply` returns the ordinary NaN and 0.0 for them, even in a field that didn't change.
- A FromText type is compared as its text, even if it's a record.
- If two keys of one map or set read the same, the call panics. That takes a text or a stand-in that leaves something out, or a line that skips a field.
- `apply` may return a map's or a set's entries in another order.
- Only changes that a comparison returned can be applied. They can't be read back from their text.
- A change's old value only matches a record that has the same name and the same optional fields, which matters if it's applied to another type.

### With a matching rule
- The rule is asked about each list that both manifests have, if it differs and isn't skipped. That includes a manifest that's itself a list, whose path is empty.
- Identities are equal when the values are, so the order of a map or a set inside one makes no difference. A path shows such entries sorted by their text.
- An item has a named field if it's a record or a case with that field. One that's none doesn't. A list fails for lack of the field even if it was emptied, or only differs at skipped paths. The first such list is the one in the error.
- Among the fewest moves, the choice that leaves the most items at the same rank wins, and then the one that keeps the earliest old item. Skipped items have no rank.
- Changes follow the old list's order, with an item's move before the changes inside it. Added items come last, in the new list's order.
- The items of a list that's matched by identity have no position in their paths, so a rule that skips by position doesn't see them.
- `apply` finds items by their identities in the manifest that it's given, before it makes any of that comparison's changes. They may come in any order. An item that lacks the named field is left where it is.
- A move doesn't need the item to be at its old position.
- A missing item to follow is the cause that's given for a change's conflict, even if there's another, such as that the whole list is missing.
- A change may only be `==` to one from a comparison that found the same changes in the same two manifests, if any list was matched by identity. Compare their lines to find the same change in other builds.
- If the result of `apply` wouldn't fit its type, the error's path gives positions in that result, and not identities.
