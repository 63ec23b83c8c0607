# Notes

## Open questions
There are none.

## Rules that must always hold
1. A field that's missing is never taken for one that's empty, and what was cleared is never reported as removed, either whole or item by item.
2. No difference goes unreported unless I asked to skip it, with any matching rule.
3. A manifest compared with itself has no changes.
4. Putting labels in another order is no change, but swapping two layers is.
5. Nothing is reported at or below a path that I skip.
6. Applying the changes to the old manifest gives the new one, order included, except at the paths that I skipped. That holds with any matching rule.
7. A move is reported only if the paired, unskipped items really changed order, and then as few are reported as can explain it.
8. Without a matching rule, lists are matched by position, and nothing is called moved.
9. A field that has something in it is never left out of a change's values.
10. Applying two comparisons' changes in one call gives the manifest or the error that two calls give, if either matched a list by identity. Two that report the same changes in the same manifests may count as one.

## Other rules

### Changes
- Changes come in the order of the record's fields and of a list's positions. In a map or a set they follow the old one's order, and new keys come last.
- A record, list, map or set is only reported whole if it came, went or was emptied. An empty one that gains items has one change for each of them.
- A list, map or set that's emptied is one change, even if some of its items are skipped. If all of them are, there's no change.
- A list's item, a tuple's part or a map's value that becomes none is altered to `none`, since its position or key is still there. One that was none is altered too, even if it's now empty.
- A variant that changes case is one change. Within one case, its named values are compared as fields, and its unnamed ones as a tuple's parts.

### How values and paths read
- Text is shown in quotes, in values and in paths. Characters that aren't safe to print are escaped, and so are the invisible U+00AD, U+200B to U+200D, U+2060 and U+FEFF, as in `"web\u{200b}"`. Different characters can still look alike, such as a Latin and a Cyrillic "a", so a change's two values may look the same on screen.
- A field is blank if what it's compared as is none, or an empty text, list, map or set. So that goes for a Box, a distinct type or a stand-in that holds one of those. Zero, false, a text of spaces, `some(none)` and `()` are shown, and so is a record with no field left, as `Limits {}`.
- Items, entries, members, a tuple's parts and a variant's values are never left out, and a change to a field itself shows its value even if that's empty.
- A record in a path has all of its fields. One that's a map's key or a set's member loses its blank ones where it's shown in a value.

### Applying
- Applying a removed or emptied change needs the whole old value, including any skipped items. A list's items have to be in their old order, but a map's or a set's don't.
- A list that's matched by position can't have a gap. So if `layers[1]` is skipped and `layers[2]` is added, applying that change adds both. If `layers[1]` is removed and `layers[2]` is skipped, it removes both. The skipped position still isn't reported.
- A conflict's `reason` is `:conflict`. Its `cause` is `:has_value` if there's already a value where one is added, `:no_item_to_follow(path)` if an added or moved item follows one that's missing, and otherwise `:no_old_value`. A missing item to follow is given even if there's another cause, such as that the whole list is missing.
- If the result wouldn't fit its type, the error's path gives positions in that result, and not identities.
- A call for each change fails on a list that loses its last two positions, or the second and third of one item's repeats.
- Comparisons that only matched by position count as one when they're next to each other in a call. Their changes are made in order, but a gap or a broken rule is only looked for after the last. A list that's skipped or doesn't differ isn't matched at all, whatever the rule would say.
- Other comparisons are told apart by a 64-bit hash, and one call with several takes about as long as a call for each.
- `apply` may return a map's or a set's entries in another order.
- Only changes that a comparison returned can be applied. They can't be read back from their text.
- A change's old value only matches a record that has the same name and the same optional fields, which matters if it's applied to another type.

### With a matching rule
- The rule is asked about each list that both manifests have, at any depth, if it differs and isn't skipped. That includes a manifest that's itself a list, whose path is empty.
- Identities are equal when the values are, so the order of a map or a set inside one makes no difference. A path shows such entries sorted by their text.
- An item has a named field if it's a record or a case with that field. One that's none doesn't. A list that the rule is asked about fails for lack of the field even if it was emptied, or only differs at skipped paths. The `MatchError` has the `field`, and the `path` of the first such list.
- Repeats pair in order, first with first, and that can report a needless move. From pad, app, pad to app, pad, it says that app moved and the second pad was removed, though removing the first would have done.
- The paired items that aren't moved *stay*. Among the fewest moves, the choice that leaves the most items at the same rank wins, and then the one that keeps the earliest old item. Skipped items have no rank.
- Changes follow the old list's order, with an item's move before the changes inside it. Added items come last, in the new list's order.
- Positions count from 0 in the whole list. `old_position()` and `new_position()` give them for an item that's added, removed or moved.
- An item's step is `:item(item)`, with its `field`, its `identity` and its `occurrence`, which counts from 1. So `path.steps.last() is some(:item(item)) and item.identity == :text("debug")` skips every debug step. The step has no position, so a rule that skips by position doesn't see it.
- Skipping a field doesn't affect matching. So a layer that's matched whole is removed and added, even if it only differs in a skipped timestamp.
- `apply` finds items by their identities in the manifest that it's given, before it makes any of that comparison's changes. They may come in any order. An item that lacks the named field is left where it is.
- An added or moved item goes right after the nearest staying item before it in the new list, or at the front if there's none. Several that go to one spot keep the new list's order, and all other items, including skipped ones, keep their old order.
- It's a conflict if the manifest lacks the item to move, change, remove or follow, or already has the one to add. A move doesn't need the item to be at its old position, and the item keeps the old values of its skipped fields.
- A change may only be `==` to one from a comparison that found the same changes in the same two manifests, if any list was matched by identity. Compare their lines to find the same change in other builds.

### Types
- A field can be a number, a text, a Bool, a Char, a time, an optional, a list, an array, a map, a set, a tuple, a variant, a record, a Box, a Frozen, a refined or distinct type, or anything that's FromText or StandIn, such as a date. Anything else, such as a `json.Tree`, is refused.
- A record that skips a field for another library, such as Json, has to lend its fields, as one with private fields does.
- A record can be compared, but not given to `apply`, if it borrows a Str or a slice, has `skip` in a line that lends its fields, or has a fixed-size array of size 0.
- A variant, or a record whose fields can all be read, is compared part by part even if it has a stand-in. If those fields are `readonly`, `apply` needs both of the lines that lend them.
- A FromText type is compared as its text, even if it's a record. A Decimal is compared and shown by all of its digits, however its type prints.
- All NaNs count as the same, and so do 0.0 and -0.0. `apply` returns the ordinary NaN and 0.0 for them, even in a field that didn't change.
- A set's members are matched by value, in a SortedSet or a BitSet too. An array, a Deque or a Heap is a list. So applying just some of a Heap's changes can leave it out of order, and skipping an item of a fixed-size array that's matched by identity can make `apply` fail.
- An IdMap is compared by the positions inside it, so its paths mean little to a reader.
- If two keys of one map or set read the same, the call panics. That takes a text or a stand-in that leaves something out, or a line that skips a field.

### Memory
- Bytes are a list, so each byte that differs is a change, and each takes about 230 bytes of memory in each manifest.
- A Frozen is read again for each path that leads to it. If each package in a manifest shares all of the earlier ones as its dependencies, the memory doubles with each package, and 20 take about 1.5 GB.
