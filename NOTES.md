# Notes

## Open questions
- **What does skipping one position in a list mean when the list grows or shrinks past it?** A list can't have a gap. So if `layers[1]` is skipped and `layers[2]` is added, applying that change adds both. If `layers[1]` is removed and `layers[2]` is skipped, it removes both. The skipped position still isn't reported, and every other one ends up as in the new manifest.
- **Should a moved layer be reported as a move?** SPEC.md has four kinds of change and matches by position, so a swap shows as altered fields at both positions.
- **Should a stand-in that may leave things out be refused?** A record with private fields that it doesn't lend, or a distinct type, is compared as its stand-in. If that drops something, the difference is missed, against rules 1 and 2. The package can't tell. It could accept only those that say `is_lossless`, but a stand-in doesn't by default, so sound ones would be refused too.
- **Should two keys that read the same be an error that a caller can catch?** Today the call panics, even for a manifest compared with itself. The alternative is for `compare` to fail, which every caller would have to allow for.
- **Does `apply` have to keep what `==` ignores?** It can reorder a map's entries, and turns -0.0 into 0.0, even at a skipped path. The result is equal, but its JSON or its digest may not be. Keeping the order needs a slower removal, and keeping the sign would make 0.0 and -0.0 a change.
- **Should bytes be compared as one value?** As a list they take about 230 bytes of memory each, in each manifest, so two with a 1 MB field need 460 MB. One change for the whole field would be cheap, but wouldn't say which bytes differ.

## Rules that must always hold
1. A field that's missing is never taken for one that's empty, and a field that was cleared is never reported as removed.
2. No difference goes unreported unless I asked to skip it.
3. A manifest compared with itself has no changes.
4. Putting labels in another order is no change, but swapping two layers is.
5. Nothing is reported at or below a path that I skip.
6. Applying the changes to the old manifest gives the new one, except at the paths that I skipped.

## Other rules
- Changes come in the order of the record's fields and of a list's positions. In a map or a set they follow the old one's order, and new keys come last.
- A list, map or set that's emptied is one change. If one of its own items is skipped, the others are each reported as removed instead.
- An empty list, map or set that gains items has one change for each of them.
- A list's item, a tuple's part or a map's value that becomes none is altered to `none`, since its position or key is still there. One that was none is altered too, even if it's now empty.
- A variant that changes case is one change. Within one case, its values are compared as fields.
- A set's members are matched by value, in a SortedSet or a BitSet too. A Deque's or a Heap's items are matched by their position in it. Bytes are a list like any other, so each byte that differs is a change.
- Text is shown in quotes, with escapes for characters that aren't safe to print.
- A Decimal is compared and shown by all of its digits, however its type prints.
- All NaNs count as the same, and so do 0.0 and -0.0. `apply` returns the ordinary NaN and 0.0 for them, even in a field that didn't change.
- A FromText type is compared as its text, even if it's a record.
- If two keys of one map or set read the same, the call panics. That takes a text or a stand-in that leaves something out, or a line that skips a field.
- `apply` may return a map's or a set's entries in another order.
- Only changes that `compare` returned can be applied. They can't be read back from their text.
