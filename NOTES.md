# Notes

## Rules that must always hold
1. A field that's missing is never taken for one that's empty, and a field that was cleared is never reported as removed.
2. No difference goes unreported unless I asked to skip it.
3. A manifest compared with itself has no changes.
4. Putting labels in another order is no change, but swapping two layers is.
5. Nothing is reported at or below a path that I skip.
6. Applying the changes to the old manifest gives the new one, except at the paths that I skipped.
