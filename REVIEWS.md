# Reviews

## 2027-01-07, at d11b0bb
I tried the package from throwaway callers and tests:
- Generated times, floats, Decimals, dates, addresses and nested optionals, as values, keys and identities, checked against `==`. Also big integers, file names that aren't UTF-8, and labels with quotes and control characters.
- Refined and distinct types over stand-ins and sorted sets, a `where` broken by some of the changes, and blank fields in generic and Frozen fields.
- The same changes twice, two comparisons in one `apply`, and changes applied to a third manifest.
- 100,000 layers with two digests between them, 100,000 with a matched list in each, and records 1,000 deep. None took over 12 seconds to compare and apply.

I found two bugs, both with a matching rule.

### Bug 1: `apply` adds a layer twice, given two comparisons of the same manifests
```stet
data Layer { digest: Text, size: Int = 1 }
data Manifest { layers: List<Layer> = [], steps: List<Text> = [] }

before = Manifest { layers: [Layer { digest: "app" }] }
after = Manifest { layers: [Layer { digest: "base" }, Layer { digest: "app" }] }
first = compare_matching(before, after, _ => :by_field("digest"))
second = compare_matching(before, after, _ => :by_item)
apply(before, first + second)
```
**Right answer:** a conflict, which `apply(apply(before, first), second)` gives. NOTES.md says that `apply` finishes with one comparison's changes before it starts on the next, and README.md that it's a conflict if the manifest already has the item to add.

**It did:** return the layers base, base, app, with no error.

It also refuses changes that should apply. Go from the layer app and the step x, to the layers app (size 2) and new, and the step y. Match the first comparison by digest, and skip `steps` and `size`. In the second, match `steps` by item and `layers` by position, and skip `layers[1]`. Two calls of `apply` give the new manifest, but one call with both fails with a conflict at `layers[0].size`.

### Bug 2: one large, unchanged layer takes minutes if it's matched whole and the skip rule reads the path's text
A layer has a `digest` and `files: Map<Text, File>`, where a `File` is a record of two numbers. The layers go from base, app to base, app2. Base is the same in both, with 50,000 files named like `/usr/share/doc/package/file123`, and the others have none.
```stet
compare_matching(before, after, _ => :by_item, path => "{path}" == "created")
```
**Right answer:** the two changes, in about a second. They take 0.3 s if the skip rule is `path.ends_with_field("created")`, and 0.2 s with this skip rule if layers are matched by digest. The ticket on blank fields says that callers' skip rules match a path's text, even where it has a record in it.

**It did:** give the right changes after 173 s, in an optimized build. With 20,000 files it took 15 s, and with 5,000 it took 0.3 s.

### For the owner to decide
These look deliberate, or the documents allow them. I saw each one, and each could hurt a user.
- **A skipped position can be deleted without a word.** From a, b, c to a, skipping `steps[2]`, the only change is `removed steps[1]`, and applying it removes c too. Applied to a, b, z, it's a conflict at the skipped `steps[2]`. SPEC.md leaves skipped paths out of what `apply` promises.
- **A skipped value is printed, or lost, when what holds it comes or goes.** Skipping the key `token` still gives `added labels: (absent) -> {"token": "secret"}`, which would go in a build log. The other way round, `apply` drops the token.
- **A cleared entry point isn't called emptied if one of its items is skipped.** With the README's rule for debug steps, `["sh", "debug"]` to `[]` gives only `removed entry_point["sh"] at 0`. A check for `:emptied`, like the demo's, would let that build through.
- **Skipping a timestamp does nothing for layers that are matched whole.** A layer that differs only in a skipped `created` is reported as removed and added.
- **A stand-in can hide absent from empty.** With a private `words: List<Text>?` whose stand-in is `words else []`, none and `[]` give no change, and `apply` with no changes turns none into `[]`. Two keys with the same stand-in cause a panic.
- **`apply` can return a broken Heap.** From the heap 1, 2, 3 to 7, 8, 9, applying only the first change gives one whose `peek` is 7, though it holds 2.
- **A variant's unnamed value isn't compared as a field,** though NOTES.md says that a case's values are. `image("a")` to `image(none)` is altered, as a tuple's part would be, while `git(commit: "a")` to `git(commit: none)` is removed.
- **Bytes are costly.** Comparing a manifest that holds 1 MB of bytes with itself took 430 MB.

The open question in NOTES.md still stands: `urls: []` is shown in a whole record, though the ticket leaves out empty lists.
