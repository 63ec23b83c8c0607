# Reviews

## 2027-01-07, at d11b0bb
I tried the package from throwaway callers and tests:
- Generated times, floats, Decimals, dates, addresses and nested optionals, as values, keys and identities, checked against `==`. Also big integers, file names that aren't UTF-8, and labels with quotes and control characters.
- Refined and distinct types over stand-ins and sorted sets, a `where` broken by some of the changes, and blank fields in generic and Frozen fields.
- The same changes twice, two comparisons in one `apply`, and changes applied to a third manifest.
- 100,000 layers with two digests between them, 100,000 with a matched list in each, and records 1,000 deep. None took over 12 seconds to compare and apply.

I found two bugs, both with a matching rule.

### Bug 1: `apply` adds a layer twice, given two comparisons of the same manifests
```stet
data Layer { digest: Text, size: Int = 1 }
data Manifest { layers: List<Layer> = [], steps: List<Text> = [] }

before = Manifest { layers: [Layer { digest: "app" }] }
after = Manifest { layers: [Layer { digest: "base" }, Layer { digest: "app" }] }
first = compare_matching(before, after, _ => :by_field("digest"))
second = compare_matching(before, after, _ => :by_item)
apply(before, first + second)
```
**Right answer:** a conflict, which `apply(apply(before, first), second)` gives. NOTES.md says that `apply` finishes with one comparison's changes before it starts on the next, and README.md that it's a conflict if the manifest already has the item to add.

**It did:** return the layers base, base, app, with no error.

It also refuses changes that should apply. Go from the layer app and the step x, to the layers app (size 2) and new, and the step y. Match the first comparison by digest, and skip `steps` and `size`. In the second, match `steps` by item and `layers` by position, and skip `layers[1]`. Two calls of `apply` give the new manifest, but one call with both fails with a conflict at `layers[0].size`.

### Bug 2: one large, unchanged layer takes minutes if it's matched whole and the skip rule reads the path's text
A layer has a `digest` and `files: Map<Text, File>`, where a `File` is a record of two numbers. The layers go from base, app to base, app2. Base is the same in both, with 50,000 files named like `/usr/share/doc/package/file123`, and the others have none.
```stet
compare_matching(before, after, _ => :by_item, path => "{path}" == "created")
```
**Right answer:** the two changes, in about a second. They take 0.3 s if the skip rule is `path.ends_with_field("created")`, and 0.2 s with this skip rule if layers are matched by digest. The ticket on blank fields says that callers' skip rules match a path's text, even where it has a record in it.

**It did:** give the right changes after 173 s, in an optimized build. With 20,000 files it took 15 s, and with 5,000 it took 0.3 s.

### For the owner to decide
These look deliberate, or the documents allow them. I saw each one, and each could hurt a user.
- **A skipped position can be deleted without a word.** From a, b, c to a, skipping `steps[2]`, the only change is `removed steps[1]`, and applying it removes c too. Applied to a, b, z, it's a conflict at the skipped `steps[2]`. SPEC.md leaves skipped paths out of what `apply` promises.
- **A skipped value is printed, or lost, when what holds it comes or goes.** Skipping the key `token` still gives `added labels: (absent) -> {"token": "secret"}`, which would go in a build log. The other way round, `apply` drops the token.
- **A cleared entry point isn't called emptied if one of its items is skipped.** With the README's rule for debug steps, `["sh", "debug"]` to `[]` gives only `removed entry_point["sh"] at 0`. A check for `:emptied`, like the demo's, would let that build through.
- **Skipping a timestamp does nothing for layers that are matched whole.** A layer that differs only in a skipped `created` is reported as removed and added.
- **A stand-in can hide absent from empty.** With a private `words: List<Text>?` whose stand-in is `words else []`, none and `[]` give no change, and `apply` with no changes turns none into `[]`. Two keys with the same stand-in cause a panic.
- **`apply` can return a broken Heap.** From the heap 1, 2, 3 to 7, 8, 9, applying only the first change gives one whose `peek` is 7, though it holds 2.
- **A variant's unnamed value isn't compared as a field,** though NOTES.md says that a case's values are. `image("a")` to `image(none)` is altered, as a tuple's part would be, while `git(commit: "a")` to `git(commit: none)` is removed.
- **Bytes are costly.** Comparing a manifest that holds 1 MB of bytes with itself took 430 MB.

The open question in NOTES.md still stands: `urls: []` is shown in a whole record, though the ticket leaves out empty lists.

## 2027-01-07, second review, at fbe3210
I looked where the first review didn't, from throwaway tests and from a separate program that got the package by `stet add`:
- 3,000 generated sets of three manifests, with lists inside variants, tuples, optionals, maps, sets, Deques and Frozens, and random matching and skip rules. I applied their changes shuffled, in part, there and back, and followed by the next build's. With nothing skipped, all of one comparison's changes always gave the new manifest. The order of one comparison's changes only mattered in bug 3.
- Refined and distinct dates, big integers, floats and Durations that print their own text. Also timestamps, local times, file times, money, cron schedules, half floats and an IdMap.
- A record with private fields in another module, and a release of the caller.
- 400,000 files in shuffled layers that are matched whole, 200,000 bytes matched by item, and lists and maps of 200,000 with skipped items. None took over 10 seconds to compare and apply.

I found one more bug. The two above are still open.

### Bug 3: `apply` puts layers in the wrong order, given two builds' changes in one call
Here the comparisons are of successive builds, and not of the same manifests as in bug 1. The first matches the layers by position, and the second by digest.
```stet
data Layer { digest: Text, size: Int = 1 }
data Manifest { layers: List<Layer> }

fn build(digests: Str) -> Manifest {
  Manifest { layers: digests.words().map(digest => Layer { digest }) }
}

(one, two, three) = (build("base"), build("base libs app"), build("base libs app fix"))
first = compare(one, two, path => "{path}" == "layers[1]")
second = compare_matching(two, three, _ => :by_field("digest"))
apply(one, first + second)
```
**Right answer:** base, libs, app, fix, which `apply(apply(one, first), second)` gives. NOTES.md says that adding `layers[2]` adds a skipped `layers[1]` too, and that `apply` finishes with one comparison's changes before it starts on the next.

**It did:** return base, app, fix, libs, with no error.

These go wrong too, with the first comparison by position and the second by digest:
- **With no skip rule, if the first one's changes are in another order.** README.md says that any order will do. Go from the nine layers a to i, to a to k, and then to a to l, and sort the first comparison's changes by their paths' text. Two calls give a to l, but one call gives a list that ends i, k, l, j.
- **A list with a gap is accepted, and reordered.** From base, libs, app, conf to base, take only the first change, `removed layers[1]`. Follow it with the changes from base to base, fix. Two calls fail with `:gap`, as README.md says of every call, but one call returns base, fix, conf, app.
- **Good changes are refused.** In the example, let `three` have no layers. Two calls give the empty list, but one call fails with a conflict at `layers`.

### For the owner to decide
The documents allow these. I saw each one, and each could hurt a user.
- **Applying a comparison's changes one at a time can reorder layers without a word.** From base, app to base, libs, conf, app, matched by digest, a loop that calls `apply` for each change in turn gives base, conf, libs, app. A tool that asks about each change would work that way. Such a loop also fails on a list that loses its last two positions (a gap), or its second and third `pad` (a conflict).
- **A Frozen value is read again for each path that leads to it, so shared dependencies can use up the memory.** Take `data Package { name: Text, needs: List<Frozen<Package>> }`, where each package needs all of the earlier ones. Comparing a manifest of 16 packages with itself took 98 MB, and one of 20 took 1.5 GB and 3.5 s. That's double for each package.
- **An IdMap is matched by position, and its paths mean nothing to a reader.** Removing base from one that holds base, libs and app gives four changes, among them `altered layers[0][0][1]: "base" -> "app"`, and the only entry that's called removed is app.
- **Skipping an item of a fixed-size array can make a comparison's own changes fail.** From `["sh", "debug"]` to `["sh", "run"]` as a `[Text; 2]`, matched by item and skipping debug, `apply` says that "the value isn't of the type that the manifest has there".

Bug 1 doesn't need different matching rules, as README.md says it does. From base to base, libs, app, match both comparisons by digest, and skip app in the first and libs in the second. Two calls give base, app, libs, and one call gives base, libs, app.
