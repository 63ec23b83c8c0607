# differ
A Stet package that compares two manifests of any one record type, field by field. It keeps absent and empty fields apart, and matches maps by key and lists by position. It can also match a list's items by identity, and say which moved.

Add it to your program with `stet add DIR team/differ`, where DIR is this folder. It uses Stet's `sorted` library, so your release comes with a licenses.txt to ship.

```stet
import team/differ

data Manifest { entry_point: List<Text>?, labels: Map<Text, Text>, created: Int }

fn main() {
  before = Manifest { entry_point: some(["sh"]), labels: Map(), created: 1 }
  after = Manifest { entry_point: some([]), labels: Map.of_pairs([("team", "web")]), created: 2 }

  changes = differ.compare(before, after, path => path.ends_with_field("created"))
  for change in changes { Console.print("{change}") }

  patched = differ.apply(before, changes)
  Console.print("{patched == Manifest { ..after, created: 1 }}")
}
```
```
emptied entry_point: ["sh"] -> []
added labels["team"]: (absent) -> "web"
true
```
demo/main.stet is a longer example. Build it with `stet build demo/main.stet -o tmp/demo`, and run tmp/demo.

## Changes
`compare(before, after)` returns a list of changes. Each has a `path`, a `kind`, and the old and new values as text in `before` and `after`, which are none where the value is absent.

| Kind | The value |
|-|-|
| `:added` | was absent and is now present, even if it's empty |
| `:removed` | was present, even if it was empty, and is now absent |
| `:emptied` | is a text, list, map or set that held something, and is still present but holds nothing |
| `:altered` | differs in any other way |
| `:moved` | is an item that changed order, in a list that's matched by identity (see below). Its values are its old and new positions |

A path prints as `layers[2].digest` or `labels["team"]`, and its `steps` are there to match on.

**Text is shown in quotes,** in values and in paths. Characters that aren't safe to print are escaped, and so are the invisible U+00AD, U+200B to U+200D, U+2060 and U+FEFF, as in `"web\u{200b}"`. Different characters can still look alike, such as a Latin and a Cyrillic "a", so a change's two values may look the same on screen.

**Blank fields are left out** of any record in a change's old or new value. Those are the fields that are none, or an empty text, list, map or set. So a layer with no URLs, notes or comment reads:
```
added layers[1]: (absent) -> Layer { digest: "app", size: 9 }
```
**An optional field that's present but empty is still shown,** as in `urls: []`, so that it isn't taken for one that's missing. So are zero, false, a text of spaces, and a record with no field left, which prints as `Limits {}`. Items, entries, members, a tuple's parts and a variant's values are never left out. A record in a path has all of its fields, and a change to the field itself shows its value even if that's empty.

**Skipping.** The optional third argument is a rule that's given a path and can't change anything. If it returns true, nothing is reported at that path or below it. `path.ends_with_field(name)` and `path.ends_with_key(key)` cover the usual cases. Skipping doesn't hide secrets: a layer that's added or removed is shown with its skipped fields.

**A list, map or set that's emptied is one `:emptied` change,** even if some of its items are skipped. The change shows the whole old value, and applying it takes the skipped items too. If all of the items are skipped, there's no change.

**Applying.** `apply(before, changes)` returns the new manifest. Skipped values stay as they were, unless what holds them came, went or was emptied (NOTES.md has one more case). You can also apply just some of the changes. It fails with an `ApplyError`, which has a path and a reason, if there's a conflict, if a list would have a gap, or if the result wouldn't fit its type, including its `where` and claims. A conflict's reason is `:conflict`, and its `cause` and text say what to mend:

| Cause | The error's text ends |
|-|-|
| `:has_value` | `the manifest already has a value there`, where one was to be added |
| `:no_item_to_follow(path)` | `it follows layers[digest="libs"], which the manifest doesn't have` (see below) |
| `:no_old_value` | `the manifest doesn't have the change's old value there`, for any other conflict |

## Saying which layers moved
`compare_matching` takes a matching rule, and then the optional skip rule. The matching rule is given the path of a list, at any depth, and can't change anything. It answers `:by_position`, `:by_field(name)` or `:by_item`. That field's value, or the whole item, is the item's identity, and items with equal identities are paired and compared inside.

```stet
import team/differ { FieldPath, Matching }

data Layer { digest: Text, size: Int = 1 }
data Manifest { layers: List<Layer>, steps: List<Text> }

fn matching(list: FieldPath) -> Matching {
  if list.ends_with_field("layers") { :by_field("digest") } else { :by_item }
}

fn main() {
  before = Manifest {
    layers: [Layer { digest: "base" }, Layer { digest: "libs" }, Layer { digest: "app" }],
    steps: ["pad", "app"],
  }

  after = Manifest {
    layers: [Layer { digest: "base" }, Layer { digest: "app", size: 9 }, Layer { digest: "libs" }],
    steps: ["pad", "app", "pad"],
  }

  changes = differ.compare_matching(before, after, matching)
  for change in changes { Console.print("{change}") }
  Console.print("{differ.apply(before, changes) == after}")
}
```
```
moved layers[digest="app"]: 2 -> 1
altered layers[digest="app"].size: 1 -> 9
added steps["pad"#2] at 2: (absent) -> "pad"
true
```
It fails with a `MatchError`, which has the list's `path` and the `field`, if a list that both manifests have differs, isn't skipped, and has an item without the named field. `compare` can't fail.

**Moves.** It reports the fewest moves that leave the other paired items in the same order in both lists. Those others *stay*. Positions count from 0 in the whole list. For an item that's added, removed or moved, `change.old_position()` and `change.new_position()` give them as numbers.

**Repeats** pair in order: first with first, and second with second. **That can report a needless move.** From pad, app, pad to app, pad, it says that app moved and the second pad was removed, though removing the first would have done.

**Skipping.** A skipped item is never reported, and has no part in choosing the moves. Skipping the field that a list is matched by doesn't affect matching. An item's step is `:item(item)`, with its `field`, its `identity`, which is `:text(text)` or `:other(written)`, and its `occurrence`, which counts from 1. So this rule skips every debug step:
```stet
path => path.steps.last() is some(:item(item)) and item.identity == :text("debug")
```
**Skip all of the items that share an identity, or none of them.** A repeat is only known by its place among the others. If you skip just `steps["pad"]`, then `steps["pad"#2]` can be moved ahead of it, and if you skip just `#2`, then `#3` can be added without it. Each unskipped item ends up right, but a fresh comparison numbers them anew, and may then find a difference.

**Applying** needs no matching rule, and takes any selection of the changes. An added or moved item goes right after the nearest staying item before it in the new list, or at the front if there's none. Several that go to one spot keep the new list's order, and all other items, including skipped ones, keep their old order. A moved item keeps the old values of its skipped fields. It's a conflict if the manifest lacks the item to move, change, remove or follow, or already has the one to add.

**Give one call all of the changes that you want from a comparison.** Applying them one call at a time can reorder layers, with no error, or fail. From base, app to base, libs, conf, app, matched by digest, it gives base, conf, libs, app, since each new layer goes right after base. It also fails on a list that loses its last two positions, or its second and third `pad`.

**Several comparisons' changes can go in one call,** one after another, as in `apply(old, first + second)`. If either matched a list by identity, that gives the same manifest or error as two calls, whatever their rules, and takes about as long. Two kinds of neighbors may count as one comparison, and need a call each to be kept apart:
- Those that only matched by position. A list that's skipped or doesn't differ isn't matched at all, whatever the rule would say. Their changes are made in order, but a gap or a broken rule is only looked for after the last.
- Those that report the same changes in the same two manifests.

## Which types work
A `data` record needs no extra code. Its fields can be numbers, text, Bools, Chars, times, optionals, lists, arrays, maps, sets, tuples, variants, other records, Boxes, Frozens, refined and distinct types, and anything that's FromText or StandIn, such as a date. A type with anything else, such as a Url or a `json.Tree`, is refused when your program is built.

**A shared value costs memory for each path that leads to it,** since a Frozen is read again each time. If each package in a manifest shares all of the earlier ones as its dependencies, the memory doubles with each package, and 20 take about 1.5 GB.

A record with private fields has to lend them, as does one that skips a field for another library, such as Json. The second line is only needed for `apply`.
```stet
pub Manifest is differ.Comparable { may read }
pub Manifest is differ.Patchable { may build }
```
A record can be compared, but not given to `apply`, if it borrows a Str or a slice, has `skip` in one of those lines, or has a fixed-size array of size 0.

A stand-in is only used for a distinct or refined type, or a record that keeps its fields private. **Whatever it leaves out isn't compared, and is lost by `apply`,** so lend the fields if they matter. A variant, or a record whose fields can all be read, is compared part by part even if it has a stand-in. If those fields are `readonly`, `apply` needs both of the lines above.

## What's proved
Both manifests are first read into one kind of tree, whatever their type, and `apply` builds its result from such a tree. Without a matching rule, the following are proved for trees of any shape and size. The numbers are those of the rules in NOTES.md.
- **Absent isn't empty (1).** A change shows the old and the new value at its path. It shows one as absent exactly when nothing is there, or when it's a field or a whole manifest that's none. It's called added exactly when it shows no old value, removed when it shows an old value and no new one, and emptied when there was an old value that wasn't none, and the new one is empty.
- **No difference is missed (2).** Wherever the trees differ, there's a change at that path or above it, unless it's skipped. Each change is a real difference, and none is listed twice or is inside another. A record, list, map or set is only reported whole if it came, went or was emptied, and a variant if it changed case.
- **What was cleared is never reported as items that were removed (1).** No change is below a value that's empty in the new tree, and a list, map or set is only called emptied if it had an item that isn't skipped.
- **Equal trees have no changes (3, 4),** whatever order their maps are in.
- **Nothing is reported at or below a skipped path (5).**
- **Applying a comparison's changes to the old tree gives the new one (6),** and none of them is refused as a conflict. With skipping, every path that isn't skipped ends up as in the new tree. A skipped value is left exactly as it was, unless what holds it came, went or was emptied of something that isn't skipped, or it's at a position that only one of the lists has.
- **Changes that don't overlap can be applied in any order, and alter nothing else.** They're accepted exactly when the tree has their old values, and the lists, maps or records to hold the new ones. Each new value is then at its path. A change that adds or removes a list's item also covers any skipped positions that have to come or go with it, so those are checked and changed too.
- **Without a matching rule, nothing is called moved (8).**
- **A field that has something in it is never counted as blank (9).** One that's marked as optional is blank exactly when it's none (1), and any other when it has nothing in it. This holds with a matching rule too. Marking the optional fields, and writing out the ones that aren't blank, are only tested.

With a matching rule, it's still proved that **nothing is reported at or below a skipped path (5).** For the other rules, three steps are each proved alone. **That `compare_matching` reports every difference and move, and that `apply` then gives the new manifest, is only tested.** The steps are:
- **As few items move as can (7).** For one list, the items that stay are in the same order in both, and no larger choice of its paired, unskipped items is. So if their order didn't change, none moves. Every other unskipped item gets its true old and new positions, and the nearest staying item to follow.
- **No unskipped difference is missed (2),** apart from order, once the items have been paired. Nor is anything then called removed from what was cleared (1).
- **Placing all of one list's added and moved items puts the unskipped ones in the new list's order (6).** The skipped ones keep their old order, and placing loses or repeats no item.

The main claims are on `Change` in changes.stet, `find_changes` and `find_changes_and_moves` in comparing.stet, `patch` in patching.stet, `place_items` in placements.stet, `is_blank` in trees.stet, and the functions in proved.stet.

**Where the proofs stop.**
- They're about calls that return, and don't rule out a panic. NOTES.md has the one that's known.
- They cover a skip rule or a matching rule that depends only on its path, and not one that reads the clock, say.
- That `compare`, and `apply` with one comparison's changes, hand the manifests' trees to the proved code, and use its answer, is only proved for this project's own manifest types. Their code is the same for every type. For `compare_matching` it's only tested.

**Checked on every call.** `apply` tests its result against the type's own `where` and claims, and refuses a list with a gap, or a key that isn't the one in its path.

**Only tested.**
- Reading a manifest into a tree, and building it again. That includes matching lists by position and maps by key, so rule 4 depends on it, as do the others for a whole manifest.
- How values and paths are written as text, the order of the changes, and an error's path, reason and cause.
- That leaving out blank fields changes no path.
- That the skip rule isn't asked about anything inside a value that's unchanged.
- That skipping a position never leaves a list with a gap.
- That one call with two comparisons' changes gives what two calls give (10). Comparisons are told apart by a 64-bit hash.
- With a matching rule: identities and how repeats pair, the `MatchError`, which moves are chosen in a tie, conflicts, and applying only some of the changes.

The tests use generated manifests with every kind of field, and three hand-written models. The one in tests/nested.tests has lists, maps and sets inside one another, matches each list in a random way, skips random paths, and gives each change's whole line, their order, the result of `apply` and a conflict's cause. That file also checks one call against two, for drawn pairs of comparisons. The one in tests/shuffles.tests tries every choice of staying items, and applies every selection of the changes. Others check that how a type prints, a stand-in on a type whose parts can be seen, and the kind of set or map make no difference. The scripts in test/ run manifests with 100,000 layers and as many labels, time 100,000 layers that are matched by digest and one of 50,000 files that's matched whole, and check that two keys with the same text cause a panic. They also check that a program isn't built if its skip rule or matching rule changes state, if it gives `apply` a type that can only be compared, or if it compares a Url.
