# differ
A Stet package that compares two manifests of any one record type, field by field. It keeps absent and empty fields apart, and matches lists by position and maps by key.

Add it to your program with `stet add DIR team/differ`, where DIR is this folder.

```stet
import team/differ

data Manifest { entry_point: List<Text>?, labels: Map<Text, Text>, created: Int }

fn main() {
  before = Manifest { entry_point: some(["sh"]), labels: Map(), created: 1 }
  after = Manifest { entry_point: some([]), labels: Map.of_pairs([("team", "web")]), created: 2 }

  changes = differ.compare(before, after, path => path.ends_with_field("created"))
  for change in changes { Console.print("{change}") }

  patched = differ.apply(before, changes)
  Console.print("{patched == Manifest { ..after, created: 1 }}")
}
```
```
emptied entry_point: ["sh"] -> []
added labels["team"]: (absent) -> "web"
true
```
demo/main.stet is a longer example. Build it with `stet build demo/main.stet -o tmp/demo`, and run tmp/demo.

## Changes
`compare(before, after)` returns a list of changes. Each has a `path`, a `kind`, and the old and new values as text in `before` and `after`, which are none where the value is absent.

| Kind | The value |
|-|-|
| `:added` | was absent and is now present, even if it's empty |
| `:removed` | was present, even if it was empty, and is now absent |
| `:emptied` | is a text, list, map or set that's still present, and now holds nothing |
| `:altered` | differs in any other way |

A path prints as `layers[2].digest` or `labels["team"]`, and its `steps` are there to match on.

**Skipping.** The optional third argument is a rule that's given a path and can't change anything. If it returns true, nothing is reported at that path or below it. `path.ends_with_field(name)` and `path.ends_with_key(key)` cover the usual cases. Skipping doesn't hide secrets: a layer that's added or removed is shown whole, with its skipped fields.

**Applying.** `apply(before, changes)` returns the new manifest. Skipped values stay as they were, unless what holds them came or went (NOTES.md has one more case). You can also apply just some of the changes. It fails with an `ApplyError`, which has a path and a reason, if a change's old value isn't there, if a list would have a gap, or if the result wouldn't fit its type, including its `where` and claims.

## Which types work
A `data` record needs no extra code. Its fields can be numbers, text, Bools, Chars, times, optionals, lists, arrays, maps, sets, tuples, variants, other records, Boxes, Frozens, refined and distinct types, and anything that's FromText or StandIn, such as a date. A type with anything else, such as a Url or a `json.Tree`, is refused when your program is built.

A record with private fields has to lend them, as does one that skips a field for another library, such as Json. The second line is only needed for `apply`.
```stet
pub Manifest is differ.Comparable { may read }
pub Manifest is differ.Patchable { may build }
```
A record that borrows, or that has `skip` in one of those lines, can be compared but not given to `apply`.

## What's proved
Both manifests are first read into one kind of tree, whatever their type. These are proved of the trees:
- Before any skipping, two trees have no differences exactly when they're equal, whatever order their maps are in. So a tree has none with itself, and an absent value always differs from an empty one. Each difference has two sides that aren't equal.
- A change never shows an empty value as absent. It's called added exactly when it shows no old value, removed when it shows an old value and no new one, and emptied when it shows an old value and the new one is empty.
- Applying one difference either finds its old value at its path and puts its new one there, or changes nothing.

The rest is only tested: reading a manifest into a tree and building it again, that every difference is listed with the right path, the values' text, skipping, and that applying all the changes gives the new manifest. The tests use generated manifests, a comparison that's written by hand for one type, and manifests with 100,000 layers and as many labels. A type's own rules are checked on every call of `apply`.
