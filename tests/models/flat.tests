// A model of comparing by position and by key, written by hand for one small manifest type. It
// shares no code with the package, and gives each change's kind and path.

pub data FlatLayer { digest: Text? }
pub data FlatManifest { layers: List<FlatLayer>?, labels: Map<Text, Text>? }

pub type Name = x | y | z
pub type Position = Int where 0 <= it <= 3
pub type Place = layers | layer(Position) | digest(Position) | labels | label(Name)

pub fn Place.path(self) -> Text {
  match self {
    :layers => "layers"
    :layer(at) => "layers[{at}]"
    :digest(at) => "layers[{at}].digest"
    :labels => "labels"
    :label(name) => "labels[\"{name}\"]"
  }
}

fn text_change(path: Str, before: Text?, after: Text?) -> List<Text> {
  match (before, after) {
    _ if before == after => []
    (none, _) => ["added {path}"]
    (_, none) => ["removed {path}"]
    (_, some("")) => ["emptied {path}"]
    else => ["altered {path}"]
  }
}

pub fn layer_changes(
  before: List<FlatLayer>?,
  after: List<FlatLayer>?,
  skipped: [Place],
) -> List<Text> {
  if skipped.has(:layers) or before == after { return [] }
  olds = before else return ["added layers"]
  news = after else return ["removed layers"]
  if news.is_empty() and [0, 1, 2, 3].any(at => at < olds.size and not skipped.has(:layer(at))) {
    return ["emptied layers"]
  }

  var found = List<Text>()
  for at in 0..max(olds.size, news.size) {
    if skipped.has(:layer(at)) { continue }
    if at >= olds.size {
      found.push("added layers[{at}]")
    } else if at >= news.size {
      found.push("removed layers[{at}]")
    } else if not skipped.has(:digest(at)) {
      found += text_change("layers[{at}].digest", olds[at].digest, news[at].digest)
    }
  }

  found
}

pub fn label_changes(
  before: Map<Text, Text>?,
  after: Map<Text, Text>?,
  skipped: [Place],
) -> List<Text> {
  if skipped.has(:labels) or before == after { return [] }
  olds = before else return ["added labels"]
  news = after else return ["removed labels"]
  if news.is_empty()
      and Name.all.any(name => olds.has(name.name) and not skipped.has(:label(name))) {
    return ["emptied labels"]
  }

  Name.all.filter(name => not skipped.has(:label(name))).flat_map(name => {
    text_change(Place.label(name).path(), olds.get(name.name), news.get(name.name))
  })
}
