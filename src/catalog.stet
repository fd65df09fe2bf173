// The last good version of every part, which each new export is compared with.
import json { Json }
import ./differences
import ./shape { Shape }

// An export whose outlines close. The text is what's saved, and the shape is made from it.
pub type Version { pub readonly text: Text, pub readonly shape: Frozen<Shape> }

pub fn Version.read(text: Str) -> Version { Version { text, shape: Frozen.of(Shape.read(text)) } }

// What's in the exports folder under a part's name. An unusable file is faulty or unfinished.
pub type Export = good(Version) | unusable

pub type Event = added(name: Text) | same(name: Text) | changed(name: Text, sentences: List<Text>)

pub type Catalog {
  versions: Map<Text, Version> = Map(),
  // The changes whose jobs may still be in the queue: a description for each part's name.
  pub readonly pending: Map<Text, Text> = Map(),
}

pub fn Catalog.new() -> Catalog { Catalog {} }

// Compares the exports with the known versions, and adds each change to those that are pending.
pub fn Catalog.review(edit self, exports: Map<Text, Export>) -> List<Event> {
  var events = List<Event>()
  for name, export in exports {
    if export is :good(version) and @take_in(name, version) is some(event) { events.push(event) }
  }

  events
}

// A version that's the same as the known one doesn't replace it. If it did, a series of changes
// that are each within the tolerance could add up unseen.
fn Catalog.take_in(edit self, name: Str, version: Version) -> Event? {
  known = @versions.get(name) else {
    @versions[name] = version
    return :added(name)
  }

  if known.text == version.text { return none }
  if known.shape.is_same_as(version.shape) { return :same(name) }

  sentences = differences.describe(known.shape, version.shape)
  @pending.get_or_insert(name, "").add("{name} changed:\n{differences.bullets(sentences)}")
  @versions[name] = version
  :changed(name, sentences)
}

pub fn Catalog.clear_pending(edit self) { @pending.clear() }

data SavedPart { export: Text }
data SavedCatalog { parts: Map<Text, SavedPart>, pending: Map<Text, Text> = Map() }
SavedCatalog is Json { is_saved = true }

pub data Damaged { reason: Text }

pub fn Catalog.encode(self) -> Text {
  var parts = Map<Text, SavedPart>()
  for name, version in @versions { parts[name] = SavedPart { export: version.text } }
  json.encode(SavedCatalog { parts, pending: @pending })
}

pub fn Catalog.decode(bytes: [u8]) -> Catalog {
  saved = json.decode_saved<SavedCatalog>(bytes) catch e { fail Damaged { reason: "{e}" } }
  var catalog = Catalog { pending: saved.pending }
  for name, part in saved.parts {
    catalog.versions[name] = Version.read(part.export) catch e {
      fail Damaged { reason: "{name}: {e.reason}" }
    }
  }

  catalog
}
