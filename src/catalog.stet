// The last good version of every part, which each new export is compared with.
import json { Json }
import ./differences
import ./shape { Shape }

// An export whose outlines close. The text is what's saved, and the shape is made from it.
pub type Version { pub readonly text: Text, pub readonly shape: Frozen<Shape> }

pub fn Version.read(text: Str) -> Version { Version { text, shape: Frozen.of(Shape.read(text)) } }

// What's in the exports folder under a part's name. An unusable file is faulty or unfinished.
pub type Export = good(Version) | unusable

pub type Event = added(name: Text) | same(name: Text) | changed(name: Text, sentences: List<Text>)

pub type Catalog { versions: Map<Text, Version> = Map() }

pub fn Catalog.new() -> Catalog { Catalog {} }

pub data Review {
  catalog: Catalog,  // to be kept once the jobs have been held
  events: List<Event>,
  reasons: Map<Text, Text>,  // why a job is to be held, for each part name that it may use
}

pub fn Review.needs_saving(self) -> Bool { @events.any(event => event is not :same(_)) }

pub fn Catalog.review(self, exports: Map<Text, Export>) -> Review {
  var review = Review { catalog: self, events: [], reasons: Map() }
  for name, export in exports {
    if export is :good(version) { review.take_in(name, version) }
  }

  review
}

// A version that's the same as the known one doesn't replace it. If it did, a series of changes
// that are each within the tolerance could add up unseen.
fn Review.take_in(edit self, name: Str, version: Version) {
  if @catalog.versions.get(name) is some(known) {
    if known.text == version.text { return }
    if known.shape.is_same_as(version.shape) { return @events.push(:same(name)) }

    sentences = differences.describe(known.shape, version.shape)
    @reasons[name] = "{name} changed:\n{differences.bullets(sentences)}"
    @events.push(:changed(name, sentences))
  } else {
    @events.push(:added(name))
  }

  @catalog.versions[name] = version
}

data SavedPart { export: Text }
data SavedCatalog { parts: Map<Text, SavedPart> }
SavedCatalog is Json { is_saved = true }

pub data Damaged { reason: Text }

pub fn Catalog.encode(self) -> Text {
  var parts = Map<Text, SavedPart>()
  for name, version in @versions { parts[name] = SavedPart { export: version.text } }
  json.encode(SavedCatalog { parts })
}

pub fn Catalog.decode(bytes: [u8]) -> Catalog {
  saved = json.decode_saved<SavedCatalog>(bytes) catch e { fail Damaged { reason: "{e}" } }
  var catalog = Catalog {}
  for name, part in saved.parts {
    catalog.versions[name] = Version.read(part.export) catch e {
      fail Damaged { reason: "{name}: {e.reason}" }
    }
  }

  catalog
}
