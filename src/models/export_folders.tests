// Any folder of a few names, whose parts all have one outline. Each file is given by its hole.
import random
import ../samples { broken, plate }
import ./choices { HolePlace }

pub type File = absent | refused | good(HolePlace)
pub type Folder = [File; 4]
pub type Folders = List<Folder> where it.size <= 5

// For how many passes a new export is refused.
pub type Delay = Int where 0 <= it <= 2

// The position of any file but the first.
pub type Other = Int where 1 <= it <= 3

// Which of a folder's good exports are away in each of some passes.
pub type Interruption = List<[Bool; 4]> where it.size <= 4

// Each pass's folder, and whether the pass is forget's.
pub type Clearings = List<(Folder, Bool)> where it.size <= 6

// Each file is named by its position.
pub fn files_of(folder: Folder) -> List<(Text, Text)> {
  var files = List<(Text, Text)>()
  for i, file in folder {
    match file {
      :absent => {}
      :refused => files.push(("{i}", broken))
      :good(place) => files.push(("{i}", "{plate}hole {place} 10 6"))
    }
  }

  files
}

pub fn exported_in(folder: Folder) -> List<Text> {
  [0, 1, 2, 3].filter(i => folder[i] is not :absent).map(i => "{i}")
}

// Returns folders that each differ a little from the last, and are mostly of twins.
pub fn drift(edit rng: random.Rng, start: Folder, count: Int) -> List<Folder> {
  files: [File; 7] = [:absent, :absent, :good(20), :good(20), :good(20), :good(21), :refused]
  var folder = copy start
  List.filled_by(count, _ => {
    for _ in 0..=rng.below(2) { folder[rng.below(4)] = files[rng.below(files.size)] }
    folder
  })
}
