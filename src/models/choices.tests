// The models' names and holes have only a few values, so that they often coincide.

pub type Label = a | b | c
pub type HolePlace = Int where 20 <= it <= 22
