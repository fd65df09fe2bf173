// The kinds of export, which are told apart by the endings of their names.
import ./circles
import ./drawing { Drawing }
import ./dxf

pub type Format = part | dxf

// Returns the name without its ending, and the format that the ending stands for.
pub fn split_ending(name: Str) -> (Str, Format)? {
  if name.strip_suffix(".part") is some(stem) { return (stem, :part) }

  ending = name.last_bytes(".dxf".size)
  if ending.equals_no_case_ascii(".dxf") { (name.trim_suffix(ending), :dxf) } else { none }
}

expect split_ending("lid.v2.DxF") == ("lid.v2", Format.dxf)
expect split_ending("lid.dxf.part") == ("lid.dxf", Format.part)
expect split_ending(each("lid.PART", "dxf", "lid.dxf.bak")) is none

pub fn Format.parse(self, export: Str) -> Drawing {
  match self {
    :part => drawing.parse(export)
    :dxf => circles.sort_out(dxf.parse(export))
  }
}
