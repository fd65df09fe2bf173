// An assembly that's issued again and again. Each panel has the same outline, and a hole of its own
// in the given row.
import ./choices { Label }

pub type PanelCount = Int where 1 <= it <= 8
pub type FacadeCount = Int where 1 <= it <= 24
pub type Row = Int where 10 <= it <= 12
pub type Reissues = List<(Label, Row)> where it.size <= 4
