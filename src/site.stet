// The gorges that can be bridged, from the easiest to the hardest.
import ./arm { Flex }

// The number of segments in a finished bridge.
pub type Span = Int where 2 <= it <= 14

pub table Site | title: Str       | span: Span | spares: u8 | flex: Flex {
  creek        | "Miller's Creek" | 8          | 4          | 2
  falls        | "Otter Falls"    | 11         | 3          | 1
  canyon       | "Rubber Canyon"  | 10         | 3          | 2
  gulch        | "Raven Gulch"    | 13         | 2          | 1
  gorge        | "Thunder Gorge"  | 14         | 1          | 1
}

// How far the tips may disagree either way, in the units of an arm.
pub data Tolerance { height: Int, slope: Int }

pub table tolerance(site: Site) -> Tolerance {
  :creek  => Tolerance { height: 150, slope: 20 }
  :falls  => Tolerance { height: 120, slope: 16 }
  :canyon => Tolerance { height: 100, slope: 14 }
  :gulch  => Tolerance { height: 80, slope: 12 }
  :gorge  => Tolerance { height: 60, slope: 10 }
}

pub fn Site.supply(self) -> Size { @span + @spares }
