// The gorges that can be bridged, from the easiest to the hardest.
import ./arm { Flex }

// The number of segments in a finished bridge.
pub type Span = Int where 2 <= it <= 14

// `has_mark` says whether the surveyor marks the best angle on the gauge.
pub table Site | title: Str       | span: Span | spares: u8 | flex: Flex | has_mark: Bool {
  creek        | "Miller's Creek" | 8          | 4          | 2          | true
  falls        | "Otter Falls"    | 11         | 3          | 1          | true
  canyon       | "Rubber Canyon"  | 10         | 3          | 2          | false
  gulch        | "Raven Gulch"    | 13         | 2          | 1          | false
  gorge        | "Thunder Gorge"  | 14         | 1          | 1          | false
}

// How far the tips may disagree either way, in the units of an arm.
pub data Tolerance { height: Int, slope: Int }

pub table tolerance(site: Site) -> Tolerance {
  :creek  => Tolerance { height: 150, slope: 20 }
  :falls  => Tolerance { height: 120, slope: 16 }
  :canyon => Tolerance { height: 100, slope: 14 }
  :gulch  => Tolerance { height: 80, slope: 12 }
  :gorge  => Tolerance { height: 60, slope: 10 }
}

// `storm` is the time until the storm arrives, and `swing` is the crane's period in still air.
// `gust` is the most that the wind adds to the crane's angle.
pub data Weather { storm: Duration, swing: Duration, gust: F64 }

pub table weather(site: Site) -> Weather {
  :creek  => Weather { storm: 75s, swing: 5200ms, gust: 3.0 }
  :falls  => Weather { storm: 70s, swing: 4600ms, gust: 6.0 }
  :canyon => Weather { storm: 60s, swing: 4400ms, gust: 8.0 }
  :gulch  => Weather { storm: 60s, swing: 3800ms, gust: 10.0 }
  :gorge  => Weather { storm: 55s, swing: 3400ms, gust: 12.0 }
}

// What a bridge is built with, and judged by.
pub data Terms { spares: Size, tolerance: Tolerance, has_mark: Bool }

// The site's own.
pub fn Site.terms(self) -> Terms {
  Terms { spares: @spares, tolerance: tolerance(self), has_mark: @has_mark }
}
