// Bridges for the tests of several modules.
import ./arm { Angle }
import ./bridge { Bridge }
import ./site { Site }

// The angles that leave Miller's Creek perfectly level, in the order that they're fixed.
pub const level_creek: List<Angle> = [32, 32, 18, 18, 8, 8, 2, 2]

// Fixes these angles in turn, for as long as the bridge needs them.
pub fn built(site: Site, angles: [Angle]) -> Bridge {
  var made = Bridge.new(site)
  for angle in angles {
    if made.is_building() { made.fix(angle) }
  }

  made
}

// The angles for Miller's Creek, each off by the error in the same position.
pub fn creek_angles(errors: [Int; 8]) -> List<Angle> {
  List.filled_by(8, i => Angle(level_creek[i] + errors[i]))
}

pub fn creek_with(errors: [Int; 8]) -> Bridge { built(:creek, creek_angles(errors)) }
