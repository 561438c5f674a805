import ./arm { max_angle }
import ./site { Site, weather }

// The angles over this much time, 25 ms apart.
fn angles_over(time: Duration, site: Site, wind: F64, seed: u64) -> List<Int> {
  var rng = random.new(seed), crane = Crane.new(edit rng), angles = List<Int>()
  for _ in 0..time.ms() / 25 {
    crane.rock(25ms, weather(site), wind)
    angles.push(crane.angle)
  }

  angles
}

test "in any weather, one swing passes close to every angle that a bridge could want" {
  site = each(Site.all)
  angles = angles_over(weather(site).swing, site, each(0.0, 0.5, 1.0), each(0, 1, 2, 3))
  for wanted in -60..=60 { expect angles.any(angle => (angle - wanted).abs() <= 3) }
}

test "it swings past the reach of the bolts both ways" {
  angles = angles_over(10s, each(Site.all), each(0.0, 1.0), 0)
  expect angles.any(angle => angle > max_angle) and angles.any(angle => angle < -max_angle)
}

test "it moves without jumps, and faster in the wind" {
  (calm, stormy) = (angles_over(60s, :gorge, 0.0, 0), angles_over(60s, :gorge, 1.0, 0))
  expect largest_step(calm) < largest_step(stormy) <= 7
}

fn largest_step(angles: [Int]) -> Int {
  List.filled_by(angles.size - 1, i => (angles[i + 1] - angles[i]).abs()).max() else panic("empty")
}
