import ./players { place_straight, place_well, wait_for_swing }

fn pose_of(game: Game) -> Pose { Pose.new(game, Stage.new(80, 18, game.bridge.site)) }

test "a new piece starts where it was let go, and sinks with its own arm only" {
  var game = Game.new(:creek, 1)
  place_straight(edit game, 3)
  expect pose_of(game).left == [0.0, -10.0, -20.0] and pose_of(game).right == [0.0, -10.0]
  wait_for_swing(edit game)
  expect pose_of(game).left == [0.0, -40.0, -90.0] and pose_of(game).right == [0.0, -10.0]
}

test "the arms stay in the picture, however far they rise or droop" {
  site = each(Site.all)
  var game = Game.new(site, 1)
  aims = each(true, false)
  for _ in 0..site.span {
    if aims { place_well(edit game, 1) } else { place_straight(edit game, 1) }
    wait_for_swing(edit game)
    pose = pose_of(game)
    expect (pose.left + pose.right).all(height => 2.0 <= pose.row_of(height) <= 15.01)
  }
}

test "the road is at height zero, and what's higher is nearer the top" {
  pose = pose_of(Game.new(each(Site.all), 1))
  expect pose.row_of(500.0) < pose.row_of(0.0) < pose.row_of(-500.0)
  expect pose.row_of(0.0) == F64(pose.stage.road_row)
}

fn rows_of(game: Game, bank: Bank) -> List<F64> {
  pose = pose_of(game)
  pose.heights(bank).map(height => pose.row_of(height))
}

test "on a well-aimed bridge, a piece on the left doesn't move the right arm in the picture" {
  var game = Game.new(:gorge, 1)
  place_well(edit game, 8)
  wait_for_swing(edit game)
  before = rows_of(game, :right)
  place_well(edit game, 1)
  expect rows_of(game, :right) == before
}
