import ./arm { Angle }
import ./players { place_straight, place_well, wait_for_swing, wait_until_near }
import ./survey

fn pose_of(game: Game) -> Pose { Pose.new(game, Stage.new(80, 18, game.bridge.site)) }

test "a new piece starts where it was let go, and sinks with its own arm only" {
  var game = Game.new(:creek, 1)
  place_straight(edit game, 3)
  expect pose_of(game).left == [0.0, -10.0, -20.0] and pose_of(game).right == [0.0, -10.0]
  wait_for_swing(edit game)
  expect pose_of(game).left == [0.0, -40.0, -90.0] and pose_of(game).right == [0.0, -10.0]
}

test "the arms stay in the picture, however far they rise or droop" {
  site = each(Site.all)
  var game = Game.new(site, 1)
  aims = each(true, false)
  for _ in 0..site.span {
    if aims { place_well(edit game, 1) } else { place_straight(edit game, 1) }
    wait_for_swing(edit game)
    pose = pose_of(game)
    expect (pose.left + pose.right).all(height => 2.0 <= pose.row_of(height) <= 15.01)
  }
}

test "the road is at height zero, and what's higher is nearer the top" {
  pose = pose_of(Game.new(each(Site.all), 1))
  expect pose.row_of(500.0) < pose.row_of(0.0) < pose.row_of(-500.0)
  expect pose.row_of(0.0) == F64(pose.stage.road_row)
}

fn rows_of(game: Game, bank: Bank) -> List<F64> {
  pose = pose_of(game)
  pose.heights(bank).map(height => pose.row_of(height))
}

test "on a well-aimed bridge, a piece on the left doesn't move the right arm in the picture" {
  var game = Game.new(:gorge, 1)
  place_well(edit game, 8)
  wait_for_swing(edit game)
  before = rows_of(game, :right)
  place_well(edit game, 1)
  expect rows_of(game, :right) == before
}

type Slip = Int where -3 <= it <= 3

// The player's timing adds up to 3 mm/m to each slip.
test "unless an arm strays, it moves in the picture only as it takes a piece" (
  site: Site,
  seed: u64,
  slips: [Slip; 14],
) {
  var game = Game.new(site, seed)
  wait_for_swing(edit game)
  for slip in slips[..site.span] {
    (bank, other) = if game.bridge.next_bank() is :left {
      (Bank.left, Bank.right)
    } else {
      (Bank.right, Bank.left)
    }

    (loaded, still) = (rows_of(game, bank), rows_of(game, other))
    wait_until_near(edit game, Angle(survey.best_angle(game.bridge) + slip))
    expect rows_of(game, bank) == loaded and rows_of(game, other) == still
    game.release()
    while game.phase is :settling {
      expect rows_of(game, other) == still
      game.tick()
    }

    expect rows_of(game, other) == still
  }
}
