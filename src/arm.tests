fn arm_of(flex: Flex, angles: [Angle]) -> Arm {
  var built = Arm.new(flex)
  for angle in angles { built.fix(angle) }
  built
}

test "an arm with no segments ends level with the road" {
  expect Arm.new(1).tip() == Point { height: 0, slope: 0 }
}

test "segments that are fixed straight droop more and more" {
  expect arm_of(2, [0]).tip() == Point { height: -10, slope: -2 }
  expect arm_of(2, [0, 0]).tip() == Point { height: -90, slope: -10 }
  expect arm_of(2, [0, 0, 0]).tip() == Point { height: -360, slope: -28 }
}

test "an arm that's aimed high stands above the road until its last piece brings it level" {
  expect arm_of(2, [32, 18, 8]).tip() == Point { height: 340, slope: 30 }
  finished = arm_of(2, [32, 18, 8, 2])
  expect finished.point(each(0..=4), 4) == Point { height: 0, slope: 0 }
}

test "an early error costs more height than a late one" {
  expect arm_of(2, [35, 18, 8, 2]).tip() == Point { height: 60, slope: 3 }
  expect arm_of(2, [32, 18, 8, 5]).tip() == Point { height: 15, slope: 3 }
}
