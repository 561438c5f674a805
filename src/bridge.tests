import ./samples { built, creek_with, level_creek }

test "the banks take turns, and an odd segment goes to the left" {
  bridge = built(:falls, [1, 2, 3, 4, 5, 6, 7, 8, 9, 10, 11])
  expect bridge.left.joints == [1, 3, 5, 7, 9, 11] and bridge.right.joints == [2, 4, 6, 8, 10]
  expect bridge.full_size(:left) == 6 and bridge.full_size(:right) == 5
  expect bridge.supply == 3
}

test "tips that agree don't close a bridge that's unfinished" {
  expect built(:creek, [2, 2]).mismatch() == Mismatch { height: 0, slope: 0 }
  expect built(:creek, [2, 2]).status() is :building
  expect built(:creek, level_creek).status() is :closed
}

test "the height may be off by exactly its tolerance, and no more" {
  sign = each(1, -1)
  at_limit = creek_with([6 * sign, 0, 2 * sign, 0, 0, 0, 0, 0])
  expect at_limit.mismatch().height == 150 * sign and at_limit.status() is :closed
  expect creek_with([6 * sign, 0, 2 * sign, 0, 0, 0, sign, 0]).status() is :missed
}

test "the slope may be off by exactly its tolerance, and no more" {
  sign = each(1, -1)
  expect creek_with([0, 0, 0, 0, 0, 0, 10 * sign, 10 * sign]).status() is :closed
  expect creek_with([0, 0, 0, 0, 0, 0, 10 * sign, 11 * sign]).status() is :missed
}

test "arms that droop to the same height meet in a V, and miss" {
  bridge = built(:creek, [0, 0, 0, 0, 0, 0, 0, 0])
  expect bridge.mismatch() == Mismatch { height: 0, slope: -120 } and bridge.status() is :missed
}

test "one arm that rises and one that falls can make a straight ramp" {
  expect creek_with([0, 0, 0, 0, 0, 0, 15, -15]).mismatch() == Mismatch { height: 150, slope: 0 }
}

test "both banks draw on the same spares, and the work stops when one too many is lost" {
  var bridge = Bridge.new(:creek)
  for _ in 0..2 { bridge.lose_segment() }
  expect bridge.next_bank() is :left
  bridge.fix(0)
  for _ in 0..2 { bridge.lose_segment() }
  expect bridge.next_bank() is :right and bridge.status() is :building
  bridge.lose_segment()
  expect bridge.status() is :short and bridge.supply == 6
}

test "a bridge goes by its own terms, and not its site's" {
  terms = Terms { spares: 0, tolerance: Tolerance { height: 5, slope: 1 }, has_mark: false }
  var bridge = Bridge.on_terms(:creek, terms)
  for angle in level_creek[..7] { bridge.fix(angle) }
  expect bridge.supply == 1

  (last, status) = each((3, Status.closed), (4, Status.missed), (70, Status.short))
  if Angle.of(last) is some(angle) { bridge.fix(angle) } else { bridge.lose_segment() }
  expect bridge.status() == status
}
