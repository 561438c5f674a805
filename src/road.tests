fn road_at(leg: Leg, spares: Int) -> Road { Road { leg, spares } }

test "the legs are the five sites three times round, with tighter tolerances each lap" {
  var road = Road.new(), route = List<(Site, Int, Int, Bool)>()
  for _ in 0..15 {
    terms = road.terms()
    route.push((road.site(), terms.tolerance.height, terms.tolerance.slope, terms.has_mark))
    road.close_leg(1, 0)
    road = road.after_step()
  }

  expect road == Road.new()
  expect route == [
    (:creek, 150, 20, true),
    (:falls, 120, 16, true),
    (:canyon, 100, 14, false),
    (:gulch, 80, 12, false),
    (:gorge, 60, 10, false),
    (:creek, 112, 15, false),
    (:falls, 90, 12, false),
    (:canyon, 75, 10, false),
    (:gulch, 60, 9, false),
    (:gorge, 45, 7, false),
    (:creek, 75, 10, false),
    (:falls, 60, 8, false),
    (:canyon, 50, 7, false),
    (:gulch, 40, 6, false),
    (:gorge, 30, 5, false),
  ]
}

test "a closed leg scores its stars and seconds, and the last one its spares too" {
  (leg, spares, stars, seconds, points, spares_after) = each(
    (1, 4, 3, 41, 505, 5),
    (6, 4, 2, 30, 350, 4),
    (2, 0, 1, 1, 105, 0),
    (14, 5, 3, 20, 400, 6),
    (14, 6, 3, 20, 400, 6),
    (15, 6, 3, 20, 1000, 6),
    (15, 4, 3, 20, 900, 5),
    (15, 0, 2, 20, 300, 0),
  )

  var road = Road { leg: Leg(leg), spares, score: 7 }
  road.close_leg(Stars(stars), seconds)
  expect road.score == 7 + points and road.award?.points == points
  expect road.spares == spares_after and road.earned() == spares_after - spares
  expect road.legs_closed() == leg
}

test "a leg that hasn't closed is rebuilt for 2 spares, and with fewer the road is over" {
  leg = Leg(each(1, 7, 15))
  expect road_at(leg, 5).after_step() == road_at(leg, 3)
  expect road_at(leg, 2).after_step() == road_at(leg, 0)
  expect road_at(leg, each(1, 0, -1)).next_step() is :new_road
}

test "what's left goes on to the next leg" {
  var road = Road.new()
  road.lose_spare()
  road.close_leg(2, 10)
  expect road.after_step() == Road { leg: 2, spares: 3, score: 250 }
  expect road.after_step().terms().spares == 3 and road.after_step().legs_closed() == 1
}
