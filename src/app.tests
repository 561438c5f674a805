import ./players { Playable, place_straight, place_well, wait_for_swing }

test "the list wraps around, with the road after the last site" {
  var app = App.new(1)
  app.choose(-1)
  expect app.road == Road.new()
  app.choose(-1)
  expect app.site() is :gorge and app.road is none
  app.choose(2)
  expect app.site() is :creek and app.road is none
}

test "nothing moves before the start or during a pause" {
  var app = App.new(1)
  app.step()
  expect app.game().time == 0s
  app.start()
  wait_for_swing(edit app)
  app.pause(0s)
  before = copy app.game()
  app.step()
  app.let_go()
  expect app.game().time == before.time and app.game().bridge == before.bridge
}

test "a site keeps its best result through a worse attempt" {
  var app = App.new(1)
  app.start()
  place_well(edit app, 8)
  app.start()
  place_straight(edit app, 8)
  expect app.game().bridge.status() is :missed
  expect app.best_stars(:creek) == 3 and app.best_stars(:falls) == 0
}
