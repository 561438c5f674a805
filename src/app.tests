import ./players { Playable }
import ./survey

// Plays until the arms are finished. With no aim, every segment is fixed straight.
fn build(edit app: App, aims: Bool) {
  app.start()
  while app.game().bridge.is_building() {
    target = if aims { survey.best_angle(app.game().bridge) } else { 0 }
    while app.game().phase is not :swinging or (app.game().crane.angle - target).abs() > 1 {
      app.step()
    }

    app.let_go()
  }

  app.step()
}

test "the list wraps around, with the road after the last site" {
  var app = App.new(1)
  app.choose(-1)
  expect app.road == Road.new()
  app.choose(-1)
  expect app.site() is :gorge and app.road is none
  app.choose(2)
  expect app.site() is :creek and app.road is none
}

test "nothing moves before the start or during a pause" {
  var app = App.new(1)
  app.step()
  expect app.game().time == 0s
  app.start()
  while app.game().phase is not :swinging { app.step() }
  app.pause(0s)
  before = copy app.game()
  app.step()
  app.let_go()
  expect app.game().time == before.time and app.game().bridge == before.bridge
}

test "a site keeps its best result through a worse attempt" {
  var app = App.new(1)
  build(edit app, aims: true)
  build(edit app, aims: false)
  expect app.best_stars(:creek) == 3 and app.best_stars(:falls) == 0
}
