// A Session runs the view with no terminal.
import ./survey

const right = "\x1b[C"
const escape = "\x1b"

type Player { app: App, session: ui.Session }

fn Player.new(size: (Int, Int) = (80, 24)) -> Player {
  var player = Player { app: App.new(1), session: ui.Session.new(size) }
  _ = player.screen()
  player
}

fn Player.screen(edit self) -> Text {
  edit app = @app
  @session.render((edit provider) => with ui.View = edit provider { show(edit app) }).text()
}

fn Player.press(edit self, keys: Str) {
  @session.send_keys(keys)
  _ = @screen()
}

fn Player.wait(edit self, time: Duration) {
  for _ in 0..time.ms() / tick_time.ms() {
    @session.advance(tick_time)
    _ = @screen()
  }
}

// Ticks without drawing, which is much quicker.
fn Player.skip_until(edit self, is_done: fn(game.Game) -> Bool) {
  while not is_done(@app.game) { @app.tick() }
  _ = @screen()
}

fn Player.place_at(edit self, target: Int) {
  @skip_until(now => now.phase is :swinging and (now.crane.angle - target).abs() <= 1)
  @press(" ")
}

// With no aim, every segment is fixed straight.
fn Player.finish_arms(edit self, aims: Bool) {
  while @app.game.bridge.is_building() {
    @place_at(if aims { survey.best_angle(@app.game.bridge) } else { 0 })
  }

  @skip_until(now => now.phase is :driving)
}

test "the arrows choose a site, and Space starts its clock" {
  var player = Player.new()
  player.press(right)
  player.wait(1s)
  expect player.screen().contains("Otter Falls") and player.app.game.time == 0s
  player.press(" ")
  player.wait(1s)
  expect player.app.game.time == 1s
}

test "p pauses and resumes, r starts again, and Escape goes back to the sites" {
  var player = Player.new()
  player.press(" ")
  player.place_at(30)
  player.press("p")
  paused_at = player.app.game.time
  player.wait(100ms)
  player.press("p")
  player.wait(100ms)
  expect player.app.game.time == paused_at + 100ms
  player.press("r")
  expect player.app.game.bridge.left.size() == 0 and player.app.mode is :playing
  player.press(escape)
  expect player.app.mode is :choosing
}

test "Space can't skip the report, and Enter moves on only from a bridge that closed" {
  aims = each(true, false)
  var player = Player.new()
  player.press(" ")
  player.finish_arms(aims)
  player.press("  \r  ")
  expect player.app.game.phase is :over
  player.press("\r")
  expect player.app.site() == if aims { :falls } else { :creek }
  expect player.app.game.bridge.left.size() == 0
}

test "the game waits while the window is too small" {
  var player = Player.new()
  player.press(" ")
  player.session.resize((60, 24))
  expect player.screen().contains("at least 76 by 22")
  player.wait(1s)
  expect player.app.game.time == 0s
  player.press("q")
  expect player.session.has_quit()
}
