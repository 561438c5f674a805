// A player at the whole screen, for view.tests and the view_ files beside it. A Session runs the
// view with no terminal.
import colors { ColorSupport }
import extra/term_ui as ui
import extra/tui
import ./app { App }
import ./game { Ending, Game, Phase, tick_time }
import ./players { Playable, wait_for_angle, wait_until }
import ./positions { Place, after_tick, app_at, build_toward }
import ./screens { number_after }
import ./view

// The smallest window that the game can be played in.
pub const smallest = (76, 22)

pub type Player { pub app: App, pub session: ui.Session, pub support: ColorSupport = :true_color }

pub fn Player.new(size: (Int, Int) = (80, 24)) -> Player { Player.of(App.new(1), size) }

pub fn Player.of(take app: App, size: (Int, Int) = smallest) -> Player {
  var player = Player { app, session: ui.Session.new(size) }
  _ = player.screen()
  player
}

pub fn Player.at(place: Place) -> Player { Player.of(app_at(place)) }

// A player at Miller's Creek, whose first segment is swinging near this angle.
pub fn Player.watching(angle: Int) -> Player {
  var player = Player.new()
  player.press(" ")
  wait_for_angle(edit player, angle)
  _ = player.screen()
  player
}

pub fn Player.frame(edit self) -> tui.Frame {
  support = @support
  edit app = @app
  var in_sight = view.InSight.no_verdict
  frame = @session.render((edit provider) => with ui.View = edit provider {
    in_sight = view.show(edit app, support, is_behind: false)
  })

  if in_sight is :verdict { app.note_verdict_drawn() }  // A Session has no terminal to wait for.
  @session.advance(1us)  // As on a real terminal, no two frames are drawn at the same instant.
  frame
}

pub fn Player.screen(edit self) -> Text { @frame().text() }

pub fn Player.shows(edit self, texts: [Str]) -> Bool {
  screen = @screen()
  texts.all(text => screen.contains(text))
}

// The number that follows this title on the screen.
pub fn Player.reading(edit self, title: Str) -> Int? { number_after(@screen(), title) }

pub fn Player.advice(edit self) -> Text {
  screen = @screen()
  lines = screen.lines()
  lines[lines.size - 5].trim()
}

pub fn Player.help(edit self) -> Text {
  screen = @screen()
  lines = screen.lines()
  lines[lines.size - 1].trim()
}

// The road's header, and the gauges or the truck's log.
pub fn boards(screen: Str) -> Text {
  lines = screen.lines()
  (lines[..2] + lines[lines.size - 5..lines.size - 1]).join("\n")
}

pub fn Player.press(edit self, keys: Str) {
  @session.send_keys(keys)
  _ = @screen()
}

// Whether this key leaves the game and the screen as they are.
pub fn Player.ignores(edit self, key: Str) -> Bool {
  (screen, time) = (@screen(), @app.game().time)
  @press(key)
  @screen() == screen and @app.game().time == time
}

pub fn Player.wait(edit self, time: Duration) {
  for _ in 0..time.ms() / tick_time.ms() {
    @session.advance(tick_time)
    _ = @screen()
  }
}

// It waits without drawing, which is much quicker, and lets go by Space on a frame that it has
// drawn.
pub Player is Playable {
  fn current(self) -> read Game { @app.game() }
  fn step(edit self) { @app.step() }

  fn let_go(edit self) {
    _ = @screen()
    @press(" ")
  }
}

// Draws only the frame that it stops on.
pub fn Player.skip_until(edit self, is_done: fn(Game) -> Bool) {
  wait_until(edit self, is_done)
  _ = @screen()
}

pub fn Player.play_to(edit self, ending: Ending, phase: Phase) {
  build_toward(edit self, ending)
  @skip_until(now => now.phase == phase)
}

// Stops on the last frame before that, so the next tick brings it.
pub fn Player.approach(edit self, ending: Ending, phase: Phase) {
  build_toward(edit self, ending)
  @skip_until(now => after_tick(now).phase == phase)
}
