// The picture of the gorge, put together from back to front.
import colors { ColorSupport }
import extra/tui { Frame }
import ./deck
import ./game { Game }
import ./landscape
import ./pose { Pose }
import ./report
import ./stage { Stage }
import ./storm

pub fn draw(edit frame: Frame, game: Game, support: ColorSupport) {
  site = game.bridge.site
  stage = Stage.new(frame.columns, frame.rows, site)
  var picture = landscape.backdrop(stage, site, game.time, support)
  if support is :true_color { storm.darken(edit picture, game.wind()) }
  storm.draw(edit picture, stage, game.wind(), game.time)
  landscape.draw_cliffs(edit picture, stage, site, support)
  pose = Pose.new(game, stage)
  deck.draw_forecast(edit picture, pose, game)
  deck.draw_crane(edit picture, pose, game)
  deck.draw_arms(edit picture, pose)
  report.draw_truck(edit picture, pose, game)
  picture.show(edit frame)
}
