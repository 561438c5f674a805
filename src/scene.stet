// The picture of the gorge, put together from back to front.
import extra/tui { Frame }
import ./game { Game }
import ./landscape
import ./stage { Stage }

pub fn draw(edit frame: Frame, game: Game) {
  site = game.bridge.site
  stage = Stage.new(frame.columns, frame.rows, site)
  var picture = landscape.backdrop(stage, site, game.time)
  landscape.draw_cliffs(edit picture, stage, site)
  picture.show(edit frame)
}
