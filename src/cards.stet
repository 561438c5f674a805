// The notices that lie over the picture: the briefing, the pause, the question and the verdict.
import extra/tui { Frame }
import ./app { App }
import ./color { Rgb, on_board }
import ./game { Ending, Game }
import ./road { Award, Road, legs, rebuild_cost }
import ./truck { Stars }

const question = "Abandon the road? You can't come back to it."

type Line { text: Text, ink: Rgb = color.plain }

pub fn draw(edit frame: Frame, app: App) {
  match app.mode {
    :choosing => draw_centered(edit frame, briefing(app))
    :paused => draw_centered(edit frame, [Line { text: "Paused. The storm will wait." }])
    :asking(_, _) => draw_card(edit frame, 0, [Line { text: question, ink: color.caution }])
    :playing => if app.game().ending() is some(ending) {
      draw_card(edit frame, 0, verdict(app.game(), ending) + road_verdict(app) + warning(app))
    }
  }
}

fn draw_centered(edit frame: Frame, lines: [Line]) {
  draw_card(edit frame, (frame.rows - lines.size - 2) / 2, lines)
}

// The first line is the heading.
fn draw_card(edit frame: Frame, top: Int, lines: [Line]) {
  width = 2 + (lines.map(line => line.text.char_count()).max() else panic("a card has a heading"))
  left = (frame.columns - width - 2) / 2
  border = on_board(color.muted)
  frame.put(left, top, "╭{"─".repeat(width)}╮", border)
  for index, line in lines {
    row = top + 1 + index
    frame.put(left, row, "│{" ".repeat(width)}│", border)
    indent = 1 + (width - line.text.char_count()) / 2
    frame.put(left + indent, row, line.text, on_board(line.ink, bold: index == 0))
  }

  frame.put(left, top + lines.size + 1, "╰{"─".repeat(width)}╯", border)
}

fn briefing(app: App) -> List<Line> {
  heading = [
    Line { text: "M E E T   I N   T H E   M I D D L E", ink: color.caution },
    Line { text: "" },
  ]

  body = if app.road is some(road) { road_briefing(app, road) } else { site_briefing(app) }
  heading + body + warning(app)
}

fn warning(app: App) -> List<Line> {
  if not app.scorebook.last_sync_failed { return [] }
  [Line { text: "Records aren't being saved.", ink: color.bad }]
}

fn site_briefing(app: App) -> List<Line> {
  site = app.site()
  hint = if site.has_mark {
    "Press when the yellow needle reaches the surveyor's ▼."
  } else {
    "No surveyor's mark here. Keep both gaps small."
  }

  [
    Line { text: "Space fixes the swinging segment, for good." },
    Line { text: "Aim high: each new piece makes the earlier ones sag." },
    Line { text: "The dots and the gaps show how the arms will end up." },
    Line { text: hint },
    Line { text: "" },
    entry(app, "{site.title}  {star_row(app.best_stars(site))}"),
    Line { text: "{site.span} segments across, {site.spares} to spare", ink: color.muted },
  ]
}

fn road_briefing(app: App, road: Road) -> List<Line> {
  best = app.scorebook.records
  [
    Line { text: "{legs} legs: the five sites, three times round." },
    Line { text: "The tolerances get tighter with each lap." },
    Line { text: "Stars and time left score. Three stars earn a spare." },
    Line { text: "You start with {road.spares} spares, and a rebuild costs {rebuild_cost}." },
    Line { text: "" },
    entry(app, "The Long Road"),
    Line {
      text: "Best score {best.score}. Most closed on one road: {leg_count(best.legs)}.",
      ink: color.muted,
    },
  ]
}

fn entry(app: App, title: Str) -> Line {
  Line { text: "◀  {app.place() + 1}. {title}  ▶", ink: color.good }
}

fn star_row(stars: Stars) -> Text { "★".repeat(stars) + "☆".repeat(3 - stars) }

fn verdict(game: Game, ending: Ending) -> List<Line> {
  bridge = game.bridge
  unfinished = Line {
    text: "The gap still needs {bridge.still_needed().with_noun("segment", "segments")}.",
  }

  match ending {
    :closed => [
      Line { text: "THE TIPS MEET!  {star_row(truck.stars(bridge))}", ink: color.good },
      tip_gaps(game),
    ]
    :missed => [Line { text: "THE TIPS MISSED", ink: color.bad }, tip_gaps(game)]
    :short => [Line { text: "TOO FEW SEGMENTS ARE LEFT", ink: color.bad }, unfinished]
    :storm => [Line { text: "THE STORM IS HERE", ink: color.bad }, unfinished]
  }
}

fn tip_gaps(game: Game) -> Line {
  (gap, limit) = (game.bridge.mismatch(), game.bridge.terms.tolerance)
  height = judged(gap.height, "mm", limit.height)
  Line { text: "Height off by {height}, slope by {judged(gap.slope, "mm/m", limit.slope)}" }
}

fn judged(gap: Int, unit: Str, limit: Int) -> Text {
  "{gap.abs()} {unit} (±{limit}){if gap.abs() > limit { " ✗" } else { "" }}"
}

// What the road adds to a verdict.
fn road_verdict(app: App) -> List<Line> {
  road = app.road else return []
  outcome = if road.award is some(award) { gains(award) } else { cost(road.spares) }
  if road.next_step() is not :new_road { return [outcome] }

  heading = if road.award is none {
    Line { text: "THE ROAD ENDS", ink: color.bad }
  } else {
    Line { text: "THE ROAD IS OPEN", ink: color.good }
  }

  total = "{leg_count(road.legs_closed())} closed, for a score of {road.score}."
  praise = if app.scorebook.is_new_record(road) { " New record!" } else { "" }
  [outcome, heading, Line { text: total + praise }]
}

fn leg_count(count: Int) -> Text { count.with_noun("leg", "legs") }

fn gains(award: Award) -> Line {
  spare = if award.has_spare { " and a spare" } else { "" }
  bonus = if award.bonus > 0 { " ({award.bonus} for spares)" } else { "" }
  Line { text: "You gain {award.points} points{bonus}{spare}.", ink: color.caution }
}

fn cost(spares: Int) -> Line {
  in_hand = if spares > 0 { "{spares}" } else { "none" }
  text = "A rebuild would cost {rebuild_cost} spares, and you have {in_hand}."
  Line { text, ink: color.caution }
}
