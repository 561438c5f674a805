// Draws the test drive: the truck on the bridge, and what it reports from each joint.
import math
import extra/tui { Frame }
import ./color { Rgb, on_board, rgb }
import ./game { Game }
import ./instruments { signed }
import ./picture { Picture }
import ./pose { Pose }
import ./stage { Stage }
import ./truck { Bump, Severity }

const truck_paint = rgb(0xffffff)
const tire = rgb(0x080808)
const coffee = rgb(0xd7875f)
const cup_columns = 20
const unit = "mm/m"

// The truck feels a joint for this share of the next segment.
const bounce_share = 0.6

// `hop` is how many rows the truck is thrown up.
type Reaction { cry: Text, hop: F64, ink: Rgb }

table reaction(severity: Severity) -> Reaction {
  :smooth => Reaction { cry: "", hop: 0.0, ink: color.good }
  :ripple => Reaction { cry: "tick", hop: 0.0, ink: color.plain }
  :bump   => Reaction { cry: "bump!", hop: 0.8, ink: color.caution }
  :jolt   => Reaction { cry: "THUD!", hop: 1.4, ink: rgb(0xff8700) }
  :slam   => Reaction { cry: "CRASH!!", hop: 2.4, ink: color.bad }
}

fn felt_so_far(game: Game) -> List<Bump> {
  copy truck.readings(game.bridge)[..game.joints_crossed()]
}

pub fn draw_truck(edit picture: Picture, pose: Pose, game: Game) {
  position = game.truck_position() else return
  stage = pose.stage
  driven = (position * F64(stage.segment_columns)).floor().to_int() else panic("it's finite")
  front = min(stage.left_edge + driven, stage.columns - 2)  // It parks within sight.
  var ground = min(pose.surface_row(front - 1), pose.surface_row(front - 4)), cry = ""
  felt = felt_so_far(game)
  if felt.last() is some(bump) and position - F64(felt.size - 1) < bounce_share {
    effect = reaction(bump.severity())
    ground -= effect.hop * (math.pi * (position - F64(felt.size - 1)) / bounce_share).sin()
    cry = effect.cry
  }

  // The wheels take the lowest cell that's mostly clear of the road.
  wheels = (ground - 0.5).floor().to_int_clamped(1, stage.rows)
  picture.write(front - 5, wheels - 1, "████▙▖", truck_paint)
  picture.write(front - 5, wheels, "▀ ▀▀ ▘", truck_paint)
  picture.write(front - 5, wheels, " ●  ● ", tire)
  picture.write(front - 2 - cry.size / 2, wheels - 2, cry, color.plain)
}

// Takes the place of the gauges. Each reading is written below its joint, or a little to the right
// if it would touch the one before.
pub fn draw_log(edit frame: Frame, game: Game) {
  bridge = game.bridge
  stage = Stage.new(frame.columns, frame.rows, bridge.site)
  felt = felt_so_far(game)
  frame.put(1, 0, radio_message(game, felt), on_board(color.plain))
  frame.put(1, 1, unit, on_board(color.muted))
  var used = 1 + unit.size
  for joint, bump in felt {
    style = on_board(reaction(bump.severity()).ink, bold: true)
    column = stage.left_edge + joint * stage.segment_columns
    is_middle = joint == bridge.left.size()
    reading = if is_middle { "│" } else { signed(bump.kink) }
    start = max(column - reading.char_count() / 2, used + 1)
    frame.put(start, 1, reading, style)
    used = start + reading.char_count()
    if is_middle {
      words = "{signed(bump.kink)} and {step_words(bump)}"
      frame.put(column - words.size / 2, 2, words, style)
    }
  }

  left = truck.coffee_left(felt, bridge.site.span + 1)
  filled = (left * cup_columns).ceil_div(100)
  frame.put(1, 3, "Driver's coffee ", on_board(color.plain))
  frame.append("█".repeat(filled), on_board(coffee))
  frame.append("░".repeat(cup_columns - filled), on_board(color.muted))
  frame.append(" {left}%", on_board(color.plain))
  goals = "★★ at {truck.coffee_for_two_stars}%, ★★★ at {truck.coffee_for_three_stars}%"
  if bridge.status() is :closed { frame.append("   {goals}", on_board(color.muted)) }
}

fn radio_message(game: Game, felt: [Bump]) -> Text {
  bump = felt.last() else return "Truck: Rolling. I'll call out every joint."
  if game.phase is :over { return "Truck: I'm across. {tally(felt)}" }

  joint = felt.size - 1
  place = if joint == game.bridge.left.size() { "The middle" } else { "Joint {joint + 1}" }
  "Truck: {place}, {describe(bump)}."
}

fn describe(bump: Bump) -> Text {
  shape = if bump.kink > 0 { "a dip" } else { "a crest" }
  kink = if bump.kink == 0 { "no kink" } else { "{shape} of {bump.kink.abs()} mm/m" }
  step = if bump.step == 0 { "" } else { " and {step_words(bump)}" }
  "{bump.severity()}: {kink}{step}"
}

fn step_words(bump: Bump) -> Text {
  if bump.step == 0 { return "no step" }
  "a {bump.step.abs()} mm step {if bump.step > 0 { "up" } else { "down" }}"
}

fn tally(felt: [Bump]) -> Text {
  counts = Severity.all.filter_map(severity => {
    count = felt.count(bump => bump.severity() == severity)
    if count == 0 { return none }
    noun = if severity is :smooth { "smooth joint" } else { severity.name }
    some(count.with_noun(noun, "{noun}s"))
  })

  "{counts.join(", ")}."
}
