// The sky, the hills, the river and the cliffs.
import colors { ColorSupport }
import ./bridge { Bank }
import ./color { Rgb, rgb }
import ./picture { Picture }
import ./site { Site }
import ./stage { Stage }

// The colors of a site in fair weather.
type Palette { sky: Rgb, horizon: Rgb, hills: Rgb, rock: Rgb }

table palette(site: Site) -> Palette {
  :creek  => Palette { sky: rgb(0x24589e), horizon: rgb(0x6aa5d0), hills: rgb(0x24523c), rock: rgb(0x7d6a4f) }
  :falls  => Palette { sky: rgb(0x14506e), horizon: rgb(0x58a6a8), hills: rgb(0x1a4543), rock: rgb(0x69737a) }
  :canyon => Palette { sky: rgb(0x33397f), horizon: rgb(0xb8788a), hills: rgb(0x50304a), rock: rgb(0x96603c) }
  :gulch  => Palette { sky: rgb(0x201d52), horizon: rgb(0x7c62a3), hills: rgb(0x28224a), rock: rgb(0x635a70) }
  :gorge  => Palette { sky: rgb(0x0d1830), horizon: rgb(0x44607f), hills: rgb(0x162336), rock: rgb(0x535c69) }
}

// Blended colors turn muddy on a terminal that has to round them, so it gets a flat sky and grays.
table palette_on(support: ColorSupport, site: Site) -> Palette {
  :true_color | _ => palette(site)
  :ansi256    | _ => Palette { sky: rgb(0x005f87), horizon: rgb(0x005f87), hills: rgb(0x262626), rock: rgb(0x808080) }
  _           | _ => Palette { sky: rgb(0x000000), horizon: rgb(0x000000), hills: rgb(0x000000), rock: rgb(0x808080) }
}

const shadow = rgb(0x10131a)
const water = rgb(0x1f5f9f)
const foam = rgb(0x8fc7ee)
const asphalt = rgb(0xa8a8a8)
const pine = rgb(0x2f9a55)

// The water moves slowly, since each row that changes is sent to the terminal whole.
const ripple_time = 400ms

pub fn backdrop(stage: Stage, site: Site, time: Duration, support: ColorSupport) -> Picture {
  shades = palette_on(support, site)
  var picture = Picture.new(stage.columns, stage.rows, row => {
    shades.sky.toward(shades.horizon, min(F64(row) / F64(stage.road_row + 3), 1.0))
  })

  rows = F64(stage.rows)
  for column in 0..stage.columns {
    along = 80.0 * F64(column) / F64(stage.columns) + 37.0 * F64(Int(site))
    far_ridge = rows * (0.5 + 0.1 * rolling(along * 0.13))
    near_ridge = rows * (0.77 + 0.06 * rolling(along * 0.19 + 5.0))
    if support is :true_color {
      picture.wash(column, far_ridge, shades.hills.toward(shades.horizon, 0.45))
    }

    if support is :true_color | :ansi256 { picture.wash(column, near_ridge, shades.hills) }
    picture.wash(column, F64(stage.river_row()), water)
    for row in stage.river_row()..stage.rows {
      if scatter(column - time.ms() / ripple_time.ms(), row) % 9 == 0 {
        picture.put(column, row, '~', foam)
      }
    }
  }

  picture
}

pub fn draw_cliffs(edit picture: Picture, stage: Stage, site: Site, support: ColorSupport) {
  rock = palette_on(support, site).rock
  for bank in Bank.all {
    for row in stage.road_row..stage.rows {
      depth = row - stage.road_row
      foot = depth * 2 / 3 + scatter(Int(bank), row) % min(depth + 1, 2)
      layer = rock.toward(shadow, 0.12 * F64(depth % 2) + 0.5 * F64(depth) / F64(stage.rows))
      for offset in -stage.left_edge - 1..foot {
        ink = if depth == 0 { asphalt } else { layer }
        picture.band(stage.column_from(bank, offset), F64(row), F64(row + 1), ink)
      }
    }

    draw_pine(edit picture, stage.column_from(bank, 1 - stage.left_edge), stage.road_row)
  }
}

fn draw_pine(edit picture: Picture, column: Int, ground: Int) {
  for row, line in [" ▲", "▟█▙", " ┃"] { picture.write(column - 1, ground - 3 + row, line, pine) }
}

// A smooth, uneven wave, from about -1 to 1.
pub fn rolling(x: F64) -> F64 {
  0.6 * x.sin() + 0.3 * (2.3 * x + 1.0).sin() + 0.12 * (5.1 * x).sin()
}

// A number that looks random, and is always the same for the same place.
pub fn scatter(x: Int, y: Int) -> Int {
  mixed = (u32.wrap(x) *% 0x9e3779b1) ^ (u32.wrap(y) *% 0x85ebca6b)
  Int(((mixed ^ (mixed >> 15)) *% 0x2c1b3c6d) >> 12)
}
