// Where the gorge is in the picture.
import ./bridge { Bank }
import ./site { Site }

const min_bank_columns = 7

// The road is this far down the picture. There's more room above it, since the arms aim high.
const road_share = 0.58

// `left_edge` is the first column of the gap, and `right_edge` the first one past it.
pub data Stage {
  columns: Int,
  rows: Int,
  segment_columns: Int,
  left_edge: Int,
  right_edge: Int,
  road_row: Int,
}

pub fn Stage.new(columns: Int, rows: Int, site: Site) -> Stage {
  bank_columns = max(columns / 12, min_bank_columns)
  segment_columns = max((columns - 2 * bank_columns) / site.span, 1)
  gap = segment_columns * site.span
  left_edge = (columns - gap) / 2
  road_row = (F64(rows) * road_share).round().to_int_clamped(0, rows)
  Stage { columns, rows, segment_columns, left_edge, right_edge: left_edge + gap, road_row }
}

// The column that's this many columns out from a bank.
pub fn Stage.column_from(self, bank: Bank, offset: Int) -> Int {
  match bank {
    :left => @left_edge + offset
    :right => @right_edge - 1 - offset
  }
}

pub fn Stage.river_row(self) -> Int { @rows - max(@rows / 9, 1) }
