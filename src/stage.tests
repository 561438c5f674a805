test "every site leaves room for both banks, in any window that's wide enough" {
  stage = Stage.new(each(76..=200), 16, each(Site.all))
  expect stage.segment_columns >= 4
  expect stage.column_from(:left, -min_bank_columns) >= 0
  expect stage.column_from(:right, -min_bank_columns) < stage.columns
}
