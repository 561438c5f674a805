test "the driver says what each bump was" {
  expect describe(Bump { kink: 0, step: 0 }) == "smooth: no kink"
  expect describe(Bump { kink: 9, step: 0 }) == "bump: a dip of 9 mm/m"
  expect describe(Bump { kink: -4, step: -300 }) == "slam: a crest of 4 mm/m and a 300 mm step down"
}

test "the tally counts every joint once" {
  felt = [0, 1, -5, 40, -40].map(kink => Bump { kink, step: 0 })
  expect tally(felt) == "2 smooth joints, 1 ripple, 2 slams."
}
