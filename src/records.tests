test "the best score and the most legs may come from different roads" {
  var best = no_records
  best.raise_road(505, 1)
  best.raise_road(480, 2)
  best.raise_road(100, 1)
  expect best == Records { stars: [0; 5], score: 505, legs: 2 }
}

test "every site has stars of its own" {
  site = each(Site.all)
  var best = no_records
  best.raise_stars(site, 2)
  best.raise_stars(site, 1)
  for other in Site.all {
    expect best.stars_at(other) == if other == site { 2 } else { 0 }
  }
}
