// The best that the player has done. Each record stands apart from the others.
import json { Json }
import ./road { LegCount, Score }
import ./site { Site }
import ./truck { Stars }

// `stars` has each site's, in the order of the list. `score` and `legs` are the road's.
pub data Records { stars: [Stars; 5], score: Score, legs: LegCount }

pub Records is Json { is_saved = true }

pub const no_records = Records { stars: [0; 5], score: 0, legs: 0 }

// Whether no record of `other` is better.
pub spec fn covers(records: Records, other: Records) -> Bool {
  records.score >= other.score
    and records.legs >= other.legs
    and every i in 0..5 { records.stars[i] >= other.stars[i] }
}

pub fn Records.stars_at(self, site: Site) -> Stars { @stars[Int(site)] }

pub fn Records.raise_stars(edit self, site: Site, stars: Stars) {
  if stars > @stars_at(site) { @stars[Int(site)] = stars }
}

pub fn Records.raise_road(edit self, score: Score, legs: LegCount) {
  if score > @score { @score = score }
  if legs > @legs { @legs = legs }
}

// The better of each record.
pub fn Records.merged(self, other: Records) -> Records {
  claim result.score == max(@score, other.score) and result.legs == max(@legs, other.legs)
  claim every i in 0..5 { result.stars[i] == max(@stars[i], other.stars[i]) }

  var best = self
  for site in Site.all { best.raise_stars(site, other.stars_at(site)) }
  best.raise_road(other.score, other.legs)
  best
}
