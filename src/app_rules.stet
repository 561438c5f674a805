// The rules that App claims, each in one place. They're written apart from the code that keeps
// them. `before` and `after` are the app on either side of one call.
part of app

// Whether the bridge belongs to the site or the road that was chosen. The road in the list is
// always a new one, and a leg has been scored exactly if its bridge is closed.
spec fn is_on_course(app: App) -> Bool {
  bridge = app.game().bridge
  road = app.road else return bridge.terms == bridge.site.terms()
  is_built_on(bridge, road)
    and (road.award is not none) == (bridge.status() is :closed)
    and if app.mode is :choosing { is_new(road) }
}

// Whether all that has been won is in the records already, so a press that's ignored loses nothing.
spec fn has_counted_records(app: App) -> Bool {
  (bridge, records) = (app.game().bridge, app.scorebook.records)
  road = app.road else return truck.stars(bridge) <= records.stars_at(bridge.site)
  road.score <= records.score and road.legs_closed() <= records.legs
}

// Whether `app` is at the very start of an attempt.
spec fn has_just_begun(app: App) -> Bool {
  (bridge, time_left) = (app.game().bridge, app.game().time_left())
  app.mode is :playing
    and is_unstarted(bridge, bridge.site, bridge.terms)
    and time_left == weather(bridge.site).storm
}

spec fn keeps_joints(before: App, after: App) -> Bool {
  builds_on(before.game().bridge, after.game().bridge)
}

spec fn builds_nothing(before: App, after: App) -> Bool {
  after.game().bridge == before.game().bridge and after.road == before.road
}

// Nothing at all happens to a game in the list, during a pause or during a question.
spec fn stands_still_while_stopped(before: App, after: App) -> Bool {
  if before.mode is not :playing { identical(after.game(), before.game()) }
}

// Whatever sets a stopped game going is noted as a resume, and nothing else is. No segment is let
// go until a full second has been played since.
spec fn waits_after_resume(before: App, after: App) -> Bool {
  has_resumed = is_stopped(before.mode) and not is_stopped(after.mode)
  after.resumed_at == (if has_resumed { some(after.game().time) } else { before.resumed_at })
    and if before.resumed_at is some(resumed) and after.game().bridge != before.game().bridge {
      before.game().time - resumed >= 1s
    }
}

spec fn is_stopped(mode: Mode) -> Bool { mode is :paused | :asking(_, _) }

// Until a road has had its last verdict, nothing gets a spare back, skips a leg or scores a bridge
// twice.
spec fn gives_road_nothing_free(before: App, after: App) -> Bool {
  if before.road is some(was)
      and not (is_last_attempt(was) and has_drawn_verdict(before.playback)) {
    after.road is some(now) and gives_nothing_free(was, now)
  }
}

// No spare is spent on an attempt until a segment has been let go in it, or it has had a verdict.
spec fn spends_nothing_on_untouched(before: App, after: App) -> Bool {
  if is_untouched(before) and is_untouched(after) { after.road == before.road }
}

spec fn is_untouched(app: App) -> Bool {
  bridge = app.game().bridge
  is_unstarted(bridge, bridge.site, bridge.terms) and not has_drawn_verdict(app.playback)
}

// Nothing moves while a question is up, even for a restart. Neither being asked nor staying costs
// anything.
spec fn asks_for_free(before: App, after: App) -> Bool {
  if before.mode is :asking(_, _) {
    identical(after.game(), before.game()) and builds_nothing(before, after)
  } else {
    if after.mode is :asking(_, _) { builds_nothing(before, after) }
  }
}

// Whether a press counts, when the screen shows `seen`.
spec fn takes_press(app: App, seen: Game) -> Bool {
  app.mode is :playing and if app.resumed_at is some(resumed) { seen.time - resumed >= 1s }
}

// Whether a press left the best stars as they should be. Only the site that's being played can
// gain any, and none are ever lost.
spec fn keeps_best(before: App, after: App, earned: Int) -> Bool {
  every site: Site {
    after.best_stars(site)
      == if before.mode is :playing and before.road is none and site == before.site() {
        max(before.best_stars(site), earned)
      } else {
        before.best_stars(site)
      }
  }
}

// Whether a press left the road and its records as they should be. The bridge that it left has
// `stars`, and the storm's clock had `time_left`.
spec fn keeps_road(before: App, after: App, stars: Int, time_left: Duration) -> Bool {
  (had, has) = (before.scorebook.records, after.scorebook.records)
  was = before.road
    else return after.road is none and has.score == had.score and has.legs == had.legs
  now = after.road else return false
  if stars > 0 and was.award is none {
    is_scored(was, now, stars, (time_left.ms() + 999) / 1000)
      and has.score == max(had.score, now.score)
      and has.legs == max(had.legs, now.leg)
  } else {
    now.spares == was.spares - (after.game().bridge.lost - before.game().bridge.lost)
      and (now.leg, now.score, now.award) == (was.leg, was.score, was.award)
      and has == had
  }
}
