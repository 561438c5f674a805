// Random play on the road, checked against a ledger and against a road that's never interrupted.
import ./app { App }
import ./bridge { Bridge }
import ./game { tick_time }
import ./keys { Key, escape, left }
import ./players { Playable, drop_segments, wait_for_end }
import ./positions { build_toward }
import ./screens { question }
import ./sessions { Player, boards }
import ./truck

// One step of random play: what's done on a leg before a key is pressed.
type Work = nothing | fall | aim | droop | wait | aim_and_wait

fn App.work(edit self, work: Work) {
  if work is :fall { drop_segments(edit self, 1) }
  if work is :aim | :aim_and_wait { build_toward(edit self, :closed) }
  if work is :droop { build_toward(edit self, :missed) }
  if work is :wait | :aim_and_wait { wait_for_end(edit self) }
}

fn Player.work_after_a_second(edit self, work: Work) {
  for _ in 0..40 { @app.step() }
  @app.work(work)
}

// A key that can't leave the road or answer the question.
type StayingKey = Key where it is not :escape | :q | :y | :n

// The road's rules in README.md's words, sharing no code with Road. `fallen` counts over the whole
// road.
type Ledger {
  leg: Int = 1,
  score: Int = 0,
  earned: Int = 0,
  fallen: Int = 0,
  rebuilds: Int = 0,
  is_closed: Bool = false,
  has_let_go: Bool = false,  // In this attempt.
}

fn Ledger.spares(self) -> Int { 4 + @earned - @fallen - 2 * @rebuilds }

fn Ledger.ends_here(self) -> Bool {
  if @is_closed { @leg == 15 } else { @spares() < 2 }
}

fn Ledger.count_work(edit self, before: Bridge, after: Bridge, seconds: Int) {
  @fallen += after.lost - before.lost
  if after.supply < before.supply { @has_let_go = true }
  if @is_closed or after.status() is not :closed { return }
  @is_closed = true
  @score += 100 * truck.stars(after) + 5 * seconds
  if truck.stars(after) == 3 and @spares() < 6 { @earned += 1 }
  if @leg == 15 { @score += 100 * @spares() }
}

fn Ledger.takes_r(self, is_on_verdict: Bool) -> Bool {
  if @ends_here() { is_on_verdict } else { not @is_closed and (@has_let_go or is_on_verdict) }
}

fn Ledger.press(edit self, key: Key, is_on_verdict: Bool) {
  if not ((key is :r and @takes_r(is_on_verdict)) or (key is :enter and is_on_verdict)) { return }
  @has_let_go = false
  if @ends_here() {
    self = Ledger {}
  } else if not @is_closed {
    @rebuilds += 1
  } else {
    (@leg, @is_closed) = (@leg + 1, false)
  }
}

test "whatever is pressed on the road, the header agrees with a ledger" (
  seed: u64,
  steps: [(Work, StayingKey); 12],
) {
  set_time_limit(120s)
  var player = Player.of(App.new(seed)), ledger = Ledger {}
  player.press(left + " ")
  for (work, key) in steps {
    before = copy player.app.game().bridge
    if player.app.mode is :playing { player.app.work(work) }
    is_on_verdict = player.shows(["╭"]) and not player.shows(["Paused"])
    if key is :space { player.press(" ") }
    ledger.count_work(before, player.app.game().bridge, player.app.game().seconds_left())
    expect player.shows(["THE ROAD"]) == (is_on_verdict and ledger.ends_here())

    expect player.help().contains("  r ") == ledger.takes_r(is_on_verdict)
    if key is not :space { player.press(key.typed) }
    ledger.press(key, is_on_verdict)
    expect player.shows(["Leg {ledger.leg} of 15", " {max(ledger.spares(), 0)} spare "])
    expect player.reading("Score") == ledger.score
  }
}

// Each step works, asks, presses a stray key, stays, and then presses a key in both games.
test "a road that's interrupted by questions agrees with one that never was" (
  steps: [(Work, Bool, StayingKey, StayingKey); 6],
) {
  set_time_limit(120s)
  var asked = Player.at(:first_leg), plain = Player.at(:first_leg)
  asked.app.work(:aim)
  plain.app.work(:aim)
  for (work, is_quitting, stray, key) in steps {
    if plain.app.mode is :playing {
      asked.work_after_a_second(work)
      plain.work_after_a_second(work)
    }

    expect asked.screen() == plain.screen()
    if plain.shows(["THE ROAD"]) { return }  // From here on, nothing is asked.

    asked.session.advance(tick_time)
    asked.press(if is_quitting { "q" } else { escape })
    asked.press(stray.typed)
    asked.wait(tick_time)
    expect asked.shows([question]) and asked.screen().count("╭") == 1
    expect boards(asked.screen()) == boards(plain.screen())
    asked.press("n")
    asked.work_after_a_second(:nothing)
    plain.work_after_a_second(:nothing)
    expect asked.screen() == plain.screen()
    if plain.shows(["THE ROAD"]) { return }
    asked.press(key.typed)
    plain.press(key.typed)
  }
}
