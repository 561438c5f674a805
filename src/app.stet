// What surrounds a game: choosing a site, pausing, and the best result at each site.
import random
import ./game { Game }
import ./site { Site }
import ./truck { Stars }

pub type Mode = choosing | playing | paused

// When a tick ran, by the screen's clock, and the game as it was until then.
type Tick { time: Duration, before: Game }

// While a site is being chosen, `game` is the one that's about to start there.
pub type App {
  pub readonly game: Game,
  pub readonly mode: Mode = :choosing,
  best: Map<Site, Stars> = Map(),
  seeds: random.Rng,
  last_tick: Tick? = none,  // It's forgotten once anything else changes the game.
}

pub fn App.new(seed: u64) -> App {
  var seeds = random.new(seed)
  App { game: Game.new(:creek, seeds.next()), seeds }
}

pub fn App.site(self) -> Site { @game.bridge.site }

pub fn App.best_stars(self, site: Site) -> Stars { @best.get(site) else 0 }

// Leaves the game, and shows the site that's `offset` places on. The list wraps around.
pub fn App.choose(edit self, offset: Int) {
  site = Site.all[(Int(@site()) + offset).floor_mod(Site.all.size)]
  @game = Game.new(site, @seeds.next())
  @mode = :choosing
  @last_tick = none
}

pub fn App.start(edit self) {
  @game = Game.new(@site(), @seeds.next())
  @mode = :playing
  @last_tick = none
}

pub fn App.toggle_pause(edit self) {
  @mode = match @mode {
    :playing => :paused
    :paused => :playing
    :choosing => :choosing
  }
}

pub fn App.release(edit self) {
  if @mode is not :playing { return }
  @game.release()
  @last_tick = none

  // The stars count as soon as the tips meet, even if the player doesn't wait for the truck.
  earned = truck.stars(@game.bridge)
  if earned > @best_stars(@site()) { @best[@site()] = earned }
}

// A key that comes while the terminal is behind is delivered at the same instant as the overdue
// tick, and after it. The player hasn't seen that tick, so the press is put before it.
pub fn App.release_at(edit self, now: Duration) {
  if @mode is :playing and @last_tick is some(tick) and tick.time == now {
    @game = tick.before
    @release()
    @tick_at(now)
  } else {
    @release()
  }
}

pub fn App.skip_drive(edit self) {
  @game.skip_drive()
  @last_tick = none
}

pub fn App.tick_at(edit self, now: Duration) {
  before = @game
  @tick()
  @last_tick = Tick { time: now, before }
}

pub fn App.tick(edit self) {
  if @mode is not :playing { return }
  @game.tick()
  @last_tick = none
}
