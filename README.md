# Meet in the Middle

A game for the terminal. Two arms of a bridge grow toward each other over a gorge while a storm
rolls in. A crane rocks each new segment, and you press Space to fix it for good. Aim high, because
every new piece makes the earlier ones sag. Then a test truck drives across and reports every bump.

    stet build
    tmp/main

It needs a UTF-8 terminal of at least 76 by 22, and looks best in 24-bit color.

## How to play

| Key | What it does |
|-|-|
| Left, Right | Choose one of five sites |
| Space | Start, and then fix the swinging segment |
| Enter | Skip the truck's drive, and then go on or try again |
| p, r, Escape, q | Pause, restart, go back to the sites, quit |

- The **dotted line** and the two **gap gauges** show how the arms will end up if you press now and
  every later segment is aimed exactly as high as it will sag. For the last segment they show just
  what you'll get. Both gaps have to be within their tolerance.
- On the first two sites, a **▼** marks the angle that best makes up for your errors so far.
- Let go in the red **×** zone, and the segment falls into the river. There are only a few spares.
- The crane gets faster and gustier as the storm nears. Finish before it arrives.
- A pause leaves the picture and the gauges up, so take your time to think. But it won't aim for
  you: **Space does nothing for the first second after you resume**, while the swing and the storm's
  clock go on. If a segment is swinging, the advice line says "Steady..." until Space works again.
- A bridge that closes earns a star. It earns two if 60% of the driver's coffee survives the ride,
  and three for 80%.

## What's proved
These hold for every call that returns. An attempt lasts until you restart or leave the site.

- During an attempt, a fixed joint never changes, and only a press changes the bridge. Time, wind,
  the truck and a pause never move an arm or take a segment, and a paused game stands still.
- No segment is let go until the game's clock has run a full second since the last resume. A press
  before then changes nothing at all. Outside that second and a pause, a press always lets a
  swinging segment go. Pausing and resuming leave the swing, the storm's clock and the bridge alone.
- Letting go of a swinging segment takes exactly one from the supply. If the bolts reach that far,
  it's fixed at the crane's angle, on the arm whose turn it is, and the other arm is left alone.
  Otherwise it falls, and neither arm changes. A press at any other time leaves the bridge and the
  supply as they were.
- A press that's delivered at the same instant as a tick gets the angle from before that tick, and
  does nothing if that's the tick that ends the second.
- A new piece lowers and tilts down every earlier piece of its arm.
- An error at one joint changes nothing before it, and grows steadily with the distance beyond it.
- The banks take turns. Every segment is in the supply, in an arm or in the river. The work is called
  off for lack of segments exactly when more were lost than there were spares.
- The bridge closes exactly when it's complete and its tips agree in height and slope within the
  site's tolerance.
- The verdict that's chosen says closed, missed or too few segments exactly when that's so. It
  blames the storm exactly when the storm's clock has run out, which can't happen to a finished
  bridge.
- While a segment swings within the bolts' reach, the forecast is the finished bridge with that
  angle next, and each later joint aimed as high as it will sag. For the last segment it's exactly
  the bridge that a press gives.
- The truck has a reading for every joint, which equals the change in the road's slope and height
  there. A finished bridge gets its verdict only after the truck has set out, and by then every
  joint counts as crossed, even if the drive was skipped.
- A bridge earns stars exactly when it closes: two from 60% of the coffee, and three from 80%. A
  site's best stars are raised by the press that earns them, and are never lost.

## Where the proofs stop
- **At the screen.** No claim covers drawing. Tests read back the angle, the gaps, the tolerances,
  the needles, the ▼, the arms, the dots, the truck's log and the verdict, at every site. They also
  check that "Steady..." shows just while a swinging segment has to wait.
- **At the keys and the timer.** Which key pauses, restarts, leaves or lets go is only tested. So is
  that ticks arrive, that they wait for a stalled terminal, that a suspend, a small window or a
  stall doesn't count as a pause, and that a press which comes with an overdue tick is delivered at
  the same instant. Nothing covers frames that were sent and not yet shown.
- **At the figures.** The claims take each site's tolerance, supply and storm time from
  src/site.stet, and the bolts' reach and a segment's length from src/arm.stet. Tests check those.
  How much coffee a bump spills is only tested, though it's proved that the cup stays full only on a
  ride with no bumps.

## What's only tested
The crane's swing, the angle that the ▼ marks, the forecast while an arm settles, the pace of the
drive, that a well-aimed arm holds still in the picture until it takes a piece, that the screen never
flashes, that a paused attempt goes on just as an unpaused one would, that every game ends, and that
simulated players can close every site.

That nothing panics isn't proved. Indexes, arithmetic, the range of the crane's swing and each
plain `require` are checked at run time.

## The code
The rules are in src/: `arm`, `bridge`, `site`, `survey`, `truck`, `crane`, `game` and `app`, none of
which knows about the screen. `view` has the layout and the keys, `output` tells it when the terminal
is behind, and the other modules draw.
