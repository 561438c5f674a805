# Meet in the Middle

A game for the terminal. Two arms of a bridge grow toward each other over a gorge while a storm
rolls in. A crane rocks each new segment, and you press Space to fix it for good. Aim high, because
every new piece makes the earlier ones sag. Then a test truck drives across and reports every bump.

    stet build
    tmp/main

It needs a UTF-8 terminal of at least 76 by 22, and looks best in 24-bit color.

## How to play

| Key | What it does |
|-|-|
| Left, Right | Choose one of five sites |
| Space | Start, and then fix the swinging segment |
| Enter | Skip the truck's drive, and then go on or try again |
| p, r, Escape, q | Pause, restart, go back to the sites, quit |

- The **dotted line** and the two **gap gauges** show how the arms will end up if you press now and
  every later segment is aimed exactly as high as it will sag. For the last segment they show just
  what you'll get. Both gaps have to be within their tolerance.
- On the first two sites, a **▼** marks the angle that best makes up for your errors so far.
- Let go in the red **×** zone, and the segment falls into the river. There are only a few spares.
- The crane gets faster and gustier as the storm nears. Finish before it arrives.
- A bridge that closes earns a star. It earns two if 60% of the driver's coffee survives the ride,
  and three for 80%.

## What's proved
These hold for every call that returns.

- During an attempt, a fixed joint never changes, and time, wind and the truck never move an arm.
- Letting go of a swinging segment fixes it at the crane's current angle, if the bolts reach that
  far, on the arm whose turn it is. The other arm is left alone.
- A new piece lowers and tilts down every earlier piece of its arm.
- An error at one joint changes nothing before it, and grows steadily with the distance beyond it.
- The banks take turns. Every segment is in the supply, in an arm or in the river. The work is called
  off for lack of segments exactly when more were lost than there were spares.
- The bridge closes exactly when it's complete and its tips agree in height and slope within the
  site's tolerance. It earns stars exactly when it closes.
- The truck has a reading for every joint, which equals the change in the road's slope and height
  there.

## What's only tested
Everything on the screen, including that the angle, the gaps, the tolerance and the readings that
you see are the ones above. So are the keys, the storm's clock, the crane's swing, the forecast's
figures, the ▼, the number of stars, and that simulated players can close every site. That nothing
panics isn't proved: indexes and arithmetic are checked at run time.

## The code
The rules are in src/: `arm`, `bridge`, `site`, `survey`, `truck`, `crane`, `game` and `app`, none of
which knows about the screen. `view` has the layout and the keys, and the other modules draw.
