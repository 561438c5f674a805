# Meet in the Middle

Meet in the Middle is a game for the terminal. Two arms of a bridge grow toward each other over a
gorge while a storm rolls in. A crane rocks each new segment, and you press Space to fix it for
good. You have to aim high, because every new piece makes the earlier ones sag. When the tips meet
or miss, a test truck drives across and reports every bump.

## Your first bridge
You need the Stet toolchain, and a UTF-8 terminal of at least 76 by 22. The game looks best in
24-bit color. In this folder, build it and run it:

    stet build
    tmp/main

1. The list opens at Miller's Creek. Press Space or Enter to start.
2. Watch the Angle gauge below the picture, and press Space when its yellow needle reaches the ▼.
   For the first segment, that's at +32.
3. Do the same for the other seven segments, within the 75 seconds on the storm's clock. The banks
   take turns. Perfect presses would be at +32, +32, +18, +18, +8, +8, +2 and +2, but the ▼ moves to
   make up for your slips, so follow it.
4. The truck drives across, and the verdict says "THE TIPS MEET!" with your stars. Press Enter for
   the next site, or q to quit. If the tips missed, Enter tries again.

## How to play

| Key | What it does |
|-|-|
| Left, Right | They choose one of five sites, or the Long Road. |
| Space | It starts a game, and then fixes the swinging segment. |
| Enter | It starts a game too. Later it skips the truck's drive, and then goes on or tries again. |
| p | It pauses the game, or resumes it. |
| r | It restarts the site. |
| Escape, q | Escape goes back to the list, and q quits. |
| y, n | They answer "Abandon the road?" |

The letters work with Caps Lock on too.

- The **dotted line** and the two **gap gauges** show how the arms will end up if you press now and
  every later segment is aimed exactly as high as it will sag. For the last segment they show just
  what you'll get. Both gaps have to be within their tolerance.
- On the first two sites, a **▼** marks the angle that best makes up for your errors so far.
- If you let go in the red **×** zone, the segment falls into the river. There are only a few
  spares.
- The crane gets faster and gustier as the storm nears. Finish before it arrives.
- A pause leaves the picture, the gauges and the advice line as they were, so take your time to
  think. But it won't aim for you: **Space does nothing for the first second after you resume**,
  while the swing and the storm's clock go on. If a segment is swinging, the advice line says
  "Steady..." until Space works again.
- A bridge that closes earns a star. It earns two if 60% of the driver's coffee survives the ride,
  and three for 80%. If it misses, the verdict has a ✗ after each gap that failed.

## The Long Road
The sixth entry in the list is a scored run of 15 legs: the five sites in order, three times round.
The second lap has 75% of each site's tolerances and the third 50%, and neither has the ▼.

- You start with **4 spares** for the whole road. A leg's supply is its span plus your spares, and
  what's left goes on to the next leg.
- A closed bridge scores **100 a star, and 5 for each second** on the storm's clock. Three stars
  also earn a spare, unless you have 6. Closing leg 15 adds 100 for each spare that you then have.
- Enter on a closed leg's verdict starts the next leg.
- **A rebuild costs 2 spares**, and gives you a fresh clock. Press Enter or r after a miss or the
  storm. r also works sooner, once you've let a segment go, so a second tap costs nothing. You get
  the old bridge's segments back, but not fallen ones.
- With fewer than 2 spares, a miss or the storm ends the road. Running out of segments always does.
  Enter or r then starts a new one.
- From the press that closes leg 1 until the road's last verdict, **Escape and q ask first**:
  "Abandon the road? You can't come back to it." The game stops while it asks. y goes to the list or
  quits, and your records stand. n or Escape takes you back to where you were, and Space then waits
  a second, as after a pause. Ctrl-C and signals never ask, and nor does q while the window is too
  small.

## Records
The list shows each site's best stars, your best score on the road, and the most legs that you've
closed on one. Stars won on the road don't count for a site. Each record is saved as you set it, in

    $XDG_STATE_HOME/meet-in-the-middle/records.json

or in `~/.local/state/meet-in-the-middle/records.json` if XDG_STATE_HOME is unset or empty. The game
makes the file when it starts. Several copies can run at once, and the file keeps the better of each
record.

**To clear your records,** quit every copy of the game and delete that file.

While the last save has failed, the list and every verdict say "Records aren't being saved." The
disk is full, or the file is damaged, or can't be read or written. The game leaves it as it is, and
keeps your records until you quit. Make room, or mend or delete the file, and they're saved the next
time that you set a record, come back to the list or quit. If the game ends with a record that you
set and it never saved, even by Ctrl-C or SIGTERM, it prints this on standard error, and exits as
usual:

    meet-in-the-middle: your new records weren't saved.

## Limits
- The game needs a fast link to its terminal: about 150 KB/s at 80 by 24, and 600 KB/s at 200 by 50.
  On a slower one, Space can fix a frame that hasn't been shown yet.
- records.json can't be a link to a file in another folder, though the folder itself may be a link.
- Escape is lost if another key follows within 50 ms.

## What's proved and what's only tested
These rules are proved for any way of playing, unless the game panics:
- During an attempt, a fixed joint never changes, only a press changes the bridge, and no segment
  appears or vanishes. Each new piece lowers the earlier ones on its arm, and an error carries only
  into what's beyond it.
- The bridge closes exactly when it's complete and its tips agree within the tolerance. The truck
  has the right reading for every joint, and the stars follow from the coffee that's left.
- Nothing moves during a pause or the question, and no segment is let go for a second after either.
- The road's legs, score and spares follow the rules above.
- No record is lowered in the running game, or in the text that a save is about to write.

The proofs take figures such as each site's tolerances as given, and they stop at the screen, the
keyboard, the timer and the disk. So it's only tested that the screen shows what the rules worked
out, that each key does its job, that a key applies to the frame that you saw, and that saved
records survive a kill, a failing disk or another copy. The same goes for the warnings about unsaved
records, the crane's swing, the ▼ and how much coffee a bump spills. It isn't proved that the game
never panics.

To check all of this, run `stet prove --thorough` and then `stet test --thorough --scripts`.

## The code
The code is in src/, and NOTES.md lists the rules that it must keep.
- `arm`, `bridge`, `site`, `survey`, `truck`, `crane`, `game`, `road` and `records` hold the rules,
  and know nothing of the screen.
- `app` decides what each key does, and `app_rules` spells out what it claims. Its `playback` keeps
  the frame that the player sees, and its `scorebook` knows which records still have to be saved.
- `view` has the layout and names the keys. `output` runs it, and says when the terminal is behind
  and when a verdict has been drawn.
- `main` sets up the terminal, and has `records_file` read and write the records. The other modules
  draw.

Each module's tests are beside it, and the view_ files test the whole screen by topic. They share
the helpers in `players`, `positions`, `sessions`, `keys`, `screens`, `samples` and `records_paths`.
