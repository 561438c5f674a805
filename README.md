# Meet in the Middle

A game for the terminal. Two arms of a bridge grow toward each other over a gorge while a storm
rolls in. A crane rocks each new segment, and you press Space to fix it for good. Aim high, because
every new piece makes the earlier ones sag. Then a test truck drives across and reports every bump.

    stet build
    tmp/main

It needs a UTF-8 terminal of at least 76 by 22, and looks best in 24-bit color.

## How to play

| Key | What it does |
|-|-|
| Left, Right | Choose one of five sites, or the Long Road |
| Space | Start, and then fix the swinging segment |
| Enter | Skip the truck's drive, and then go on or try again |
| p, r, Escape, q | Pause, restart, go back to the sites, quit |
| y, n | Answer "Abandon the road?" |

The letters work with Caps Lock on too.

- The **dotted line** and the two **gap gauges** show how the arms will end up if you press now and
  every later segment is aimed exactly as high as it will sag. For the last segment they show just
  what you'll get. Both gaps have to be within their tolerance.
- On the first two sites, a **▼** marks the angle that best makes up for your errors so far.
- Let go in the red **×** zone, and the segment falls into the river. There are only a few spares.
- The crane gets faster and gustier as the storm nears. Finish before it arrives.
- A pause leaves the picture and the gauges up, so take your time to think. But it won't aim for
  you: **Space does nothing for the first second after you resume**, while the swing and the storm's
  clock go on. If a segment is swinging, the advice line says "Steady..." until Space works again.
- A bridge that closes earns a star. It earns two if 60% of the driver's coffee survives the ride,
  and three for 80%. If it misses, the verdict has a ✗ after each gap that failed.

## The Long Road
The sixth entry in the list is a scored run of 15 legs: the five sites in order, three times round.
The second lap has 75% of each site's tolerances and the third 50%, and neither has the ▼.

- You start with **4 spares** for the whole road. A leg's supply is its span plus your spares, and
  what's left goes on to the next leg.
- A closed bridge scores **100 a star, and 5 for each second** on the storm's clock. Three stars also
  earn a spare, unless you have 6. Closing leg 15 adds 100 for each spare that you then have.
- Enter on a closed leg's verdict starts the next leg.
- **A rebuild costs 2 spares**, and gives you a fresh clock. Press Enter or r after a miss or the
  storm. r also works sooner, once you've let a segment go, so a second tap costs nothing. You get
  the old bridge's segments back, but not fallen ones.
- With fewer than 2 spares, a miss or the storm ends the road. Running out of segments always does.
  Enter or r then starts a new one.
- From the press that closes leg 1 until the road's last verdict, **Escape and q ask first**:
  "Abandon the road? You can't come back to it." The game stops while it asks. y goes to the list or
  quits, and your records stand. n or Escape takes you back to where you were, and Space then waits
  a second, as after a pause. Ctrl-C never asks, and nor does q while the window is too small.

## Records
The list shows each site's best stars, your best score on the road, and the most legs that you've
closed on one. Stars won on the road don't count for a site. Each record is saved as you set it, in

    $XDG_STATE_HOME/meet-in-the-middle/records.json

or in `~/.local/state/meet-in-the-middle/records.json` if XDG_STATE_HOME is unset or empty. The game
makes the file when it starts. Several copies can run at once, and the file keeps the better of each
record.

**To clear your records,** quit every copy of the game and delete that file.

While the last save has failed, the list and every verdict say "Records aren't being saved." The disk
is full, or the file is damaged, or can't be read or written. The game leaves it as it is, and keeps
your records until you quit. Make room, or mend or delete the file, and they're saved the next time
that you set a record, come back to the list or quit. If the game ends with a record that you set and
it never saved, even by Ctrl-C or SIGTERM, it prints this on standard error, and exits as usual:

    meet-in-the-middle: your new records weren't saved.

## What's proved
These rules hold unless the game panics, and the next section says where their proofs stop. An
attempt lasts until you restart, rebuild, go on or leave. A press means Space, a tick is one 25 ms
step of the game, and the question is "Abandon the road?".

### Building
- During an attempt, a fixed joint never changes, and only a press changes the bridge. Time, wind,
  the truck and a pause never move an arm or take a segment, and a paused game stands still.
- No segment is let go until the game's clock has run a full second since the last resume. A press
  before then changes nothing at all. Outside that second, a pause and the question, a press always
  lets a swinging segment go.
- A pause stops the game as it was, even if a tick arrives with it. Resuming leaves the swing, the
  storm's clock and the bridge alone.
- Letting go of a swinging segment takes exactly one from the supply. If the bolts reach that far,
  it's fixed at the crane's angle, on the arm whose turn it is, and the other arm is left alone.
  Otherwise it falls, and neither arm changes. A press at any other time leaves the bridge and the
  supply as they were.
- A press that arrives together with a tick counts as coming before it, so it gets the earlier angle.
- A new piece lowers and tilts down every earlier piece of its arm.
- An error at one joint changes nothing before it, and grows steadily with the distance beyond it.
- The banks take turns. Every segment is in the supply, in an arm or in the river. The work is called
  off for lack of segments exactly when more were lost than there were spares.
- While a segment swings within the bolts' reach, the forecast is the finished bridge with that
  angle next, and each later joint aimed as high as it will sag. For the last segment it's exactly
  the bridge that a press gives.

### The verdict
- The bridge closes exactly when it's complete and its tips agree in height and slope within its
  tolerance, which is the site's or the leg's.
- The verdict that's chosen says closed, missed or too few segments exactly when that's so. It
  blames the storm exactly when the storm's clock has run out, which can't happen to a finished
  bridge.
- The truck has a reading for every joint, which equals the change in the road's slope and height
  there. A finished bridge gets its verdict only after the truck has set out, and by then every
  joint counts as crossed, even if the drive was skipped.
- Until the game has been told that a verdict was drawn, you can't go on from it, and it doesn't
  count as up for a restart or for the question. Telling it at the right time is only tested.
- A bridge earns stars exactly when it closes: two from 60% of the coffee, and three from 80%. A
  site's best stars are raised by the press that earns them, and never by one on the road.

### The road
- A road starts on leg 1 with 4 spares and no score, and each leg has the site, the tolerances and
  the ▼ that are given above. A fall costs one spare and a rebuild two, and nothing else costs any.
  The press that closes a leg scores it, and earns its spare, exactly as above.
- Until you leave a road or it has ended, nothing else gives a spare or a point, no leg is skipped,
  and none is scored twice.
- A restart rebuilds a leg exactly when it hasn't closed, you have 2 spares or more, you've let a
  segment go in this attempt or its verdict is up, and the question isn't. On the last verdict it
  starts a new road. Otherwise it changes nothing.
- No spare is spent on an attempt until you've let a segment go in it or it has come to a verdict.
- Leaving a road needs the question exactly when leg 1 has closed and the last verdict isn't up.
  Ctrl-C, signals and q in a window that's too small skip that check.
- The question stops the game as it was, even if a tick arrives with it. Nothing moves while it's up,
  and neither being asked nor staying changes your leg, score, spares or bridge. Staying brings back
  a pause if there was one, and otherwise counts as a resume.

### The records
- The press that closes a leg raises the best score and the most legs, if this road beats them. No
  record in the running game is ever lowered, and a press that raises one asks for a save.
- If a save has text to write, that text can be read back, and has no record lower than the game's
  or the file's. Getting it to the disk is only tested.
- A record that you set counts as unsaved until a save has worked or the file has held one as good.
  Nothing else counts as unsaved. Telling you so when the game ends is only tested.

## Where the proofs stop
- **At the screen.** No claim covers drawing. Tests read back the angle, the gaps, the tolerances,
  the needles, the ▼, the arms, the dots, the truck's log and the verdict, at every site, and the
  road's leg, score, spares and verdicts, "New record!", the question and the key help. They also
  check that "Steady..." shows just while a swinging segment has to wait.
- **At the keys.** Which key pauses, restarts, leaves or lets go is only tested. So is that Escape
  and q go through the question, and that only y then abandons the road.
- **At the timer.** It's only tested that ticks arrive, that they wait for a stalled terminal, and
  that a key pressed while a tick is overdue arrives together with it. So is that a suspend, a small
  window or a stall doesn't count as a pause, and that keys typed during a stall come before a verdict
  that it held up. Nothing covers frames that were sent and not yet shown.
- **At the file.** It's only tested that saved records are loaded, that a save is made when it's asked
  for, that a damaged file is left alone, and that no saved record is lost to a kill, a power cut, a
  failing disk or another copy. So are the warning in the list and on a verdict, and that a save
  with nothing to add notices a full disk.
- **At the figures.** The claims take each site's tolerance, supply, storm time and ▼ from
  src/site.stet, and the bolts' reach and a segment's length from src/arm.stet. Tests check those.
  How much coffee a bump spills is only tested, though it's proved that the cup stays full only on a
  ride with no bumps.

## What's only tested
The crane's swing, the angle that the ▼ marks, the forecast while an arm settles, the pace of the
drive, that a well-aimed arm holds still in the picture until it takes a piece, that the screen never
flashes, that a paused attempt goes on just as an unpaused one would, that every game ends, and that
simulated players can close every site.

That nothing panics isn't proved. Indexes, arithmetic, the range of the crane's swing and each
plain `require` are checked at run time.

## The code
The rules are in src/: `arm`, `bridge`, `site`, `survey`, `truck`, `crane`, `game`, `road`, `records`
and `app`, none of which knows about the screen. `records_file` reads and writes the records when
`main` asks. `view` has the layout and the keys, `output` says when the terminal is behind and when
a verdict has been drawn, and the other modules draw.
