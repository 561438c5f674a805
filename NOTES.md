# Notes

## Rules that must always hold
1. Once I've fixed a segment, its joint never changes.
2. An arm moves only because of its load. Every new piece lowers all the earlier ones on that arm,
   and leaves the other arm alone.
3. An error at one joint carries into everything beyond it, and into nothing before it.
4. The banks take turns, and draw whole segments from one supply. No segment appears or vanishes.
5. The bridge closes if, and only if, it's complete and its tips agree in height and slope within
   the tolerance that I'm shown, on every leg of the road as at every site.
6. The truck reports every bump, whether the tips met or missed.
7. My keys go by what I can see. When Space lets go, I get the angle that's on the screen, and no
   verdict is dismissed before it has been drawn. The screen is the last frame that the game sent,
   and the terminal needn't confirm it.
8. A pause or the question "Abandon the road?" stops the swing, the arms, the truck and the storm's
   clock. They go on as they would have without it, and my leg, score, spares and bridge stay the
   same.
9. No segment is let go until a full second has been played since the game last resumed.
10. While a road goes on, my spares are 4, plus those earned, less those that fell or paid for
    rebuilds. No key gets one back, skips a leg or scores a bridge twice.
11. I never pay for a second rebuild unless I've let go a segment or had a verdict since the first.
12. A saved record is never lost or lowered, even if the game is killed while saving.
13. The game never ends with a new record of mine unsaved without telling me, unless it's killed
    outright or the terminal is gone.

## Other rules that a player would notice

### Building
- A segment is 5 m long. A joint that carries n segments sags by the site's flex times n², in mm/m.
  The swinging segment weighs on the crane and not the arm, and the truck's weight is ignored.
- The left bank goes first, and gets the extra segment of an odd span. After a segment falls, it's
  still the same bank's turn. The work is called off once more have fallen than there were spares.
- The height gap is the left tip minus the right one. The slope gap is positive if the tips would
  meet in a crest. A gap that equals its tolerance passes.
- The ▼ is at an angle from which the bridge can still be closed, whenever there is one.
- The storm's clock runs while an arm settles, and stops once the last segment is fixed.
- The truck's readings are positive in a dip, and negative on a crest. Any bump spills some coffee.
- Every site is open from the start, and restarts for free at any time.
- Heights are exaggerated in the picture, whose scale stays the same while the arms are aimed within
  6 mm/m of the best angles. It may zoom out to keep a stray arm in sight.
- Lightning is a thin bolt, and the screen never flashes.

### Keys and time
- Space lets go only while a segment swings, and isn't remembered for later. p does nothing once the
  truck has set out or the verdict is up. The key help has only the small letters, and lists r only
  while it works.
- The second after a resume is ordinary play apart from Space, so an arm may settle or the storm
  arrive in it. It's counted in the game's own time, each resume starts a whole one, and a new
  attempt ends it. "Steady..." shows on just the frames where it holds up a swinging segment, even
  the last.
- The game waits while it's suspended or the window is too small, and slows down without skipping
  anything on a terminal that can't keep up. None of those counts as a pause. While the terminal
  takes no output at all, q waits too.
- A key applies to the last frame that was drawn, even if the next is overdue and would bring the
  storm, and a pause or the question stops on that frame. A verdict counts as drawn once the
  terminal has taken a frame with it in a window that's large enough, or 100 ms later after a stall.
  Until then any number of keys do what they would have done on the frame before. So Enter only
  skips the drive, which goes on if the question comes first, and a Space that's typed while the
  storm's own frame stalls still fixes its segment. Any other frame that stalls counts as sent.
- A held Enter doesn't stop at a verdict that has been drawn.

### The Long Road
- Tolerances are rounded down, and the seconds that score are rounded up, as on the storm's clock.
  Leg 15's bonus counts a spare that it earns.
- Stars, points and spares count from the press that closes the bridge. r can't rebuild a leg that
  has closed, or with fewer than 2 spares. A rebuild ends a pause.
- Every verdict on the road says what was gained, or what a rebuild would cost.
- "New record!" goes by the best score when the road began, in this copy or in the file. A tie isn't
  one, and neither is a score of 0.
- The leg, the score and the spares are always in sight. The first two take a row from the picture.
- Leaving a road by Escape shows its entry in the list, and so does Enter after closing Thunder
  Gorge by itself.
- The question takes the place of any other card, and leaves the header and the gauges or the log in
  sight. Only its answers work or are listed, and staying brings back a pause if there was one.

### Records
- The best stars, the best score and the most legs are each kept apart. A road itself is never
  saved.
- A copy picks up what others have saved, and retries a save that failed, when it starts, saves,
  begins a road or returns to the list. A save waits at most 2 s for another copy's.
- A file that's empty, or has a field that the game doesn't know, counts as damaged. A save also
  fails if neither XDG_STATE_HOME nor HOME is set, or if it has nothing to add but a new record
  couldn't be saved then. So the list warns of a full disk from the start.
- A verdict's warning is its last line. It hides none of the others, the header or the log.
- A record counts as saved once the file has held one as good, whichever copy wrote it. So the game
  ends quietly if the file was only damaged or lost afterward.
- SIGTERM gives the game 6 s to end, of which saves may take 5. If the terminal or the disk hangs
  for all that time, the game is killed outright.
