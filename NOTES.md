# Notes

## Open questions about the spec
- **What is the limited supply for?** The spec doesn't say how a segment could be wasted. Here the
  crane swings farther than a joint's bolts reach, and a segment that's let go out there falls into
  the gorge. There's no way to cut a fixed segment off, since its joint must never change.
- **Does the truck cross a bridge that missed?** The spec sends it "when the tips meet or miss", so
  it always gets across, however large the step. It stays home only if the arms were never finished.
- **What does the storm do?** It's the time limit, and its wind makes the crane harder to time. It
  never moves an arm, since only load may do that.
- **Should a pause hide the gauges?** It leaves them up, and p and then Space fixes the angle that
  they show. So a patient player can step through a swing, and needs no timing. The alternative is to
  hide them, and to start the swing again after a pause.
- **May the picture zoom?** It zooms out to keep a stray arm in sight, and both arms then seem to
  move, though only one took a load. The alternative is to let a stray arm leave the picture.
- **Does rule 6 have to hold over a slow connection?** The game knows which frames it has sent, and
  not which have been shown. A few can be waiting in between, and a press gets the angle of the last.
  The alternative is to have the terminal confirm each frame, which would slow the game on any
  distant connection.

## Rules that must always hold
1. Once I've fixed a segment, its joint never changes.
2. An arm moves only because of its load. Every new piece lowers all the earlier ones on that arm,
   and leaves the other arm alone.
3. An error at one joint carries into everything beyond it, and into nothing before it.
4. The banks take turns, and draw whole segments from one supply. No segment appears or vanishes.
5. The bridge closes if, and only if, it's complete and its tips agree in height and slope within
   the tolerance that I'm shown.
6. The angle that I get is the one on the screen when I press the key.
7. The truck reports every bump, whether the tips met or missed.

## Other rules that a player would notice
- A segment is 5 m long. A joint that carries n segments sags by the site's flex times n², in mm/m.
  The swinging segment weighs on the crane and not the arm, and the truck's weight is ignored.
- The left bank goes first, and gets the extra segment of an odd span. After a segment falls, it's
  still the same bank's turn.
- The height gap is the left tip minus the right one. The slope gap is positive if the tips would
  meet in a crest. A gap that equals its tolerance passes.
- The truck's readings are positive in a dip, and negative on a crest.
- Space does nothing while an arm settles, during the drive, or on the verdict. Nor does p, once
  the truck has set out or the verdict is up.
- The ▼ is at an angle from which the bridge can still be closed, whenever there is one.
- The storm's clock runs while an arm settles, and stops once the last segment is fixed.
- The game waits while it's paused or suspended, or the window is too small. On a terminal that
  can't keep up it slows down, and skips nothing. A key that comes while a frame is overdue applies
  to the last frame that was drawn, even if the overdue one would bring the storm.
- Every site is open from the start. Stars count from the press that closes the bridge. The best
  ones last until the program ends, and aren't saved.
- Heights are exaggerated in the picture, whose scale stays the same while the arms are aimed within
  6 mm/m of the best angles.
- Lightning is a thin bolt, and the screen never flashes.
