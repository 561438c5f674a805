# Notes

## Rules that must always hold
1. Once I've fixed a segment, its joint never changes.
2. An arm moves only because of its load. Every new piece lowers all the earlier ones on that arm,
   and leaves the other arm alone.
3. An error at one joint carries into everything beyond it, and into nothing before it.
4. The banks take turns, and draw whole segments from one supply. No segment appears or vanishes.
5. The bridge closes if, and only if, it's complete and its tips agree in height and slope within
   the tolerance that I'm shown.
6. When Space lets go, the angle that I get is the one on the screen. That's the last frame that the
   game sent, and the terminal needn't confirm it.
7. The truck reports every bump, whether the tips met or missed.
8. No segment is let go until a full second has been played since the last resume.
9. Apart from that, a pause changes nothing: the swing, the storm's clock and the bridge are as they
   would have been without it.

## Other rules that a player would notice
- A segment is 5 m long. A joint that carries n segments sags by the site's flex times n², in mm/m.
  The swinging segment weighs on the crane and not the arm, and the truck's weight is ignored.
- A segment that's let go beyond the bolts' reach falls.
- The left bank goes first, and gets the extra segment of an odd span. After a segment falls, it's
  still the same bank's turn.
- The height gap is the left tip minus the right one. The slope gap is positive if the tips would
  meet in a crest. A gap that equals its tolerance passes.
- The truck crosses any finished bridge, however badly it missed.
- The truck's readings are positive in a dip, and negative on a crest.
- Space does nothing while an arm settles, during the drive, or on the verdict. Nor does p, once
  the truck has set out or the verdict is up.
- For the first second of play after p resumes a game, Space does nothing, and isn't remembered for
  later. That's ordinary play in every other way, even if the storm arrives, and it's the same if
  the pause came while an arm was settling.
- That second is counted in the game's own time, so it stands still whenever the game waits. Each
  resume starts a whole one afresh. A restart, a suspend, a window that's too small and a stalled
  terminal start none.
- While a segment swings within that second, even the last one, the advice line reads "Steady...
  Space works again in a moment." Space lets go on the first frame without that message, and never
  on a frame with it. A Space that follows a resume does nothing, even before the message is drawn.
- A pause leaves the picture, the gauges and the advice line as they were, "Steady..." included.
- The ▼ is at an angle from which the bridge can still be closed, whenever there is one.
- The storm is a time limit, and wind on the crane. It never moves an arm.
- The storm's clock runs while an arm settles, and stops once the last segment is fixed.
- The game waits while it's paused or suspended, or the window is too small. On a terminal that
  can't keep up it slows down, and skips nothing. A key that comes while a frame is overdue applies
  to the last frame that was drawn, even if the overdue one would bring the storm. While the
  terminal takes no output at all, q waits too.
- Every site is open from the start. Stars count from the press that closes the bridge. The best
  ones last until the program ends, and aren't saved.
- Heights are exaggerated in the picture, whose scale stays the same while the arms are aimed within
  6 mm/m of the best angles. It may zoom out to keep a stray arm in sight.
- Lightning is a thin bolt, and the screen never flashes.
- Freedom from panics may stay unproved.
