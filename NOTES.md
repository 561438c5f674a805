# Notes

## Open questions
- If the terminal stalls on the very frame that brings the storm, should a Space typed meanwhile
  count? That verdict is taken as not yet drawn, nor "sent" under rule 6, so Space fixes the angle of
  the frame before. Any other frame that stalls counts as sent.

## Rules that must always hold
1. Once I've fixed a segment, its joint never changes.
2. An arm moves only because of its load. Every new piece lowers all the earlier ones on that arm,
   and leaves the other arm alone.
3. An error at one joint carries into everything beyond it, and into nothing before it.
4. The banks take turns, and draw whole segments from one supply. No segment appears or vanishes.
5. The bridge closes if, and only if, it's complete and its tips agree in height and slope within
   the tolerance that I'm shown, on every leg of the road as at every site.
6. When Space lets go, the angle that I get is the one on the screen. That's the last frame that the
   game sent, and the terminal needn't confirm it.
7. The truck reports every bump, whether the tips met or missed.
8. No segment is let go until a full second has been played since the last resume.
9. Apart from that, a pause changes nothing: the swing, the storm's clock and the bridge are as they
   would have been without it.
10. While a road goes on, my spares are 4, plus those earned, less those that fell or paid for
    rebuilds. No key gets one back, skips a leg or scores a bridge twice.
11. A saved record is never lost or lowered, even if the game is killed while saving.
12. While "Abandon the road?" is up, nothing moves: not the swing, the arms, the truck or the storm's
    clock.
13. Being asked never changes my leg, my score, my spares or my bridge.
14. The game never ends with a new record of mine unsaved without telling me, unless it's killed
    outright or the terminal is gone.
15. I never pay for a second rebuild unless I've let go a segment or had a verdict since the first.
16. No verdict is dismissed before it has been drawn.

## Other rules that a player would notice
- A segment is 5 m long. A joint that carries n segments sags by the site's flex times n², in mm/m.
  The swinging segment weighs on the crane and not the arm, and the truck's weight is ignored.
- A segment that's let go beyond the bolts' reach falls.
- The left bank goes first, and gets the extra segment of an odd span. After a segment falls, it's
  still the same bank's turn.
- The height gap is the left tip minus the right one. The slope gap is positive if the tips would
  meet in a crest. A gap that equals its tolerance passes.
- The truck crosses any finished bridge, however badly it missed.
- The truck's readings are positive in a dip, and negative on a crest.
- Space does nothing while an arm settles, during the drive, or on the verdict. Nor does p, once
  the truck has set out or the verdict is up.
- For the first second of play after a game resumes, from a pause or from "Abandon the road?", Space
  does nothing, and isn't remembered for later. That's ordinary play in every other way, even if the
  storm arrives, and it's the same if the game stopped while an arm was settling.
- That second is counted in the game's own time, so it stands still whenever the game waits. Each
  resume starts a whole one afresh. A restart, a suspend, a window that's too small and a stalled
  terminal start none.
- While a segment swings within that second, even the last one, the advice line reads "Steady...
  Space works again in a moment." Space lets go on the first frame without that message, and never
  on a frame with it. A Space that follows a resume does nothing, even before the message is drawn.
- A pause stops on the last frame that was drawn, even if the next is overdue, and resumes from there.
  It leaves the picture, the gauges and the advice line as they were, "Steady..." included.
- The ▼ is at an angle from which the bridge can still be closed, whenever there is one.
- The storm is a time limit, and wind on the crane. It never moves an arm.
- The storm's clock runs while an arm settles, and stops once the last segment is fixed.
- The game waits while it's paused or suspended, or the window is too small. On a terminal that
  can't keep up it slows down, and skips nothing. A key that comes while a frame is overdue applies
  to the last frame that was drawn, even if the overdue one would bring the storm. While the
  terminal takes no output at all, q waits too.
- Until a verdict has been drawn, keys do what they would have done before it, however many come.
  Enter only skips the drive. A key that restarts, rebuilds or leaves during play still does so.
- A verdict has been drawn once the terminal has taken a frame with it, in a window that's large
  enough. After a stall, it takes another 100 ms, so that keys typed meanwhile come first.
- A held Enter doesn't stop at a verdict that has been drawn.
- P, Q, R, Y and N do just what their small letters do, everywhere. The key help has the small ones.
- Every site is open from the start. Stars count from the press that closes the bridge.
- A missed verdict has a ✗ after each gap that's beyond its tolerance.
- Heights are exaggerated in the picture, whose scale stays the same while the arms are aimed within
  6 mm/m of the best angles. It may zoom out to keep a stray arm in sight.
- Lightning is a thin bolt, and the screen never flashes.
- Freedom from panics may stay unproved.

### The Long Road
- The road has 15 legs, the five sites three times round, at 100%, 75% and 50% of their tolerances,
  rounded down. It starts with 4 spares, and a leg's supply is its span plus the spares in hand.
- A closed bridge scores 100 a star, and 5 for each second that the storm's clock shows, which
  rounds up. Three stars earn a spare, unless 6 are in hand. Leg 15 adds 100 for each spare in hand,
  counting one that it earns. The header shows all of that from the closing press.
- r rebuilds a leg that hasn't closed for 2 spares, once a segment has been let go in this attempt,
  fixed or fallen, or its verdict is up. So does Enter on that verdict. A rebuild ends a pause. Before
  then, with fewer than 2 spares, or once the leg has closed, r does nothing and isn't listed. A site
  by itself restarts for free at any time.
- The road ends when leg 15 closes, or a leg fails with fewer than 2 spares in hand. Enter and r
  start a new one only on its last verdict.
- Every verdict on the road says what was gained, or what a rebuild would cost.
- "New record!" goes by the best score when the road began, in this copy or in the file. A tie isn't
  one, and neither is a score of 0.
- The leg, the score and the spares are always in sight. The first two take a row from the picture.
- Leaving a road by Escape shows its entry in the list, and so does Enter after closing Thunder Gorge
  by itself. Stars won on the road aren't a site's own.
- The ▼ is on legs 1 and 2 alone.

### Abandoning a road
- From the press that closes leg 1 until the road's last verdict is up, Escape and q ask "Abandon the
  road? You can't come back to it." Anywhere else they act at once, and so does q while the window is
  too small, even if the question is open. Ctrl-C and signals never ask.
- The card takes the place of any other, and leaves the header and the gauges or the log in sight.
- y goes to the list after Escape, and quits after q. n or Escape goes back to the play, the pause or
  the verdict that was there. No other key works or is listed. Without the card, y and n do nothing.
- The question stops the game on the last frame that was drawn. So it's asked even if an overdue
  frame would have brought the last verdict. If Enter has skipped the drive and that hasn't been
  drawn, the drive goes on after n.

### Records
- The best stars, the best score and the most legs are each kept apart, and saved at the press that
  raises them. A road itself is never saved.
- A copy picks up what others have saved when it starts, saves, begins a road or returns to the list.
- A file that's damaged, even one that's empty or has a field that the game doesn't know, is left
  as it is, and so is one that can't be read or written. The save then fails, as it does if neither
  XDG_STATE_HOME nor HOME is set, and the game keeps its own records.
- A save with nothing to add fails too if a new record couldn't be saved then, as on a full disk.
  One is made when the game starts, so the list warns at once.
- A verdict's warning is its last line. It hides none of the others, the header or the log.
- A save waits at most 2 s for another copy's. One that failed is tried again whenever the copy picks
  up records, and on quitting. The warning goes once one works.
- A record counts as saved once the file has held one as good, whichever copy wrote it. So the game
  ends quietly if the file was only damaged or lost afterward.
- SIGTERM gives the game 6 s to end, of which saves may take 5. If the terminal or the disk hangs for
  all that time, the game is killed outright.
