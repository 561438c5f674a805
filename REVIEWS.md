# Reviews

## 2027-01-09, at fdfaaa1
Two bugs, both small. None was found in the bridge, the score, the spares or the question.

### Bugs
1. **With no room to save, a record is lost without any warning, if the file already exists.**
   - Input: records.json holds `{"stars":[0,0,0,0,0],"score":0,"legs":0}`, as the game's first start
     leaves it. Start the game where no file can grow. A file size limit of 0, with SIGXFSZ ignored,
     stood in for a full disk. Start the Long Road, close leg 1, and drop segments on leg 2 until the
     road ends. Press q.
   - Right: the list says "Records aren't being saved." before the road begins. NOTES.md says that
     "the list warns at once if it can't be written", and it does if the file is missing.
   - Seen: the list had no warning. The verdict said "1 leg closed, for a score of 590. New record!",
     q exited with 0 and no message, and the file still held a score of 0. The warning shows only if
     the player goes back to the list before quitting.
2. **A p that comes while a frame is overdue pauses a frame late, even if that brings the storm.**
   - Input: at Thunder Gorge, on the last frame before the storm, make the next frame overdue and
     press p. Here that was SIGSTOP, p, and SIGCONT.
   - Right: the pause shows that last frame, with 0:01 and the swinging segment. NOTES.md says that
     such a key "applies to the last frame that was drawn, even if the overdue one would bring the
     storm", and that a pause leaves the picture, the gauges and the advice line as they were.
   - Seen: "Paused. The storm will wait.", with "Storm in 0:00", "The crew has stopped work." and no
     angle. Earlier in a swing, the angle moves on instead, as from -31 to -34. It costs only 25 ms,
     and no bridge could have been saved, since Space waits a second after a resume.

### For the owner to decide
- Should the game say so on quitting, if its records weren't saved? Only the list warns, so a disk
  that fills up during a road loses that road's record silently, even once bug 1 is mended.
- Should records.json be allowed to be a link to a file in another folder, as with synced dotfiles?
  The game shows no records, and says that they aren't being saved. A link for the folder works.
- Should Space wait a second after a suspend or a small window too? Both stop the swing, and Space
  then fixes the frozen angle at once, so they can do the aiming that a pause can't. NOTES.md has
  this as a rule.
- Should Escape count if another key follows within 50 ms? Both keys are lost, so a quick Escape and
  y, or Escape and Space, does nothing, and the storm's clock runs on.

### What was tried
All of it was on the built program, in a pseudo-terminal or tmux.
- A whole road of 15 legs at 76 by 22, with q and n after each closing press. Each leg's supply,
  tolerances, verdict, score and spares agreed with a separate model, and so did the file. Every
  press fixed the angle that was on the screen.
- The question with other keys, a paste, and windows from 0 by 0 to 1000 by 300. Space after a
  suspend, a small window and a stalled terminal. Nine minutes of random keys and resizes, with no
  panic. The game keeps time at 500 by 150.
- The records' file cut short, empty, doubled, 300 MB long, out of range, with a byte-order mark, as
  a pipe or a folder, and through links. XDG_STATE_HOME empty, relative, and with odd characters.
- Six copies sharing one file, each killed just after its closing press. Every record was kept.
- A damaged file that's deleted during play. The records were saved on q, Ctrl-C, SIGTERM and a
  hangup.
- No terminal, a pipe into itself, NO_COLOR and TERM=dumb.
- Not tried: a file that the user may not read or write, since the review ran as root.
