# Reviews

## 2027-01-09, at fdfaaa1
Two bugs, both small. None was found in the bridge, the score, the spares or the question.

### Bugs
1. **With no room to save, a record is lost without any warning, if the file already exists.**
   - Input: records.json holds `{"stars":[0,0,0,0,0],"score":0,"legs":0}`, as the game's first start
     leaves it. Start the game where no file can grow. A file size limit of 0, with SIGXFSZ ignored,
     stood in for a full disk. Start the Long Road, close leg 1, and drop segments on leg 2 until the
     road ends. Press q.
   - Right: the list says "Records aren't being saved." before the road begins. NOTES.md says that
     "the list warns at once if it can't be written", and it does if the file is missing.
   - Seen: the list had no warning. The verdict said "1 leg closed, for a score of 590. New record!",
     q exited with 0 and no message, and the file still held a score of 0. The warning shows only if
     the player goes back to the list before quitting.
2. **A p that comes while a frame is overdue pauses a frame late, even if that brings the storm.**
   - Input: at Thunder Gorge, on the last frame before the storm, make the next frame overdue and
     press p. Here that was SIGSTOP, p, and SIGCONT.
   - Right: the pause shows that last frame, with 0:01 and the swinging segment. NOTES.md says that
     such a key "applies to the last frame that was drawn, even if the overdue one would bring the
     storm", and that a pause leaves the picture, the gauges and the advice line as they were.
   - Seen: "Paused. The storm will wait.", with "Storm in 0:00", "The crew has stopped work." and no
     angle. Earlier in a swing, the angle moves on instead, as from -31 to -34. It costs only 25 ms,
     and no bridge could have been saved, since Space waits a second after a resume.

### For the owner to decide
- Should the game say so on quitting, if its records weren't saved? Only the list warns, so a disk
  that fills up during a road loses that road's record silently, even once bug 1 is mended.
- Should records.json be allowed to be a link to a file in another folder, as with synced dotfiles?
  The game shows no records, and says that they aren't being saved. A link for the folder works.
- Should Space wait a second after a suspend or a small window too? Both stop the swing, and Space
  then fixes the frozen angle at once, so they can do the aiming that a pause can't. NOTES.md has
  this as a rule.
- Should Escape count if another key follows within 50 ms? Both keys are lost, so a quick Escape and
  y, or Escape and Space, does nothing, and the storm's clock runs on.

### What was tried
All of it was on the built program, in a pseudo-terminal or tmux.
- A whole road of 15 legs at 76 by 22, with q and n after each closing press. Each leg's supply,
  tolerances, verdict, score and spares agreed with a separate model, and so did the file. Every
  press fixed the angle that was on the screen.
- The question with other keys, a paste, and windows from 0 by 0 to 1000 by 300. Space after a
  suspend, a small window and a stalled terminal. Nine minutes of random keys and resizes, with no
  panic. The game keeps time at 500 by 150.
- The records' file cut short, empty, doubled, 300 MB long, out of range, with a byte-order mark, as
  a pipe or a folder, and through links. XDG_STATE_HOME empty, relative, and with odd characters.
- Six copies sharing one file, each killed just after its closing press. Every record was kept.
- A damaged file that's deleted during play. The records were saved on q, Ctrl-C, SIGTERM and a
  hangup.
- No terminal, a pipe into itself, NO_COLOR and TERM=dumb.
- Not tried: a file that the user may not read or write, since the review ran as root.

## 2027-01-09, at 32f6701
A second look, at what the review above left out. One new bug, which is small and loses no record.
The code hasn't changed, so that review's two bugs and four questions still stand.

### Bugs
1. **Two presses of Enter on a frozen screen dismiss a verdict that was never drawn.**
   - Input: at 76 by 22, close leg 1 of the Long Road, and go on to leg 2. Press r twice, which
     leaves 1 spare, and fix all 11 segments straight, so that the tips miss. As the truck sets out,
     stop reading the game's output, as a stalled connection would. After 2 s, press Enter, and press
     it again half a second later. Then read on. SIGSTOP, Enter, Enter and SIGCONT does the same.
   - Right: the drive is skipped, and the verdict with "THE ROAD ENDS" is up, as it is after one
     Enter. NOTES.md says that a key that comes while a frame is overdue "applies to the last frame
     that was drawn", and for both presses that frame said "skip the drive".
   - Seen: a new road was under way, with "Leg 1 of 15" and "Score 0". No frame had the verdict, so
     the old road's result and the truck's full log were never shown. With Enter and then q, the game
     exits with neither the question nor the verdict, though q alone asks.

### For the owner to decide
- Should a held Enter stop at a verdict? At 30 repeats a second it skips the drive, shows the road's
  last verdict for one frame, and starts a new road. Mending the bug above needn't change that.
- Should r cost spares if the leg has only just begun? Each repeat of a held r pays for another
  rebuild of an empty bridge, so one long press took 5 spares down to 1. It may be meant, since
  the ticket's case 6 presses r twice.
- Should the letters work with Caps Lock on? P doesn't pause, so the storm's clock runs on, and Q, R,
  Y and N do nothing either. Space still works, so nothing warns the player beforehand.
- Should the game send less, or README.md say that it needs a fast link? A swing takes about 130 KB/s
  at 80 by 24, and 520 KB/s at 200 by 50, in 24-bit color. On a slower link, Space fixes a frame that
  was sent and not yet shown, as rule 6 allows. At 80 by 24 and 32 KB/s, a press on +31 fixed +40,
  and at 62 KB/s one on +30 fixed +38. On the first joint of Miller's Creek, 8 mm/m comes to 160 mm
  at the tip, and the tolerance is 150.

### What was tried
It was on the built program in a pseudo-terminal, apart from the last item.
- Records that can't be read or written, with root's right to ignore file modes dropped: the file,
  its folder and the folder above, from the start, during play, and mended during play. The list
  warned whenever a save failed, and the file was left alone.
- The records' folder deleted, moved or replaced during play. A repeated or missing field, a hard
  link, a link within the folder, a missing or unusable HOME, and a path that isn't UTF-8.
- The save's lock held by another process. Each wait was 2 s and cost no storm time, and the record
  was saved on SIGTERM once the lock was free.
- Under a shell: Ctrl-Z with a resize, bg, fg and kill, a start in the background, and redirections.
  SIGQUIT, and a closed terminal with SIGHUP ignored. Keypad keys, control keys and stray bytes.
- Links of 11 to 125 KB/s. At 32 to 125 KB/s, each frame was checked: the swing never jumped, and
  every press fixed the angle of the last frame sent.
- 16 and 256 colors. The steepest arms at Rubber Canyon and Thunder Gorge, at 76 by 22, where the
  truck called out every joint. Pressing as the needle covers the ▼ got three stars, four times of four.
- The storm at Miller's Creek came after 75.0 s. Memory stayed at 4 MB over 200 s on its verdict.
- In a separate model of the ▼ and the picture's scale: the ▼ kept the bridge closable in 51,000
  positions, judged by a search of all whole angles. A search among slips of 6 mm/m either way found
  none that changes the scale.
