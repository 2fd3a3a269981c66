# Reviews

## 2027-01-09, at 8fd1d62

The built site was tried in Chromium. No real phone, screen reader or other browser was.

### One bug: after a crash, a tab that opens in the background can lose its picture

**Input**

1. In a fresh browser, press "Set your first throat", press 4, and wait 7 seconds.
2. Choose the ruby-throated hummingbird, press 3, and wait a second and a half.
3. Kill the browser, and start it again.
4. Open the page's plain address, with no `?bird=`, in a background tab, as a middle click on a bookmark
   does. Wait a second and a half, and then go to that tab.

**The right answer** is ruby no. 1, drawn with its first feather set to 3. README.md says that work
outlasts a crash and comes back just after the page opens.

**What the page did.** It panicked, and said "Something went wrong." The bird had no face, and none of
the puzzle's feathers or counts. The canvas then stayed that way through a turn, a move and a change of
bird, although the controls still worked and saved their moves. A reload mended it, and no work was lost.

That happened in 4 tries of 4. It didn't in a foreground tab (9 tries), or in one try each with the bird
in the address, with no change of bird in step 2, and with a clean quit in place of the crash.

### For the owner to decide

README.md names each of these gaps. They were tried, and could hurt a player.

- **Zeros that stay.** With "Hide the zeros" on, 114 of 500 birds (the first 100 of each species) still
  show a 0, though the ticket hides them all. Without any zero, 81 of those would have several solutions.
  The other 33 would still have one, but single steps wouldn't reach it.
- **Two tabs that save at the same instant** lost a move in 9 of 10 tries, with no notice, even on
  different birds. None was lost when the moves were 20 ms apart.
- **Damaged work.** Cutting five characters off the saved text lost every bird, with a notice. A saved 4
  that was changed to a 2 opened as a 2, with none.
- **Moves that are lost with no notice:** one made in the instant that the page opens after a crash, and
  one that's saved in an earlier version's place after the work has been carried over.
- **An earlier save of 2,300 fiery birds** leaves no room for new moves. The page says so.
- **Starting over** can't be undone after a reload.
- **A small phone on its side.** At 568 by 320, picking a row pushes two thirds of "Tilt 5" and "Hint" off
  the right edge, so the controls have to be scrolled sideways. They fit at 667 by 375.
- **Repeated answers** come early: bee no. 20 has the answer to bee no. 8.

### What else was tried, and held

- A separate solver found exactly one solution, the page's own, for those 500 birds, with the switch on
  and off. The switch changed no count but zeros, and README.md's figures for those that stay are right.
- 2,400 random presses on eight birds, including the switch, Undo and Redo, matched a separate model's
  saved marks, warnings, tally and notebook after each one. Hints then finished all eight.
- Two tabs and the switch, Back to a page that had missed a move, and three tabs opening at once after a
  crash.
- Full storage, blocked storage and a journal of 1,500 birds.
- Odd links, the largest number, the site in a subfolder, capital letters and the number pad.
- Finishing, starting over, undoing that and finding the work in the list, and a phone at 320 by 568.

## 2027-01-09, a second review, at 3de59dd

This one looked where the first didn't: gestures, the graphics process, notes under hints, and other ways
to see and type. The built site was tried in Chromium, with touch emulated. No real phone, screen reader or
other browser was. The bug above wasn't tried again, and the code hasn't changed since.

### Bug 1: scrolling a phone's page over the bird turns the head

**Input**

1. On a touch screen of 390 by 664, open bee no. 1 and tap flower 2.
2. Pick the rising row of feathers A and C (R twice does it). Its count is 0.
3. To see the notebook, which is below the screen, swipe 150 px straight up the right side of the picture,
   85% of the way across. Then swipe back down.
4. Press Black.

**The right answer** is that the head stays in pose 2, and A and C are noted 4 or 5, as they are without
step 3. README.md says that a drag turns the head when it's sideways.

**What the page did.** The head went to pose 5, and the notebook recorded that pose as read. Black then
noted 1, 2 or 3, which rules out the true tilts, and the page said "Counts in poses 2 and 5 can't be met."

The head also turned at 320 by 568 and 768 by 1024, and in 8 more swipes of 8, at four speeds: to pose 1
from the left side, and to pose 5 from the right. A pinch on the picture turned it too. So did a mouse click
that slipped 5 px straight down, which then picked no feather (fiery no. 7, the seventh feather of the fourth
line, at 1280 by 720: pose 3 became 5). A slip of 3 px was fine.

### Bug 2: after the graphics process restarts, the picture is blank, and then the bird has no body

**Input**

1. Start Chromium with an accelerated canvas. With no graphics card, that takes `--use-angle=swiftshader
   --enable-unsafe-swiftshader --ignore-gpu-blocklist --enable-gpu --enable-gpu-rasterization`.
2. Open ruby no. 3, and wait until the picture is still.
3. Restart the graphics process, as a driver's reset would, by the DevTools call `Browser.crashGpuProcess`.
4. Wait 10 seconds, and then press E.

**The right answer** is the whole picture, drawn again. The browser gives the canvas back by itself, and
the puzzle can't be played without it.

**What the page did.** The canvas stayed empty, with no flowers, feathers, counts or message, while the
caption still said to pick a flower. E brought back the head, feathers and counts, but not the trunk or the
bib. That happened in 4 tries of 4. A reload or another species mended it, and no work was lost.

### Bug 3, a small one: a hint that sets a feather throws away its notes

**Input**

1. On a blank bee no. 1, press Q, R, R, B and Escape. Feather A is now noted 4 or 5.
2. Press H, and then Enter for "Mark it", which sets A to 4.
3. Press Erase.

**The right answer** is A noted 4 or 5 again. README.md says that earlier notes "stay underneath for Erase
to bring back, as under any tilt", and they do when the 4 is set by hand or by Flashes.

**What the page did.** A was left unset, with no notes. Pressing Undo twice got them back.

### For the owner to decide

- **A double tap on "Mark it"** on a phone lands its second tap on Notes, and turns that on.
- **Choosing a bird from the list** on a phone leaves the page scrolled down. Only 74 px of the picture
  show at 320 by 568, and 170 px at 390 by 664.
- **Screen readers** are given only "Choose a bird" for the button that shows the species and number, and
  aren't told whether a count in the notebook is met or broken.
- **A Cyrillic keyboard layout** gets no turn from the E key, though Ctrl+Z works.
- **Small windows.** At 400% zoom (320 by 180), the title fills the column and the controls are hard to
  reach. At 800 by 500, the caption overlaps flower 1.
- **The question before starting over** says that 0 feathers are set when the work at stake is all notes.

### What else was tried, and held

- A click or a tap on the middle of every feather and count of the five species, at 1280 by 720 and 320 by
  568, picked the right thing.
- 910 hints on 40 birds, half with the zeros hidden, quoted counts that were in the notebook, turned to the
  right pose, marked what they said, and finished every bird.
- After a crash, a visit that was closed, reloaded or killed within 60 ms lost nothing (9 tries). Nor did
  fast moves beside an idle tab on the same bird (10 tries).
- 100 fiery birds with the zeros hidden each opened within about 1.1 seconds, at a quarter of full speed.
- Plain http, opening the page as a file (it says that it needs a server), forced colors, digits on AZERTY,
  and Ctrl or Alt with the game's keys.
- Double clicks on the buttons that change the bird, and Escape and Enter in the dialogs.
- "Start this one over" asks its question by mouse, touch and keys. With a script's `.click()` no question
  is left open, which may surprise whoever writes a browser test.
