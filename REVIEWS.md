# Reviews

## 2027-01-09, at 8fd1d62

The built site was tried in Chromium. No real phone, screen reader or other browser was.

### One bug: after a crash, a tab that opens in the background can lose its picture

**Input**

1. In a fresh browser, press "Set your first throat", press 4, and wait 7 seconds.
2. Choose the ruby-throated hummingbird, press 3, and wait a second and a half.
3. Kill the browser, and start it again.
4. Open the page's plain address, with no `?bird=`, in a background tab, as a middle click on a bookmark
   does. Wait a second and a half, and then go to that tab.

**The right answer** is ruby no. 1, drawn with its first feather set to 3. README.md says that work
outlasts a crash and comes back just after the page opens.

**What the page did.** It panicked, and said "Something went wrong." The bird had no face, and none of
the puzzle's feathers or counts. The canvas then stayed that way through a turn, a move and a change of
bird, although the controls still worked and saved their moves. A reload mended it, and no work was lost.

That happened in 4 tries of 4. It didn't in a foreground tab (9 tries), or in one try each with the bird
in the address, with no change of bird in step 2, and with a clean quit in place of the crash.

### For the owner to decide

README.md names each of these gaps. They were tried, and could hurt a player.

- **Zeros that stay.** With "Hide the zeros" on, 114 of 500 birds (the first 100 of each species) still
  show a 0, though the ticket hides them all. Without any zero, 81 of those would have several solutions.
  The other 33 would still have one, but single steps wouldn't reach it.
- **Two tabs that save at the same instant** lost a move in 9 of 10 tries, with no notice, even on
  different birds. None was lost when the moves were 20 ms apart.
- **Damaged work.** Cutting five characters off the saved text lost every bird, with a notice. A saved 4
  that was changed to a 2 opened as a 2, with none.
- **Moves that are lost with no notice:** one made in the instant that the page opens after a crash, and
  one that's saved in an earlier version's place after the work has been carried over.
- **An earlier save of 2,300 fiery birds** leaves no room for new moves. The page says so.
- **Starting over** can't be undone after a reload.
- **A small phone on its side.** At 568 by 320, picking a row pushes two thirds of "Tilt 5" and "Hint" off
  the right edge, so the controls have to be scrolled sideways. They fit at 667 by 375.
- **Repeated answers** come early: bee no. 20 has the answer to bee no. 8.

### What else was tried, and held

- A separate solver found exactly one solution, the page's own, for those 500 birds, with the switch on
  and off. The switch changed no count but zeros, and README.md's figures for those that stay are right.
- 2,400 random presses on eight birds, including the switch, Undo and Redo, matched a separate model's
  saved marks, warnings, tally and notebook after each one. Hints then finished all eight.
- Two tabs and the switch, Back to a page that had missed a move, and three tabs opening at once after a
  crash.
- Full storage, blocked storage and a journal of 1,500 birds.
- Odd links, the largest number, the site in a subfolder, capital letters and the number pad.
- Finishing, starting over, undoing that and finding the work in the list, and a phone at 320 by 568.
